// Draws what the camera sees of one solid: its tints, its grids, its edges and its creases.
import ./contact { Layout, Neighbour }
import ./convex { overlap }
import ./direction { Direction }
import ./face { Edge, EdgeKind, Face }
import ./grid_stroke { GridStroke }
import ./placed_solid { PlacedSolid }
import ./projection { Shape, Stroke }
import ./scene { Length }
import ./sight { Sight }
import ./view { Vector }

// A piece of a face, which is tinted by the way that it faces.
pub data Patch { shape: Shape, facing: Direction }

pub data EdgeStroke { stroke: Stroke, kind: EdgeKind }

pub data SolidDrawing {
  patches: List<Patch> = [],
  grids: List<GridStroke> = [],
  edges: List<EdgeStroke>,
}

// The solid is the one at `index` in the layout.
pub fn draw(
  whole_sight: Sight,
  solid: PlacedSolid,
  layout: Layout,
  index: Int,
  spacing: Length,
) -> SolidDrawing {
  claim every line in result.grids {
    any face in solid.faces { line.is_ruled_on(face.surface, whole_sight.view, spacing) }
  }

  sight = whole_sight.narrowed_to(outermost_points(solid))
  var drawing = SolidDrawing { edges: edge_strokes(sight, solid.edges) }
  patches_by_face = solid.faces.map(face => patches_of(sight, face))

  // The search for neighbours is slow in a large level, where most solids are out of sight.
  if patches_by_face.all(patches => patches.is_empty()) { return drawing }
  neighbours = layout.neighbours(index)
  for at, patches in take patches_by_face {
    if patches.is_empty() { continue }
    face = solid.faces[at]
    drawing.patches.append(patches)
    drawing.grids.append(grid_of(sight, face, neighbours, spacing))
    drawing.edges.append(edge_strokes(sight, creases_of(face, neighbours)))
  }

  drawing
}

// A pitch line is the only edge that can lie beyond the faces that are shown.
fn outermost_points(solid: PlacedSolid) -> List<Vector> {
  solid.faces.flat_map(face => face.outline.corners)
    + solid.edges.filter(edge => edge.kind is :pitch_line(_)).flat_map(edge => edge.line.ends())
}

fn patches_of(sight: Sight, face: Face) -> List<Patch> {
  shapes = if face.strips.is_empty() {
    sight.shapes(face.outline)
  } else {
    sight.with_shadows(face.gaps(overlap)).shapes(face.outline)
  }

  var patches = List<Patch>()
  for shape in take shapes { patches.push(Patch { shape, facing: face.facing }) }
  patches
}

// A face is ruled where it's filled, except where a neighbour's grid takes its place.
fn grid_of(sight: Sight, face: Face, neighbours: [Neighbour], spacing: Length) -> List<GridStroke> {
  claim every line in result { line.is_ruled_on(face.surface, sight.view, spacing) }

  unruled = face.gaps(overlap) + neighbours.flat_map(neighbour => neighbour.takes_from(face))
  grid_stroke.rule(sight.with_shadows(unruled), face.surface, spacing)
}

// The later of two solids draws their crease.
fn creases_of(face: Face, neighbours: [Neighbour]) -> List<Edge> {
  neighbours
    .filter(neighbour => neighbour.is_earlier)
    .flat_map(neighbour => contact.creases(face, neighbour.face))
}

fn edge_strokes(sight: Sight, edges: [Edge]) -> List<EdgeStroke> {
  edges.flat_map(edge => sight.strokes(edge.line)
    .map(stroke => EdgeStroke { stroke, kind: edge.kind }))
}
