// Works out everything that goes on the sheet.
import ./contact { Layout }
import ./convex { overlap }
import ./crowd
import ./direction { Direction }
import ./face { Edge, EdgeKind }
import ./grid { Axis, Surface, Weight }
import ./mannequin
import ./overlay { Overlay, PitchLine }
import ./paper { Point }
import ./projection { Shape, Stroke }
import ./scene { Figure, Form, Length, Mistake, Place, Scene }
import ./sight { Sight }
import ./placed_solid { PlacedSolid }
import ./ticks { Crowded, LimitTooLow, Ticks }
import ./vanishing { VanishingPoint }
import ./view { Vector, View }

pub data GridStroke { stroke: Stroke, weight: Weight, direction: Direction }
pub data EdgeStroke { stroke: Stroke, kind: EdgeKind }
pub data Patch { shape: Shape, facing: Direction }

pub data Silhouette { shapes: List<Shape>, height: Length, overlays: List<Overlay> }

pub data Underlay {
  horizon: (Point, Point)?,
  floor: List<GridStroke>,
  faces: List<Patch> = [],
  face_grids: List<GridStroke> = [],
  edges: List<EdgeStroke> = [],
  figures: List<Silhouette> = [],  // in the order to paint them
  unseen_figures: List<Figure> = [],
  vanishing_points: List<VanishingPoint> = [],
  ticks: Ticks = Ticks.empty(),
}

// Whether a stroke shows part of a line that's a whole number of steps from `origin`, and is as
// heavy as that number says.
spec fn GridStroke.is_at_multiple(
  self,
  view: View,
  origin: Vector,
  along: Axis,
  across: Axis,
  spacing: F64,
) -> Bool {
  any steps: Int {
    sight.lies_on(
      @stroke,
      view,
      origin + across.direction * (F64(steps) * (spacing * across.stretch)),
      along.direction,
    )
      and (@weight == :heavy) == (steps % 16 == 0)
      and (@weight == :fine) == (steps % 4 != 0)
  }
}

spec fn GridStroke.is_ruled_on(self, surface: Surface, view: View, spacing: F64) -> Bool {
  (first, second) = (surface.first, surface.second)
  @is_at_multiple(view, surface.origin, first, second, spacing)
    or @is_at_multiple(view, surface.origin, second, first, spacing)
}

spec fn Underlay.has_point_for(self, way: Direction) -> Bool {
  any point in @vanishing_points { point.direction == way }
}

pub fn draw(scene: Scene) -> Underlay {
  // The level's three directions have a vanishing point, and so has every edge and every line of
  // a face's grid that's drawn, except for a valley.
  claim if succeeds {
    result.has_point_for(direction.east_west)
      and result.has_point_for(direction.north_south)
      and result.has_point_for(:upright)
      and every edge in result.edges {
        if edge.kind is :plain(way) | :pitch_line(way) { result.has_point_for(way) }
      }
      and every line in result.face_grids { result.has_point_for(line.direction) }
  }

  // No direction has two, which would print its ticks twice over.
  claim if succeeds {
    every i, point in result.vanishing_points {
      every j, other in result.vanishing_points {
        if other.direction == point.direction { i == j }
      }
    }
  }

  // A point is either marked on the scene's paper, or off it and given at least two pairs of ticks.
  claim if succeeds {
    every point in result.vanishing_points {
      match point.location {
        :on_sheet(at) => vanishing.is_printable(at, scene.paper.sheet())
        :off_sheet(beyond) => result.ticks.count_for(point.direction) >= 4
          and not vanishing.is_printable(
            scene.paper.frame().center() + beyond.toward * beyond.distance,
            scene.paper.sheet(),
          )
      }
    }
  }

  // Every tick stands for one of the points that are off the sheet.
  claim if succeeds {
    every tick in result.ticks.all { ticks.is_off_sheet(result.vanishing_points, tick.direction) }
  }

  // A sheet never has more pairs of ticks than the scene allows.
  claim if succeeds and scene.tick_limit is some(allowed) {
    result.ticks.all.size <= 2 * allowed.pairs
  }

  // However the grids are thinned, each line that's drawn is at a whole multiple of the spacing.
  spec camera = View(scene.camera, scene.paper.frame())
  claim if succeeds {
    every line in result.floor { line.is_ruled_on(grid.floor(camera), camera, scene.spacing) }
  }

  claim if succeeds {
    every line in result.face_grids {
      any solid in scene.solids {
        any face in PlacedSolid(solid, camera).faces {
          line.is_ruled_on(face.surface, camera, scene.spacing)
        }
      }
    }
  }

  view = View(scene.camera, scene.paper.frame())
  solids = scene.solids.map(solid => PlacedSolid(solid, view))
  if solids.find_where(solid => solid.holds_camera()) is some(index) {
    around = scene.solids[index]
    fail Mistake { line: around.line, message: "the camera is inside {named(around.form)}" }
  }

  nearest_first = List
    .filled_by(solids.size, index => index)
    .sorted_by(index => solids[index].cuboid.center().length())
  sight = Sight(view, nearest_first.flat_map(index => solids[index].shadows()))
  var underlay = Underlay {
    horizon: view.horizon(),
    floor: rule(sight, grid.floor(view), scene.spacing),
  }

  layout = Layout(solids)
  for index, solid in solids {
    underlay.add_solid(sight, solid, layout, index, scene.spacing)
  }

  // A figure isn't drawn on a solid's face, so it's hidden even where it's flush with one.
  figure_sight =
    Sight(view, nearest_first.flat_map(index => solids[index].shadows(hides_surface: true)))
  figures = crowd.back_to_front(scene.figures, scene.camera.at)

  pitch_lines = underlay.edges.filter_map(edge => {
    :pitch_line(way) = edge.kind else return none
    PitchLine { stroke: edge.stroke, direction: way }
  })

  for index, figure in figures {
    underlay.add_figure(figure_sight, figure, figures[..index], scene.camera.at, pitch_lines)
  }

  drawn = underlay.edges.filter_map(edge => edge.kind.direction())
    + underlay.face_grids.map(line => line.direction)
  underlay.vanishing_points =
    with_level_directions(drawn).map(way => vanishing.locate(way, view, scene.paper.sheet()))
  limit = scene.tick_limit
  underlay.ticks = ticks.place(underlay.vanishing_points, view.frame, limit?.pairs) catch e {
    fail match e {
      Crowded(_) => Mistake { line: none, message: no_room(underlay.vanishing_points) }
      LimitTooLow(low) => Mistake { line: limit?.line, message: too_few(low.least) }
    }
  }

  underlay
}

fn no_room(points: [VanishingPoint]) -> Text {
  has_slopes = points.any(point => point.direction is :uphill(_, _))
  alike = if has_slopes { "solids the same turn and pitch" } else { "blocks the same turn" }
  "there's no room for every vanishing point's ticks. Give more of the {alike}, or use larger paper"
}

fn too_few(least: Int) -> Text {
  "`ticks` has to be at least {least} here, since each point that's off the sheet needs two pairs"
}

table named(form: Form) -> Str {
  :block     => "this block"
  :ramp      => "this ramp"
  :roof      => "this roof"
  :stairs(_) => "these stairs"
}

// The level's own three directions come first, and then those of any turned solids and slopes that
// are seen.
fn with_level_directions(drawn: [Direction]) -> List<Direction> {
  claim result.has(direction.east_west)
    and result.has(direction.north_south)
    and result.has(:upright)
  claim every way in drawn { result.has(way) }
  claim every i, way in result {
    every j, other in result {
      if other == way { i == j }
    }
  }

  var found = Set.of([direction.east_west, direction.north_south, Direction.upright])
  for way in drawn { found.add(way) }
  found.keys()
}

fn Underlay.add_solid(
  edit self,
  whole_sight: Sight,
  solid: PlacedSolid,
  layout: Layout,
  index: Int,
  spacing: Length,
) {
  claim identical(@floor, old @floor)
  claim @face_grids.size >= (old @face_grids).size
  claim every at, line in @face_grids {
    if at < (old @face_grids).size {
      identical(line, (old @face_grids)[at])
    } else {
      any face in solid.faces { line.is_ruled_on(face.surface, whole_sight.view, spacing) }
    }
  }

  faces = solid.faces
  var creases = List<Edge>()

  // A pitch line is the only edge that can lie beyond the faces that are shown.
  pitch_ends =
    solid.edges.filter(edge => edge.kind is :pitch_line(_)).flat_map(edge => edge.line.ends())
  sight = whole_sight.narrowed_to(faces.flat_map(face => face.outline.corners) + pitch_ends)
  seen = faces.map(face => {
    if face.strips.is_empty() { return sight.shapes(face.outline) }
    sight.with_shadows(face.gaps(overlap)).shapes(face.outline)
  })

  // The search is slow in a large level, where most solids are out of sight.
  neighbours = if seen.all(shapes => shapes.is_empty()) { [] } else { layout.neighbours(index) }
  for at, face in faces {
    if seen[at].is_empty() { continue }
    @faces.append(seen[at].map(shape => Patch { shape, facing: face.facing }))
    unruled = face.gaps(overlap) + neighbours.flat_map(neighbour => neighbour.takes_from(face))
    @face_grids.append(rule(sight.with_shadows(unruled), face.surface, spacing))
    for neighbour in neighbours {
      // The later of two solids draws their crease.
      if neighbour.is_earlier { creases.append(contact.creases(face, neighbour.face)) }
    }
  }

  for edge in solid.edges + creases {
    for stroke in sight.strokes(edge.line) { @edges.push(EdgeStroke { stroke, kind: edge.kind }) }
  }
}

// A figure is painted over the `earlier` ones, so it leaves out whatever they hide of it.
fn Underlay.add_figure(
  edit self,
  whole_sight: Sight,
  figure: Figure,
  earlier: [Figure],
  eye: Place,
  pitch_lines: [PitchLine],
) {
  facets = mannequin.facets(figure, eye, whole_sight.view)
  in_front = earlier
    .filter(other => crowd.may_hide(other, figure, eye))
    .flat_map(other => mannequin.facets(other, eye, whole_sight.view))
  corners = facets.flat_map(facet => facet.corners)
  sight = whole_sight.narrowed_to(corners)
    .with_shadows(in_front.flat_map(facet => facet.shadows()))
    .narrowed_to(corners)
  shapes = facets.flat_map(facet => sight.shapes(facet))
  if shapes.is_empty() { return @unseen_figures.push(figure) }
  overlays = overlay.over_figure(sight.view, pitch_lines, shapes, facets, in_front)
  @figures.push(Silhouette { shapes, height: figure.height, overlays })
}

fn rule(sight: Sight, surface: Surface, spacing: Length) -> List<GridStroke> {
  claim every line in result { line.is_ruled_on(surface, sight.view, spacing) }

  grid.lines(sight.view, surface, spacing).flat_map(ruled => {
    sight.strokes(ruled.line)
      .map(stroke => GridStroke { stroke, weight: ruled.weight(), direction: ruled.way })
  })
}
