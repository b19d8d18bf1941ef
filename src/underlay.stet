// Works out everything that goes on the sheet.
import ./direction { Direction }
import ./grid { Surface, Weight }
import ./paper { Point }
import ./projection { Shape, Stroke }
import ./scene { Length, Mistake, Scene }
import ./sight { Sight }
import ./solid { Solid }
import ./view { View }

pub data GridStroke { stroke: Stroke, weight: Weight }
pub data EdgeStroke { stroke: Stroke, direction: Direction }
pub data Patch { shape: Shape, facing: Direction }

pub data Underlay {
  horizon: (Point, Point)?,
  floor: List<GridStroke>,
  faces: List<Patch> = [],
  walls: List<GridStroke> = [],
  edges: List<EdgeStroke> = [],
}

pub fn draw(scene: Scene) -> Underlay {
  view = View(scene.camera, scene.paper.frame())
  solids = scene.blocks.map(block => Solid(block, view))
  if solids.find_where(solid => solid.holds_camera()) is some(index) {
    fail Mistake { line: scene.blocks[index].line, message: "the camera is inside this block" }
  }

  sight =
    Sight(view, solids.sorted_by(solid => solid.center().length()).map(solid => solid.shadow()))
  var underlay = Underlay {
    horizon: view.horizon(),
    floor: rule(sight, grid.floor(view), scene.spacing),
  }

  for solid in solids { underlay.add_block(sight, solid, scene.spacing) }
  underlay
}

fn Underlay.add_block(edit self, whole_sight: Sight, solid: Solid, spacing: Length) {
  faces = solid.faces()
  sight = whole_sight.narrowed_to(faces.flat_map(face => face.outline.corners))
  for face in faces {
    shapes = sight.shapes(face.outline)
    if shapes.is_empty() { continue }
    @faces.append(shapes.map(shape => Patch { shape, facing: face.facing }))
    @walls.append(rule(sight, face.surface, spacing))
  }

  for edge in solid.edges() {
    for stroke in sight.strokes(edge.line) {
      @edges.push(EdgeStroke { stroke, direction: edge.direction })
    }
  }
}

fn rule(sight: Sight, surface: Surface, spacing: Length) -> List<GridStroke> {
  grid.lines(sight.view, surface, spacing).flat_map(ruled => {
    sight.strokes(ruled.line).map(stroke => GridStroke { stroke, weight: ruled.weight() })
  })
}
