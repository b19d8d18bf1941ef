// Works out everything that goes on the sheet.
import ./grid { Surface, Weight }
import ./paper { Point }
import ./projection { Stroke }
import ./scene { Length, Scene }
import ./sight { Sight }
import ./view { View }

pub data GridStroke { stroke: Stroke, weight: Weight }
pub data Underlay { horizon: (Point, Point)?, floor: List<GridStroke> }

pub fn draw(scene: Scene) -> Underlay {
  view = View(scene.camera, scene.paper.frame())
  sight = Sight(view)
  Underlay { horizon: view.horizon(), floor: rule(sight, grid.floor(view), scene.spacing) }
}

fn rule(sight: Sight, surface: Surface, spacing: Length) -> List<GridStroke> {
  grid.lines(sight.view, surface, spacing).flat_map(ruled => {
    sight.strokes(ruled.line).map(stroke => GridStroke { stroke, weight: ruled.weight() })
  })
}
