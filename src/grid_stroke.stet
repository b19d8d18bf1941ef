// Draws what the camera sees of a surface's grid.
import ./direction { Direction }
import ./grid { Axis, Surface, Weight }
import ./projection { Stroke }
import ./scene { Length }
import ./sight { Sight }
import ./view { Vector, View }

pub data GridStroke { stroke: Stroke, weight: Weight, direction: Direction }

// Whether a stroke shows part of a line that's a whole number of steps from `origin`, and is as
// heavy as that number says.
spec fn GridStroke.is_at_multiple(
  self,
  view: View,
  origin: Vector,
  along: Axis,
  across: Axis,
  spacing: F64,
) -> Bool {
  any steps: Int {
    sight.lies_on(
      @stroke,
      view,
      origin + across.direction * (F64(steps) * (spacing * across.stretch)),
      along.direction,
    )
      and (@weight == :heavy) == (steps % 16 == 0)
      and (@weight == :fine) == (steps % 4 != 0)
  }
}

pub spec fn GridStroke.is_ruled_on(self, surface: Surface, view: View, spacing: F64) -> Bool {
  (first, second) = (surface.first, surface.second)
  @is_at_multiple(view, surface.origin, first, second, spacing)
    or @is_at_multiple(view, surface.origin, second, first, spacing)
}

pub fn rule(sight: Sight, surface: Surface, spacing: Length) -> List<GridStroke> {
  claim every line in result { line.is_ruled_on(surface, sight.view, spacing) }

  grid.lines(sight.view, surface, spacing).flat_map(ruled => {
    sight.strokes(ruled.line)
      .map(stroke => GridStroke { stroke, weight: ruled.weight(), direction: ruled.way })
  })
}
