// Decides which parts of things the camera sees, and draws those.
import vectors { vec3 }
import ./convex { HalfSpace, Line, Polygon, Region }
import ./projection { Shape, Stroke }
import ./span { Span }
import ./view { Vector, View }

// Shorter strokes would print as specks. This is in millimetres of paper.
const shortest_stroke = 0.1

pub type Sight { pub readonly view: View, field: Region, shadows: List<Region> }

// A shadow is the space that something hides from the camera. It's quickest if the nearest are
// first.
pub fn Sight.new(view: View, take shadows: List<Region> = []) -> Sight {
  spread = view.frame.size() / (2.0 * view.focal_length)
  normals = [
    vec3(1.0, 0.0, spread.x),
    vec3(-1.0, 0.0, spread.x),
    vec3(0.0, 1.0, spread.y),
    vec3(0.0, -1.0, spread.y),
  ]
  Sight { view, field: Region { sides: normals.map(normal => HalfSpace { normal }) }, shadows }
}

pub fn Sight.with_shadows(self, more: [Region]) -> Sight {
  Sight { view: @view, field: @field, shadows: @shadows + more }
}

// Returns a sight that's the same for anything between these corners, and quicker to ask.
pub fn Sight.narrowed_to(self, corners: [Vector]) -> Sight {
  claim identical(result.view, @view)

  if @field.is_clear_of(corners) {
    return Sight { view: @view, field: @field, shadows: [Region { sides: [] }] }  // It hides all.
  }

  var low = corners[0], high = corners[0]
  for corner in corners {
    low = low.min(corner)
    high = high.max(corner)
  }

  (center, half) = ((low + high) / 2.0, (high - low) / 2.0)
  shadows = @shadows.filter(shadow => {
    not shadow.is_clear_of_box(center, half) and not shadow.is_clear_of(corners)
  })

  Sight { view: @view, field: @field, shadows }
}

// Whether a stroke is the image of some stretch of the endless line through a point.
pub spec fn lies_on(stroke: Stroke, view: View, through: Vector, along: Vector) -> Bool {
  any span: Span {
    stroke.is_image_of(view, through + along * span.from, through + along * span.to)
  }
}

pub fn Sight.strokes(self, line: Line) -> List<Stroke> {
  claim every stroke in result { lies_on(stroke, @view, line.through, line.along) }

  var parts: List<Line> = [line.inside(@field) else return []]
  for shadow in @shadows {
    invariant every part in parts { part.runs_along(line) }

    // Most shadows miss, and then there's no need for a new list.
    if parts.all(part => part.inside(shadow) is none) { continue }
    var rest = List<Line>()
    for part in parts { part.outside(shadow, edit rest) }
    if rest.is_empty() { return [] }
    parts = rest
  }

  parts
    .filter_map(part => projection.stroke(@view, part.at(part.span.from), part.at(part.span.to)))
    .filter(drawn => (drawn.to.at - drawn.from.at).length() >= shortest_stroke)
}

pub fn Sight.shapes(self, polygon: Polygon) -> List<Shape> {
  var parts: List<Polygon> = [polygon.inside(@field) else return []]
  for shadow in @shadows {
    if parts.all(part => shadow.is_clear_of(part.corners)) { continue }
    var rest = List<Polygon>()
    for part in take parts { part.outside(shadow, edit rest) }
    if rest.is_empty() { return [] }
    parts = rest
  }

  parts.filter_map(part => projection.shape(@view, part.corners))
}
