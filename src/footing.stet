// Finds the surface that a figure stands on, if it's put on top.
import vectors { vec2 }
import ./scene { Solid, Coordinate }
import ./view

// A spot that's within this many metres of a rim or a riser is on it. That allows for rounding.
const rim = 1e-7

// Returns the height of a solid's top at a spot on the plan, or none if it isn't over that spot.
fn top_of(solid: Solid, x: Coordinate, y: Coordinate) -> F64? {
  offset = vec2(x - solid.at.x, y - solid.at.y)
  if offset.max_abs_component() > solid.width + solid.depth { return none }  // This is quicker.
  across = offset.dot(view.bearing(solid.turn + 90.0).xy())
  onward = offset.dot(view.bearing(solid.turn).xy())
  if not (-rim <= across <= solid.width + rim and -rim <= onward <= solid.depth + rim) {
    return none
  }

  way_along = (onward / solid.depth).clamp(0.0, 1.0)
  share = match solid.form {
    :block => 1.0
    :ramp => way_along
    :roof => 2.0 * min(way_along, 1.0 - way_along)
    :stairs(count) => {
      risers_passed = ((onward + rim) / solid.depth * F64(count)).floor() + 1.0
      min(risers_passed / F64(count), 1.0)
    }
  }

  solid.at.z + solid.height * share
}

// Returns the height of the highest surface at a spot on the plan, which may be the ground.
pub fn highest(solids: [Solid], x: Coordinate, y: Coordinate) -> F64 {
  // Whoever stands there isn't inside a solid, or under the ground.
  claim result >= 0.0
  claim every solid in solids {
    if top_of(solid, x, y) is some(top) { not (top > result) }
  }

  // Nor are they in the air.
  claim result == 0.0 or any solid in solids { top_of(solid, x, y) == result }

  var found = 0.0
  for solid in solids {
    if top_of(solid, x, y) is some(top) and top > found { found = top }
  }

  found
}
