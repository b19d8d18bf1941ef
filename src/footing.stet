// Finds the surface that a figure stands on, if it's put on top.
import vectors { vec2 }
import ./scene { Block, Coordinate }
import ./view

// A spot that's within this many metres of a rim or a riser is on it. That allows for rounding.
const rim = 1e-7

// Returns the height of a solid's top at a spot on the plan, or none if it isn't over that spot.
fn top_of(block: Block, x: Coordinate, y: Coordinate) -> F64? {
  offset = vec2(x - block.at.x, y - block.at.y)
  if offset.max_abs_component() > block.width + block.depth { return none }  // This is quicker.
  across = offset.dot(view.bearing(block.turn + 90.0).xy())
  onward = offset.dot(view.bearing(block.turn).xy())
  if not (-rim <= across <= block.width + rim and -rim <= onward <= block.depth + rim) {
    return none
  }

  way_along = (onward / block.depth).clamp(0.0, 1.0)
  share = match block.form {
    :box => 1.0
    :ramp => way_along
    :roof => 2.0 * min(way_along, 1.0 - way_along)
    :stairs(count) => {
      risers_passed = ((onward + rim) / block.depth * F64(count)).floor() + 1.0
      min(risers_passed / F64(count), 1.0)
    }
  }

  block.at.z + block.height * share
}

// Returns the height of the highest surface at a spot on the plan, which may be the ground.
pub fn highest(blocks: [Block], x: Coordinate, y: Coordinate) -> F64 {
  // Whoever stands there isn't inside a solid, or under the ground.
  claim result >= 0.0
  claim every block in blocks {
    if top_of(block, x, y) is some(top) { not (top > result) }
  }

  // Nor are they in the air.
  claim result == 0.0 or any block in blocks { top_of(block, x, y) == result }

  var found = 0.0
  for block in blocks {
    if top_of(block, x, y) is some(top) and top > found { found = top }
  }

  found
}
