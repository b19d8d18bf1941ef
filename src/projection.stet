// Puts points from camera space on the paper. Only this module can make a Spot, and all that's
// drawn of the level is made of Spots, so nothing behind the camera can reach the sheet.
import vectors { vec3 }
import ./paper { Point }
import ./view { Vector, View }

// Nothing is drawn that's less than this far in front of the camera, in metres.
const nearest = 0.001

// Where a point lands on the paper, and how far in front of the camera it was.
pub type Spot { pub readonly at: Point, pub readonly depth: F64 }
  claim @depth > 0.0

pub data Stroke { from: Spot, to: Spot }

fn project(view: View, point: Vector) -> Spot {
  proved require point.z >= nearest
  claim result.depth == point.z

  Spot { at: view.frame.center() + point.xy() * (view.focal_length / point.z), depth: point.z }
}

// Returns the point between two others that's just in front of the camera.
fn at_lens(ahead: Vector, behind: Vector) -> Vector {
  between = ahead.mix(behind, (ahead.z - nearest) / (ahead.z - behind.z))
  vec3(between.x, between.y, nearest)
}

// Draws the part of a straight line that's in front of the camera.
pub fn stroke(view: View, from: Vector, to: Vector) -> Stroke? {
  // A line that's wholly behind the camera isn't drawn, and one that reaches in front of it is.
  claim if from.z <= 0.0 and to.z <= 0.0 { result is none }
  claim if from.z >= 0.001 or to.z >= 0.001 { result is not none }

  // An end that's in front keeps its depth, and one that's behind is cut off at the lens.
  claim if result is some(drawn) {
    drawn.from.depth == (if from.z >= 0.001 { from.z } else { 0.001 })
      and drawn.to.depth == (if to.z >= 0.001 { to.z } else { 0.001 })
  }

  (start, end) = match (from.z >= nearest, to.z >= nearest) {
    (true, true) => (from, to)
    (true, false) => (from, at_lens(from, to))
    (false, true) => (at_lens(to, from), to)
    (false, false) => return none
  }

  Stroke { from: project(view, start), to: project(view, end) }
}
