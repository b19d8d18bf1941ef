// Puts points from camera space on the paper. Only this module can make a Spot, and all that's
// drawn of the level is made of Spots, so nothing behind the camera can reach the sheet.
import vectors { vec3 }
import ./paper { Point }
import ./view { Vector, View }

// Nothing is drawn that's less than this far in front of the camera, in metres.
const nearest = 0.001

// Where a point lands on the paper, and how far in front of the camera it was.
pub type Spot { pub readonly at: Point, pub readonly depth: F64 }
  claim @depth > 0.0

pub data Stroke { from: Spot, to: Spot }

// A convex patch of paper.
pub data Shape { corners: List<Spot> }

// Returns the area in square millimetres.
pub fn Shape.area(self) -> F64 {
  var twice = 0.0
  for i, corner in @corners {
    twice += corner.at.cross(@corners[(i + 1) % @corners.size].at)
  }

  twice.abs() / 2.0
}

fn project(view: View, point: Vector) -> Spot {
  proved require point.z >= nearest
  claim result.depth == point.z

  Spot { at: view.frame.center() + point.xy() * (view.focal_length / point.z), depth: point.z }
}

// Returns the point between two others that's just in front of the camera.
fn at_lens(ahead: Vector, behind: Vector) -> Vector {
  between = ahead.mix(behind, (ahead.z - nearest) / (ahead.z - behind.z))
  vec3(between.x, between.y, nearest)
}

// Draws the part of a straight line that's in front of the camera.
pub fn stroke(view: View, from: Vector, to: Vector) -> Stroke? {
  // A line that's wholly behind the camera isn't drawn, and one that reaches in front of it is.
  claim if from.z <= 0.0 and to.z <= 0.0 { result is none }
  claim if from.z >= 0.001 or to.z >= 0.001 { result is not none }

  // An end that's in front keeps its depth, and one that's behind is cut off at the lens.
  claim if result is some(drawn) {
    drawn.from.depth == (if from.z >= 0.001 { from.z } else { 0.001 })
      and drawn.to.depth == (if to.z >= 0.001 { to.z } else { 0.001 })
  }

  (start, end) = match (from.z >= nearest, to.z >= nearest) {
    (true, true) => (from, to)
    (true, false) => (from, at_lens(from, to))
    (false, true) => (at_lens(to, from), to)
    (false, false) => return none
  }

  Stroke { from: project(view, start), to: project(view, end) }
}

// Draws the part of a convex polygon that's in front of the camera.
pub fn shape(view: View, corners: [Vector]) -> Shape? {
  claim if corners.all(corner => corner.z <= 0.0) { result is none }
  claim if corners.any(corner => corner.z >= 0.001) { result is not none }

  if not corners.any(corner => corner.z >= nearest) { return none }
  var spots = List<Spot>(), previous = corners[corners.size - 1]
  for corner in corners {
    if corner.z >= nearest {
      if previous.z < nearest { spots.push(project(view, at_lens(corner, previous))) }
      spots.push(project(view, corner))
    } else if previous.z >= nearest {
      spots.push(project(view, at_lens(previous, corner)))
    }

    previous = corner
  }

  Shape { corners: spots }
}
