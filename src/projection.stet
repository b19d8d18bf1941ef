// Puts points from camera space on the paper. Only this module can make a Spot, and all that's
// drawn of the level is made of Spots, so nothing behind the camera can reach the sheet.
import vectors { vec3 }
import ./paper { Paper, Point }
import ./scene { Camera }
import ./view { Vector, View }

// Nothing is drawn that's less than this far in front of the camera, in metres.
const nearest = 0.001

// Where a point lands on the paper, and how far in front of the camera it was.
pub type Spot { pub readonly at: Point, pub readonly depth: F64 }
  claim @depth > 0.0

// The point in camera space that it shows.
pub fn Spot.point(self, view: View) -> Vector {
  Vector.of((@at - view.frame.center()) * (@depth / view.focal_length), @depth)
}

pub data Stroke { from: Spot, to: Spot }

// A convex patch of paper.
pub data Shape { corners: List<Spot> }

// Whether a spot is where a pinhole camera puts a point that's in front of it.
pub spec fn Spot.is_image_of(self, view: View, point: Vector) -> Bool {
  @depth == point.z
    and identical(@at, view.frame.center() + point.xy() * (view.focal_length / point.z))
}

// What that formula achieves, with any camera and paper, for a point within a million km.
pub proof fn spots_are_in_perspective(spot: Spot, camera: Camera, paper: Paper, point: Vector) {
  require spot.is_image_of(View(camera, paper.frame()), point)
  require point.x.abs() <= 1e9, point.y.abs() <= 1e9, 0.001 <= point.z <= 1e9

  spec focal_length = View(camera, paper.frame()).focal_length
  spec center = paper.frame().center()
  claim leads_back(spot.at.x - center.x, focal_length, point.x, point.z)
  claim leads_back(spot.at.y - center.y, focal_length, point.y, point.z)

  axis_leads_back(center.x, focal_length, point.x, point.z)
  axis_leads_back(center.y, focal_length, point.y, point.z)
}

// The ray from the eye through a spot that's `offset` from the picture's centre passes through a
// point that's `aside` from the camera's axis. The spot is also on the point's own side of the
// centre, where something behind the camera would come out mirrored.
pub spec fn leads_back(offset: F64, focal_length: F64, aside: F64, depth: F64) -> Bool {
  (offset * depth / focal_length - aside).abs() <= 1e-11 * (aside.abs() + depth)
    and if aside >= 0.0 { offset >= 0.0 } else { offset <= 0.0 }
}

proof fn axis_leads_back(center: F64, focal_length: F64, aside: F64, depth: F64) {
  require 0.0 <= center <= 1000.0, 1.0 <= focal_length <= 1e5
  require aside.abs() <= 1e9, 0.001 <= depth <= 1e9

  claim leads_back(center + aside * (focal_length / depth) - center, focal_length, aside, depth)
}

fn project(view: View, point: Vector) -> Spot {
  proved require point.z >= nearest
  claim result.is_image_of(view, point)

  Spot { at: view.frame.center() + point.xy() * (view.focal_length / point.z), depth: point.z }
}

// Whether a spot shows one end of a line, or if that's behind, the place where it meets the lens.
spec fn Spot.is_end_of(self, view: View, end: Vector, other: Vector) -> Bool {
  @is_image_of(view, if end.z >= 0.001 { end } else { at_lens(other, end) })
}

pub spec fn Stroke.is_image_of(self, view: View, from: Vector, to: Vector) -> Bool {
  @from.is_end_of(view, from, to) and @to.is_end_of(view, to, from)
}

// Whether `cut` is the mean of two ends, each weighted by how far the other is from the lens.
spec fn is_in_line(cut: F64, ahead: F64, behind: F64, ahead_z: F64, behind_z: F64) -> Bool {
  weighted = ahead * (0.001 - behind_z) + behind * (ahead_z - 0.001)
  if ahead.abs() <= 1e9 and behind.abs() <= 1e9 {
    (cut * (ahead_z - behind_z) - weighted).abs() <= 1e-5 * (ahead_z - behind_z)
  } else {
    true
  }
}

// Returns the point between two others that's just in front of the camera.
fn at_lens(ahead: Vector, behind: Vector) -> Vector {
  claim result.z == 0.001

  // A line from behind the camera is cut within 0.01 mm of its course, if it's within a million km.
  claim if 0.001 <= ahead.z <= 1e9 and -1e9 <= behind.z <= 0.0 {
    is_in_line(result.x, ahead.x, behind.x, ahead.z, behind.z)
      and is_in_line(result.y, ahead.y, behind.y, ahead.z, behind.z)
  }

  between = ahead.mix(behind, (ahead.z - nearest) / (ahead.z - behind.z))
  vec3(between.x, between.y, nearest)
}

// Draws the part of a straight line that's in front of the camera.
pub fn stroke(view: View, from: Vector, to: Vector) -> Stroke? {
  // A line that's wholly behind the camera isn't drawn, and one that reaches in front of it is.
  claim if from.z <= 0.0 and to.z <= 0.0 { result is none }
  claim if from.z >= 0.001 or to.z >= 0.001 { result is not none }

  // An end that's in front keeps its depth, and one that's behind is cut off at the lens.
  claim if result is some(drawn) {
    drawn.from.depth == (if from.z >= 0.001 { from.z } else { 0.001 })
      and drawn.to.depth == (if to.z >= 0.001 { to.z } else { 0.001 })
  }

  claim if result is some(drawn) { drawn.is_image_of(view, from, to) }

  (start, end) = match (from.z >= nearest, to.z >= nearest) {
    (true, true) => (from, to)
    (true, false) => (from, at_lens(from, to))
    (false, true) => (at_lens(to, from), to)
    (false, false) => return none
  }

  Stroke { from: project(view, start), to: project(view, end) }
}

// Draws the part of a convex polygon that's in front of the camera.
pub fn shape(view: View, corners: [Vector]) -> Shape? {
  claim if corners.all(corner => corner.z <= 0.0) { result is none }
  claim if corners.any(corner => corner.z >= 0.001) { result is not none }

  // Each corner that's in front lands in its place, and the only others are cuts at the lens.
  claim if result is some(drawn) {
    every corner in corners {
      if corner.z >= 0.001 {
        any spot in drawn.corners { spot.is_image_of(view, corner) }
      }
    }
  }

  claim if result is some(drawn) {
    every spot in drawn.corners {
      any corner in corners {
        any other in corners { spot.is_end_of(view, corner, other) }
      }
    }
  }

  if not corners.any(corner => corner.z >= nearest) { return none }
  var spots = List<Spot>(), previous = corners[corners.size - 1]
  for corner in corners {
    if corner.z >= nearest {
      if previous.z < nearest { spots.push(project(view, at_lens(corner, previous))) }
      spots.push(project(view, corner))
    } else if previous.z >= nearest {
      spots.push(project(view, at_lens(previous, corner)))
    }

    previous = corner
  }

  Shape { corners: spots }
}
