// A camera and the frame that it fills. In camera space the eye is at the origin, x runs right and
// y down, as on the paper, and z is the depth in front of the camera, all in metres.
import vectors { Vec3, vec2, vec3 }
import ./paper { Point, Rect }
import ./scene { Camera }

pub type Vector = Vec3<F64>

pub const up: Vector = vec3(0.0, 0.0, 1.0)
const film_width = 36.0

// The level direction that's this many degrees clockwise from north.
pub fn bearing(degrees: F64) -> Vector {
  vec3(degrees.to_radians().sin(), degrees.to_radians().cos(), 0.0)
}

pub type View {
  pub readonly frame: Rect,
  pub readonly focal_length: F64,  // in millimetres of paper
  eye: Vector,
  right: Vector,
  down: Vector,
  forward: Vector,
}

pub fn View.new(camera: Camera, frame: Rect) -> View {
  claim identical(result.frame, frame)

  // The film is 36 mm along the picture's longer side.
  claim if 1.0 <= frame.size().x <= 1000.0 and 1.0 <= frame.size().y <= 1000.0 {
    result.focal_length == camera.lens / 36.0 * max(frame.size().x, frame.size().y)
  }

  (tilt, roll) = (camera.tilt.to_radians(), camera.roll.to_radians())
  ahead = bearing(camera.turn)
  level_right = bearing(camera.turn + 90.0)
  level_down = ahead * tilt.sin() - up * tilt.cos()
  View {
    frame,
    focal_length: camera.lens / film_width * frame.size().max_abs_component(),
    eye: camera.at.vector(),
    right: level_right * roll.cos() + level_down * roll.sin(),
    down: level_down * roll.cos() - level_right * roll.sin(),
    forward: ahead * tilt.cos() + up * tilt.sin(),
  }
}

// These two take a direction or a point from the level into camera space.
pub fn View.direction(self, in_level: Vector) -> Vector {
  vec3(in_level.dot(@right), in_level.dot(@down), in_level.dot(@forward))
}

pub fn View.point(self, in_level: Vector) -> Vector { @direction(in_level - @eye) }

// The length of the ray to a corner of the frame, for each metre of depth.
pub fn View.corner_ray(self) -> F64 { (@frame.size().length() / 2.0 / @focal_length).hypot(1.0) }

// Returns the ends of the horizon, or none if it misses the frame.
pub fn View.horizon(self) -> (Point, Point)? {
  zenith = @direction(up)
  skyward = try zenith.xy().normalize()
  offset = -@focal_length * zenith.z / zenith.xy().length()
  @frame.crossing(@frame.center() + skyward * offset, skyward.perpendicular())
}
