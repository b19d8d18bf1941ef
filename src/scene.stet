// What the artist asks for. The level is measured in metres: x runs east, y north, and z up from
// the ground. Angles are in degrees, and a turn is clockwise as seen from above.
import vectors { Vec3, vec3 }
import ./paper { Paper }

// Within 1,000 km of the origin, floats are far finer than the gap that hidden lines are tested
// with.
pub type Coordinate = F64 where -1_000_000.0 <= it <= 1_000_000.0
pub type Elevation = F64 where 0.0 <= it <= 1_000_000.0
pub type Length = F64 where 0.001 <= it <= 1_000_000.0
pub type Steps = Int where 2 <= it <= 200
pub type Pairs = Int where 2 <= it <= 999
pub type Angle = F64 where -360.0 <= it <= 360.0
pub type Tilt = F64 where -90.0 <= it <= 90.0

// A focal length in millimetres, for film that's 36 mm along the picture's longer side.
pub type Lens = F64 where 1.0 <= it <= 5_000.0

pub data Place { x: Coordinate, y: Coordinate, z: Elevation }

pub fn Place.vector(self) -> Vec3<F64> { vec3(@x, @y, @z) }

// With no turn it looks north. It tilts upward, and rolls clockwise as seen from behind.
pub data Camera {
  at: Place,
  turn: Angle = 0.0,
  tilt: Tilt = 0.0,
  roll: Angle = 0.0,
  lens: Lens = 35.0,
}

// A block fills the whole cuboid of its width, depth and height, and the other forms fill part of
// it. Before they're turned, ramps and stairs rise northward, and a roof's ridge runs east.
pub type Form = block | ramp | roof | stairs(Steps)

// Before a solid is turned about `at`, that's its bottom south-west corner, its width runs east and
// its depth north. `line` is its line in the scene file.
pub data Solid {
  at: Place,
  width: Length,
  depth: Length,
  height: Length,
  turn: Angle = 0.0,
  form: Form = :block,
  line: Int = 0,
}

// Someone who stands with their feet at `at`.
pub data Figure { at: Place, height: Length = 1.8, line: Int = 0 }

// The most pairs of ticks that the sheet may have.
pub data TickLimit { pairs: Pairs, line: Int = 0 }

pub data Scene {
  title: Text = "",
  paper: Paper = Paper {},
  camera: Camera,
  spacing: Length = 1.0,
  tick_limit: TickLimit? = none,
  solids: List<Solid> = [],
  figures: List<Figure> = [],
}

// Why a scene can't be drawn. `line` is none if it's about the whole scene.
pub data Mistake { line: Int?, message: Text }
