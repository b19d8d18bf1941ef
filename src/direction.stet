// The directions that edges run in. Edges in one direction share a vanishing point.
import ./rounding { thousandths }
import ./view { Vector }

// A bearing is in thousandths of a degree from north, and under 180°, since an edge runs both ways.
// It's a whole number so that solids turned by 10.1° and 100.1° share their directions.
// The way up a slope has a pitch in the same unit, and its bearing is under 360°.
pub type Direction = upright | level(bearing: Int) | uphill(pitch: Int, bearing: Int)

pub const north_south: Direction = :level(0)
pub const east_west: Direction = :level(90_000)

// Whether it's one of the level's own three directions, and not a turned solid's or a slope's.
pub fn Direction.is_main(self) -> Bool {
  self == east_west or self == north_south or self == :upright
}

pub fn degrees(angle: Int) -> F64 { F64(angle) / 1000.0 }

pub fn level(bearing: F64) -> Direction { :level(thousandths(bearing).floor_mod(180_000)) }

// A slope that's all but level or upright doesn't get a second point in the same place.
pub fn uphill(pitch: F64, bearing: F64) -> Direction {
  match thousandths(pitch) {
    0 => level(bearing)
    90_000 => :upright
    else => :uphill(thousandths(pitch), thousandths(bearing).floor_mod(360_000))
  }
}

pub fn Direction.vector(self) -> Vector {
  match self {
    :upright => view.up
    :level(bearing) => view.bearing(degrees(bearing))
    :uphill(pitch, bearing) => {
      angle = degrees(pitch).to_radians()
      view.bearing(degrees(bearing)) * angle.cos() + view.up * angle.sin()
    }
  }
}

expect level(100.1) == level(10.1 + 90.0) and level(100.1) == level(-79.9)
expect level(-360.0) == north_south and level(270.0) == east_west
expect uphill(14.0362, -90.0) == uphill(14.0358, 270.0) and uphill(30.0, 0.0) != uphill(30.0, 180.0)
expect uphill(30.0, 359.9999) == :uphill(30_000, 0) and uphill(30.001, 0.0) != uphill(30.0, 0.0)
expect uphill(0.0004, 180.0) == north_south and uphill(89.9996, 12.0) == :upright
