// The directions that edges run in. Edges in one direction share a vanishing point.
import ./view { Vector }

// A bearing is in thousandths of a degree from north, and under 180°, since an edge runs both ways.
// It's a whole number so that blocks turned by 10.1° and 100.1° share their directions.
pub type Direction = upright | level(bearing: Int)

pub const north_south: Direction = :level(0)
pub const east_west: Direction = :level(90_000)

pub fn level(degrees: F64) -> Direction {
  thousandths = (degrees * 1000.0).round().to_int() else panic("an angle is a turn or two at most")
  :level(thousandths.floor_mod(180_000))
}

pub fn Direction.vector(self) -> Vector {
  match self {
    :upright => view.up
    :level(bearing) => view.bearing(F64(bearing) / 1000.0)
  }
}

expect level(100.1) == level(10.1 + 90.0) and level(100.1) == level(-79.9)
expect level(-360.0) == north_south and level(270.0) == east_west
