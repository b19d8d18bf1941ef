// The paper. Positions on it are in millimetres, right and down from its top left corner.
import vectors { Vec2, vec2 }
import ./span

pub type Point = Vec2<F64>
pub data Rect { low: Point, high: Point }

pub fn Rect.size(self) -> Point { @high - @low }
pub fn Rect.center(self) -> Point { (@low + @high) / 2.0 }

pub fn Rect.shrunk(self, by: F64) -> Rect {
  Rect { low: @low + vec2(by, by), high: @high - vec2(by, by) }
}

pub fn Rect.has(self, point: Point) -> Bool {
  @low.x <= point.x <= @high.x and @low.y <= point.y <= @high.y
}

pub fn Rect.overlaps(self, other: Rect) -> Bool {
  @low.x < other.high.x
    and other.low.x < @high.x
    and @low.y < other.high.y
    and other.low.y < @high.y
}

// Returns where an endless line enters and leaves the rectangle, or none if it misses.
pub fn Rect.crossing(self, through: Point, along: Point) -> (Point, Point)? {
  var inside = span.endless
  for axis in 0..2 {
    (start, slope) = (through.component(axis), along.component(axis))
    inside = try inside.where_positive(start - @low.component(axis), slope)
    inside = try inside.where_positive(@high.component(axis) - start, -slope)
  }

  (through + along * inside.from, through + along * inside.to)
}

// Whether the straight line from one point to another passes through the rectangle.
pub fn Rect.meets(self, from: Point, to: Point) -> Bool {
  @overlaps(Rect { low: from.min(to), high: from.max(to) })
    and @crossing(from, to - from) is not none
}

pub table Format | short_side: F64 | long_side: F64 {
  a4             | 210.0           | 297.0
  a3             | 297.0           | 420.0
  a2             | 420.0           | 594.0
  letter         | 215.9           | 279.4
  tabloid        | 279.4           | 431.8
}

pub type Orientation = landscape | portrait
pub data Paper { format: Format = :a3, orientation: Orientation = :landscape }

const margin = 15.0
const caption_height = 13.0

pub fn Paper.sheet(self) -> Rect {
  high = match @orientation {
    :landscape => vec2(@format.long_side, @format.short_side)
    :portrait => vec2(@format.short_side, @format.long_side)
  }

  Rect { low: vec2(0.0, 0.0), high }
}

// The part of the sheet that holds the picture. The ticks go around it, and the caption below them.
pub fn Paper.frame(self) -> Rect {
  claim result.low.x == 15.0 and 100.0 <= result.high.x <= 600.0
  claim result.low.y == 15.0 and 100.0 <= result.high.y <= 600.0

  Rect { low: vec2(margin, margin), high: @sheet().high - vec2(margin, margin + caption_height) }
}

expect Paper {}.frame() == Rect { low: vec2(15.0, 15.0), high: vec2(405.0, 269.0) }
expect Paper { format: :a4, orientation: :portrait }.sheet().size() == vec2(210.0, 297.0)
