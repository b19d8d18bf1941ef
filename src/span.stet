// A stretch of a line, by distance along it. Cutting these, and not points, keeps long lines exact.

pub data Span { from: F64, to: F64 }

pub const endless = Span { from: -F64.infinity(), to: F64.infinity() }

// Returns the part where `value + slope * t` isn't negative.
pub fn Span.where_positive(self, value: F64, slope: F64) -> Span? {
  if slope == 0.0 {
    return if value >= 0.0 { self } else { none }
  }

  crossing = -value / slope
  part = if slope > 0.0 {
    Span { from: max(@from, crossing), to: @to }
  } else {
    Span { from: @from, to: min(@to, crossing) }
  }

  if part.from < part.to { part } else { none }
}

test "a span is cut on the side that's negative" {
  span = Span { from: 0.0, to: 10.0 }
  expect span.where_positive(-4.0, 2.0) == Span { from: 2.0, to: 10.0 }
  expect span.where_positive(4.0, -2.0) == Span { from: 0.0, to: 2.0 }
  expect span.where_positive(0.0, 0.0) == span
  expect span.where_positive(-1.0, 0.0) is none
  expect span.where_positive(-10.0, 1.0) is none
}
