// A stretch of a line, by distance along it. Cutting these, and not points, keeps long lines exact.

pub data Span { from: F64, to: F64 }

pub const endless = Span { from: -F64.infinity(), to: F64.infinity() }

// Returns the part where `value + slope * t` isn't negative.
pub fn Span.where_positive(self, value: F64, slope: F64) -> Span? {
  if slope == 0.0 {
    return if value >= 0.0 { self } else { none }
  }

  crossing = -value / slope
  part = if slope > 0.0 {
    Span { from: max(@from, crossing), to: @to }
  } else {
    Span { from: @from, to: min(@to, crossing) }
  }

  if part.from < part.to { part } else { none }
}

// Returns the same stretches in order, with any that overlap made into one.
pub fn joined(spans: [Span]) -> List<Span> {
  var whole = List<Span>()
  for span in spans.sorted_by(span => span.from) {
    if edit whole.last() is some(last) and span.from <= last.to {
      last.to = max(last.to, span.to)
    } else {
      whole.push(span)
    }
  }

  whole
}

test "spans that touch or hold each other are joined" {
  spans = [(5.0, 6.0), (0.0, 3.0), (1.0, 2.0), (3.0, 4.0)].map(((from, to)) => Span { from, to })
  expect joined(spans) == [Span { from: 0.0, to: 4.0 }, Span { from: 5.0, to: 6.0 }]
}

test "a span is cut on the side that's negative" {
  span = Span { from: 0.0, to: 10.0 }
  expect span.where_positive(-4.0, 2.0) == Span { from: 2.0, to: 10.0 }
  expect span.where_positive(4.0, -2.0) == Span { from: 0.0, to: 2.0 }
  expect span.where_positive(0.0, 0.0) == span
  expect span.where_positive(-1.0, 0.0) is none
  expect span.where_positive(-10.0, 1.0) is none
}
