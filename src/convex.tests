import vectors { vec3 }

// All points with x from `low` to `high`.
fn slab(low: F64, high: F64) -> Region {
  east = vec3(1.0, 0.0, 0.0)
  Region {
    sides: [HalfSpace { normal: east, offset: -low }, HalfSpace { normal: -east, offset: high }],
  }
}

const ten_metres = Line {
  through: vec3(0.0, 5.0, 5.0),
  along: vec3(1.0, 0.0, 0.0),
  span: Span { from: 0.0, to: 10.0 },
}

test "a line is cut to the part that's in a region" {
  expect ten_metres.inside(slab(2.0, 12.0))?.span == Span { from: 2.0, to: 10.0 }
  expect ten_metres.inside(slab(11.0, 12.0)) is none
}
