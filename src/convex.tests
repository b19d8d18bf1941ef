import vectors { vec3 }

// All points with x from `low` to `high`.
fn slab(low: F64, high: F64) -> Region {
  east = vec3(1.0, 0.0, 0.0)
  Region {
    sides: [HalfSpace { normal: east, offset: -low }, HalfSpace { normal: -east, offset: high }],
  }
}

const ten_metres = Line {
  through: vec3(0.0, 5.0, 5.0),
  along: vec3(1.0, 0.0, 0.0),
  span: Span { from: 0.0, to: 10.0 },
}

test "a line is cut to the part that's in a region" {
  expect ten_metres.inside(slab(2.0, 12.0))?.span == Span { from: 2.0, to: 10.0 }
  expect ten_metres.inside(slab(11.0, 12.0)) is none
}

test "a region takes a bite out of a line" {
  var parts = List<Line>()
  ten_metres.outside(slab(2.0, 3.0), edit parts)
  ten_metres.outside(slab(-1.0, 11.0), edit parts)
  ten_metres.outside(slab(11.0, 12.0), edit parts)
  expect parts.map(part => (part.span.from, part.span.to)) == [(0.0, 2.0), (3.0, 10.0), (0.0, 10.0)]
}

fn area(polygon: Polygon) -> F64 {
  corners = polygon.corners
  var twice = 0.0
  for i, corner in corners { twice += corner.cross(corners[(i + 1) % corners.size]).z }
  twice / 2.0
}

test "the parts of a polygon inside and outside a region add up to it" (
  planes: List<(i8, i8, i8)>,
) {
  sides = planes.map(((x, y, offset)) => {
    HalfSpace { normal: vec3(F64(x), F64(y), 0.0), offset: F64(offset) }
  })

  triangle = Polygon { corners: [vec3(-2.0, -2.0, 0.0), vec3(4.0, -2.0, 0.0), vec3(0.0, 3.0, 0.0)] }
  var parts = List<Polygon>()
  triangle.outside(Region { sides }, edit parts)
  if triangle.inside(Region { sides }) is some(part) { parts.push(part) }
  expect parts.sum(part => area(part)).is_near(15.0, 1e-9)
}

test "a region that only grazes a polygon leaves it whole, and cuts no sliver from it" {
  triangle = Polygon { corners: [vec3(0.0, 0.0, 0.0), vec3(4.0, 0.0, 0.0), vec3(0.0, 3.0, 0.0)] }
  rounding = each(-1e-12, 0.0, 1e-12)
  var parts = List<Polygon>()
  triangle.outside(slab(-1.0, rounding), edit parts)
  expect parts == [triangle]
  triangle.outside(slab(rounding, 2.0), edit parts)
  expect parts.size == 2 and area(parts[1]).is_near(1.5, 1e-9)
}
