import ./helpers { area_of, test_view }

// A long line from left to right, at eye level.
fn across(depth: F64) -> Line {
  span = Span { from: -1000.0, to: 1000.0 }
  Line { through: vec3(0.0, 0.0, depth), along: vec3(1.0, 0.0, 0.0), span }
}

fn extents(strokes: [Stroke]) -> List<Text> {
  strokes.map(drawn => "{drawn.from.at.x.abs().to_fixed(0)} to {drawn.to.at.x.to_fixed(0)}")
}

test "a line stops at the frame, and one behind the camera isn't seen" {
  expect extents(Sight(test_view()).strokes(across(10.0))) == ["0 to 200"]
  expect Sight(test_view()).strokes(across(-10.0)).is_empty()
}

// All that's between x = -1 and x = 1, and more than 5 m away.
fn hiding_sight() -> Sight {
  sides: List<HalfSpace> = [
    HalfSpace { normal: vec3(1.0, 0.0, 0.0), offset: 1.0 },
    HalfSpace { normal: vec3(-1.0, 0.0, 0.0), offset: 1.0 },
    HalfSpace { normal: vec3(0.0, 0.0, 1.0), offset: -5.0 },
  ]
  Sight(test_view(), [Region { sides }])
}

test "a shadow hides the middle of a line that's behind it, and none of one in front" {
  expect extents(hiding_sight().strokes(across(10.0))) == ["0 to 80", "120 to 200"]
  expect extents(hiding_sight().strokes(across(4.0))) == ["0 to 200"]
}

test "a shadow hides the middle of a wall that fills the frame" {
  corners = [(-99.0, -99.0), (99.0, -99.0), (99.0, 99.0), (-99.0, 99.0)].map(((x, y)) => {
    vec3(x, y, 10.0)
  })

  shapes = hiding_sight().narrowed_to(corners).shapes(Polygon { corners })
  expect shapes.map(shape => area_of(shape).round()) == [8000.0, 8000.0]
}
