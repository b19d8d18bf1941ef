import vectors { vec2 }
import ./paper { Rect }
import ./scene { Camera, Place }

// Its focal length is 200 mm, and its centre is at (100, 50).
fn test_view() -> View {
  frame = Rect { low: vec2(0.0, 0.0), high: vec2(200.0, 100.0) }
  View(Camera { at: Place { x: 0.0, y: 0.0, z: 1.0 }, lens: 36.0 }, frame)
}

// A long line from left to right, at eye level.
fn across(depth: F64) -> Line {
  span = Span { from: -1000.0, to: 1000.0 }
  Line { through: vec3(0.0, 0.0, depth), along: vec3(1.0, 0.0, 0.0), span }
}

fn extents(strokes: [Stroke]) -> List<Text> {
  strokes.map(drawn => "{drawn.from.at.x.abs().to_fixed(0)} to {drawn.to.at.x.to_fixed(0)}")
}

test "a line stops at the frame, and one behind the camera isn't seen" {
  expect extents(Sight(test_view()).strokes(across(10.0))) == ["0 to 200"]
  expect Sight(test_view()).strokes(across(-10.0)).is_empty()
}

// All that's between x = -1 and x = 1, and more than 5 m away.
fn hiding_sight() -> Sight {
  sides: List<HalfSpace> = [
    HalfSpace { normal: vec3(1.0, 0.0, 0.0), offset: 1.0 },
    HalfSpace { normal: vec3(-1.0, 0.0, 0.0), offset: 1.0 },
    HalfSpace { normal: vec3(0.0, 0.0, 1.0), offset: -5.0 },
  ]
  Sight(test_view(), [Region { sides }])
}

test "a shadow hides the middle of a line that's behind it, and none of one in front" {
  expect extents(hiding_sight().strokes(across(10.0))) == ["0 to 80", "120 to 200"]
  expect extents(hiding_sight().strokes(across(4.0))) == ["0 to 200"]
}

test "a shadow hides the middle of a wall that fills the frame" {
  corners = [(-99.0, -99.0), (99.0, -99.0), (99.0, 99.0), (-99.0, 99.0)].map(((x, y)) => {
    vec3(x, y, 10.0)
  })

  shapes = hiding_sight().narrowed_to(corners).shapes(Polygon { corners })
  expect shapes.map(shape => shape.area().round()) == [8000.0, 8000.0]
}
