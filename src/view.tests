import ./helpers { test_frame }
import ./scene { Place }

fn view_of(turn: F64 = 0.0, tilt: F64 = 0.0, roll: F64 = 0.0) -> View {
  View(Camera { at: Place { x: 1.0, y: 2.0, z: 3.0 }, turn, tilt, roll, lens: 36.0 }, test_frame)
}

fn is_close(a: Vector, b: Vector) -> Bool { (a - b).length() < 1e-9 }

fn horizon_of(tilt: F64, roll: F64) -> Text {
  (from, to) = view_of(tilt: tilt, roll: roll).horizon() else return "none"
  [from, to].map(end => "{end.x.abs().to_fixed(1)},{end.y.abs().to_fixed(1)}").join(" ")
}

test "a camera faces north, turns clockwise and tilts upward" {
  expect is_close(view_of().point(vec3(3.0, 12.0, 0.0)), vec3(2.0, 3.0, 10.0))
  expect is_close(view_of(turn: 90.0).point(vec3(11.0, 0.0, 3.0)), vec3(2.0, 0.0, 10.0))
  expect is_close(view_of(tilt: 90.0).point(vec3(1.0, 4.0, 13.0)), vec3(0.0, 2.0, 10.0))
}

// 200 tan 10° is 35.3, and 100 tan 10° is 17.6.
test horizon_of {
  0.0, 0.0   => "0.0,50.0 200.0,50.0"
  10.0, 0.0  => "0.0,85.3 200.0,85.3"
  -10.0, 0.0 => "0.0,14.7 200.0,14.7"
  0.0, 10.0  => "0.0,67.6 200.0,32.4"
  15.0, 0.0  => "none"
  -90.0, 0.0 => "none"
}

test "any camera keeps lengths as they are" (camera: Camera) {
  length = View(camera, test_frame).direction(vec3(2.0, 3.0, 6.0)).length()
  expect length.is_near(7.0, 1e-9)
}
