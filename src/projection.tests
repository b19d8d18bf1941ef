import vectors { vec2 }
import ./helpers { test_view }

fn is_at(spot: Spot, x: F64, y: F64) -> Bool { (spot.at - vec2(x, y)).length() < 1e-6 }

test "twice as far is half as large" {
  drawn = stroke(test_view(), vec3(1.0, 2.0, 10.0), vec3(1.0, 2.0, 20.0)) else panic("it's ahead")
  expect is_at(drawn.from, 120.0, 90.0) and is_at(drawn.to, 110.0, 70.0)
}

test "a line that passes under the camera runs down the sheet, and doesn't flip into the sky" {
  (ahead, behind) = (vec3(0.0, 1.0, 10.0), vec3(0.0, 1.0, -10.0))
  expect stroke(test_view(), ahead, behind) is some(drawn) and is_at(drawn.to, 100.0, 200_050.0)
  expect stroke(test_view(), behind, ahead) is some(back) and is_at(back.from, 100.0, 200_050.0)
  expect stroke(test_view(), behind, behind * 2.0) is none
}

test "a polygon loses the corner that's behind the camera" {
  corners = [vec3(-1.0, 1.0, 10.0), vec3(1.0, 1.0, 10.0), vec3(0.0, 1.0, -10.0)]
  drawn = shape(test_view(), corners) else panic("most of it is ahead")
  expect drawn.corners.map(spot => spot.depth) == [0.001, 10.0, 10.0, 0.001]
  expect drawn.corners.all(spot => spot.at.y >= 70.0)
}
