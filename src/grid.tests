import ./paper { Paper, Point }
import ./scene { Camera, Place }
import ./sight { Sight }

test multiples {
  4, -9, 8 => [-8, -4, 0, 4, 8]
  4, 1, 3  => []
  1, 5, 2  => []
}

// Its focal length is 390 mm.
fn street_view() -> View {
  View(Camera { at: Place { x: 0.0, y: 0.0, z: 1.6 }, lens: 36.0 }, Paper {}.frame())
}

// Lines a step apart at a depth of z are 390 * 1.6 * step / z² mm apart on the paper.
test "lines across a street thin out to every second, fourth and eighth metre" {
  view = street_view()
  ground = floor(view)
  seen = parallel_lines(view, ground.origin, ground.first, ground.second, 1.0)
    .filter(ruled => not Sight(view).strokes(ruled.line).is_empty())
    .map(ruled => ruled.index)
  expect seen.sorted() == [
    5, 6, 7, 8, 9, 10, 11, 12, 13, 14, 15, 16, 17, 18, 19, 20, 22, 24, 26, 28, 32, 36, 40, 48, 64,
    96, 128, 256,
  ]
}

// The model tries every line on a small surface, and measures its gap by projecting a second line.
test "a line is drawn wherever it has room, and nowhere else" (turn: u8, tilt: i8, roll: i8) {
  at = Place { x: 20.3, y: 30.7, z: 2.5 }
  camera = Camera { at, turn: F64(turn) * 1.4, tilt: F64(tilt) / 3.0, roll: F64(roll), lens: 20.0 }
  view = View(camera, Paper {}.frame())
  extent = Span { from: 0.0, to: 64.0 }
  ground = floor(view)
  (along, across) = (Axis { ..ground.first, extent }, Axis { ..ground.second, extent })
  kept = parallel_lines(view, ground.origin, along, across, 0.5)
  expect Set.of(kept.map(ruled => ruled.index)).size == kept.size
  for index in 1..128 {
    stride = [64, 32, 16, 8, 4, 2, 1].first_where(power => index % power == 0) else panic("1 does")
    for x in [1.0, 15.0, 21.0, 40.0, 63.0] {
      y = F64(index) * 0.5
      here = in_frame(view, x, y) else continue
      onward = ((in_frame(view, x + 1e-4, y) else continue) - here).normalize_or_zero()
      aside = (in_frame(view, x, y + 1e-4) else continue) - here
      gap = onward.cross(aside).abs() / 1e-4 * 0.5 * F64(stride)
      is_drawn =
        kept.any(ruled => ruled.index == index and ruled.line.span.from < x < ruled.line.span.to)
      expect if is_drawn { gap > 1.599 } else { gap < 1.601 }
    }
  }
}

// Where a point on the ground appears, from the frame's centre.
fn in_frame(view: View, x: F64, y: F64) -> Point? {
  point = view.point(vec3(x, y, 0.0))
  spot = point.xy() * (view.focal_length / point.z)
  if point.z > 0.0 and spot.x.abs() < 195.0 and spot.y.abs() < 127.0 { spot } else { none }
}
