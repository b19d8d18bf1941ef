import ./paper { Paper }

fn fill(edit margin: Margin, point: Beyond, lanes: Int) -> List<Ruler> {
  var found = List<Ruler>()
  while margin.add_ruler(point, found, lanes) is some(ruler) { found.push(ruler) }
  found
}

test "rulers to a point that's infinitely far to the left are level and evenly spaced" {
  var margin = Margin(Paper {}.frame(), [])
  found = fill(edit margin, Beyond { toward: vec2(-1.0, 0.0), distance: 1e9 }, 1)
  expect found.size == 12
  for ruler in found {
    y = 15.0 + 254.0 * (F64(ruler.slot) + 0.5) / 12.0
    expect (ruler.offset - (y - 142.0) / 127.0).abs() < 1e-5
    expect (ruler.first.inner - vec2(15.0, y)).length() < 1e-3
    expect (ruler.second.outer - vec2(408.0, y)).length() < 1e-3
  }
}

test "every tick is in line with its point, on the paper and clear of the others" (
  paper: Paper,
  bearings: List<(u8, u16)>,
  uses_inner_lanes: Bool,
) {
  frame = paper.frame()
  var margin = Margin(frame, []), ends = List<End>()
  for (turn, past_edge) in bearings.first_items(6) {
    toward = vec2(F64(turn).cos(), F64(turn).sin())
    (_, edge) = paper.sheet().shrunk(4.0).crossing(frame.center(), toward) else panic("it's inside")
    point = Beyond { toward, distance: (edge - frame.center()).length() + F64(past_edge) }
    target = frame.center() + toward * point.distance
    for ruler in fill(edit margin, point, if uses_inner_lanes { lane_count } else { 1 }) {
      along = (ruler.second.inner - ruler.first.inner).normalize_or_zero()
      for place in [target, ruler.first.outer, ruler.second.outer] {
        expect along.length() > 0.9 and along.cross(place - ruler.first.inner).abs() < 1e-6
      }

      ends.extend([ruler.first, ruler.second])
    }
  }

  for index, end in ends {
    expect frame.shrunk(-8.0).has(end.footprint().low)
      and frame.shrunk(-8.0).has(end.footprint().high)
    for other in ends[..index] {
      apart = (other.label - end.label).abs()
      expect apart.x >= 4.59 or apart.y >= 2.79
    }
  }
}
