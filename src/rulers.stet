// Finds room around the frame for the ends of ruler lines to a vanishing point that's off the
// sheet.
import vectors { vec2 }
import ./paper { Point, Rect }
import ./vanishing { Beyond }

// These are in millimetres of paper. A label has room for three digits.
const tick_length = 3.0
const longest_tick = 9.0
const least_rise = 1.3  // A tick that leaves at a slant is lengthened until it's this far out.
const margin_width = 8.0
const half_label = vec2(2.3, 1.4)
const shortest_ruler = 40.0

// Ticks stand in the margin, which is lane 0. If that's full, there are more lanes inside the
// frame.
pub const lane_count = 6
const lane_width = 8.5

// The lines that cross the frame are split into equal angles, each with room for one ruler. They're
// filled in this order, so that a few rulers still spread over the picture.
const slot_order = [3, 8, 5, 10, 1, 6, 2, 9, 4, 7, 0, 11]
pub const slot_count = slot_order.size

// Where to try in a slot, from its middle outward. On A4, only the last two are a whole label's
// width from the middle.
const nudges = [0.5, 0.4, 0.6, 0.3, 0.7, 0.2, 0.8, 0.1, 0.9]

// A short stroke along a ruler line, and the middle of its number.
pub data End { inner: Point, outer: Point, label: Point }

// `slot` orders a point's rulers across the picture. `offset` is 0 for one through its centre,
// and -1 or 1 for one that only touches a corner. So it's within a half for one that crosses the
// middle, which is the centred rectangle of half the picture's width and height.
pub data Ruler { slot: Int, offset: F64, first: End, second: End }

pub fn End.footprint(self) -> Rect {
  Rect {
    low: @inner.min(@outer).min(@label - half_label),
    high: @inner.max(@outer).max(@label + half_label),
  }
}

// `taken` is the paper that's already used.
pub type Margin { frame: Rect, taken: List<Rect> }

// Nothing is put over the marks at `reserved`.
pub fn Margin.new(frame: Rect, reserved: [Point]) -> Margin {
  Margin { frame, taken: reserved.map(at => Rect { low: at - 3.0, high: at + 3.0 }) }
}

// Takes room in the first `lanes` lanes for one more ruler to `point`, if there is any.
pub fn Margin.add_ruler(edit self, point: Beyond, earlier: [Ruler], lanes: Int) -> Ruler? {
  (low, high) = angles_across(@frame, point)
  for slot in slot_order {
    if earlier.any(ruler => ruler.slot == slot) { continue }
    for nudge in nudges {
      angle = low + (high - low) * (F64(slot) + nudge) / F64(slot_count)
      along = (-point.toward).rotate(vec2(angle.cos(), angle.sin()))

      // Its nearest point to the centre is exact even if the vanishing point is very far away.
      aside = point.distance * angle.sin()
      through = @frame.center() + along.perpendicular() * aside
      first = @free_end(through, -along, lanes) else continue
      second = @free_end(through, along, lanes) else continue
      if (first.inner - second.inner).length() < shortest_ruler { continue }
      @taken.extend([first.footprint(), second.footprint()])
      farthest_corner = along.perpendicular().abs().dot(@frame.size() / 2.0)
      return Ruler { slot, offset: aside / farthest_corner, first, second }
    }
  }

  none
}

// Returns the least and the greatest angle from the frame's centre to a corner, as `point` sees
// them.
fn angles_across(frame: Rect, point: Beyond) -> (F64, F64) {
  inward = -point.toward
  var low = 0.0, high = 0.0
  for signs in [vec2(-1.0, -1.0), vec2(1.0, -1.0), vec2(1.0, 1.0), vec2(-1.0, 1.0)] {
    corner = frame.size() * signs / 2.0
    angle = inward.cross(corner).atan2(point.distance + inward.dot(corner))
    low = min(low, angle)
    high = max(high, angle)
  }

  (low, high)
}

// Returns a tick where a line leaves the outermost lane that has room for it.
fn Margin.free_end(self, through: Point, along: Point, lanes: Int) -> End? {
  for lane in 0..lanes {
    border = @frame.shrunk(F64(lane) * lane_width)
    (_, inner) = try border.crossing(through, along)
    away = outward(border, inner)
    length = max(tick_length, least_rise / along.dot(away).abs())
    outer = inner + along * length
    end = End { inner, outer, label: outer + away * (half_label + 0.3) }
    if length <= longest_tick and @has_room(end.footprint()) { return end }
  }

  none
}

fn Margin.has_room(self, footprint: Rect) -> Bool {
  bounds = @frame.shrunk(-margin_width)
  bounds.has(footprint.low)
    and bounds.has(footprint.high)
    and not @taken.any(used => used.overlaps(footprint))
}

// The way out through the side that a point is on.
fn outward(border: Rect, point: Point) -> Point {
  offset = (point - border.center()) / border.size()
  if offset.x.abs() > offset.y.abs() {
    vec2(offset.x.sign(), 0.0)
  } else {
    vec2(0.0, offset.y.sign())
  }
}
