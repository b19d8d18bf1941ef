// Replaces the vanishing points that are off the sheet with numbered pairs of ticks.
import ./direction { Direction }
import ./paper { Rect }
import ./rulers { End, Margin, Ruler }
import ./thinning { Share }
import ./vanishing { Beyond, VanishingPoint }

pub data Tick { number: Int, direction: Direction, end: End }

pub type Ticks { pub readonly all: List<Tick> = [] }
  // Each number appears exactly twice.
  claim every tick in @all { @all.count(other => other.number == tick.number) == 2 }

  // Ticks that share a number stand for the same vanishing point.
  claim every tick in @all {
    every other in @all {
      if other.number == tick.number { other.direction == tick.direction }
    }
  }

  // The next number is free.
  claim @all.size % 2 == 0 and every tick in @all { 1 <= tick.number <= @all.size / 2 }

pub fn Ticks.empty() -> Ticks { Ticks {} }

pub spec fn Ticks.count_for(self, direction: Direction) -> Int {
  @all.count(tick => tick.direction == direction)
}

spec fn Ticks.has_end(self, direction: Direction, end: End) -> Bool {
  any tick in @all { tick.direction == direction and identical(tick.end, end) }
}

fn Ticks.add_pair(edit self, direction: Direction, ruler: Ruler) {
  number = @all.size / 2 + 1
  @all.push(Tick { number, direction, end: ruler.first })
  @all.push(Tick { number, direction, end: ruler.second })
}

// The sheet has no room for the ticks of so many points.
pub data Crowded {}

// The limit is under `least`, and would leave some point with too few pairs to fix where it is.
pub data LimitTooLow { least: Int }

// The rulers to one point.
type Fan { direction: Direction, point: Beyond, rulers: List<Ruler> }
  claim @rulers.size >= 2

spec fn Fan.has_end(self, direction: Direction, end: End) -> Bool {
  @direction == direction and is_end_of(@rulers, end)
}

spec fn is_end_of(all: [Ruler], end: End) -> Bool {
  any ruler in all { identical(ruler.first, end) or identical(ruler.second, end) }
}

fn Ticks.add_fan(edit self, fan: Fan) {
  claim every way: Direction, end: End {
    @has_end(way, end) == ((old self).has_end(way, end) or fan.has_end(way, end))
  }

  claim @count_for(fan.direction) >= 4
  claim @all.size == (old @all).size + 2 * fan.rulers.size
  claim every way: Direction { @count_for(way) >= (old self).count_for(way) }
  claim every tick in @all {
    tick.direction == fan.direction or (old self).count_for(tick.direction) > 0
  }

  in_order = fan.rulers.sorted_by(ruler => ruler.slot)
  for done, ruler in in_order {
    invariant @count_for(fan.direction) >= 2 * done
    invariant every way: Direction, end: End {
      @has_end(way, end)
        == ((old self).has_end(way, end)
          or (way == fan.direction and is_end_of(in_order[..done], end)))
    }

    @add_pair(fan.direction, ruler)
  }
}

pub spec fn is_off_sheet(points: [VanishingPoint], direction: Direction) -> Bool {
  any point in points {
    point.direction == direction and point.location is :off_sheet(_)
  }
}

// `limit` is the most pairs that may be kept.
pub fn place(points: [VanishingPoint], frame: Rect, limit: Size? = none) -> Ticks {
  // Every point that's off the sheet gets at least two pairs, which is enough to fix where it is.
  claim if succeeds {
    every point in points {
      if point.location is :off_sheet(_) { result.count_for(point.direction) >= 4 }
    }
  }

  // No tick stands for anything else.
  claim if succeeds {
    every tick in result.all { is_off_sheet(points, tick.direction) }
  }

  claim if succeeds and limit is some(most) { result.all.size <= 2 * most }

  marked = points.filter_map(point => if point.location is :on_sheet(at) { at } else { none })
  var margin = Margin(frame, marked)
  var fans = start_fans(edit margin, points)
  share_out(edit margin, edit fans)
  if limit is some(most) { fans = thinned(fans, most) }
  numbered(fans)
}

// A limit never moves a tick: each one is just where one for the same point would be without it.
pub proof fn limit_moves_no_tick(points: [VanishingPoint], frame: Rect, most: Size) {
  claim every way: Direction, end: End {
    if (place(points, frame, most).has_end(way, end) catch _ { false }) {
      place(points, frame).has_end(way, end) catch _ { false }
    }
  }
}

fn start_fans(edit margin: Margin, points: [VanishingPoint]) -> List<Fan> {
  claim if succeeds {
    every point in points {
      if point.location is :off_sheet(_) {
        any fan in result { fan.direction == point.direction }
      }
    }
  }

  claim if succeeds {
    every fan in result { is_off_sheet(points, fan.direction) }
  }

  var fans = List<Fan>()
  for point in points {
    :off_sheet(beyond) = point.location else continue
    first = needed_ruler(edit margin, beyond, [])
    second = needed_ruler(edit margin, beyond, [first])
    fans.push(Fan { direction: point.direction, point: beyond, rulers: [first, second] })
  }

  fans
}

// Only these rulers may spill into the picture, and only if the margin is full.
fn needed_ruler(edit margin: Margin, point: Beyond, earlier: [Ruler]) -> Ruler {
  margin.add_ruler(point, earlier, 1)
    else margin.add_ruler(point, earlier, rulers.lane_count)
    else fail Crowded {}
}

// The points take turns at what's left of the margin.
fn share_out(edit margin: Margin, edit fans: List<Fan>) {
  claim fans.size == (old fans).size
  claim every index, fan in fans { fan.direction == (old fans)[index].direction }

  for _ in 2..rulers.slot_count {
    for edit fan in fans {
      if margin.add_ruler(fan.point, fan.rulers, 1) is some(ruler) { fan.rulers.push(ruler) }
    }
  }
}

spec fn pairs_in(fans: [Fan]) -> Int { fans.sum(fan => fan.rulers.size) }

spec fn Fan.crosses_middle(self) -> Bool {
  any ruler in @rulers { -0.5 < ruler.offset < 0.5 }
}

spec fn Fan.passes_before_center(self) -> Bool {
  any ruler in @rulers { ruler.offset < 0.0 }
}

spec fn Fan.passes_after_center(self) -> Bool {
  any ruler in @rulers { ruler.offset >= 0.0 }
}

fn thinned(fans: [Fan], most: Size) -> List<Fan> {
  claim fails == (most < 2 * fans.size)
  claim if succeeds { pairs_in(result) == min(pairs_in(fans), most) }

  // Each point is left some of the very rulers that it had.
  claim if succeeds {
    result.size == fans.size and every index, fan in result {
      fan.direction == fans[index].direction and every kept in fan.rulers {
        any ruler in fans[index].rulers { identical(ruler, kept) }
      }
    }
  }

  // A point that had a ruler through the middle still has one, and so on each side of the centre.
  claim if succeeds {
    every index, fan in result {
      had = fans[index]
      (fan.crosses_middle() or not had.crosses_middle())
        and (fan.passes_before_center() or not had.passes_before_center())
        and (fan.passes_after_center() or not had.passes_after_center())
    }
  }

  least = thinning.fewest_pairs * fans.size
  if most < least { fail LimitTooLow { least } }
  shares = thinning.thin(
    fans.map(fan => Share { pairs: fan.rulers.size, is_main: fan.direction.is_main() }),
    most,
  )
  List.filled_by(fans.size, index => fans[index].keeping(shares[index].pairs))
}

fn Fan.keeping(self, count: Size) -> Fan {
  require 2 <= count <= @rulers.size

  Fan { ..self, rulers: thinning.spread(@rulers.sorted_by(ruler => ruler.slot), count) }
}

// Each point's numbers run in order across the picture.
fn numbered(fans: [Fan]) -> Ticks {
  claim result.all.size == 2 * pairs_in(fans)
  claim every way: Direction, end: End {
    result.has_end(way, end) == any fan in fans { fan.has_end(way, end) }
  }

  claim every fan in fans { result.count_for(fan.direction) >= 4 }
  claim every tick in result.all {
    any fan in fans { fan.direction == tick.direction }
  }

  var ticks = Ticks {}
  for fan in fans { ticks.add_fan(fan) }

  ticks
}
