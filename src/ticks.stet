// Replaces the vanishing points that are off the sheet with numbered pairs of ticks.
import ./direction { Direction }
import ./paper { Rect }
import ./rulers { End, Margin, Ruler }
import ./vanishing { Beyond, VanishingPoint }

pub data Tick { number: Int, direction: Direction, end: End }

pub type Ticks { pub readonly all: List<Tick> = [] }
  // Each number appears exactly twice.
  claim every tick in @all { @all.count(other => other.number == tick.number) == 2 }

  // Ticks that share a number stand for the same vanishing point.
  claim every tick in @all {
    every other in @all {
      if other.number == tick.number { other.direction == tick.direction }
    }
  }

  // The next number is free.
  claim @all.size % 2 == 0 and every tick in @all { 1 <= tick.number <= @all.size / 2 }

pub fn Ticks.empty() -> Ticks { Ticks {} }

pub spec fn Ticks.count_for(self, direction: Direction) -> Int {
  @all.count(tick => tick.direction == direction)
}

fn Ticks.add_pair(edit self, direction: Direction, ruler: Ruler) {
  number = @all.size / 2 + 1
  @all.push(Tick { number, direction, end: ruler.first })
  @all.push(Tick { number, direction, end: ruler.second })
}

// The sheet has no room for the ticks of so many points.
pub data Crowded {}

// The rulers to one point.
type Fan { direction: Direction, point: Beyond, rulers: List<Ruler> }
  claim @rulers.size >= 2

fn Ticks.add_fan(edit self, fan: Fan) {
  claim @count_for(fan.direction) >= 4
  claim every way: Direction { @count_for(way) >= (old self).count_for(way) }
  claim every tick in @all {
    tick.direction == fan.direction or (old self).count_for(tick.direction) > 0
  }

  for done, ruler in fan.rulers.sorted_by(ruler => ruler.slot) {
    invariant @count_for(fan.direction) >= 2 * done

    @add_pair(fan.direction, ruler)
  }
}

pub spec fn is_off_sheet(points: [VanishingPoint], direction: Direction) -> Bool {
  any point in points {
    point.direction == direction and point.location is :off_sheet(_)
  }
}

pub fn place(points: [VanishingPoint], frame: Rect) -> Ticks {
  // Every point that's off the sheet gets at least two pairs, which is enough to fix where it is.
  claim if succeeds {
    every point in points {
      if point.location is :off_sheet(_) { result.count_for(point.direction) >= 4 }
    }
  }

  // No tick stands for anything else.
  claim if succeeds {
    every tick in result.all { is_off_sheet(points, tick.direction) }
  }

  marked = points.filter_map(point => if point.location is :on_sheet(at) { at } else { none })
  var margin = Margin(frame, marked)
  var fans = start_fans(edit margin, points)
  share_out(edit margin, edit fans)
  numbered(fans)
}

fn start_fans(edit margin: Margin, points: [VanishingPoint]) -> List<Fan> {
  claim if succeeds {
    every point in points {
      if point.location is :off_sheet(_) {
        any fan in result { fan.direction == point.direction }
      }
    }
  }

  claim if succeeds {
    every fan in result { is_off_sheet(points, fan.direction) }
  }

  var fans = List<Fan>()
  for point in points {
    :off_sheet(beyond) = point.location else continue
    first = needed_ruler(edit margin, beyond, [])
    second = needed_ruler(edit margin, beyond, [first])
    fans.push(Fan { direction: point.direction, point: beyond, rulers: [first, second] })
  }

  fans
}

// Only these rulers may spill into the picture, and only if the margin is full.
fn needed_ruler(edit margin: Margin, point: Beyond, earlier: [Ruler]) -> Ruler {
  margin.add_ruler(point, earlier, 1)
    else margin.add_ruler(point, earlier, rulers.lane_count)
    else fail Crowded {}
}

// The points take turns at what's left of the margin.
fn share_out(edit margin: Margin, edit fans: List<Fan>) {
  claim fans.size == (old fans).size
  claim every index, fan in fans { fan.direction == (old fans)[index].direction }

  for _ in 2..rulers.slot_count {
    for edit fan in fans {
      if margin.add_ruler(fan.point, fan.rulers, 1) is some(ruler) { fan.rulers.push(ruler) }
    }
  }
}

// Each point's numbers run in order across the picture.
fn numbered(fans: [Fan]) -> Ticks {
  claim every fan in fans { result.count_for(fan.direction) >= 4 }
  claim every tick in result.all {
    any fan in fans { fan.direction == tick.direction }
  }

  var ticks = Ticks {}
  for fan in fans { ticks.add_fan(fan) }

  ticks
}
