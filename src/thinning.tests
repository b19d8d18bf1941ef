import ./paper { Point }
import ./rulers { End }

fn shares_of(level: [Size], turned: [Size]) -> List<Share> {
  level.map(pairs => Share { pairs, is_main: true })
    + turned.map(pairs => Share { pairs, is_main: false })
}

fn kept(level: [Size], turned: [Size], most: Size) -> Text {
  thin(shares_of(level, turned), most).map(share => "{share.pairs}").join(" ")
}

test kept {
  [], [], 2                      => ""
  [12, 12], [], 999              => "12 12"
  [12, 12], [], 24               => "12 12"
  [12, 12], [], 9                => "5 4"
  [12, 12], [12, 10, 10], 55     => "12 12 11 10 10"
  [12, 12], [12, 10, 10], 36     => "12 12 4 4 4"
  [11, 10, 11], [11, 12, 10], 42 => "11 10 11 4 3 3"
  [11, 10, 11], [11, 12, 10], 37 => "11 10 10 2 2 2"
  [3, 12], [2, 7], 12            => "3 5 2 2"
  [3, 12], [2, 7], 7             => "2 2 2 2"
}

// Works the other way: each point starts with two pairs, and the rest are dealt out in rounds, to
// the level's points until they have all of theirs and then to the others.
fn dealt(shares: [Share], most: Size) -> List<Share> {
  var hands = shares.map(share => Share { ..share, pairs: 2 }), left = most - 2 * shares.size
  for is_main in [true, false] {
    for round in 3..=12 {
      for index, share in shares {
        if left <= 0 or share.is_main != is_main or share.pairs < round { continue }
        hands[index].pairs = round
        left -= 1
      }
    }
  }

  hands
}

test "thinning leaves what dealing the pairs out would" (points: List<(u8, Bool)>, pick: u16) {
  shares = points.map(((pairs, is_main)) => Share { pairs: 2 + pairs % 11, is_main })
  most = pick % (shares.sum(share => share.pairs) + 3)
  expect thin(shares, most) == dealt(shares, most)
}

// Returns the places in their row of the rulers that stay.
fn staying(offsets: [F64], count: Size) -> List<Int> {
  end = End { inner: Point.zero(), outer: Point.zero(), label: Point.zero() }
  row = List.filled_by(offsets.size, slot => Ruler {
    slot,
    offset: offsets[slot],
    first: end,
    second: end,
  })

  spread(row, count).map(ruler => ruler.slot)
}

// In the last, a more even choice would leave one side bare.
test staying {
  [-0.9, -0.3, 0.0, 0.3, 0.9], 2 => [1, 3]
  [-0.9, -0.5, 0.0, 0.5, 0.9], 3 => [1, 2, 3]
  [-0.5, -0.49, 0.5], 2          => [1, 2]
  [-0.95, 0.0, 0.5], 2           => [0, 1]
}

test "what's kept of an even row is in order, and evenly spaced from rim to rim" {
  size = each(2..=12)
  count = each(2..=size)
  row = List.filled_by(size, index => 2.0 * F64(index + 1) / F64(size + 1) - 1.0)
  places = [-1] + staying(row, count) + [size]
  expect places.size == count + 2
  for index in 1..places.size {
    gap = places[index] - places[index - 1]
    expect (size + 1) / (count + 1) <= gap <= (size + 1).ceil_div(count + 1)
  }
}
