fn shares_of(level: [Size], turned: [Size]) -> List<Share> {
  level.map(pairs => Share { pairs, is_main: true })
    + turned.map(pairs => Share { pairs, is_main: false })
}

fn kept(level: [Size], turned: [Size], most: Size) -> Text {
  thin(shares_of(level, turned), most).map(share => "{share.pairs}").join(" ")
}

test kept {
  [], [], 2                      => ""
  [12, 12], [], 999              => "12 12"
  [12, 12], [], 24               => "12 12"
  [12, 12], [], 9                => "5 4"
  [12, 12], [12, 10, 10], 55     => "12 12 11 10 10"
  [12, 12], [12, 10, 10], 36     => "12 12 4 4 4"
  [11, 10, 11], [11, 12, 10], 42 => "11 10 11 4 3 3"
  [11, 10, 11], [11, 12, 10], 37 => "11 10 10 2 2 2"
  [3, 12], [2, 7], 12            => "3 5 2 2"
  [3, 12], [2, 7], 7             => "2 2 2 2"
}

// Works the other way: each point starts with two pairs, and the rest are dealt out in rounds, to
// the level's points until they have all of theirs and then to the others.
fn dealt(shares: [Share], most: Size) -> List<Share> {
  var hands = shares.map(share => Share { ..share, pairs: 2 }), left = most - 2 * shares.size
  for is_main in [true, false] {
    for round in 3..=12 {
      for index, share in shares {
        if left <= 0 or share.is_main != is_main or share.pairs < round { continue }
        hands[index].pairs = round
        left -= 1
      }
    }
  }

  hands
}

test "thinning leaves what dealing the pairs out would" (points: List<(u8, Bool)>, pick: u16) {
  shares = points.map(((pairs, is_main)) => Share { pairs: 2 + pairs % 11, is_main })
  most = pick % (shares.sum(share => share.pairs) + 3)
  expect thin(shares, most) == dealt(shares, most)
}

expect spread(List.filled_by(12, index => index), 4) == [0, 4, 7, 11]

test "what's kept of a row is in order, evenly spaced, and reaches both of its ends" {
  size = each(2..=12)
  count = each(2..=size)
  places = spread(List.filled_by(size, index => index), count)
  expect places.size == count and places[0] == 0 and places[count - 1] == size - 1
  for index in 1..count {
    gap = places[index] - places[index - 1]
    expect (size - 1) / (count - 1) <= gap <= (size - 1).ceil_div(count - 1)
  }
}
