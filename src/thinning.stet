// Chooses the pairs of ticks that stay when a scene sets a limit on them.

// It takes two rulers to fix where a point is.
pub const fewest_pairs = 2

// How many pairs a point has, and whether it's one of the level's three.
pub data Share { pairs: Size, is_main: Bool }

pub spec fn total(shares: [Share]) -> Int { shares.sum(share => share.pairs) }

// If one of the level's points has lost a pair, every turned solid and slope is down to two. And a
// point that has lost one has as many as any later one in its group, and at most one fewer than any
// earlier.
spec fn is_fair(had: [Share], kept: [Share]) -> Bool {
  had.size == kept.size and every i, loser in kept {
    every j, other in kept {
      if loser.pairs < had[i].pairs {
        if loser.is_main == other.is_main {
          other.pairs <= loser.pairs + if j < i { 1 } else { 0 }
        } else {
          other.is_main or other.pairs <= 2
        }
      }
    }
  }
}

// Takes pairs away until `most` remain, or no point can spare one. `shares` is in the key's order.
pub fn thin(take shares: List<Share>, most: Size) -> List<Share> {
  claim result.size == (old shares).size
  claim every index, share in result {
    had = (old shares)[index]
    share.is_main == had.is_main and min(2, had.pairs) <= share.pairs <= had.pairs
  }

  // No more are taken than the limit asks, and no fewer unless every point is down to two.
  claim total(result) >= min(total(old shares), most)
  claim total(result) <= most or every share in result { share.pairs <= 2 }

  claim is_fair(old shares, result)

  while shares.sum(share => share.pairs) > most {
    index = next_to_lose(shares) else break
    shares[index].pairs -= 1
  }

  shares
}

// Turned solids and slopes lose theirs first, then the point that has most, and then the latest.
fn next_to_lose(shares: [Share]) -> Int? {
  claim (result is none) == every share in shares { share.pairs <= 2 }
  claim if result is some(at) { is_next(shares, at) }

  var chosen: Int? = none
  for index, share in shares {
    if share.pairs <= fewest_pairs { continue }
    if chosen is some(earlier) and shares[earlier].loses_before(share) { continue }
    chosen = index
  }

  chosen
}

spec fn is_next(shares: [Share], at: Int) -> Bool {
  0 <= at < shares.size and shares[at].pairs > 2 and every index, other in shares {
    if other.pairs > 2 {
      if index > at { shares[at].loses_before(other) } else { not other.loses_before(shares[at]) }
    }
  }
}

fn Share.loses_before(self, other: Share) -> Bool {
  if @is_main == other.is_main { @pairs > other.pairs } else { other.is_main }
}

// Keeps both ends of a row, and spaces the rest evenly between them. In a crowded margin a point's
// inner rulers may be bunched, so only its outermost are sure to be far apart.
pub fn spread<T: Copy>(row: [T], count: Size) -> List<T> {
  require 2 <= count <= row.size
  claim result.size == count
  claim every kept in result {
    any item in row { identical(item, kept) }
  }

  gaps = count - 1
  List.filled_by(count, index => row[(index * (row.size - 1) + gaps / 2) / gaps])
}
