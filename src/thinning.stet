// Chooses the pairs of ticks that stay when a scene sets a limit on them.

// It takes two rulers to fix where a point is.
pub const fewest_pairs = 2

// How many pairs a point has, and whether it's one of the level's three.
pub data Share { pairs: Size, is_level: Bool }

// Takes pairs away until `most` remain, or no point can spare one. `shares` is in the key's order.
pub fn thin(take shares: List<Share>, most: Size) -> List<Share> {
  while shares.sum(share => share.pairs) > most {
    index = next_to_lose(shares) else break
    shares[index].pairs -= 1
  }

  shares
}

// Turned solids and slopes lose theirs first, then the point that has most, and then the latest.
fn next_to_lose(shares: [Share]) -> Int? {
  var chosen: Int? = none
  for index, share in shares {
    if share.pairs <= fewest_pairs { continue }
    if chosen is some(earlier) and shares[earlier].loses_before(share) { continue }
    chosen = index
  }

  chosen
}

fn Share.loses_before(self, other: Share) -> Bool {
  if @is_level == other.is_level { @pairs > other.pairs } else { other.is_level }
}

// Cuts a row into `count` equal runs, and keeps the middle of each.
pub fn spread<T: Copy>(row: [T], count: Size) -> List<T> {
  require count <= row.size

  List.filled_by(count, run => row[(2 * run + 1) * row.size / (2 * count)])
}
