// Chooses the pairs of ticks that stay when a scene sets a limit on them.

// It takes two rulers to fix where a point is.
pub const fewest_pairs = 2

// How many pairs a point has, and whether it's one of the level's three.
pub data Share { pairs: Size, is_main: Bool }

// Takes pairs away until `most` remain, or no point can spare one. `shares` is in the key's order.
pub fn thin(take shares: List<Share>, most: Size) -> List<Share> {
  while shares.sum(share => share.pairs) > most {
    index = next_to_lose(shares) else break
    shares[index].pairs -= 1
  }

  shares
}

// Turned solids and slopes lose theirs first, then the point that has most, and then the latest.
fn next_to_lose(shares: [Share]) -> Int? {
  var chosen: Int? = none
  for index, share in shares {
    if share.pairs <= fewest_pairs { continue }
    if chosen is some(earlier) and shares[earlier].loses_before(share) { continue }
    chosen = index
  }

  chosen
}

fn Share.loses_before(self, other: Share) -> Bool {
  if @is_main == other.is_main { @pairs > other.pairs } else { other.is_main }
}

// Keeps both ends of a row, and spaces the rest evenly between them. In a crowded margin a point's
// inner rulers may be bunched, so only its outermost are sure to be far apart.
pub fn spread<T: Copy>(row: [T], count: Size) -> List<T> {
  require 2 <= count <= row.size

  gaps = count - 1
  List.filled_by(count, index => row[(index * (row.size - 1) + gaps / 2) / gaps])
}
