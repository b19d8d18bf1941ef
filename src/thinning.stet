// Chooses the pairs of ticks that stay when a scene sets a limit on them.
import ./rulers { Ruler }

// It takes two rulers to fix where a point is.
pub const fewest_pairs = 2

// How many pairs a point has, and whether it's one of the level's three.
pub data Share { pairs: Size, is_main: Bool }

pub spec fn total(shares: [Share]) -> Int { shares.sum(share => share.pairs) }

// If one of the level's points has lost a pair, every turned solid and slope is down to two. And a
// point that has lost one has as many as any later one in its group, and at most one fewer than any
// earlier.
spec fn is_fair(had: [Share], kept: [Share]) -> Bool {
  had.size == kept.size and every i, loser in kept {
    every j, other in kept {
      if loser.pairs < had[i].pairs {
        if loser.is_main == other.is_main {
          other.pairs <= loser.pairs + if j < i { 1 } else { 0 }
        } else {
          other.is_main or other.pairs <= 2
        }
      }
    }
  }
}

// Takes pairs away until `most` remain, or no point can spare one. `shares` is in the key's order.
pub fn thin(take shares: List<Share>, most: Size) -> List<Share> {
  claim result.size == (old shares).size
  claim every index, share in result {
    had = (old shares)[index]
    share.is_main == had.is_main and min(2, had.pairs) <= share.pairs <= had.pairs
  }

  // No more are taken than the limit asks, and no fewer unless every point is down to two.
  claim total(result) >= min(total(old shares), most)
  claim total(result) <= most or every share in result { share.pairs <= 2 }

  claim is_fair(old shares, result)

  while shares.sum(share => share.pairs) > most {
    index = next_to_lose(shares) else break
    shares[index].pairs -= 1
  }

  shares
}

// Turned solids and slopes lose theirs first, then the point that has most, and then the latest.
fn next_to_lose(shares: [Share]) -> Int? {
  claim (result is none) == every share in shares { share.pairs <= 2 }
  claim if result is some(at) { is_next(shares, at) }

  var chosen: Int? = none
  for index, share in shares {
    if share.pairs <= fewest_pairs { continue }
    if chosen is some(earlier) and shares[earlier].loses_before(share) { continue }
    chosen = index
  }

  chosen
}

spec fn is_next(shares: [Share], at: Int) -> Bool {
  0 <= at < shares.size and shares[at].pairs > 2 and every index, other in shares {
    if other.pairs > 2 {
      if index > at { shares[at].loses_before(other) } else { not other.loses_before(shares[at]) }
    }
  }
}

fn Share.loses_before(self, other: Share) -> Bool {
  if @is_main == other.is_main { @pairs > other.pairs } else { other.is_main }
}

// Keeps the rulers that divide the picture most evenly, of those choices that leave no part of it
// bare. `row` is in order across the picture, and has twelve at most, so every choice is tried.
pub fn spread(row: [Ruler], count: Size) -> List<Ruler> {
  require 2 <= count <= row.size
  claim result.size == count and parts_reached(result) == parts_reached(row)
  claim is_from(row, result)

  var best = first_choice(row, count)
  for choice in choices_of(row, count) {
    is_allowed = choice.size == count and parts_reached(choice) == parts_reached(row)
    if is_allowed and unevenness(choice) < unevenness(best) { best = choice }
  }

  best
}

// Returns `count` rulers that reach every part that the row does, however unevenly.
fn first_choice(row: [Ruler], count: Size) -> List<Ruler> {
  require 2 <= count <= row.size
  claim result.size == count and parts_reached(result) == parts_reached(row)
  claim is_from(row, result)

  // A ruler in the middle is also on one side, so of any three there's one to spare.
  var kept = copy row
  while kept.size > count {
    kept.remove(if is_spare(kept, 0) { 0 } else if is_spare(kept, 1) { 1 } else { 2 })
  }

  kept
}

fn is_spare(row: [Ruler], index: Size) -> Bool {
  parts_reached(row[..index] + row[index + 1..]) == parts_reached(row)
}

// Returns every way to keep up to `count` of the rulers.
fn choices_of(row: [Ruler], count: Size) -> List<List<Ruler>> {
  claim every choice in result { is_from(row, choice) }

  var choices: List<List<Ruler>> = [[]]
  for ruler in row {
    choices += choices.filter(choice => choice.size < count).map(choice => choice + [ruler])
  }

  choices
}

spec fn is_from(row: [Ruler], choice: [Ruler]) -> Bool {
  every kept in choice {
    any ruler in row { identical(ruler, kept) }
  }
}

// The parts of the picture that at least one ruler passes through.
data Parts { middle: Bool, before_center: Bool, after_center: Bool }

fn parts_reached(row: [Ruler]) -> Parts {
  Parts {
    middle: row.any(ruler => ruler.offset.abs() < 0.5),
    before_center: row.any(ruler => ruler.offset < 0.0),
    after_center: row.any(ruler => ruler.offset >= 0.0),
  }
}

// It's least when the gaps are equal, from one rim of the picture to the other.
fn unevenness(row: [Ruler]) -> F64 {
  var squares = 0.0, previous = -1.0
  for ruler in row {
    squares += (ruler.offset - previous).powi(2)
    previous = ruler.offset
  }

  squares + (1.0 - previous).powi(2)
}
