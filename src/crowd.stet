// Decides who covers whom.
//
// People stand upright, so whoever is nearer on the level's plan is in front, whatever they stand
// on, and is painted later. The exception is someone who is right above or below another.
import ./scene { Figure, Place }

// Returns the figures in the order to paint them.
pub fn back_to_front(figures: [Figure], eye: Place) -> List<Figure> {
  figures.sorted_by(figure => -distance_on_plan(figure.at, eye))
}

// Whether a figure that's painted earlier could still be in front of a later one.
pub fn may_hide(earlier: Figure, later: Figure, eye: Place) -> Bool {
  // How far a ray from the eye falls or rises until it's past the one, and level with the other.
  (past, level) = if earlier.at.z >= top(later) {
    (eye.z - earlier.at.z, eye.z - top(later))
  } else if top(earlier) <= later.at.z {
    (top(earlier) - eye.z, later.at.z - eye.z)
  } else {
    return false
  }

  nearest = distance_on_plan(earlier.at, eye) - reach(earlier)
  farthest = distance_on_plan(later.at, eye) + reach(later)
  past > 0.0
    and nearest / past < farthest / level
    and distance_on_plan(earlier.at, later.at) < 1.5 * (reach(earlier) + reach(later))
}

fn top(figure: Figure) -> F64 { figure.at.z + figure.height }

// All of a figure is within this distance of its spot, on the plan.
fn reach(figure: Figure) -> F64 { figure.height / 6.0 }

fn distance_on_plan(one: Place, other: Place) -> F64 {
  (one.vector() - other.vector()).xy().length()
}
