// The shape of a scale figure. It's solid, so that it also looks right from above or below.
import math { tau }
import ./convex { Polygon }
import ./scene { Figure, Place }
import ./view { Vector, View }

// A level slice through a limb: an ellipse whose centre is `out` from the middle of the body. All
// four are in hundredths of the figure's height, and the last two are radii.
data Ring { up: F64, out: F64, wide: F64, deep: F64 }

fn rings(rows: [(F64, F64, F64, F64)]) -> List<Ring> {
  rows.map(((up, out, wide, deep)) => Ring { up, out, wide, deep })
}

// A figure is seven and a half heads tall.
const trunk_and_head: List<Ring> = rings([
  (46.5, 0.0, 3.0, 3.0),
  (52.0, 0.0, 9.6, 6.2),
  (62.0, 0.0, 7.8, 5.4),
  (74.0, 0.0, 9.6, 6.6),
  (81.5, 0.0, 11.2, 4.6),
  (84.5, 0.0, 3.0, 3.0),
  (87.5, 0.0, 2.7, 3.2),
  (90.0, 0.0, 4.0, 4.8),
  (94.5, 0.0, 4.7, 5.5),
  (97.5, 0.0, 3.9, 4.6),
  (99.3, 0.0, 2.3, 2.7),
  (100.0, 0.0, 0.0, 0.0),
])

const leg: List<Ring> = rings([
  (0.0, 6.4, 3.2, 4.5),
  (4.5, 5.8, 1.8, 2.2),
  (20.0, 5.8, 3.3, 3.4),
  (28.0, 5.4, 3.0, 3.1),
  (43.0, 5.2, 4.7, 5.0),
  (52.0, 4.8, 4.8, 5.4),
])

const arm: List<Ring> = rings([
  (39.5, 13.6, 0.6, 1.0),
  (44.0, 14.0, 1.8, 2.4),
  (48.0, 14.0, 1.4, 1.6),
  (62.0, 13.0, 2.3, 2.4),
  (77.5, 11.0, 2.9, 3.0),
  (81.5, 9.6, 1.8, 2.2),
])

const facets_per_ring = 8

// Returns the facets that the camera sees of a figure that faces it, from `eye`.
pub fn facets(figure: Figure, eye: Place, camera: View) -> List<Polygon> {
  away = (figure.at.x - eye.x).atan2(figure.at.y - eye.y).to_degrees()
  unit = figure.height / 100.0
  stance = Stance {
    feet: camera.point(figure.at.vector()),
    right: camera.direction(view.bearing(away + 90.0)) * unit,
    back: camera.direction(view.bearing(away)) * unit,
    up: camera.direction(view.up) * unit,
  }

  var all = stance.limb(trunk_and_head, 0.0)
  for side in [-1.0, 1.0] { all += stance.limb(leg, side) + stance.limb(arm, side) }
  all.filter(facet => faces_eye(facet.corners))
}

// Keeping only these also makes every facet go around the same way on the paper.
fn faces_eye(corners: [Vector]) -> Bool {
  (corners[2] - corners[0]).cross(corners[3] - corners[1]).dot(corners[0]) < 0.0
}

// A figure's own axes in camera space, each a hundredth of its height long.
data Stance { feet: Vector, right: Vector, back: Vector, up: Vector }

// `side` is -1 for a limb on the left, and 1 for one on the right.
fn Stance.limb(self, slices: [Ring], side: F64) -> List<Polygon> {
  closed = [center_of(slices[0])] + slices + [center_of(slices[slices.size - 1])]
  var skin = List<Polygon>()
  for level in 1..closed.size {
    (lower, upper) = (closed[level - 1], closed[level])
    for step in 0..facets_per_ring {
      corners = [(lower, step), (lower, step + 1), (upper, step + 1), (upper, step)]
      skin.push(Polygon { corners: corners.map(((ring, around)) => @point(ring, side, around)) })
    }
  }

  skin
}

fn center_of(ring: Ring) -> Ring { Ring { ..ring, wide: 0.0, deep: 0.0 } }

fn Stance.point(self, ring: Ring, side: F64, step: Int) -> Vector {
  angle = tau * F64(step) / F64(facets_per_ring)
  @feet
    + @up * ring.up
    + @right * (ring.out * side + ring.wide * angle.cos())
    + @back * (ring.deep * angle.sin())
}
