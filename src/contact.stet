// What's drawn where the faces of two blocks meet.
import ./convex { Line, Region, overlap }
import ./face { Edge, Face, skin }
import ./grid { Surface }
import ./solid { Bounds, Solid }

// Faces that are closer than this, in metres, are flush. It's just under the depth at which one
// would hide the other, so that rounding never leaves a face neither flush nor hidden.
const flush = skin - overlap

// The cosine of about 1°. Faces that cross at a wider angle are flush for a millimetre or so.
const same_way = 0.9999

// Each block's bounds and the faces that it shows, in the scene's order.
pub type Layout { bounds: List<Bounds>, faces: List<List<Face>> }

pub fn Layout.new(solids: [Solid]) -> Layout {
  Layout { bounds: solids.map(solid => solid.bounds()), faces: solids.map(solid => solid.faces()) }
}

// A face of another block, which may come before or after this one in the scene.
pub data Neighbour { face: read Face, is_earlier: Bool }

// Returns every face that touches the block at `index`, and some that are only near it.
pub fn Layout.neighbours(self, index: Int) -> List<Neighbour> {
  own = @bounds[index]
  var found = List<Neighbour>()
  for other, bounds in @bounds {
    if not bounds.overlaps(own) or other == index { continue }
    for face in @faces[other] { found.push(Neighbour { face, is_earlier: other < index }) }
  }

  found
}

// Returns the space in which the neighbour's grid takes the place of a face's own. Where they're
// flush the earlier block's grid wins, and elsewhere that of the one in front.
pub fn Neighbour.takes_from(self, face: Face) -> List<Region> {
  if @face.behind.normal.dot(face.behind.normal) < same_way { return [] }

  // Any deeper than this, the neighbour's shadow has taken over.
  deepest = 2.0 * skin
  taken = @face.layer(if @is_earlier { -flush } else { flush }, deepest)
  if taken.is_clear_of(face.outline.corners) { [] } else { @face.filled_parts(taken) }
}

// Returns the line along which two faces cut through each other. If one only reaches the other,
// its own edge is there already.
pub fn crease(one: Face, other: Face) -> Edge? {
  if one.facing is :uphill(_, _) or other.facing is :uphill(_, _) { return none }
  if not passes_through(one, other) or not passes_through(other, one) { return none }

  // They aren't both level, so one is a wall. The other cuts it parallel to one of its sides.
  (wall, cutter) = if one.facing == :upright { (other, one) } else { (one, other) }
  Surface { origin, first, second } = wall.surface
  (along, across) = if (first.way == :upright) == (cutter.facing == :upright) {
    (second, first)
  } else {
    (first, second)
  }

  distance = -cutter.behind.height(origin) / cutter.behind.normal.dot(across.direction)
  through = origin + across.direction * distance
  line = Line { through, along: along.direction, span: along.extent }
  Edge { line: try line.inside(cutter.layer(-skin, skin)), direction: along.way, is_outline: false }
}

// Whether a face has corners on both sides of another's plane.
fn passes_through(face: Face, other: Face) -> Bool {
  face.outline.corners.any(corner => other.behind.height(corner) > flush)
    and face.outline.corners.any(corner => other.behind.height(corner) < -flush)
}
