// What's drawn where the faces of two solids meet.
import ./convex { Line, Region, overlap }
import ./cuboid { Bounds }
import ./face { Edge, EdgeKind, Face, skin }
import ./grid { Axis, Surface }
import ./placed_solid { PlacedSolid }
import ./span { Span }
import ./view { Vector }

// Faces that are closer than this, in metres, are flush. It's just under the depth at which one
// would hide the other, so that rounding never leaves a face neither flush nor hidden.
const flush = skin - overlap

// The cosine of about 1°. Faces that cross at a wider angle are flush for a millimetre or so.
const same_way = 0.9999

// The sine of 0.001°. A crease that's this close to one of a face's directions runs that way.
const parallel = 1.745e-5

// The solids in the scene's order. Their bounds are kept together, which makes a search quick.
pub type Layout { solids: [PlacedSolid], bounds: List<Bounds> }

pub fn Layout.new(solids: [PlacedSolid]) -> Layout {
  Layout { solids, bounds: solids.map(solid => solid.cuboid.bounds()) }
}

// A face of another solid, which may come before or after this one in the scene.
pub data Neighbour { face: read Face, is_earlier: Bool }

// Returns every face that touches the solid at `index`, and some that are only near it.
pub fn Layout.neighbours(self, index: Int) -> List<Neighbour> {
  own = @bounds[index]
  var found = List<Neighbour>()
  for other, bounds in @bounds {
    if not bounds.overlaps(own) or other == index { continue }
    for face in @solids[other].faces { found.push(Neighbour { face, is_earlier: other < index }) }
  }

  found
}

// Returns the space in which the neighbour's grid takes the place of a face's own. Where they're
// flush the earlier solid's grid wins, and elsewhere that of the one in front.
pub fn Neighbour.takes_from(self, face: Face) -> List<Region> {
  if @face.behind.normal.dot(face.behind.normal) < same_way { return [] }

  // Any deeper than this, the neighbour's shadow has taken over.
  deepest = 2.0 * skin
  taken = @face.layer(if @is_earlier { -flush } else { flush }, deepest)
  if taken.is_clear_of(face.outline.corners) { [] } else { @face.filled_parts(taken) }
}

// Returns the lines along which two faces cut through each other. If one only reaches the other,
// its own edge is there already.
pub fn creases(one: Face, other: Face) -> List<Edge> {
  if not passes_through(one, other) or not passes_through(other, one) { return [] }

  // They aren't both level. The crease is measured on one that isn't, along the nearer of its axes.
  (base, cutter) = if one.facing == :upright { (other, one) } else { (one, other) }
  Surface { origin, first, second } = base.surface
  normal = cutter.behind.normal
  is_along_first = normal.dot(first.direction).abs() < normal.dot(second.direction).abs()
  (along, across) = if is_along_first { (first, second) } else { (second, first) }
  distance = -cutter.behind.height(origin) / normal.dot(across.direction)
  drift = -normal.dot(along.direction) / normal.dot(across.direction)
  length = drift.hypot(1.0)
  whole = Line {
    through: origin + across.direction * distance,
    along: (along.direction + across.direction * drift) / length,
    span: Span { from: along.extent.from * length, to: along.extent.to * length },
  }

  on_both = whole.inside(base.layer(-skin, skin))?.inside(cutter.layer(-skin, skin)) else return []
  var parts: List<Line> = [on_both]
  for gap in base.gaps(flush) + cutter.gaps(flush) {
    var rest = List<Line>()
    for part in parts { part.outside(gap, edit rest) }
    parts = rest
  }

  kind = kind_among([along, cutter.surface.first, cutter.surface.second], whole.along)
  parts.map(line => Edge { line, kind })
}

// A valley between roofs follows none of their axes.
fn kind_among(axes: [Axis], course: Vector) -> EdgeKind {
  nearest =
    axes.min_by(axis => axis.direction.cross(course).length()) else panic("each face has axes")
  if nearest.direction.cross(course).length() < parallel { :plain(nearest.way) } else { :valley }
}

// Whether a face has corners on both sides of another's plane.
fn passes_through(face: Face, other: Face) -> Bool {
  face.outline.corners.any(corner => other.behind.height(corner) > flush)
    and face.outline.corners.any(corner => other.behind.height(corner) < -flush)
}
