// A solid's faces and edges, in camera space.
import ./convex { HalfSpace, Line, Polygon, Region, overlap }
import ./direction { Direction }
import ./grid { Surface }
import ./view { Vector }

// A shadow starts this far behind a face, so that it doesn't hide what's drawn on that face.
pub const skin = 1e-5

// The solid is `behind` the face, and `facing` is square to it. The outline is a rectangle, which a
// face fills unless it has strips.
pub data Face {
  surface: Surface,
  outline: Polygon,
  facing: Direction,
  behind: HalfSpace,
  strips: List<Strip> = [],
}

// The upright part of a face that's under one slope or tread.
pub data Strip { front: HalfSpace, back: HalfSpace, top: HalfSpace }

// A pitch line joins the noses of stairs. A valley is a crease that runs to no vanishing point, as
// one between two roofs does.
pub type EdgeKind = plain(Direction) | pitch_line(Direction) | valley

pub fn EdgeKind.direction(self) -> Direction? {
  match self {
    :plain(way) | :pitch_line(way) => way
    :valley => none
  }
}

pub data Edge { line: Line, kind: EdgeKind }

// Seen from outside, the corners of every face go around the same way.
pub fn Face.new(surface: Surface, facing: Direction, behind: HalfSpace) -> Face {
  Surface { origin, first, second } = surface
  start = origin + first.direction * first.extent.from + second.direction * second.extent.from
  one = first.direction * (first.extent.to - first.extent.from)
  other = second.direction * (second.extent.to - second.extent.from)
  var corners: List<Vector> = [start, start + one, start + one + other, start + other]
  if first.direction.cross(second.direction).dot(behind.normal) > 0.0 { corners.reverse() }
  Face { surface, outline: Polygon { corners }, facing, behind }
}

// Returns the parts of its outline that a face doesn't fill, and a margin around them.
pub fn Face.gaps(self, margin: F64) -> List<Region> {
  @strips.map(strip => {
    Region { sides: [strip.front, strip.back, strip.top.opposite()] }.grown(margin)
  })
}

// Returns the convex parts of a layer that are behind the face itself.
pub fn Face.filled_parts(self, layer: Region) -> List<Region> {
  if @strips.is_empty() { return [layer] }
  @strips.map(strip => {
    column = Region { sides: [strip.front, strip.back, strip.top] }.grown(overlap)
    Region { sides: column.sides + layer.sides }
  })
}

// Returns the space that's straight behind a face's outline, from one depth to another. A depth
// that's negative is in front of it.
pub fn Face.layer(self, from: F64, to: F64) -> Region {
  var sides = @behind.slab(from, to)
  for axis in [@surface.first, @surface.second] {
    start = HalfSpace { normal: axis.direction, offset: -axis.direction.dot(@surface.origin) }
    sides.append(start.slab(axis.extent.from - overlap, axis.extent.to + overlap))
  }

  Region { sides }
}
