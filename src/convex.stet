// Cuts lines and polygons by convex regions of space, such as all that a solid hides.
import ./span { Span }
import ./view { Vector }

// A shadow is this many metres wider than what casts it, so that nothing shows between things that
// touch.
pub const overlap = 1e-7

// A part of a polygon that's no wider than this, in metres, is only left by rounding. Solids in a
// row cut a wall along the same plane over and over, and such slivers would multiply.
const sliver = 1e-8

// The points where `height` isn't negative.
pub data HalfSpace { normal: Vector, offset: F64 = 0.0 }

pub fn HalfSpace.height(self, point: Vector) -> F64 { @normal.dot(point) + @offset }

pub fn HalfSpace.opposite(self) -> HalfSpace { HalfSpace { normal: -@normal, offset: -@offset } }

// Returns the two sides of the space where the height is from `low` to `high`.
pub fn HalfSpace.slab(self, low: F64, high: F64) -> List<HalfSpace> {
  [
    HalfSpace { ..self, offset: @offset - low },
    HalfSpace { ..self, offset: @offset - high }.opposite(),
  ]
}

// The points that are in all of its sides.
pub data Region { sides: List<HalfSpace> }

// Moves each side outward by this many metres.
pub fn Region.grown(self, by: F64) -> Region {
  Region { sides: @sides.map(side => HalfSpace { ..side, offset: side.offset + by }) }
}

// A quick test. If it's true, nothing that lies between the corners is in the region.
pub fn Region.is_clear_of(self, corners: [Vector]) -> Bool {
  @sides.any(side => corners.all(corner => side.height(corner) < 0.0))
}

// The same test for a box along the axes, which reaches `half` each way from its centre.
pub fn Region.is_clear_of_box(self, center: Vector, half: Vector) -> Bool {
  @sides.any(side => side.height(center) + side.normal.abs().dot(half) < 0.0)
}

// `along` has a length of 1, so that the span is in metres.
pub data Line { through: Vector, along: Vector, span: Span }

pub fn Line.at(self, distance: F64) -> Vector { @through + @along * distance }

pub fn Line.ends(self) -> List<Vector> { [@at(@span.from), @at(@span.to)] }

// Cutting a line only ever changes its span.
pub spec fn Line.runs_along(self, whole: Line) -> Bool {
  identical(@through, whole.through) and identical(@along, whole.along)
}

pub fn Line.cut(self, side: HalfSpace) -> Line? {
  Line { ..self, span: try @span.where_positive(side.height(@through), side.normal.dot(@along)) }
}

pub fn Line.inside(self, region: Region) -> Line? {
  claim if result is some(part) { part.runs_along(self) }

  var part = self
  for side in region.sides { part = try part.cut(side) }
  part
}

// Adds the parts that aren't in the region to `parts`.
pub fn Line.outside(self, region: Region, edit parts: List<Line>) {
  claim if every part in old parts { part.runs_along(self) } {
    every part in parts { part.runs_along(self) }
  }

  gap = @inside(region)?.span else return parts.push(self)
  for span in [Span { from: @span.from, to: gap.from }, Span { from: gap.to, to: @span.to }] {
    if span.from < span.to { parts.push(Line { ..self, span }) }
  }
}

// It's flat and convex. Its parts keep the order of its corners.
pub data Polygon { corners: List<Vector> }

fn Polygon.cut(self, side: HalfSpace) -> Polygon? {
  if not @corners.any(corner => side.height(corner) > sliver) { return none }
  var corners = List<Vector>(), previous = try @corners.last()
  for corner in @corners {
    (before, after) = (side.height(previous), side.height(corner))
    if (before > 0.0) != (after > 0.0) {
      corners.push(previous.mix(corner, before / (before - after)))
    }

    if after > 0.0 { corners.push(corner) }
    previous = corner
  }

  Polygon { corners }
}

pub fn Polygon.inside(self, region: Region) -> Polygon? {
  if region.is_clear_of(@corners) { return none }
  var part = self
  for side in region.sides { part = try part.cut(side) }
  part
}

// Adds the parts that aren't in the region to `parts`.
pub fn Polygon.outside(take self, region: Region, edit parts: List<Polygon>) {
  if @inside(region) is none { return parts.push(self) }
  var rest = self
  for side in region.sides {
    if rest.cut(side.opposite()) is some(part) { parts.push(part) }
    rest = rest.cut(side) else return
  }
}

// Returns all that it hides from an eye at the origin, a triangle at a time.
pub fn Polygon.shadows(self) -> List<Region> {
  var shadows = List<Region>()
  for last in 2..@corners.size {
    (a, b, c) = (@corners[0], @corners[last - 1], @corners[last])
    normal = (b - a).cross(c - a)
    volume = normal.dot(a)
    if volume == 0.0 { continue }  // It has no area, or is seen edge on.
    away = normal.normalize_or_zero() * volume.sign()
    var sides: List<HalfSpace> = [HalfSpace { normal: away, offset: -away.dot(a) }]
    for (from, to) in [(a, b), (b, c), (c, a)] {
      inward = from.cross(to).normalize_or_zero() * volume.sign()
      sides.push(HalfSpace { normal: inward, offset: overlap })
    }

    shadows.push(Region { sides })
  }

  shadows
}

// Returns all that lies between it and the eye. A shadow's first side is the triangle's own plane.
pub fn Polygon.foregrounds(self) -> List<Region> {
  @shadows().map(shadow => Region { sides: [shadow.sides[0].opposite()] + shadow.sides[1..] })
}
