// Cuts lines by convex regions of space, such as all that the camera can see.
import ./span { Span }
import ./view { Vector }

// The points where `height` isn't negative.
pub data HalfSpace { normal: Vector, offset: F64 = 0.0 }

pub fn HalfSpace.height(self, point: Vector) -> F64 { @normal.dot(point) + @offset }

// The points that are in all of its sides.
pub data Region { sides: List<HalfSpace> }

// `along` has a length of 1, so that the span is in metres.
pub data Line { through: Vector, along: Vector, span: Span }

pub fn Line.at(self, distance: F64) -> Vector { @through + @along * distance }

pub fn Line.cut(self, side: HalfSpace) -> Line? {
  Line { ..self, span: try @span.where_positive(side.height(@through), side.normal.dot(@along)) }
}

pub fn Line.inside(self, region: Region) -> Line? {
  var part = self
  for side in region.sides { part = try part.cut(side) }
  part
}
