// Finds where a line passes in front of a figure, and so has to be painted again over it.
import ./convex { Line, Polygon, Region }
import ./paper { Rect }
import ./projection { Shape, Stroke }
import ./sight { Sight }
import ./span { Span }
import ./view { View }

// The least rectangle of paper that holds all of a figure's shapes.
pub fn bounds(shapes: [Shape]) -> Rect {
  var low = shapes[0].corners[0].at, high = low
  for shape in shapes {
    for spot in shape.corners { (low, high) = (low.min(spot.at), high.max(spot.at)) }
  }

  Rect { low, high }
}

// The space between a figure's facets and the eye, and a sight of what they don't hide.
pub type Foreground { regions: List<Region>, sight: Sight }

// `others` are the facets of any figures that may be in front of it.
pub fn Foreground.new(view: View, facets: [Polygon], others: [Polygon]) -> Foreground {
  Foreground {
    regions: facets.flat_map(facet => facet.foregrounds()),
    sight: Sight(view, (facets + others).flat_map(facet => facet.shadows())),
  }
}

// Returns the parts of a stroke that are in front of some facet, and behind none.
pub fn Foreground.parts_of(self, stroke: Stroke) -> List<Stroke> {
  (from, to) = (stroke.from.point(@sight.view), stroke.to.point(@sight.view))
  along = (to - from).normalize() else panic("a stroke has some length")
  line = Line { through: from, along, span: Span { from: 0.0, to: (to - from).length() } }
  spans = @regions.filter_map(region => line.inside(region)?.span)
  span.joined(spans).flat_map(part => @sight.strokes(Line { ..line, span: part }))
}
