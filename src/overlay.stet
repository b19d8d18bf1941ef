// Finds where a pitch line passes in front of a figure, and so has to be painted again over it.
// Figures are painted after edges. No other edge needs this, since it's on a solid, which hides any
// figure that's behind it.
import ./convex { Line, Polygon, Region }
import ./direction { Direction }
import ./paper { Rect }
import ./projection { Shape, Stroke }
import ./sight { Sight }
import ./span { Span }
import ./view { View }

// A stretch of a pitch line that no solid hides.
pub data PitchLine { stroke: Stroke, direction: Direction }

// A part of a pitch line that's in front of a figure. It starts `lead` millimetres along the stroke
// that it repeats.
pub data Overlay { stroke: Stroke, direction: Direction, lead: F64 }

// `shapes` are what's drawn of the figure's `facets`, and `others` are the facets of any figures
// that may be in front of it.
pub fn over_figure(
  view: View,
  lines: [PitchLine],
  shapes: [Shape],
  facets: [Polygon],
  others: [Polygon],
) -> List<Overlay> {
  area = bounds(shapes)
  near = lines.filter(line => area.meets(line.stroke.from.at, line.stroke.to.at))
  if near.is_empty() { return [] }  // A foreground is slow to work out.
  foreground = Foreground(view, facets, others)
  near.flat_map(line => foreground.parts_of(line.stroke).map(part => Overlay {
    stroke: part,
    direction: line.direction,
    lead: (part.from.at - line.stroke.from.at).length(),
  }))
}

// The least rectangle of paper that holds all of a figure's shapes.
fn bounds(shapes: [Shape]) -> Rect {
  var low = shapes[0].corners[0].at, high = low
  for shape in shapes {
    for spot in shape.corners { (low, high) = (low.min(spot.at), high.max(spot.at)) }
  }

  Rect { low, high }
}

// The space between a figure's facets and the eye, and a sight of what they don't hide.
type Foreground { regions: List<Region>, sight: Sight }

fn Foreground.new(view: View, facets: [Polygon], others: [Polygon]) -> Foreground {
  Foreground {
    regions: facets.flat_map(facet => facet.foregrounds()),
    sight: Sight(view, (facets + others).flat_map(facet => facet.shadows())),
  }
}

// Returns the parts of a stroke that are in front of some facet, and behind none.
fn Foreground.parts_of(self, stroke: Stroke) -> List<Stroke> {
  (from, to) = (stroke.from.point(@sight.view), stroke.to.point(@sight.view))
  along = (to - from).normalize() else panic("a stroke has some length")
  line = Line { through: from, along, span: Span { from: 0.0, to: (to - from).length() } }
  spans = @regions.filter_map(region => line.inside(region)?.span)
  span.joined(spans).flat_map(part => @sight.strokes(Line { ..line, span: part }))
}
