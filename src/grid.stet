// Rules flat surfaces with grids that thin out with distance.
//
// Each line has a stride, the largest power of two that divides its index. It's the distance, in
// grid steps, to its neighbours once all the finer lines have gone. A line ends at the depth where
// those neighbours would crowd it on the paper, so a grid thins by dropping lines, and never by
// moving them.
import vectors { vec3 }
import ./convex { HalfSpace, Line }
import ./direction { Direction }
import ./scene { Length }
import ./span { Span }
import ./view { Vector, View }

// Lines end before they come this close together, in millimetres of paper.
const narrowest_gap = 1.6

// The floor runs this many metres each way from the origin, which looks endless.
const floor_reach = 1e9

// A line that's this close to a surface's edge, in metres, is left to the edge.
const edge_clearance = 1e-6

// One of a surface's two directions, and how far the surface extends along it. `way` is the same
// direction in the level. A slope is ruled as seen from above, so its steps are `stretch` times as
// long as the grid's.
pub data Axis { direction: Vector, way: Direction, extent: Span, stretch: F64 = 1.0 }

// A rectangle in camera space.
pub data Surface { origin: Vector, first: Axis, second: Axis }

pub fn floor(view: View) -> Surface {
  // The floor's lines are counted from the level's origin, and run east and north.
  claim identical(result.origin, view.point(vec3(0.0, 0.0, 0.0)))
    and identical(result.first.direction, view.direction(vec3(1.0, 0.0, 0.0)))
    and identical(result.second.direction, view.direction(vec3(0.0, 1.0, 0.0)))
    and result.first.stretch == 1.0
    and result.second.stretch == 1.0

  extent = Span { from: -floor_reach, to: floor_reach }
  Surface {
    origin: view.point(vec3(0.0, 0.0, 0.0)),
    first: Axis {
      direction: view.direction(vec3(1.0, 0.0, 0.0)),
      way: direction.east_west,
      extent,
    },
    second: Axis {
      direction: view.direction(vec3(0.0, 1.0, 0.0)),
      way: direction.north_south,
      extent,
    },
  }
}

// `index` counts grid steps from the surface's origin.
pub data GridLine { index: Int, line: Line, way: Direction }

// Every fourth line is heavier, and every sixteenth heavier still, so that they can be counted.
pub type Weight = fine | medium | heavy

pub fn GridLine.weight(self) -> Weight {
  if @index % 16 == 0 { :heavy } else if @index % 4 == 0 { :medium } else { :fine }
}

// Whether a line passes through its own whole multiple of the original spacing.
pub spec fn GridLine.is_set_out(
  self,
  origin: Vector,
  along: Axis,
  across: Axis,
  spacing: F64,
) -> Bool {
  identical(@line.through, origin + across.direction * (F64(@index) * (spacing * across.stretch)))
    and identical(@line.along, along.direction)
}

pub fn lines(view: View, surface: Surface, spacing: Length) -> List<GridLine> {
  claim every kept in result {
    kept.is_set_out(surface.origin, surface.first, surface.second, spacing)
      or kept.is_set_out(surface.origin, surface.second, surface.first, spacing)
  }

  parallel_lines(view, surface.origin, surface.first, surface.second, spacing)
    + parallel_lines(view, surface.origin, surface.second, surface.first, spacing)
}

// Returns the lines that run `along` a surface, and are spaced `across` it.
fn parallel_lines(
  view: View,
  origin: Vector,
  along: Axis,
  across: Axis,
  spacing: Length,
) -> List<GridLine> {
  // Every line that's kept passes through a whole multiple of the original spacing.
  claim every kept in result { kept.is_set_out(origin, along, across, spacing) }

  eye_height = origin.dot(along.direction.cross(across.direction)).abs()
  eye_offset = -origin.dot(across.direction)
  corner_ray = view.corner_ray()
  widest = max(-across.extent.from, across.extent.to)
  finest = spacing * across.stretch
  var kept = List<GridLine>(), stride = 1
  loop {
    step = F64(stride) * finest
    is_last = 2.0 * step > widest

    // At a depth of z, lines that are `step` apart are room / (z * slant) narrowest gaps apart on
    // the paper. So those that are farther than `reach` from the eye are crowded all over the
    // frame.
    room = view.focal_length * step * eye_height / narrowest_gap
    reach = (corner_ray * corner_ray * room).sqrt()
    first = whole((max(eye_offset - reach, across.extent.from + edge_clearance) / finest).ceil())
    last = whole((min(eye_offset + reach, across.extent.to - edge_clearance) / finest).floor())
    for index in multiples(stride, first, last) {
      if index % (2 * stride) == 0 and not is_last { continue }  // It has a larger stride.
      through = origin + across.direction * (F64(index) * finest)
      slant = through.cross(along.direction).xy().length()
      uncrowded = HalfSpace { normal: vec3(0.0, 0.0, -slant), offset: room }
      whole_line = Line { through, along: along.direction, span: along.extent }
      if whole_line.cut(uncrowded) is some(line) {
        kept.push(GridLine { index, line, way: along.way })
      }
    }

    if is_last { return kept }
    stride *= 2
  }
}

fn whole(steps: F64) -> Int {
  steps.to_int() else panic("a scene's ranges keep a grid to about 1e12 steps")
}

// Returns the multiples of `stride` from `first` to `last`.
fn multiples(stride: Int, first: Int, last: Int) -> List<Int> {
  require stride > 0
  claim every index in result { index % stride == 0 and first <= index <= last }

  var found = List<Int>()
  for count in first.ceil_div(stride)..=last.floor_div(stride) { found.push(count * stride) }
  found
}
