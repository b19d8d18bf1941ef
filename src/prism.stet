// A solid that fills part of a cuboid, and has the same profile all the way across its width.
import vectors { vec2 }
import ./convex { HalfSpace, Line, Region }
import ./direction { Direction }
import ./face { Edge, Face, Strip, is_shown }
import ./grid { Axis, Surface }
import ./paper { Point }
import ./scene { Solid, Steps }
import ./span { Span }
import ./view { Vector }

// Where a cuboid is in camera space. Its axes run along its width, its depth and its height.
pub data Frame { corner: Vector, axes: [Axis; 3], turn: F64 }

// A point of a profile is `x` along the cuboid's depth, and `y` up from its corner.
fn Frame.direction(self, way: Point) -> Vector {
  @axes[1].direction * way.x + @axes[2].direction * way.y
}

fn Frame.point(self, at: Point) -> Vector { @corner + @direction(at) }

// All that's on one side of a point of the profile.
fn Frame.beyond(self, at: Point, way: Point) -> HalfSpace {
  normal = @direction(way)
  HalfSpace { normal, offset: -normal.dot(@point(at)) }
}

// A face that spans the width, from one corner of the profile to the next. `along` runs between
// them, and is counted from `origin`, which is level with the cuboid's corner or right above it.
data Panel {
  from: Point,
  to: Point,
  origin: Vector,
  along: Axis,
  facing: Direction,
  behind: HalfSpace,
}

fn Panel.new(frame: Frame, from: Point, to: Point) -> Panel {
  way = (to - from).normalize() else panic("a profile's corners are apart")
  (low, high) = (from.min(to), from.max(to))
  (origin, along, facing) = if way.x == 0.0 {
    upward = Axis { ..frame.axes[2], extent: Span { from: low.y, to: high.y } }
    (vec2(from.x, 0.0), upward, frame.axes[1].way)
  } else if way.y == 0.0 {
    onward = Axis { ..frame.axes[1], extent: Span { from: low.x, to: high.x } }
    (vec2(0.0, from.y), onward, Direction.upright)
  } else {
    pitch = way.y.abs().atan2(way.x).to_degrees()
    bearing = frame.turn + if way.y > 0.0 { 0.0 } else { 180.0 }
    slope = Axis {
      direction: frame.direction(way),
      way: direction.uphill(pitch, bearing),
      extent: Span { from: low.x / way.x, to: high.x / way.x },
      stretch: 1.0 / way.x,
    }

    (from - way * slope.extent.from, slope, direction.uphill(90.0 - pitch, bearing + 180.0))
  }

  behind = frame.beyond(from, vec2(way.y, -way.x))
  Panel { from, to, origin: frame.point(origin), along, facing, behind }
}

// A shadow has to be convex. So stairs cast theirs by `steps`, which are cuboids that each reach
// from a nose to the back and the bottom. They overlap, and leave no seam for anything to show
// through. Their `pitch` is the slope from the first nose to the last, of which only the sides are
// drawn.
pub type Prism { frame: Frame, panels: List<Panel>, steps: List<Prism> = [], pitch: Panel? = none }

// Returns none for a block.
pub fn of(solid: Solid, frame: Frame) -> Prism? {
  (depth, height) = (solid.depth, solid.height)
  skyline: List<Point> = match solid.form {
    :block => return none
    :ramp => [vec2(depth, height)]
    :roof => [vec2(depth / 2.0, height)]
    :stairs(count) => return stairs(frame, vec2(depth, height), count)
  }

  Prism(frame, [vec2(0.0, 0.0)] + skyline + [vec2(depth, 0.0)])
}

fn stairs(frame: Frame, size: Point, count: Steps) -> Prism {
  var corners = List<Point>(), steps = List<Prism>()
  for step in 0..count {
    foot = size * (F64(step) / F64(count))
    nose = vec2(foot.x, size.y * (F64(step + 1) / F64(count)))
    corners.extend([foot, nose])
    steps.push(Prism(frame, [vec2(nose.x, 0.0), nose, vec2(size.x, nose.y), vec2(size.x, 0.0)]))
  }

  pitch = Panel(frame, corners[1], corners[corners.size - 1])
  Prism { ..Prism(frame, corners + [size, vec2(size.x, 0.0)]), steps, pitch }
}

// The profile's corners go from front to back over its top.
fn Prism.new(frame: Frame, corners: [Point]) -> Prism {
  panels = List.filled_by(corners.size, index => {
    Panel(frame, corners[index], corners[(index + 1) % corners.size])
  })

  Prism { frame, panels }
}

// One of the two faces that have the profile's shape, and the step to it from the cuboid's corner.
data Flank { step: Vector, behind: HalfSpace }

fn Prism.flanks(self) -> [Flank; 2] {
  across = @frame.axes[0]
  near = HalfSpace { normal: across.direction, offset: -across.direction.dot(@frame.corner) }
  far = HalfSpace { ..near, offset: near.offset - across.extent.to }.opposite()
  [
    Flank { step: Vector.zero(), behind: near },
    Flank { step: across.direction * across.extent.to, behind: far },
  ]
}

fn Prism.strips(self) -> List<Strip> {
  @panels.filter(panel => panel.from.x < panel.to.x).map(panel => Strip {
    front: @frame.beyond(panel.from, vec2(1.0, 0.0)),
    back: @frame.beyond(panel.to, vec2(-1.0, 0.0)),
    top: panel.behind,
  })
}

pub fn Prism.faces(self) -> List<Face> {
  [across, onward, upward] = @frame.axes
  flanks = @flanks().filter(flank => is_shown(flank.behind)).map(flank => {
    surface = Surface { origin: @frame.corner + flank.step, first: onward, second: upward }
    Face { ..Face(surface, across.way, flank.behind), strips: @strips() }
  })

  flanks + @panels.filter(panel => is_shown(panel.behind)).map(panel => {
    surface = Surface { origin: panel.origin, first: across, second: panel.along }
    Face(surface, panel.facing, panel.behind)
  })
}

// Returns each edge of the faces that the camera sees, once, and any pitch lines.
pub fn Prism.edges(self) -> List<Edge> {
  var edges = List<Edge>(), before = @panels[@panels.size - 1].behind
  flanks = @flanks()
  for panel in @panels {
    add_edge(edit edges, before, panel.behind, @frame.point(panel.from), @frame.axes[0])
    for flank in flanks {
      add_edge(edit edges, flank.behind, panel.behind, panel.origin + flank.step, panel.along)
    }

    before = panel.behind
  }

  if @pitch is some(Panel { origin, along, .. }) {
    for flank in flanks {
      line = Line { through: origin + flank.step, along: along.direction, span: along.extent }
      edges.push(Edge { line, direction: along.way, is_outline: false, is_dashed: true })
    }
  }

  edges
}

fn add_edge(edit edges: List<Edge>, one: HalfSpace, other: HalfSpace, through: Vector, axis: Axis) {
  if not is_shown(one) and not is_shown(other) { return }
  edges.push(Edge {
    line: Line { through, along: axis.direction, span: axis.extent },
    direction: axis.way,
    is_outline: is_shown(one) != is_shown(other),
  })
}

fn Prism.shown_sides(self) -> List<HalfSpace> {
  (@flanks().map(flank => flank.behind) + @panels.map(panel => panel.behind)).filter(
    behind => is_shown(behind)
  )
}

pub fn Prism.holds_camera(self) -> Bool {
  @shown_sides().is_empty() or @steps.any(step => step.holds_camera())
}

pub fn Prism.shadows(self, hides_surface: Bool) -> List<Region> {
  if not @steps.is_empty() { return @steps.flat_map(step => step.shadows(hides_surface)) }
  shown = @shown_sides()
  if shown.is_empty() { return [] }  // It's very thin, and the camera sees it edge on.
  var total: Point = Point.zero()
  for panel in @panels { total += panel.from }
  center = @frame.point(total / F64(@panels.size)) + @flanks()[1].step / 2.0
  [face.shadow(shown, @edges(), center, hides_surface)]
}
