// A solid that has the same profile all the way across its width, as ramps, roofs and stairs do.
import vectors { vec2 }
import ./convex { HalfSpace, Line }
import ./cuboid { Cuboid, Side }
import ./direction { Direction }
import ./face { Edge, Strip }
import ./grid { Axis, Surface }
import ./paper { Point }
import ./shell { Shell }
import ./span { Span }
import ./view { Vector }

// A point of a profile is `x` along the cuboid's depth, and `y` up from its corner.
fn in_space(cuboid: Cuboid, way: Point) -> Vector {
  cuboid.axes[1].direction * way.x + cuboid.axes[2].direction * way.y
}

fn point_at(cuboid: Cuboid, at: Point) -> Vector { cuboid.corner + in_space(cuboid, at) }

// All that's on one side of a point of the profile.
fn beyond(cuboid: Cuboid, at: Point, way: Point) -> HalfSpace {
  normal = in_space(cuboid, way)
  HalfSpace { normal, offset: -normal.dot(point_at(cuboid, at)) }
}

// A face that spans the width, from one corner of the profile to the next. `along` runs between
// them, and is counted from `origin`, which is level with the cuboid's corner or right above it.
data Panel {
  from: Point,
  to: Point,
  origin: Vector,
  along: Axis,
  facing: Direction,
  behind: HalfSpace,
}

fn Panel.new(cuboid: Cuboid, from: Point, to: Point) -> Panel {
  way = (to - from).normalize() else panic("a profile's corners are apart")
  (low, high) = (from.min(to), from.max(to))
  (origin, along, facing) = if way.x == 0.0 {
    upward = Axis { ..cuboid.axes[2], extent: Span { from: low.y, to: high.y } }
    (vec2(from.x, 0.0), upward, cuboid.axes[1].way)
  } else if way.y == 0.0 {
    onward = Axis { ..cuboid.axes[1], extent: Span { from: low.x, to: high.x } }
    (vec2(0.0, from.y), onward, Direction.upright)
  } else {
    pitch = way.y.abs().atan2(way.x).to_degrees()
    bearing = cuboid.turn + if way.y > 0.0 { 0.0 } else { 180.0 }
    slope = Axis {
      direction: in_space(cuboid, way),
      way: direction.uphill(pitch, bearing),
      extent: Span { from: low.x / way.x, to: high.x / way.x },
      stretch: 1.0 / way.x,
    }

    (from - way * slope.extent.from, slope, direction.uphill(90.0 - pitch, bearing + 180.0))
  }

  behind = beyond(cuboid, from, vec2(way.y, -way.x))
  Panel { from, to, origin: point_at(cuboid, origin), along, facing, behind }
}

// The upright space under each panel that's on top.
fn strips_under(cuboid: Cuboid, panels: [Panel]) -> List<Strip> {
  panels.filter(panel => panel.from.x < panel.to.x).map(panel => Strip {
    front: beyond(cuboid, panel.from, vec2(1.0, 0.0)),
    back: beyond(cuboid, panel.to, vec2(-1.0, 0.0)),
    top: panel.behind,
  })
}

// The two sides that have the profile's shape. The far one's plane is measured from the near one's.
// The cuboid's own rounds differently, which would change how some tints are cut into shapes.
fn flanks_of(cuboid: Cuboid) -> [Side; 2] {
  [near, far] = cuboid.sides(0)
  behind = HalfSpace { ..near.behind, offset: near.behind.offset - cuboid.axes[0].extent.to }
  [near, Side { ..far, behind: behind.opposite() }]
}

// The profile's corners go from front to back over its top.
pub fn shell(cuboid: Cuboid, profile: [Point]) -> Shell {
  [across, onward, upward] = cuboid.axes
  flanks = flanks_of(cuboid)
  panels = List.filled_by(profile.size, index => {
    Panel(cuboid, profile[index], profile[(index + 1) % profile.size])
  })

  var total: Point = Point.zero()
  for corner in profile { total += corner }
  var shown = Shell { center: point_at(cuboid, total / F64(profile.size)) + flanks[1].step / 2.0 }

  strips = strips_under(cuboid, panels)
  for flank in flanks {
    surface = Surface { origin: cuboid.corner + flank.step, first: onward, second: upward }
    shown.add_side(surface, across.way, flank.behind, strips)
  }

  var before = panels[panels.size - 1].behind
  for panel in panels {
    surface = Surface { origin: panel.origin, first: across, second: panel.along }
    shown.add_side(surface, panel.facing, panel.behind)
    shown.add_edge(before, panel.behind, point_at(cuboid, panel.from), across)
    for flank in flanks {
      shown.add_edge(flank.behind, panel.behind, panel.origin + flank.step, panel.along)
    }

    before = panel.behind
  }

  shown
}

// Returns the line up each flank, from one point of the profile to another.
pub fn pitch_lines(cuboid: Cuboid, from: Point, to: Point) -> List<Edge> {
  Panel { origin, along, .. } = Panel(cuboid, from, to)
  flanks_of(cuboid).map(flank => {
    line = Line { through: origin + flank.step, along: along.direction, span: along.extent }
    Edge { line, kind: :pitch_line(along.way) }
  })
}
