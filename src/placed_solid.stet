// A solid in camera space: the faces and edges that it turns to the camera, and what it hides.
import ./convex { HalfSpace, Line, Region }
import ./direction { Direction }
import ./face { Edge, Face, is_shown, skin }
import ./grid { Axis, Surface }
import ./prism { Frame, Prism }
import ./scene { Solid }
import ./span { Span }
import ./view { Vector, View }

// A solid is its whole cuboid, unless it has a prism that fills part of that.
pub type PlacedSolid { corner: Vector, axes: [Axis; 3], prism: Prism? }
  claim every axis in @axes { axis.stretch == 1.0 }

// One of the six sides: the start or the end of an axis.
data Side { axis: Int, is_end: Bool }

pub fn PlacedSolid.new(solid: Solid, camera: View) -> PlacedSolid {
  claim (result.prism is none) == (solid.form == :block)

  corner = camera.point(solid.at.vector())
  axes = [
    level_axis(camera, solid.turn + 90.0, solid.width),
    level_axis(camera, solid.turn, solid.depth),
    axis_of(camera.direction(view.up), :upright, solid.height),
  ]
  PlacedSolid { corner, axes, prism: prism.of(solid, Frame { corner, axes, turn: solid.turn }) }
}

fn level_axis(camera: View, degrees: F64, length: F64) -> Axis {
  axis_of(camera.direction(view.bearing(degrees)), direction.level(degrees), length)
}

fn axis_of(along: Vector, way: Direction, length: F64) -> Axis {
  Axis { direction: along, way, extent: Span { from: 0.0, to: length } }
}

// The step from the cuboid's own corner to a side.
fn PlacedSolid.step_to(self, side: Side) -> Vector {
  @axes[side.axis].direction * (if side.is_end { @axes[side.axis].extent.to } else { 0.0 })
}

fn PlacedSolid.length_of(self, axis: Int) -> Vector { @step_to(Side { axis, is_end: true }) }

pub fn PlacedSolid.center(self) -> Vector {
  @corner + (@length_of(0) + @length_of(1) + @length_of(2)) / 2.0
}

// A box along the camera's axes, which holds a cuboid and its skin.
pub data Bounds { low: Vector, high: Vector }

pub fn PlacedSolid.bounds(self) -> Bounds {
  half = (@length_of(0).abs() + @length_of(1).abs() + @length_of(2).abs()) / 2.0 + skin
  Bounds { low: @center() - half, high: @center() + half }
}

pub fn Bounds.overlaps(self, other: Bounds) -> Bool {
  @low.x <= other.high.x
    and other.low.x <= @high.x
    and @low.y <= other.high.y
    and other.low.y <= @high.y
    and @low.z <= other.high.z
    and other.low.z <= @high.z
}

// The half of space that's on the cuboid's own side of a face.
fn PlacedSolid.behind(self, side: Side) -> HalfSpace {
  normal = @axes[side.axis].direction * (if side.is_end { -1.0 } else { 1.0 })
  HalfSpace { normal, offset: -normal.dot(@corner + @step_to(side)) }
}

fn PlacedSolid.shows(self, side: Side) -> Bool { is_shown(@behind(side)) }

fn sides_of(axis: Int) -> [Side; 2] { [Side { axis, is_end: false }, Side { axis, is_end: true }] }

fn PlacedSolid.shown_sides(self) -> List<Side> {
  [0, 1, 2].filter_map(axis => sides_of(axis).first_where(side => @shows(side)))
}

pub fn PlacedSolid.holds_camera(self) -> Bool {
  @shown_sides().is_empty() and (@prism?.holds_camera() else true)
}

pub fn PlacedSolid.faces(self) -> List<Face> {
  // A block's grid steps are never stretched, as a slope's are.
  claim if @prism is none {
    every side in result {
      side.surface.first.stretch == 1.0 and side.surface.second.stretch == 1.0
    }
  }

  if @prism is some(shape) { return shape.faces() }
  @shown_sides().map(side => {
    (first, second) = (@axes[(side.axis + 1) % 3], @axes[(side.axis + 2) % 3])
    surface = Surface { origin: @corner + @step_to(side), first, second }
    Face(surface, @axes[side.axis].way, @behind(side))
  })
}

// Returns each edge of the faces that the camera sees, once.
pub fn PlacedSolid.edges(self) -> List<Edge> {
  if @prism is some(shape) { return shape.edges() }
  var edges = List<Edge>()
  for index, axis in @axes {
    for one in sides_of((index + 1) % 3) {
      for other in sides_of((index + 2) % 3) {
        if not @shows(one) and not @shows(other) { continue }
        through = @corner + @step_to(one) + @step_to(other)
        edges.push(Edge {
          line: Line { through, along: axis.direction, span: axis.extent },
          direction: axis.way,
          is_outline: @shows(one) != @shows(other),
        })
      }
    }
  }

  edges
}

// Returns all that the solid hides. Unless `hides_surface` is true, that leaves out its own faces.
pub fn PlacedSolid.shadows(self, hides_surface: Bool = false) -> List<Region> {
  if @prism is some(shape) { return shape.shadows(hides_surface) }
  [face.shadow(@shown_sides().map(side => @behind(side)), @edges(), @center(), hides_surface)]
}
