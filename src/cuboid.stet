// The cuboid that a block fills, and that any other solid fills part of, in camera space.
import ./convex { HalfSpace }
import ./direction { Direction }
import ./face { skin }
import ./grid { Axis, Surface }
import ./scene { Solid }
import ./shell { Shell, is_shown }
import ./span { Span }
import ./view { Vector, View }

// Its axes run from its corner, along its width, its depth and its height.
pub type Cuboid {
  pub readonly corner: Vector,
  pub readonly axes: [Axis; 3],
  pub readonly turn: F64,
}
  claim every axis in @axes { axis.stretch == 1.0 }

pub fn Cuboid.new(solid: Solid, camera: View) -> Cuboid {
  axes = [
    level_axis(camera, solid.turn + 90.0, solid.width),
    level_axis(camera, solid.turn, solid.depth),
    axis_of(camera.direction(view.up), :upright, solid.height),
  ]
  Cuboid { corner: camera.point(solid.at.vector()), axes, turn: solid.turn }
}

fn level_axis(camera: View, degrees: F64, length: F64) -> Axis {
  axis_of(camera.direction(view.bearing(degrees)), direction.level(degrees), length)
}

fn axis_of(along: Vector, way: Direction, length: F64) -> Axis {
  Axis { direction: along, way, extent: Span { from: 0.0, to: length } }
}

fn Cuboid.length_of(self, axis: Int) -> Vector { @axes[axis].direction * @axes[axis].extent.to }

pub fn Cuboid.center(self) -> Vector {
  @corner + (@length_of(0) + @length_of(1) + @length_of(2)) / 2.0
}

// A box along the camera's axes, which holds a cuboid and its skin.
pub data Bounds { low: Vector, high: Vector }

pub fn Cuboid.bounds(self) -> Bounds {
  half = (@length_of(0).abs() + @length_of(1).abs() + @length_of(2).abs()) / 2.0 + skin
  Bounds { low: @center() - half, high: @center() + half }
}

pub fn Bounds.overlaps(self, other: Bounds) -> Bool {
  @low.x <= other.high.x
    and other.low.x <= @high.x
    and @low.y <= other.high.y
    and other.low.y <= @high.y
    and @low.z <= other.high.z
    and other.low.z <= @high.z
}

// One of the six sides, as the step to it from the corner, and the half of space that's behind it.
pub data Side { step: Vector, behind: HalfSpace }

// The sides at the start and the end of an axis.
pub fn Cuboid.sides(self, axis: Int) -> [Side; 2] {
  inward = @axes[axis].direction
  [@side(Vector.zero(), inward), @side(@length_of(axis), -inward)]
}

fn Cuboid.side(self, step: Vector, inward: Vector) -> Side {
  Side { step, behind: HalfSpace { normal: inward, offset: -inward.dot(@corner + step) } }
}

pub fn Cuboid.holds_camera(self) -> Bool {
  not [0, 1, 2].any(axis => @sides(axis).any(side => is_shown(side.behind)))
}

// The shell of a block. That could be a prism with four corners, but has its own code for two
// reasons. Its faces and edges come an axis at a time, where a prism's go around its profile, and
// that sets the order of the strokes and of the key. And its faces are ruled along the cuboid's own
// axes, which is how `PlacedSolid.new` proves that they're never stretched.
pub fn Cuboid.shell(self) -> Shell {
  var shell = Shell { center: @center() }
  for index, axis in @axes {
    (next, last) = ((index + 1) % 3, (index + 2) % 3)
    for side in @sides(index) {
      surface = Surface { origin: @corner + side.step, first: @axes[next], second: @axes[last] }
      shell.add_side(surface, axis.way, side.behind)
    }

    for one in @sides(next) {
      for other in @sides(last) {
        shell.add_edge(one.behind, other.behind, @corner + one.step + other.step, axis)
      }
    }
  }

  shell
}
