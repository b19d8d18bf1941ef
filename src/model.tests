// A second model of the camera and the blocks. It casts rays from the paper into the level, where
// the program projects the level onto the paper, and it shares none of the program's geometry.
import vectors { Vec3, vec2, vec3 }
import ./paper { Point }
import ./projection { Spot }
import ./scene { Block, Scene }

pub type Triple = Vec3<F64>

fn turned_clockwise(point: Point, degrees: F64) -> Point {
  (sin, cos) = (degrees.to_radians().sin(), degrees.to_radians().cos())
  vec2(point.x * cos + point.y * sin, point.y * cos - point.x * sin)
}

// The ray through a point on the paper, in the level's axes, for each metre of depth.
pub fn ray(scene: Scene, at: Point) -> Triple {
  frame = scene.paper.frame()
  film = (at - frame.center()) * (36.0 / max(frame.size().x, frame.size().y) / scene.camera.lens)
  rolled = turned_clockwise(vec2(film.x, -film.y), scene.camera.roll)
  tilted = turned_clockwise(vec2(1.0, rolled.y), -scene.camera.tilt)
  Vec3.of(turned_clockwise(vec2(rolled.x, tilted.x), scene.camera.turn), tilted.y)
}

pub fn in_level(scene: Scene, spot: Spot) -> Triple {
  scene.camera.at.vector() + ray(scene, spot.at) * spot.depth
}

pub fn in_block(block: Block, point: Triple) -> Triple {
  offset = point - block.at.vector()
  Vec3.of(turned_clockwise(offset.xy(), -block.turn), offset.z)
}

pub fn size_of(block: Block) -> Triple { vec3(block.width, block.depth, block.height) }

pub fn is_on_grid(from: F64, to: F64, spacing: F64) -> Bool {
  nearest = (from / spacing).round() * spacing
  from.is_near(nearest, 1e-4) and to.is_near(nearest, 1e-4)
}

// Whether a stroke lies in one of a block's faces, at a whole multiple from its corner.
pub fn is_ruled_on(block: Block, from: Triple, to: Triple, spacing: F64) -> Bool {
  (a, b) = (in_block(block, from), in_block(block, to))
  is_within =
    [a, b].all(end => (end - size_of(block)).max(-end).max(vec3(0.0, 0.0, 0.0)).length() < 1e-4)
  is_within and [0, 1, 2].any(face => {
    is_on_grid(a.component(face), b.component(face), size_of(block).component(face))
      and [0, 1, 2].any(
        axis => axis != face and is_on_grid(a.component(axis), b.component(axis), spacing)
      )
  })
}

// Whether the way from the eye to a point goes at least a millimetre deep into a block.
pub fn is_behind(block: Block, eye: Triple, point: Triple) -> Bool {
  start = in_block(block, eye)
  step = in_block(block, point) - start
  (low, high) = ((0.001 - start) / step, (size_of(block) - 0.001 - start) / step)
  (enters, leaves) = (low.min(high), low.max(high))
  max(max(enters.x, enters.y), max(enters.z, 0.0))
    < min(min(leaves.x, leaves.y), min(leaves.z, 1.0))
}
