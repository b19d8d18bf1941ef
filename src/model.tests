// A second model of the camera and the blocks. It casts rays from the paper into the level, where
// the program projects the level onto the paper, and it shares none of the program's geometry.
import vectors { Vec3, vec2, vec3 }
import ./direction { Direction }
import ./paper { Point }
import ./projection { Spot }
import ./scene { Block, Figure, Scene }

pub type Triple = Vec3<F64>

fn turned_clockwise(point: Point, degrees: F64) -> Point {
  (sin, cos) = (degrees.to_radians().sin(), degrees.to_radians().cos())
  vec2(point.x * cos + point.y * sin, point.y * cos - point.x * sin)
}

// In millimetres of paper.
pub fn focal_length(scene: Scene) -> F64 {
  size = scene.paper.frame().size()
  max(size.x, size.y) * scene.camera.lens / 36.0
}

// The ray through a point on the paper, in the level's axes, for each metre of depth.
pub fn ray(scene: Scene, at: Point) -> Triple {
  film = (at - scene.paper.frame().center()) / focal_length(scene)
  rolled = turned_clockwise(vec2(film.x, -film.y), scene.camera.roll)
  tilted = turned_clockwise(vec2(1.0, rolled.y), -scene.camera.tilt)
  Vec3.of(turned_clockwise(vec2(rolled.x, tilted.x), scene.camera.turn), tilted.y)
}

// The place on the paper whose ray runs along `way`, and how far `way` goes in depth.
fn place_and_depth(scene: Scene, way: Triple) -> (Point, F64) {
  center = scene.paper.frame().center()
  ahead = ray(scene, center)
  right = ray(scene, center + vec2(focal_length(scene), 0.0)) - ahead
  down = ray(scene, center + vec2(0.0, focal_length(scene))) - ahead
  depth = way.dot(ahead)
  (center + vec2(way.dot(right), way.dot(down)) * (focal_length(scene) / depth), depth)
}

// Returns none for a point that's outside the picture, or within a centimetre of the lens.
pub fn in_picture(scene: Scene, point: Triple) -> Point? {
  (at, depth) = place_and_depth(scene, point - scene.camera.at.vector())
  if depth > 0.01 and scene.paper.frame().shrunk(0.001).has(at) { at } else { none }
}

pub fn heading(direction: Direction) -> Triple {
  match direction {
    :upright => vec3(0.0, 0.0, 1.0)
    :level(bearing) => Vec3.of(turned_clockwise(vec2(0.0, 1.0), F64(bearing) / 1000.0), 0.0)
  }
}

// Returns none if edges in this direction stay parallel.
pub fn vanishing_place(scene: Scene, direction: Direction) -> Point? {
  (at, depth) = place_and_depth(scene, heading(direction))
  if depth == 0.0 { none } else { at }
}

pub fn in_level(scene: Scene, spot: Spot) -> Triple {
  scene.camera.at.vector() + ray(scene, spot.at) * spot.depth
}

pub fn in_block(block: Block, point: Triple) -> Triple {
  offset = point - block.at.vector()
  Vec3.of(turned_clockwise(offset.xy(), -block.turn), offset.z)
}

pub fn size_of(block: Block) -> Triple { vec3(block.width, block.depth, block.height) }

pub fn is_on_grid(from: F64, to: F64, spacing: F64) -> Bool {
  nearest = (from / spacing).round() * spacing
  from.is_near(nearest, 1e-4) and to.is_near(nearest, 1e-4)
}

// Returns the block's own axes that all of the points are at one end of. That's one axis for points
// in a face, two for points on an edge, and none if any point is off the block.
pub fn sides_holding(block: Block, points: [Triple], leeway: F64 = 1e-4) -> List<Int> {
  (size, within) = (size_of(block), points.map(point => in_block(block, point)))
  if within.any(point => (point - size).max(-point).max(Vec3.zero()).length() >= leeway) {
    return []
  }

  [0, 1, 2].filter(axis => {
    [0.0, size.component(axis)].any(end => {
      within.all(point => point.component(axis).is_near(end, leeway))
    })
  })
}

// One of a block's own axes, in the level.
pub fn axis_of(block: Block, axis: Int) -> Triple {
  own = [vec3(1.0, 0.0, 0.0), vec3(0.0, 1.0, 0.0), vec3(0.0, 0.0, 1.0)][axis]
  Vec3.of(turned_clockwise(own.xy(), block.turn), own.z)
}

pub fn is_parallel(a: Triple, b: Triple) -> Bool { a.cross(b).length() < 1e-9 }

// Whether a point is in a face that's square to `normal`, of a block before the one at `index`.
pub fn is_on_earlier_face(scene: Scene, index: Int, normal: Triple, point: Triple) -> Bool {
  scene.blocks[..index].any(block => {
    sides_holding(block, [point], 1e-8).any(axis => is_parallel(axis_of(block, axis), normal))
  })
}

// A person is no taller than their height, and less than a third as wide.
pub fn is_on_figure(figure: Figure, point: Triple) -> Bool {
  offset = (point - figure.at.vector()) / figure.height
  -1e-6 <= offset.z <= 1.0 + 1e-6 and offset.xy().length() < 0.165
}

// Whether a stroke lies in one of a block's faces, at a whole multiple from its corner.
pub fn is_ruled_on(block: Block, from: Triple, to: Triple, spacing: F64) -> Bool {
  (a, b) = (in_block(block, from), in_block(block, to))
  is_within =
    [a, b].all(end => (end - size_of(block)).max(-end).max(vec3(0.0, 0.0, 0.0)).length() < 1e-4)
  is_within and [0, 1, 2].any(face => {
    is_on_grid(a.component(face), b.component(face), size_of(block).component(face))
      and [0, 1, 2].any(
        axis => axis != face and is_on_grid(a.component(axis), b.component(axis), spacing)
      )
  })
}

// Where a ray goes into a block, in steps from its start, and the axis of the face that it meets.
pub data Entry { steps: F64, axis: Int }

// The block is first made `growth` metres larger on every side.
pub fn entry_into(block: Block, growth: F64, from: Triple, step: Triple) -> Entry? {
  start = in_block(block, from)
  way = in_block(block, from + step) - start
  extra = vec3(growth, growth, growth)
  (low, high) = ((-extra - start) / way, (size_of(block) + extra - start) / way)
  (enters, leaves) = (low.min(high), low.max(high))
  axis = [0, 1, 2].max_by(axis => enters.component(axis)) else panic("there are three")
  steps = max(enters.component(axis), 0.0)
  if steps < min(min(leaves.x, leaves.y), leaves.z) { Entry { steps, axis } } else { none }
}

// Whether the way from the eye to a point goes at least a millimetre deep into a block.
pub fn is_behind(block: Block, eye: Triple, point: Triple) -> Bool {
  entry_into(block, -0.001, eye, point - eye) is some(entry) and entry.steps < 1.0
}

// Whether any block hides one of the points, or the middle of them.
pub fn is_any_hidden(scene: Scene, points: [Triple]) -> Bool {
  var total: Triple = Vec3.zero()
  for point in points { total += point }
  (points + [total / F64(points.size)]).any(point => {
    scene.blocks.any(block => is_behind(block, scene.camera.at.vector(), point))
  })
}
