// A second model of the camera and the blocks. It casts rays from the paper into the level, where
// the program projects the level onto the paper, and it shares none of the program's geometry.
import vectors { Vec3, vec2, vec3 }
import ./direction { Direction }
import ./paper { Point }
import ./projection { Spot }
import ./scene { Block, Figure, Scene }

pub type Triple = Vec3<F64>

fn turned_clockwise(point: Point, degrees: F64) -> Point {
  (sin, cos) = (degrees.to_radians().sin(), degrees.to_radians().cos())
  vec2(point.x * cos + point.y * sin, point.y * cos - point.x * sin)
}

// In millimetres of paper.
pub fn focal_length(scene: Scene) -> F64 {
  size = scene.paper.frame().size()
  max(size.x, size.y) * scene.camera.lens / 36.0
}

// The ray through a point on the paper, in the level's axes, for each metre of depth.
pub fn ray(scene: Scene, at: Point) -> Triple {
  film = (at - scene.paper.frame().center()) / focal_length(scene)
  rolled = turned_clockwise(vec2(film.x, -film.y), scene.camera.roll)
  tilted = turned_clockwise(vec2(1.0, rolled.y), -scene.camera.tilt)
  Vec3.of(turned_clockwise(vec2(rolled.x, tilted.x), scene.camera.turn), tilted.y)
}

// The place on the paper whose ray runs along `way`, and how far `way` goes in depth.
fn place_and_depth(scene: Scene, way: Triple) -> (Point, F64) {
  center = scene.paper.frame().center()
  ahead = ray(scene, center)
  right = ray(scene, center + vec2(focal_length(scene), 0.0)) - ahead
  down = ray(scene, center + vec2(0.0, focal_length(scene))) - ahead
  depth = way.dot(ahead)
  (center + vec2(way.dot(right), way.dot(down)) * (focal_length(scene) / depth), depth)
}

// Returns none for a point that's outside the picture, or within a centimetre of the lens.
pub fn in_picture(scene: Scene, point: Triple) -> Point? {
  (at, depth) = place_and_depth(scene, point - scene.camera.at.vector())
  if depth > 0.01 and scene.paper.frame().shrunk(0.001).has(at) { at } else { none }
}

pub fn heading(direction: Direction) -> Triple {
  match direction {
    :upright => vec3(0.0, 0.0, 1.0)
    :level(bearing) => Vec3.of(turned_clockwise(vec2(0.0, 1.0), F64(bearing) / 1000.0), 0.0)
    :uphill(pitch, bearing) => {
      raised = turned_clockwise(vec2(1.0, 0.0), -F64(pitch) / 1000.0)
      heading(:level(bearing)) * raised.x + vec3(0.0, 0.0, raised.y)
    }
  }
}

// Returns none if edges in this direction stay parallel.
pub fn vanishing_place(scene: Scene, direction: Direction) -> Point? {
  (at, depth) = place_and_depth(scene, heading(direction))
  if depth == 0.0 { none } else { at }
}

pub fn in_level(scene: Scene, spot: Spot) -> Triple {
  scene.camera.at.vector() + ray(scene, spot.at) * spot.depth
}

pub fn in_block(block: Block, point: Triple) -> Triple {
  offset = point - block.at.vector()
  Vec3.of(turned_clockwise(offset.xy(), -block.turn), offset.z)
}

fn size_of(block: Block) -> Triple { vec3(block.width, block.depth, block.height) }

pub fn is_on_grid(from: F64, to: F64, spacing: F64) -> Bool {
  nearest = (from / spacing).round() * spacing
  from.is_near(nearest, 1e-4) and to.is_near(nearest, 1e-4)
}

// Turns a direction from a block's own axes to the level's.
pub fn turned_with(block: Block, own: Triple) -> Triple {
  Vec3.of(turned_clockwise(own.xy(), block.turn), own.z)
}

pub const axes = [vec3(1.0, 0.0, 0.0), vec3(0.0, 1.0, 0.0), vec3(0.0, 0.0, 1.0)]

// A face in its block's own axes. It's the part of a plane that's in the block, and between `low`
// and `high`. Its normal points outward.
pub data Side { normal: Triple, offset: F64, low: Triple, high: Triple }

pub fn Side.height(self, point: Triple) -> F64 { @normal.dot(point) - @offset }

fn side_through(point: Triple, outward: Triple, block: Block) -> Side {
  normal = outward.normalize_or_zero()
  Side { normal, offset: normal.dot(point), low: Vec3.zero(), high: size_of(block) }
}

fn sides_of(block: Block) -> List<Side> {
  (start, end) = (Vec3.zero<F64>(), size_of(block))
  (east, north, up) = (axes[0], axes[1], axes[2])
  rise = up * block.depth - north * block.height
  others: List<(Triple, Triple)> = match block.form {
    :box => [(start, -north), (end, north), (end, up)]
    :ramp => [(start, rise), (end, north)]
    :roof => [
      (start, up * block.depth - north * 2.0 * block.height),
      (north * block.depth, up * block.depth + north * 2.0 * block.height),
    ]
    :stairs(_) => [(end, north)]
  }

  planes: List<(Triple, Triple)> = [(start, -east), (end, east), (start, -up)]
  (planes + others).map(((point, outward)) => side_through(point, outward, block))
    + risers_and_treads(block)
}

// Where a step's riser ends and its tread begins, at the west side. The first step is 0.
fn nose_of(block: Block, count: Int, step: Int) -> Triple {
  vec3(0.0, F64(step) * block.depth / F64(count), F64(step + 1) * block.height / F64(count))
}

fn risers_and_treads(block: Block) -> List<Side> {
  :stairs(count) = block.form else return []
  (across, going, rise) =
    (axes[0] * block.width, axes[1] * block.depth / F64(count), axes[2] * block.height / F64(count))
  List.filled_by(count, step => nose_of(block, count, step)).flat_map(nose => [
    Side { normal: -axes[1], offset: -nose.y, low: nose - rise, high: nose + across },
    Side { normal: axes[2], offset: nose.z, low: nose, high: nose + across + going },
  ])
}

// Convex parts that fill a block, each as the sides that it's behind.
pub fn parts_of(block: Block) -> List<List<Side>> {
  sides = sides_of(block)
  :stairs(count) = block.form else return [sides]
  List.filled_by(count, step => sides[..4] + sides[4 + 2 * step..6 + 2 * step])
}

// The ends of each edge, in the level.
pub fn edges_of(block: Block) -> List<(Triple, Triple)> {
  (depth, height) = (block.depth, block.height)
  top: List<(F64, F64)> = match block.form {
    :box => [(0.0, height), (depth, height)]
    :ramp => [(depth, height)]
    :roof => [(depth / 2.0, height)]
    :stairs(_) => risers_and_treads(block).map(side => (side.high.y, side.high.z))
  }

  west = (top + [(depth, 0.0), (0.0, 0.0)]).map(((y, z)) => {
    block.at.vector() + turned_with(block, vec3(0.0, y, z))
  })

  across = turned_with(block, axes[0]) * block.width
  var edges = List<(Triple, Triple)>()
  for index, corner in west {
    next = west[(index + 1) % west.size]
    edges.extend([(corner, corner + across), (corner, next), (corner + across, next + across)])
  }

  edges
}

// The ends of each pitch line, in the level.
pub fn pitch_lines_of(block: Block) -> List<(Triple, Triple)> {
  :stairs(count) = block.form else return []
  [0.0, size_of(block).x].map(x => {
    start = block.at.vector() + turned_with(block, axes[0] * x)
    (first, last) = (nose_of(block, count, 0), nose_of(block, count, count - 1))
    (start + turned_with(block, first), start + turned_with(block, last))
  })
}

fn Side.holds(self, point: Triple, leeway: F64) -> Bool {
  @height(point).abs() <= leeway
    and (point - @high).max(@low - point).max(Vec3.zero()).length() < leeway
}

// Returns the block's faces that hold all of the points. That's one for points in a face, two for
// points on an edge, and none if any point is off the block.
pub fn sides_holding(block: Block, points: [Triple], leeway: F64 = 1e-4) -> List<Side> {
  within = points.map(point => in_block(block, point))
  sides = sides_of(block).filter(side => within.all(point => side.holds(point, leeway)))
  if sides.is_empty() { return [] }
  parts = parts_of(block)
  is_inside = within.all(point => parts.any(part => part.all(side => side.height(point) < leeway)))
  if is_inside { sides } else { [] }
}

// Returns the normals of those faces, in the level.
pub fn normals_holding(block: Block, points: [Triple], leeway: F64 = 1e-4) -> List<Triple> {
  sides_holding(block, points, leeway).map(side => turned_with(block, side.normal))
}

pub fn is_parallel(a: Triple, b: Triple) -> Bool { a.cross(b).length() < 1e-9 }

// A slope's pitch is rounded to 0.001°, which moves it by up to 0.0000088 radians.
pub fn runs_toward(way: Triple, direction: Direction) -> Bool {
  leeway = if direction is :uphill(_, _) { 8.8e-6 } else { 1e-9 }
  way.cross(heading(direction)).length() < leeway
}

// Whether a point is in a face that's square to `normal`, of a block before the one at `index`.
// A face that butts against that one still shows for 0.01 mm inside its edges.
pub fn is_on_earlier_face(scene: Scene, index: Int, normal: Triple, point: Triple) -> Bool {
  scene.blocks[..index].any(block => {
    normals_holding(block, [point], 1e-8).any(other => {
      is_parallel(other, normal)
        and (other.dot(normal) > 0.0 or sides_holding(block, [point]).size == 1)
    })
  })
}

// A person is no taller than their height, and less than a third as wide.
pub fn is_on_figure(figure: Figure, point: Triple) -> Bool {
  offset = (point - figure.at.vector()) / figure.height
  -1e-6 <= offset.z <= 1.0 + 1e-6 and offset.xy().length() < 0.165
}

// The two axes of its block along which a face's grid is counted. Only a wall counts its height.
pub fn Side.counted_axes(self) -> List<Triple> {
  if @normal.z == 0.0 { axes.filter(axis => axis.dot(@normal) == 0.0) } else { axes[..2] }
}

// Whether a stroke lies in one of a block's faces, at a whole multiple from its corner.
pub fn is_ruled_on(block: Block, from: Triple, to: Triple, spacing: F64) -> Bool {
  (a, b) = (in_block(block, from), in_block(block, to))
  sides_holding(block, [from, to]).any(side => {
    side.counted_axes().any(axis => is_on_grid(a.dot(axis), b.dot(axis), spacing))
  })
}

// Where a ray goes into a block, in steps from its start, and the face that it meets.
pub data Entry { steps: F64, side: Side }

// The part is first made `growth` metres larger on every side. The ray is in its block's axes.
pub fn entry_into_part(part: [Side], growth: F64, start: Triple, way: Triple) -> Entry? {
  var entry = Entry { steps: 0.0, side: part[0] }, leaves = F64.infinity()
  for side in part {
    (height, rise) = (side.height(start) - growth, side.normal.dot(way))
    if rise == 0.0 and height > 0.0 { return none }
    if rise > 0.0 { leaves = min(leaves, -height / rise) }
    if rise < 0.0 and -height / rise > entry.steps { entry = Entry { steps: -height / rise, side } }
  }

  if entry.steps < leaves { entry } else { none }
}

pub fn entry_into(block: Block, growth: F64, from: Triple, step: Triple) -> Entry? {
  start = in_block(block, from)
  way = in_block(block, from + step) - start
  parts_of(block)
    .filter_map(part => entry_into_part(part, growth, start, way))
    .min_by(entry => entry.steps)
}

// Whether the way from the eye to a point goes at least a millimetre deep into a block.
pub fn is_behind(block: Block, eye: Triple, point: Triple) -> Bool {
  entry_into(block, -0.001, eye, point - eye) is some(entry) and entry.steps < 1.0
}

// Whether any block hides one of the points, or the middle of them.
pub fn is_any_hidden(scene: Scene, points: [Triple]) -> Bool {
  var total: Triple = Vec3.zero()
  for point in points { total += point }
  (points + [total / F64(points.size)]).any(point => {
    scene.blocks.any(block => is_behind(block, scene.camera.at.vector(), point))
  })
}
