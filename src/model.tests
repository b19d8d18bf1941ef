// A second model of the camera and the solids. It casts rays from the paper into the level, where
// the program projects the level onto the paper, and it shares none of the program's geometry.
import vectors { Vec3, vec2, vec3 }
import ./direction { Direction }
import ./paper { Point }
import ./projection { Spot }
import ./scene { Solid, Figure, Scene }

pub type Triple = Vec3<F64>

fn turned_clockwise(point: Point, degrees: F64) -> Point {
  (sin, cos) = (degrees.to_radians().sin(), degrees.to_radians().cos())
  vec2(point.x * cos + point.y * sin, point.y * cos - point.x * sin)
}

// In millimetres of paper.
pub fn focal_length(scene: Scene) -> F64 {
  size = scene.paper.frame().size()
  max(size.x, size.y) * scene.camera.lens / 36.0
}

// The ray through a point on the paper, in the level's axes, for each metre of depth.
pub fn ray(scene: Scene, at: Point) -> Triple {
  film = (at - scene.paper.frame().center()) / focal_length(scene)
  rolled = turned_clockwise(vec2(film.x, -film.y), scene.camera.roll)
  tilted = turned_clockwise(vec2(1.0, rolled.y), -scene.camera.tilt)
  Vec3.of(turned_clockwise(vec2(rolled.x, tilted.x), scene.camera.turn), tilted.y)
}

// The place on the paper whose ray runs along `way`, and how far `way` goes in depth.
fn place_and_depth(scene: Scene, way: Triple) -> (Point, F64) {
  center = scene.paper.frame().center()
  ahead = ray(scene, center)
  right = ray(scene, center + vec2(focal_length(scene), 0.0)) - ahead
  down = ray(scene, center + vec2(0.0, focal_length(scene))) - ahead
  depth = way.dot(ahead)
  (center + vec2(way.dot(right), way.dot(down)) * (focal_length(scene) / depth), depth)
}

// Returns none for a point that's outside the picture, or within a centimetre of the lens.
pub fn in_picture(scene: Scene, point: Triple) -> Point? {
  (at, depth) = place_and_depth(scene, point - scene.camera.at.vector())
  if depth > 0.01 and scene.paper.frame().shrunk(0.001).has(at) { at } else { none }
}

pub fn heading(direction: Direction) -> Triple {
  match direction {
    :upright => vec3(0.0, 0.0, 1.0)
    :level(bearing) => Vec3.of(turned_clockwise(vec2(0.0, 1.0), F64(bearing) / 1000.0), 0.0)
    :uphill(pitch, bearing) => {
      raised = turned_clockwise(vec2(1.0, 0.0), -F64(pitch) / 1000.0)
      heading(:level(bearing)) * raised.x + vec3(0.0, 0.0, raised.y)
    }
  }
}

// Returns none if edges in this direction stay parallel.
pub fn vanishing_place(scene: Scene, direction: Direction) -> Point? {
  (at, depth) = place_and_depth(scene, heading(direction))
  if depth == 0.0 { none } else { at }
}

pub fn in_level(scene: Scene, spot: Spot) -> Triple {
  scene.camera.at.vector() + ray(scene, spot.at) * spot.depth
}

pub fn in_solid(solid: Solid, point: Triple) -> Triple {
  offset = point - solid.at.vector()
  Vec3.of(turned_clockwise(offset.xy(), -solid.turn), offset.z)
}

fn size_of(solid: Solid) -> Triple { vec3(solid.width, solid.depth, solid.height) }

pub fn is_on_grid(from: F64, to: F64, spacing: F64) -> Bool {
  nearest = (from / spacing).round() * spacing
  from.is_near(nearest, 1e-4) and to.is_near(nearest, 1e-4)
}

// Turns a direction from a solid's own axes to the level's.
pub fn turned_with(solid: Solid, own: Triple) -> Triple {
  Vec3.of(turned_clockwise(own.xy(), solid.turn), own.z)
}

pub const axes = [vec3(1.0, 0.0, 0.0), vec3(0.0, 1.0, 0.0), vec3(0.0, 0.0, 1.0)]

// A face in its solid's own axes. It's the part of a plane that's in the solid, and between `low`
// and `high`. Its normal points outward.
pub data Side { normal: Triple, offset: F64, low: Triple, high: Triple }

pub fn Side.height(self, point: Triple) -> F64 { @normal.dot(point) - @offset }

fn side_through(point: Triple, outward: Triple, solid: Solid) -> Side {
  normal = outward.normalize_or_zero()
  Side { normal, offset: normal.dot(point), low: Vec3.zero(), high: size_of(solid) }
}

fn sides_of(solid: Solid) -> List<Side> {
  (start, end) = (Vec3.zero<F64>(), size_of(solid))
  (east, north, up) = (axes[0], axes[1], axes[2])
  rise = up * solid.depth - north * solid.height
  others: List<(Triple, Triple)> = match solid.form {
    :block => [(start, -north), (end, north), (end, up)]
    :ramp => [(start, rise), (end, north)]
    :roof => [
      (start, up * solid.depth - north * 2.0 * solid.height),
      (north * solid.depth, up * solid.depth + north * 2.0 * solid.height),
    ]
    :stairs(_) => [(end, north)]
  }

  planes: List<(Triple, Triple)> = [(start, -east), (end, east), (start, -up)]
  (planes + others).map(((point, outward)) => side_through(point, outward, solid))
    + risers_and_treads(solid)
}

// Where a step's riser ends and its tread begins, at the west side. The first step is 0.
fn nose_of(solid: Solid, count: Int, step: Int) -> Triple {
  vec3(0.0, F64(step) * solid.depth / F64(count), F64(step + 1) * solid.height / F64(count))
}

fn risers_and_treads(solid: Solid) -> List<Side> {
  :stairs(count) = solid.form else return []
  (across, going, rise) =
    (axes[0] * solid.width, axes[1] * solid.depth / F64(count), axes[2] * solid.height / F64(count))
  List.filled_by(count, step => nose_of(solid, count, step)).flat_map(nose => [
    Side { normal: -axes[1], offset: -nose.y, low: nose - rise, high: nose + across },
    Side { normal: axes[2], offset: nose.z, low: nose, high: nose + across + going },
  ])
}

// Convex parts that fill a solid, each as the sides that it's behind.
pub fn parts_of(solid: Solid) -> List<List<Side>> {
  sides = sides_of(solid)
  :stairs(count) = solid.form else return [sides]
  List.filled_by(count, step => sides[..4] + sides[4 + 2 * step..6 + 2 * step])
}

// The ends of each edge, in the level.
pub fn edges_of(solid: Solid) -> List<(Triple, Triple)> {
  (depth, height) = (solid.depth, solid.height)
  top: List<(F64, F64)> = match solid.form {
    :block => [(0.0, height), (depth, height)]
    :ramp => [(depth, height)]
    :roof => [(depth / 2.0, height)]
    :stairs(_) => risers_and_treads(solid).map(side => (side.high.y, side.high.z))
  }

  west = (top + [(depth, 0.0), (0.0, 0.0)]).map(((y, z)) => {
    solid.at.vector() + turned_with(solid, vec3(0.0, y, z))
  })

  across = turned_with(solid, axes[0]) * solid.width
  var edges = List<(Triple, Triple)>()
  for index, corner in west {
    next = west[(index + 1) % west.size]
    edges.extend([(corner, corner + across), (corner, next), (corner + across, next + across)])
  }

  edges
}

// The ends of each pitch line, in the level.
pub fn pitch_lines_of(solid: Solid) -> List<(Triple, Triple)> {
  :stairs(count) = solid.form else return []
  [0.0, size_of(solid).x].map(x => {
    start = solid.at.vector() + turned_with(solid, axes[0] * x)
    (first, last) = (nose_of(solid, count, 0), nose_of(solid, count, count - 1))
    (start + turned_with(solid, first), start + turned_with(solid, last))
  })
}

fn Side.holds(self, point: Triple, leeway: F64) -> Bool {
  @height(point).abs() <= leeway
    and (point - @high).max(@low - point).max(Vec3.zero()).length() < leeway
}

// Returns the solid's faces that hold all of the points. That's one for points in a face, two for
// points on an edge, and none if any point is off the solid.
pub fn sides_holding(solid: Solid, points: [Triple], leeway: F64 = 1e-4) -> List<Side> {
  within = points.map(point => in_solid(solid, point))
  sides = sides_of(solid).filter(side => within.all(point => side.holds(point, leeway)))
  if sides.is_empty() { return [] }
  parts = parts_of(solid)
  is_inside = within.all(point => parts.any(part => part.all(side => side.height(point) < leeway)))
  if is_inside { sides } else { [] }
}

// Returns the normals of those faces, in the level.
pub fn normals_holding(solid: Solid, points: [Triple], leeway: F64 = 1e-4) -> List<Triple> {
  sides_holding(solid, points, leeway).map(side => turned_with(solid, side.normal))
}

pub fn is_parallel(a: Triple, b: Triple) -> Bool { a.cross(b).length() < 1e-9 }

// A slope's pitch is rounded to 0.001°, which moves it by up to 0.0000088 radians.
pub fn runs_toward(way: Triple, direction: Direction) -> Bool {
  leeway = if direction is :uphill(_, _) { 8.8e-6 } else { 1e-9 }
  way.cross(heading(direction)).length() < leeway
}

// Whether a point is in a face that's square to `normal`, of a solid before the one at `index`.
// A face that butts against that one still shows for 0.01 mm inside its edges.
pub fn is_on_earlier_face(scene: Scene, index: Int, normal: Triple, point: Triple) -> Bool {
  scene.solids[..index].any(solid => {
    normals_holding(solid, [point], 1e-8).any(other => {
      is_parallel(other, normal)
        and (other.dot(normal) > 0.0 or sides_holding(solid, [point]).size == 1)
    })
  })
}

// A person is no taller than their height, and less than a third as wide.
pub fn is_on_figure(figure: Figure, point: Triple) -> Bool {
  offset = (point - figure.at.vector()) / figure.height
  -1e-6 <= offset.z <= 1.0 + 1e-6 and offset.xy().length() < 0.165
}

// The two axes of its solid along which a face's grid is counted. Only a wall counts its height.
pub fn Side.counted_axes(self) -> List<Triple> {
  if @normal.z == 0.0 { axes.filter(axis => axis.dot(@normal) == 0.0) } else { axes[..2] }
}

// Whether a stroke lies in one of a solid's faces, at a whole multiple from its corner.
pub fn is_ruled_on(solid: Solid, from: Triple, to: Triple, spacing: F64) -> Bool {
  (a, b) = (in_solid(solid, from), in_solid(solid, to))
  sides_holding(solid, [from, to]).any(side => {
    side.counted_axes().any(axis => is_on_grid(a.dot(axis), b.dot(axis), spacing))
  })
}

// Where a ray goes into a solid, in steps from its start, and the face that it meets.
pub data Entry { steps: F64, side: Side }

// The part is first made `growth` metres larger on every side. The ray is in its solid's axes.
pub fn entry_into_part(part: [Side], growth: F64, start: Triple, way: Triple) -> Entry? {
  var entry = Entry { steps: 0.0, side: part[0] }, leaves = F64.infinity()
  for side in part {
    (height, rise) = (side.height(start) - growth, side.normal.dot(way))
    if rise == 0.0 and height > 0.0 { return none }
    if rise > 0.0 { leaves = min(leaves, -height / rise) }
    if rise < 0.0 and -height / rise > entry.steps { entry = Entry { steps: -height / rise, side } }
  }

  if entry.steps < leaves { entry } else { none }
}

pub fn entry_into(solid: Solid, growth: F64, from: Triple, step: Triple) -> Entry? {
  start = in_solid(solid, from)
  way = in_solid(solid, from + step) - start
  parts_of(solid)
    .filter_map(part => entry_into_part(part, growth, start, way))
    .min_by(entry => entry.steps)
}

// Whether the way from the eye to a point goes at least a millimetre deep into a solid.
pub fn is_behind(solid: Solid, eye: Triple, point: Triple) -> Bool {
  entry_into(solid, -0.001, eye, point - eye) is some(entry) and entry.steps < 1.0
}

// Whether any solid hides one of the points, or the middle of them.
pub fn is_any_hidden(scene: Scene, points: [Triple]) -> Bool {
  var total: Triple = Vec3.zero()
  for point in points { total += point }
  (points + [total / F64(points.size)]).any(point => {
    scene.solids.any(solid => is_behind(solid, scene.camera.at.vector(), point))
  })
}
