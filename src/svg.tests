// Whole sheets for generated scenes, measured against a camera that's worked out another way.
import vectors { Vec3, vec2, vec3 }
import ./projection { Spot }
import ./scene { Block, Camera, Figure, Length, Place }
import ./paper { Paper }
import ./underlay as underlays

type Triple = Vec3<F64>

// Generated floats are mostly tiny or huge, so scenes of a street's size are made from bytes.
data Street {
  paper: Paper,
  eye: (i8, i8, u8),
  aim: (i8, i8, i8, u8),
  spacing: u8,
  blocks: List<(i8, i8, u8, u8)>,
}

fn Street.scene(self) -> Scene {
  camera = Camera {
    at: Place { x: F64(@eye.0) / 7.0, y: F64(@eye.1) / 7.0, z: 1.0 + F64(@eye.2) / 7.0 },
    turn: F64(@aim.0) * 1.5,
    tilt: F64(@aim.1 % 91),
    roll: F64(@aim.2),
    lens: 12.0 + F64(@aim.3) / 4.0,
  }

  blocks = @blocks.first_items(5).map(((x, y, size, turn)) => Block {
    at: Place { x: F64(x % 30) + 0.3, y: F64(y % 30) + 9.3, z: F64(size % 2) },
    width: 2.5 + F64(size % 9),
    depth: 2.5 + F64(size % 7),
    height: 0.9 + F64(size % 11),
    turn: F64(turn),
  })

  Scene { paper: @paper, camera, spacing: 0.3 + F64(@spacing) / 100.0, blocks }
}

fn turned_clockwise(point: Point, degrees: F64) -> Point {
  (sin, cos) = (degrees.to_radians().sin(), degrees.to_radians().cos())
  vec2(point.x * cos + point.y * sin, point.y * cos - point.x * sin)
}

// The ray through a point on the paper, in the level's axes, for each metre of depth.
fn ray(scene: Scene, at: Point) -> Triple {
  frame = scene.paper.frame()
  film = (at - frame.center()) * (36.0 / max(frame.size().x, frame.size().y) / scene.camera.lens)
  rolled = turned_clockwise(vec2(film.x, -film.y), scene.camera.roll)
  tilted = turned_clockwise(vec2(1.0, rolled.y), -scene.camera.tilt)
  Vec3.of(turned_clockwise(vec2(rolled.x, tilted.x), scene.camera.turn), tilted.y)
}

fn in_level(scene: Scene, spot: Spot) -> Triple {
  scene.camera.at.vector() + ray(scene, spot.at) * spot.depth
}

fn in_block(block: Block, point: Triple) -> Triple {
  offset = point - block.at.vector()
  Vec3.of(turned_clockwise(offset.xy(), -block.turn), offset.z)
}

fn size_of(block: Block) -> Triple { vec3(block.width, block.depth, block.height) }

fn is_on_grid(from: F64, to: F64, spacing: F64) -> Bool {
  nearest = (from / spacing).round() * spacing
  from.is_near(nearest, 1e-4) and to.is_near(nearest, 1e-4)
}

// Whether a stroke lies in one of a block's faces, at a whole multiple from its corner.
fn is_ruled_on(block: Block, from: Triple, to: Triple, spacing: F64) -> Bool {
  (a, b) = (in_block(block, from), in_block(block, to))
  is_within =
    [a, b].all(end => (end - size_of(block)).max(-end).max(vec3(0.0, 0.0, 0.0)).length() < 1e-4)
  is_within and [0, 1, 2].any(face => {
    is_on_grid(a.component(face), b.component(face), size_of(block).component(face))
      and [0, 1, 2].any(
        axis => axis != face and is_on_grid(a.component(axis), b.component(axis), spacing)
      )
  })
}

// Whether the way from the eye to a point goes at least a millimetre deep into a block.
fn is_behind(block: Block, eye: Triple, point: Triple) -> Bool {
  start = in_block(block, eye)
  step = in_block(block, point) - start
  (low, high) = ((0.001 - start) / step, (size_of(block) - 0.001 - start) / step)
  (enters, leaves) = (low.min(high), low.max(high))
  max(max(enters.x, enters.y), max(enters.z, 0.0))
    < min(min(leaves.x, leaves.y), min(leaves.z, 1.0))
}

// Returns none if the camera is inside a block. Any other mistake fails the test.
fn try_to_draw(scene: Scene) -> Underlay? {
  underlays.draw(scene) catch e {
    if e.message != "the camera is inside this block" { panic("{e.message}") }
    return none
  }
}

test "each grid line, traced back into the level, is on a whole multiple and in plain sight" (
  street: Street,
) {
  scene = street.scene()
  underlay = try_to_draw(scene) else return
  for line in underlay.floor {
    (from, to) = (in_level(scene, line.stroke.from), in_level(scene, line.stroke.to))
    expect from.z.abs() < 1e-4 and to.z.abs() < 1e-4
    expect is_on_grid(from.x, to.x, scene.spacing) or is_on_grid(from.y, to.y, scene.spacing)
  }

  for line in underlay.walls {
    (from, to) = (in_level(scene, line.stroke.from), in_level(scene, line.stroke.to))
    expect scene.blocks.any(block => is_ruled_on(block, from, to, scene.spacing))
  }

  for line in underlay.floor + underlay.walls {
    for spot in [line.stroke.from, line.stroke.to] {
      point = in_level(scene, spot)
      expect not scene.blocks.any(block => is_behind(block, scene.camera.at.vector(), point))
    }
  }
}

fn between(text: Str, before: Str, after: Str) -> Str {
  (text.cut_text(before).1 else panic("expected {before}")).cut_text(after).0
}

fn points_in(path_steps: Str) -> List<Point> {
  path_steps.replace("Z", "").replace("L", "M").split('M').filter_map(pair => {
    (x, y) = pair.cut(' ')
    vec2(try x.to_float(), try (try y).to_float())
  })
}

// The ticks as they're printed: for each number, where its ticks start.
fn printed_ticks(sheet: Str) -> Map<Text, List<Point>> {
  var starts = Map<Text, List<Point>>()
  for line in sheet.lines() {
    if not line.starts_with(`<g class="tick">`) { continue }
    number = between(between(line, "<text", "</text>"), ">", "<")
    starts.get_or_insert(number, []).push(points_in(between(line, ` d="`, `"`))[0])
  }

  starts
}

// A ruler line passes through a vanishing point if the edges' direction is in its plane of sight.
test "each printed number appears twice, and its ruler aims at its vanishing point" (
  street: Street,
) {
  scene = street.scene()
  underlay = try_to_draw(scene) else return
  printed = printed_ticks(render(scene, underlay))
  expect printed.size * 2 == underlay.ticks.all.size
  for tick in underlay.ticks.all {
    ends = printed["{tick.number}"]
    expect ends.size == 2
    plane = ray(scene, ends[0]).cross(ray(scene, ends[1]))
    expect (plane.dot(tick.direction.vector()) / plane.length()).abs() < 5e-4
  }

  for point in underlay.vanishing_points {
    if point.location is :on_sheet(at) {
      expect ray(scene, at).cross(point.direction.vector()).length() < 1e-9
    }
  }

  if underlay.horizon is some((from, to)) {
    expect ray(scene, from).z.abs() < 1e-9 and ray(scene, to).z.abs() < 1e-9
  }
}

test "a scene with any allowed numbers is drawn within its frame" (
  camera: Camera,
  paper: Paper,
  spacing: Length,
  blocks: List<Block>,
  figure: Figure,
) {
  extreme = Scene { camera, paper, spacing, blocks: blocks.first_items(3), figures: [figure] }
  sheet = render(extreme, try_to_draw(extreme) else return)
  expect not sheet.contains("NaN") and not sheet.contains("inf")
  for line in sheet.lines() {
    if not line.starts_with("<path") { continue }
    expect points_in(between(line, ` d="`, `"`))
      .all(point => paper.frame().shrunk(-0.011).has(point))
  }
}
