// Whole sheets for generated scenes, measured against a camera that's worked out another way.
import vectors { vec2 }
import ./model { in_level, is_behind, is_on_grid, is_ruled_on, ray }
import ./paper { Paper }
import ./scene { Block, Camera, Figure, Length }
import ./streets { Street, try_to_draw }

test "each grid line, traced back into the level, is on a whole multiple and in plain sight" (
  street: Street,
  seed: Int,
) {
  scene = each(street.scene(), streets.busy(seed))
  underlay = try_to_draw(scene) else return
  for line in underlay.floor {
    (from, to) = (in_level(scene, line.stroke.from), in_level(scene, line.stroke.to))
    expect from.z.abs() < 1e-4 and to.z.abs() < 1e-4
    expect is_on_grid(from.x, to.x, scene.spacing) or is_on_grid(from.y, to.y, scene.spacing)
  }

  for line in underlay.walls {
    (from, to) = (in_level(scene, line.stroke.from), in_level(scene, line.stroke.to))
    expect scene.blocks.any(block => is_ruled_on(block, from, to, scene.spacing))
  }

  for line in underlay.floor + underlay.walls {
    for spot in [line.stroke.from, line.stroke.to] {
      point = in_level(scene, spot)
      expect not scene.blocks.any(block => is_behind(block, scene.camera.at.vector(), point))
    }
  }
}

fn between(text: Str, before: Str, after: Str) -> Str {
  (text.cut_text(before).1 else panic("expected {before}")).cut_text(after).0
}

fn points_in(path_steps: Str) -> List<Point> {
  path_steps.replace("Z", "").replace("L", "M").split('M').filter_map(pair => {
    (x, y) = pair.cut(' ')
    vec2(try x.to_float(), try (try y).to_float())
  })
}

// The ticks as they're printed: for each number, where its ticks start.
fn printed_ticks(sheet: Str) -> Map<Text, List<Point>> {
  var starts = Map<Text, List<Point>>()
  for line in sheet.lines() {
    if not line.starts_with(`<g class="tick">`) { continue }
    number = between(between(line, "<text", "</text>"), ">", "<")
    starts.get_or_insert(number, []).push(points_in(between(line, ` d="`, `"`))[0])
  }

  starts
}

// A ruler line passes through a vanishing point if the edges' direction is in its plane of sight.
test "each printed number appears twice, and its ruler aims at its vanishing point" (
  street: Street,
  seed: Int,
) {
  scene = each(street.scene(), streets.busy(seed))
  underlay = try_to_draw(scene) else return
  printed = printed_ticks(render(scene, underlay))
  expect printed.size * 2 == underlay.ticks.all.size
  for tick in underlay.ticks.all {
    ends = printed["{tick.number}"]
    expect ends.size == 2
    plane = ray(scene, ends[0]).cross(ray(scene, ends[1]))
    expect (plane.dot(tick.direction.vector()) / plane.length()).abs() < 5e-4
  }

  for point in underlay.vanishing_points {
    if point.location is :on_sheet(at) {
      expect ray(scene, at).cross(point.direction.vector()).length() < 1e-9
    }
  }

  if underlay.horizon is some((from, to)) {
    expect ray(scene, from).z.abs() < 1e-9 and ray(scene, to).z.abs() < 1e-9
  }
}

test "a scene with any allowed numbers is drawn within its frame" (
  camera: Camera,
  paper: Paper,
  spacing: Length,
  blocks: List<Block>,
  figure: Figure,
) {
  extreme = Scene { camera, paper, spacing, blocks: blocks.first_items(3), figures: [figure] }
  sheet = render(extreme, try_to_draw(extreme) else return)
  expect not sheet.contains("NaN") and not sheet.contains("inf")
  for line in sheet.lines() {
    if not line.starts_with("<path") { continue }
    expect points_in(between(line, ` d="`, `"`))
      .all(point => paper.frame().shrunk(-0.011).has(point))
  }
}
