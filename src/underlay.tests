import vectors { vec2 }
import ./helpers { area_of, ends_in_level }
import ./model {
  Triple, heading, in_level, is_any_hidden, is_behind, is_on_grid, is_on_earlier_face, is_on_figure,
  is_parallel, is_ruled_on, normals_holding, pitch_lines_of, runs_toward, sides_holding,
}
import ./paper { Rect }
import ./projection { Shape, Stroke }
import ./scene { Camera, Place, Solid }
import ./scene_file
import ./streets { Street, try_to_draw }

// With this lens, a metre that's 10 m away is 39 mm on the paper, whose centre is at (210, 142).
fn facing_north(lines: Str) -> Underlay {
  draw(scene_file.parse("camera at 0 0 2 lens 36\n{lines}"))
}

fn ends_on_paper(stroke: Stroke) -> Text {
  [stroke.from, stroke.to].map(spot => "{spot.at.x.round()},{spot.at.y.round()}").join(" ")
}

test "a wall is drawn at its true size, and ruled from its own corner" {
  underlay = facing_north("block at -0.5 10 size 3 5 4")
  expect underlay.edges.map(edge => ends_on_paper(edge.stroke)).sorted()
    == ["191,220 191,64", "191,220 308,220", "191,64 308,64", "308,220 308,64"]
  expect underlay.face_grids.map(wall => ends_on_paper(wall.stroke)).sorted()
    == ["191,103 308,103", "191,142 308,142", "191,181 308,181", "230,220 230,64", "269,220 269,64"]
}

test "a block that's behind another, inside it or behind the camera leaves no mark" {
  wall = "block at -3 10 size 6 5 4\n"
  other = each("at -1 20 size 2 2 2", "at -1 11 size 1 1 1", "at -1 -9 size 2 2 5")
  expect facing_north("{wall}block {other}") == facing_north(wall)
}

test "nothing shows through the seam between two blocks" {
  underlay = facing_north("block at -99 10 size 99 5 9\nblock at 0 10 size 99 5 9")
  expect not underlay.floor.is_empty()
  expect underlay.floor.all(line => max(line.stroke.from.depth, line.stroke.to.depth) < 10.001)
}

test "a wall behind a long, level fence is cut into a few parts for each post" {
  posts = List.filled_by(120, index => "block at {1.0 + F64(index) / 4.0} -2 size 0.05 0.05 2")
  wall = "camera at -3 -15 1.7 turn 50 lens 18\nblock at 0 0 size 32 10 7"
  expect draw(scene_file.parse("{wall}\n{posts.join("\n")}")).faces.size < 6 * 120
}

// The grid lines that cross a rectangle of the plane Y = 0, as the X of each upright one and the Z
// of each level one.
fn lines_across(scene: Scene, low: Point, high: Point) -> (Text, Text) {
  var upright = List<F64>(), level = List<F64>()
  for line in (try_to_draw(scene) else panic("the camera is outside")).face_grids {
    (from, to) = (in_level(scene, line.stroke.from), in_level(scene, line.stroke.to))
    if from.y.abs() > 0.002 or to.y.abs() > 0.002 { continue }
    reach = Rect { low: from.min(to).xz(), high: from.max(to).xz() }
    if not reach.overlaps(Rect { low, high }.shrunk(0.01)) { continue }
    if line.direction == :upright { upright.push(from.x) } else { level.push(from.z) }
  }

  (listed(upright), listed(level))
}

fn listed(places: [F64]) -> Text {
  places.sorted_by(at => at).map(at => at.to_fixed(1)).join(" ")
}

const pavement = "paper a4\ncamera at 3 -9 1.7 turn 10 tilt 8 lens 24"
const hall = "block at 0 0 size 8 6 5"
const tower = "block at 5.3 0 0.4 size 7 4 7"

test "a wall that two blocks share has the first one's grid, and the rest keep their own" {
  is_hall_first = each(true, false)
  blocks = if is_hall_first { "{hall}\n{tower}" } else { "{tower}\n{hall}" }
  scene = scene_file.parse("{pavement}\n{blocks}")
  expect lines_across(scene, vec2(5.3, 0.4), vec2(8.0, 5.0))
    == if is_hall_first { ("6.0 7.0", "1.0 2.0 3.0 4.0") } else { ("6.3 7.3", "1.4 2.4 3.4 4.4") }
  expect lines_across(scene, vec2(0.0, 0.0), vec2(5.3, 5.0))
    == ("1.0 2.0 3.0 4.0 5.0", "1.0 2.0 3.0 4.0")
  expect lines_across(scene, vec2(5.3, 5.0), vec2(8.0, 7.4)) == ("6.3 7.3", "5.4 6.4")
  expect lines_across(scene, vec2(8.0, 0.4), vec2(12.3, 7.4))
    == ("8.3 9.3 10.3 11.3", "1.4 2.4 3.4 4.4 5.4 6.4")
}

// A face hides what's 0.01 mm behind it. Whichever side of that it falls, one grid is drawn whole.
test "of two walls that are nearly flush, just one is ruled" {
  proud = each(-0.001, -0.00001, -0.000005, 0.000005, 0.00001, 0.00002, 0.001)
  scene = scene_file.parse("{pavement}\n{hall}\nblock at 5.3 {(-proud).to_fixed(6)} 0.4 size 7 4 7")
  expect lines_across(scene, vec2(5.3, 0.4), vec2(8.0, 5.0))
    == if proud < 0.00001 { ("6.0 7.0", "1.0 2.0 3.0 4.0") } else { ("6.3 7.3", "1.4 2.4 3.4 4.4") }
}

// They cross at X 6.65, and are within 0.01 mm of each other for 57 cm on either side.
test "walls that cross at a thousandth of a degree have one grid where they're flush" {
  scene = scene_file.parse("{pavement}\n{hall}\nblock at 5.3 0.0000236 0.4 size 7 4 7 turn 0.001")
  expect lines_across(scene, vec2(5.3, 0.4), vec2(7.2, 5.0)) == ("6.0 7.0", "1.0 2.0 3.0 4.0")
  expect lines_across(scene, vec2(7.25, 0.4), vec2(8.0, 5.0)) == ("7.3", "1.4 2.4 3.4 4.4")
}

// The edges that are on no one solid's own edge, each as its ends in the level and its direction.
fn creases(lines: Str) -> List<(Text, Direction?)> {
  scene = scene_file.parse(lines)
  var found = List<(Text, Direction?)>()
  for edge in (try_to_draw(scene) else panic("the camera is outside")).edges {
    points = [edge.stroke.from, edge.stroke.to].map(spot => in_level(scene, spot))
    if scene.solids.any(solid => sides_holding(solid, points).size == 2) { continue }
    found.push((ends_in_level(scene, edge.stroke), edge.kind.direction()))
  }

  found.sorted_by(((places, _)) => places)
}

test "a turned shed that runs into a wall is parted from it by an upright edge" {
  expect creases("{pavement}\n{hall}\nblock at -4 -2 size 6 3 3 turn -25")
    == [("0.289,0,0 0.289,0,3", :upright)]
}

test "a tower that rises through a roof has edges there, which run along its own walls" {
  expect creases("""
    camera at -10 -25 22 turn 30 tilt -35 lens 24
    block at 0 0 size 10 10 8
    block at 5 5 size 12 4 12 turn 20
    """)
    == [("10,3.18,8 5,5,8", :level(110_000)), ("5,5,8 6.368,8.759,8", :level(20_000))]
}

test "blocks that are flush, or only stand against or on each other, get no second edge there" {
  other = each(
    "block at 5.3 0 size 7 6 5",
    "block at 2 -2 size 3 2 3",
    "block at 2 2 5 size 2 2 2 turn 30",
    "block at 2 0 size 2 2 3 turn 90",
  )
  lines = "camera at -3 -9 12 turn 30 tilt -35 lens 18\n{hall}\n{other}"
  edges = draw(scene_file.parse(lines)).edges.map(edge => ends_on_paper(edge.stroke))
  expect Set.of(edges).size == edges.size and creases(lines).is_empty()
}

// The camera stands on a roof, beside a long wall that rises through it.
test "a crease is cut off where it leaves the picture, and hidden behind a block" {
  roof = "block at -9 -50 size 20 70 1\nblock at 2 -60 size 1 99 9"
  expect creases("camera at 0 0 2 lens 36\n{roof}") == [("2,20,1 2,4,1", :level(0))]
  expect creases("camera at 0 0 2 lens 36\n{roof}\nblock at 1 8 1 size 0.5 0.001 3")
    == [("2,10.667,1 2,4,1", :level(0)), ("2,16.002,1 2,20,1", :level(0))]
}

test "a camera can't be inside a block, or on its wall" {
  expect facing_north("\nblock at -1 {each(-1, 0)} size 5 5 5") fails Mistake {
    line: 3,
    message: "the camera is inside this block",
  }
}

// The highest and lowest points of the only figure, on the paper.
fn top_and_bottom(underlay: Underlay) -> (F64, F64) {
  [figure] = underlay.figures else panic("expected one figure")
  heights = figure.shapes.flat_map(shape => shape.corners.map(spot => spot.at.y)).sorted_by(y => y)
  (heights[0], heights[heights.size - 1])
}

test "a figure as tall as the camera touches the horizon, however far off it stands" {
  distance = each(10.0, 25.0, 300.0)
  (top, bottom) = top_and_bottom(facing_north("figure at 0 {distance} height 2"))
  expect top.is_near(142.0, 1e-6)

  // Its toes are 9 cm nearer than the spot where it stands.
  expect (bottom - top).is_near(390.0 * 2.0 / (distance - 0.09), 0.01)
}

test "a figure stands 1.8 m tall, and a low wall hides its legs" {
  (top, bottom) = top_and_bottom(facing_north("figure at 0 12\nblock at -5 9.9 size 10 0.1 1"))
  expect top.is_near(142.0 + 390.0 * 0.2 / 12.0, 0.01) and bottom.is_near(142.0 + 39.0, 0.01)
}

test "from above, someone on a platform isn't painted over the person in front of them" {
  scene = scene_file.parse("""
    camera at 0 0 10 tilt -42 lens 135
    block at -1 10.3 size 3 2 0.9
    figure at 0 10 height 1.8
    figure at 0.15 10.6 0.9 height 1.7
    """)
  expect draw(scene).figures.map(figure => figure.height) == [1.7, 1.8]
}

test "from straight above, someone who stands over another isn't painted over by them" {
  scene =
    scene_file.parse("camera at 0 0 20 tilt -90\nfigure at 0 0.3\nfigure at 0 0.35 3 height 1.7")
  [upper, lower] = draw(scene).figures else panic("both are in sight")
  alone = draw(Scene { ..scene, figures: scene.figures[..1] }).figures[0]
  expect upper.height == 1.7
  expect lower.shapes.sum(shape => area_of(shape)) < 0.8 * alone.shapes.sum(shape => area_of(shape))
}

fn figure_area(lines: Str) -> F64 {
  facing_north(lines).figures.flat_map(figure => figure.shapes).sum(shape => area_of(shape))
}

// The wire is 1 mm thick and a tenth of the way there, so it hides about 0.01 m by 0.5 m.
test "a wire in front of a figure hides a thin strip of it, and no more" {
  hidden = figure_area("figure at 0 10")
    - figure_area("figure at 0 10\nblock at -1 1 1.92 size 2 0.001 0.001")
  expect 0.003 < hidden / (39.0 * 39.0) < 0.008
}

test "a figure that's hidden, out of the frame or behind the camera is listed, and not drawn" {
  underlay = facing_north("block at -3 10 size 6 5 4\nfigure at {each("0 20", "50 10", "0 -10")}")
  expect underlay.figures.is_empty() and underlay.unseen_figures.map(figure => figure.line) == [3]
}

test "a figure inside a block of its own height is listed, and not drawn" {
  underlay = facing_north("block at -1 7 size 2 2 1.8\nfigure at 0 8")
  expect underlay.figures.is_empty() and underlay.unseen_figures.size == 1
}

test "nothing is drawn of a figure that's within a block, even flush with its top or bottom" (
  seed: Int,
) {
  scene = streets.busy(seed)
  (lower, above) = (each(0.0, 0.5), each(0.0, 0.5))
  for figure in scene.figures {
    below = min(lower, figure.at.z)
    at = Place { x: figure.at.x - 0.5, y: figure.at.y - 0.5, z: figure.at.z - below }
    around = Solid { at, width: 1.0, depth: 1.0, height: below + figure.height + above }
    underlay = try_to_draw(Scene { ..scene, solids: [around], figures: [figure] }) else continue
    expect underlay.figures.is_empty() and underlay.unseen_figures == [figure]
  }
}

test "a turned block adds two vanishing points, unless it shares them or is out of sight" {
  blocks = [(-5, 20, 10.1), (4, 20, 100.1), (0, 30, 270.0), (0, -20, 45.0)]
  lines = blocks.map(((x, y, turn)) => "block at {x} {y} size 1 1 1 turn {turn}")
  added = facing_north(lines.join("\n")).vanishing_points[3..].map(point => point.direction)
  expect added == [:level(100_100), :level(10_100)]
}

test "parallel solids share their points when their turns are halfway between thousandths" {
  (form, one, other, points) = each(
    ("block", "8.4375", "-171.5625", 5),
    ("block", "16.0005", "106.0005", 5),
    ("ramp", "-2.8125", "357.1875", 6),
  )
  scene = scene_file.parse("""
    camera at 0 -20 8 tilt -15
    {form} at -8 0 size 4 4 4 turn {one}
    {form} at 6 0 size 4 4 4 turn {other}
    ticks {if form == "block" { 6 } else { 8 }}
    """)
  expect draw(scene).vanishing_points.size == points
}

test "edges that stay parallel on paper get ticks" {
  ticks = facing_north("block at -0.5 10 size 3 5 4").ticks.all
  way = each(Direction.upright, direction.east_west)
  expect ticks.count(tick => tick.direction == way) >= 4
}

test "a turned wall that fills the picture has ticks for its level lines" {
  underlay =
    draw(scene_file.parse("camera at 0 0 1.6 tilt 30\nblock at -20 2 size 60 5 60 turn -20"))
  expect underlay.edges.is_empty() and not underlay.face_grids.is_empty()
  expect underlay.ticks.all.count(tick => tick.direction == :level(70_000)) >= 4
}

fn traced(scene: Scene, shape: Shape) -> List<Triple> {
  shape.corners.map(spot => in_level(scene, spot))
}

fn is_between(point: Triple, from: Triple, to: Triple) -> Bool {
  (point - from).length() + (to - point).length() < (to - from).length() + 1e-9
}

// Whether a line in a face is square to the face's level lines.
fn is_straight_up(course: Triple, normal: Triple) -> Bool {
  normal.xy().cross(course.xy()).abs() < 1e-9
}

test "each edge, traced back, is a pitch line or where faces meet, runs its way and isn't hidden" (
  street: Street,
  seed: Int,
) {
  scene = each(streets.six_kinds(street, seed))
  underlay = try_to_draw(scene) else return
  for edge in underlay.edges {
    points = [edge.stroke.from, edge.stroke.to].map(spot => in_level(scene, spot))
    expect not is_any_hidden(scene, points)
    if edge.kind is :pitch_line(way) {
      expect scene.solids.flat_map(solid => pitch_lines_of(solid)).any(((from, to)) => {
        points.all(point => is_between(point, from, to))
          and runs_toward((to - from).normalize_or_zero(), way)
      })

      continue
    }

    // The two faces may be one solid's or two solids', but they aren't flush.
    normals = scene.solids.flat_map(solid => normals_holding(solid, points))
    expect normals.any(one => normals.any(other => {
      course = one.cross(other).normalize_or_zero()
      not is_parallel(one, other) and match edge.kind.direction() {
        some(way) => runs_toward(course, way)
        none => course.z.abs() > 1e-9
          and not is_straight_up(course, one)
          and not is_straight_up(course, other)
      }
    }))
  }
}

test "each grid line, traced back into the level, is on a whole multiple and in plain sight" (
  street: Street,
  seed: Int,
) {
  scene = each(street.scene(), streets.busy(seed), streets.hillside(seed))
  underlay = try_to_draw(scene) else return
  for line in underlay.floor {
    (from, to) = (in_level(scene, line.stroke.from), in_level(scene, line.stroke.to))
    expect from.z.abs() < 1e-4 and to.z.abs() < 1e-4
    expect is_on_grid(from.x, to.x, scene.spacing) or is_on_grid(from.y, to.y, scene.spacing)
  }

  for line in underlay.face_grids {
    (from, to) = (in_level(scene, line.stroke.from), in_level(scene, line.stroke.to))
    expect scene.solids.any(solid => is_ruled_on(solid, from, to, scene.spacing))
  }

  for line in underlay.floor + underlay.face_grids {
    for spot in [line.stroke.from, line.stroke.to] {
      point = in_level(scene, spot)
      expect not scene.solids.any(solid => is_behind(solid, scene.camera.at.vector(), point))
    }
  }
}

test "each line on a face, traced back into the level, is ruled by the first solid with a face there" (
  street: Street,
  seed: Int,
) {
  scene = each(street.scene(), streets.huddle(seed), streets.rooftops(seed), streets.edge_on(seed))
  underlay = try_to_draw(scene) else return
  for line in underlay.face_grids {
    (from, to) = (in_level(scene, line.stroke.from), in_level(scene, line.stroke.to))
    points = [0.01, 0.2, 0.4, 0.6, 0.8, 0.99].map(share => from.mix(to, share))
    expect scene.solids.any(solid => {
      index = scene.solids.find(solid) else panic("it's one of them")
      is_ruled_on(solid, from, to, scene.spacing) and normals_holding(solid, points).any(normal => {
        not points.any(point => is_on_earlier_face(scene, index, normal, point))
      })
    })
  }
}

test "each line but a valley, traced back into the level, runs to one of the vanishing points" (
  street: Street,
  seed: Int,
) {
  // A long lens leaves a solid's edges out of the picture.
  busy = streets.busy(seed)
  close_up = Scene { ..busy, camera: Camera { ..busy.camera, lens: 300.0 } }
  scene = each(street.scene(), busy, close_up, streets.huddle(seed), streets.hillside(seed))
  underlay = try_to_draw(scene) else return
  grids = (underlay.floor + underlay.face_grids).map(line => line.stroke)
  colored = underlay.edges.filter(edge => edge.kind != :valley)
  for stroke in grids + colored.map(edge => edge.stroke) {
    along = (in_level(scene, stroke.to) - in_level(scene, stroke.from)).normalize_or_zero()
    expect underlay.vanishing_points.any(
      point => along.cross(heading(point.direction)).length() < 1e-5
    )
  }
}

test "each face, traced back into the level, is a solid's, faces its own way and isn't hidden" (
  street: Street,
  seed: Int,
) {
  scene = each(street.scene(), streets.busy(seed), streets.hillside(seed))
  underlay = try_to_draw(scene) else return
  for face in underlay.faces {
    points = traced(scene, face.shape)
    expect not is_any_hidden(scene, points)
    expect scene.solids.any(solid => {
      normals_holding(solid, points).any(normal => runs_toward(normal, face.facing))
    })
  }
}

test "each figure, traced back into the level, stands on its spot and isn't hidden" (
  street: Street,
  seed: Int,
) {
  scene = each(street.scene(), streets.busy(seed), streets.hillside(seed))
  underlay = try_to_draw(scene) else return
  for silhouette in underlay.figures {
    figure = scene.figures.first_where(figure => figure.height == silhouette.height)
      else panic("nobody is this tall")
    for shape in silhouette.shapes {
      points = traced(scene, shape)
      expect points.all(point => is_on_figure(figure, point)) and not is_any_hidden(scene, points)
    }
  }

  for figure in scene.figures {
    drawings = underlay.figures.count(silhouette => silhouette.height == figure.height)
    expect drawings + underlay.unseen_figures.count(other => other == figure) == 1
  }
}
