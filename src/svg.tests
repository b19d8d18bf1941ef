// Whole sheets for generated scenes, measured against a camera that's worked out another way.
import colors { Color }
import vectors { vec2, vec3 }
import ./direction { Direction }
import ./model {
  Triple, focal_length, heading, in_level, is_on_grid, is_ruled_on, normals_holding, ray,
  runs_toward, vanishing_place,
}
import ./paper { Format, Orientation, Paper }
import ./printed { Fill, Printed, read_sheet }
import ./scene { Solid, Camera, Figure, Length }
import ./scene_file
import ./streets { Street, try_to_draw }

// The sheet has two decimal places.
fn is_printed_at(mark: Point, place: Point) -> Bool { (mark - place).max_abs_component() < 0.00501 }

fn is_line_of(line: printed.Line, from: Point, to: Point) -> Bool {
  is_printed_at(line.from, from) and is_printed_at(line.to, to)
}

// The lines come grouped by pen, so each is looked up by its ends, in hundredths of a millimetre.
fn are_lines_of(lines: [printed.Line], strokes: [Stroke]) -> Bool {
  lines.map(line => rounded([line.from, line.to])).sorted()
    == strokes.map(stroke => rounded([stroke.from.at, stroke.to.at])).sorted()
}

fn are_fills_of(fills: [Fill], shapes: [Shape]) -> Bool {
  fills.flat_map(fill => fill.outlines.map(outline => rounded(outline))).sorted()
    == shapes.map(shape => rounded(shape.corners.map(spot => spot.at))).sorted()
}

fn rounded(points: [Point]) -> Text {
  points.map(point => "{point.x.to_fixed(2)},{point.y.to_fixed(2)}").join(" ")
}

test "every line and shape is printed whole, where it was worked out, and nothing else is" (
  street: Street,
  seed: Int,
) {
  scene = each(street.scene(), streets.busy(seed), streets.hillside(seed))
  underlay = try_to_draw(scene) else return
  sheet = read_sheet(render(scene, underlay))
  expect is_printed_at(sheet.size, scene.paper.sheet().size())
  expect sheet.frame is some(frame)
    and is_printed_at(frame.low, scene.paper.frame().low)
    and is_printed_at(frame.high, scene.paper.frame().high)
  expect are_lines_of(sheet.floor, underlay.floor.map(line => line.stroke))
  expect are_lines_of(sheet.walls, underlay.face_grids.map(line => line.stroke))
  expect are_lines_of(sheet.edges, underlay.edges.map(edge => edge.stroke))
  expect are_lines_of(
    (sheet.floor + sheet.walls + sheet.edges).filter(line => line.is_dashed),
    underlay.edges.filter(edge => edge.kind is :pitch_line(_)).map(edge => edge.stroke),
  )
  expect are_fills_of(sheet.faces, underlay.faces.map(face => face.shape))

  // Their order matters, since a near figure is painted over a far one.
  expect sheet.figures.size == underlay.figures.size
  for index, figure in underlay.figures {
    expect are_fills_of([sheet.figures[index]], figure.shapes)
  }

  expect sheet.ticks.size == underlay.ticks.all.size
  for tick in underlay.ticks.all {
    expect sheet.ticks.any(mark => {
      is_line_of(mark.line, tick.end.inner, tick.end.outer)
        and mark.label.text == "{tick.number}"
        // A digit's middle is about 0.36 of the type's size above its baseline.
        and (mark.label.at - vec2(0.0, 0.36 * mark.label.size) - tick.end.label).length() < 0.05
    })
  }
}

fn is_on_border(frame: Rect, point: Point) -> Bool {
  frame.shrunk(-0.00501).has(point) and not frame.shrunk(0.00501).has(point)
}

test "the printed horizon is at eye level from side to side, or the caption says it's out of view" (
  street: Street,
  seed: Int,
) {
  scene = each(street.scene(), streets.busy(seed), streets.hillside(seed))
  sheet = read_sheet(render(scene, try_to_draw(scene) else return))
  frame = scene.paper.frame()
  corners = [
    frame.low,
    vec2(frame.low.x, frame.high.y),
    frame.high,
    vec2(frame.high.x, frame.low.y),
  ]
  rises = corners.map(corner => ray(scene, corner).z)
  is_missing = sheet.caption.any(words => words.text.contains("horizon out of view"))
  expect sheet.horizon.size == if is_missing { 0 } else { 1 }
  if is_missing {
    expect rises.all(rise => rise > -1e-9) or rises.all(rise => rise < 1e-9)
  }

  for line in sheet.horizon {
    for end in [line.from, line.to] {
      expect is_on_border(frame, end) and ray(scene, end).z.abs() < 0.0075 / focal_length(scene)
    }

    expect line.from != line.to
  }
}

test "each vanishing point that's 4 mm inside the paper is printed as a cross, and no other" (
  street: Street,
  seed: Int,
) {
  scene = each(street.scene(), streets.busy(seed), streets.hillside(seed))
  underlay = try_to_draw(scene) else return
  sheet = read_sheet(render(scene, underlay))
  places = underlay.vanishing_points
    .filter_map(point => vanishing_place(scene, point.direction))
    .filter(at => scene.paper.sheet().shrunk(4.0).has(at))
  expect sheet.crosses.size == places.size
  for index, at in places { expect is_printed_at(sheet.crosses[index].at, at) }
}

// A ruler line passes through a vanishing point if the edges' direction is in its plane of sight.
test "each printed number appears twice, and its ruler aims at its vanishing point" (
  street: Street,
  seed: Int,
) {
  scene = each(street.scene(), streets.busy(seed), streets.hillside(seed))
  underlay = try_to_draw(scene) else return
  pairs = read_sheet(render(scene, underlay)).ticks.group_by(tick => tick.label.text)
  expect pairs.size * 2 == underlay.ticks.all.size
  for tick in underlay.ticks.all {
    ends = pairs["{tick.number}"].map(mark => mark.line.from)
    expect ends.size == 2
    plane = ray(scene, ends[0]).cross(ray(scene, ends[1]))
    expect (plane.dot(heading(tick.direction)) / plane.length()).abs() < 5e-4
  }

  for point in underlay.vanishing_points {
    if point.location is :on_sheet(at) {
      expect ray(scene, at).cross(heading(point.direction)).length() < 1e-9
    }
  }

  if underlay.horizon is some((from, to)) {
    expect ray(scene, from).z.abs() < 1e-9 and ray(scene, to).z.abs() < 1e-9
  }
}

test "a vanishing point's cross or ticks, its edges and its entry in the key share a colour" (
  street: Street,
  seed: Int,
) {
  scene = each(street.scene(), streets.busy(seed), streets.hillside(seed))
  underlay = try_to_draw(scene) else return
  sheet = read_sheet(render(scene, underlay))
  var colors = Map<Direction, Text>()
  for index, point in underlay.vanishing_points {
    numbers = underlay.ticks.all
      .filter(tick => tick.direction == point.direction)
      .map(tick => "{tick.number}")
    ticks = sheet.ticks.filter(tick => numbers.has(tick.label.text))
    var marks = ticks.map(tick => tick.line.color) + ticks.map(tick => tick.label.color)
    if point.location is :on_sheet(at) {
      marks += sheet.crosses.filter(cross => is_printed_at(cross.at, at)).map(cross => cross.color)
    }

    entries =
      sheet.caption.filter(words => words.text.trim_prefix(" · ") == caption.key_entry(point))
    expect entries.size == 1 or (entries.is_empty() and index >= 5)
    expect Set.of(marks + entries.map(words => words.color)).size == 1
    colors[point.direction] = marks[0]
  }

  // The level's three directions have their own colours, and turned solids share twelve more.
  expect Set.of(colors.values()).size == min(colors.size, 15)
  expect colors.values()[3..].all(color => not colors.values()[..3].has(color))
  for color in colors.values() {
    edges =
      underlay.edges.filter(edge => edge.kind.direction() is some(way) and colors[way] == color)
    expect are_lines_of(
      sheet.edges.filter(line => line.color == color),
      edges.map(edge => edge.stroke),
    )
  }
}

// This goes by where each printed line lies in the level, and not by the direction that it's given.
test "each line that runs straight up a slope aims at that slope's point, and has its colour" (
  seed: Int,
) {
  scene = each(streets.hillside(seed), streets.rooftops(seed))
  underlay = try_to_draw(scene) else return
  edges = read_sheet(render(scene, underlay)).edges
  inks = palette.point_inks(underlay.vanishing_points)
  for stroke in underlay.face_grids.map(line => line.stroke)
      + underlay.edges.map(edge => edge.stroke) {
    (from, to) = (in_level(scene, stroke.from), in_level(scene, stroke.to))
    course = (to - from).normalize_or_zero()
    is_up_slope = scene.solids.flat_map(solid => normals_holding(solid, [from, to])).any(normal => {
      0.0 < normal.z < 1.0
        and normal.cross(course).z.abs() < 1e-7
        and normal.dot(course).abs() < 1e-7
    })

    if not is_up_slope { continue }
    point = underlay.vanishing_points.first_where(one => runs_toward(course, one.direction))
      else panic("no point for {course}")
    if underlay.edges.any(edge => edge.stroke == stroke) {
      expect edges.any(line => {
        is_line_of(line, stroke.from.at, stroke.to.at) and line.color == inks[point.direction]
      })
    }
  }
}

fn channels(color: Color) -> Triple {
  vec3(F64(color.red()), F64(color.green()), F64(color.blue())) / 255.0
}

fn look(color: Color) -> Triple {
  (light, redness, yellowness) = color.to_oklab()
  vec3(light, redness, yellowness)
}

// How far apart two colours are, by their channels and by how they look.
fn differences(one: Color, other: Color) -> [F64; 2] {
  [(channels(one) - channels(other)).length(), (look(one) - look(other)).length()]
}

// The web's measure of how well a colour reads on white. Small type needs 4.5.
fn contrast(color: Color) -> F64 {
  light = channels(color).map(channel => colors.srgb_to_linear(channel))
  1.05 / (light.dot(vec3(0.2126, 0.7152, 0.0722)) + 0.05)
}

fn color_of(text: Str) -> Color { colors.parse(text) else panic("a bad colour: {text}") }

test "the first nine points keep their colours, and six more are as easy to read and tell apart" {
  blocks = List.filled_by(6, index => "block at {3 * index - 9} 20 size 1 1 1 turn {index + 1}")
  scene = scene_file.parse("camera at 0 0 5\n{blocks.join("\n")}")
  sheet = read_sheet(render(scene, underlay.draw(scene)))
  lines = sheet.edges.map(line => line.color)
  horizon_color = color_of(sheet.horizon[0].color)

  // No edge runs east or north here, and the key has those two.
  key = sheet.caption.filter(words => words.text.contains(": ")).map(words => words.color)
  inks = Set.of(key + lines).keys()
  expect inks.size == 15
  expect inks[..9].join(" ")
    == "#c4553f #3c8c5a #3e68ad #8e5bb5 #1f9a9a #a0742c #c75a9e #7f8f24 #5a5f6b"

  palette = inks.map(text => color_of(text))
  measure = each(0, 1)
  gaps = List.filled_by(15, index => {
    palette[..index].map(other => differences(palette[index], other)[measure])
  })

  closest = gaps[..9].flat_map(row => row).min() else panic("there are nine")
  for index in 9..15 {
    expect gaps[index].all(gap => gap >= closest)
    expect differences(palette[index], horizon_color)[measure] >= closest
    expect contrast(palette[index]) >= 4.5
  }
}

// Returns the three lengths in "grid 0.5 m, heavier every 2 m and 8 m".
fn grid_steps(sheet: Printed) -> List<F64> {
  facts = sheet.caption.flat_map(words => words.text.split_text(" · "))
  fact =
    facts.first_where(words => words.starts_with("grid ")) else panic("the caption has no grid")
  fact.words().filter_map(word => word.to_float())
}

// Whether a stroke is printed with the pen for a line that's on this many of the three grids.
fn has_pen(lines: Map<Text, List<printed.Line>>, stroke: Stroke, grids: Int) -> Bool {
  width = [0.13, 0.18, 0.24].get(grids - 1) else return false
  lines[rounded([stroke.from.at, stroke.to.at])].any(line => line.width == width)
}

test "grid lines are heavier just where the caption says that they are" (
  street: Street,
  seed: Int,
) {
  scene = each(street.scene(), streets.busy(seed), streets.hillside(seed))
  underlay = try_to_draw(scene) else return
  sheet = read_sheet(render(scene, underlay))
  steps = grid_steps(sheet)
  expect steps == [scene.spacing, 4.0 * scene.spacing, 16.0 * scene.spacing]
  lines = (sheet.floor + sheet.walls).group_by(line => rounded([line.from, line.to]))
  for line in underlay.floor {
    (from, to) = (in_level(scene, line.stroke.from), in_level(scene, line.stroke.to))
    grids = steps.count(step => is_on_grid(from.x, to.x, step) or is_on_grid(from.y, to.y, step))
    expect has_pen(lines, line.stroke, grids)
  }

  for line in underlay.face_grids {
    (from, to) = (in_level(scene, line.stroke.from), in_level(scene, line.stroke.to))
    expect scene.solids.any(solid => {
      has_pen(lines, line.stroke, steps.count(step => is_ruled_on(solid, from, to, step)))
    })
  }
}

// From 0 for black to 255 for white.
fn lightness(color: Str) -> Int {
  [1, 3, 5].sum(at => color[at..at + 2].parse_digits(16) else panic("a bad colour: {color}")) / 3
}

test "no mark is painted over by a layer that belongs under it, or is too pale to see" {
  scene = scene_file.parse(
    "camera at 0 0 4 turn 20\nblock at 2 12 size 3 3 3\nfigure at 0 14\nfigure at 0.2 15"
  )
  sheet = read_sheet(render(scene, try_to_draw(scene) else panic("the camera is outside")))
  expect sheet.layers == [
    "faces", "floor", "walls", "edges", "figures", "horizon", "frame", "vanishing-points",
    "caption",
  ]

  // The block's two walls and its roof can be told apart, and so can two people who overlap.
  expect Set.of(sheet.faces.map(fill => fill.color)).size == 3
  expect Set.of(sheet.figures.map(fill => fill.color)).size == 2
  expect sheet.faces.all(fill => lightness(fill.color) > 225)
  lines =
    sheet.floor + sheet.walls + sheet.edges + sheet.horizon + sheet.ticks.map(tick => tick.line)
  expect lines.all(line => lightness(line.color) < 205 and line.width >= 0.1)
  expect sheet.figures.all(fill => lightness(fill.color) < 205)
  expect sheet.caption.all(words => lightness(words.color) < 150)
}

test "the caption's lines are on the paper, clear of the ticks and of each other" (seed: Int) {
  scene = streets.busy(seed)
  sheet = read_sheet(render(scene, try_to_draw(scene) else return))
  var lowest = scene.paper.frame().high.y
  for tick in sheet.ticks { lowest = max(lowest, max(tick.line.to.y, tick.label.at.y)) }
  for line in sheet.caption.chunks_by(words => words.at.y) {
    expect line[0].at.y - line[0].size > lowest
    lowest = line[0].at.y
  }

  expect lowest <= sheet.size.y - 4.0
}

// Helvetica's and Arial's letters, by their width in thousandths of the type's size. Japanese
// letters are square in any font.
const letter_widths: List<(Int, Text)> = [
  (222, "ijl"),
  (278, " !,./:;Ift·"),
  (333, "()-r"),
  (400, "°"),
  (500, "Jcksvxyz"),
  (556, "0123456789?L_abdeghnopqué–"),
  (611, "FTZ"),
  (667, "ABEKPSVXY"),
  (722, "CDHNRUw"),
  (778, "GOQ"),
  (833, "Mm"),
  (889, "%"),
  (938, "Щ"),
  (944, "W"),
  (1000, "Æ—港町"),
  (1015, "@"),
]

fn printed_width(words: printed.Words) -> F64 {
  thousandths = words.text.char_list().sum(letter => {
    (letter_widths.first_where(row => row.1.char_list().has(letter)) else panic("{letter}?")).0
  })

  words.size * F64(thousandths) / 1000.0
}

// Returns how far a title reaches past the picture's right side, in millimetres.
fn overhang(title: Str, paper: Paper) -> F64 {
  scene = Scene { ..scene_file.parse("title {title}\ncamera at 0 0 2"), paper }
  words = read_sheet(render(scene, try_to_draw(scene) else panic("there are no solids"))).caption[0]
  words.at.x + printed_width(words) - paper.frame().high.x
}

test "a long title in capitals or in Japanese stays on the paper" {
  capitals =
    "THE OLD HARBOUR, MARKET SQUARE AND CUSTOMS HOUSE, FROM THE WOOL WHARF AT DAWN, CAMERA B"
  expect overhang(each(capitals, "港町".repeat(30)), Paper { format: :a4, orientation: :portrait })
    <= 0.0
}

test "a title of any letters fits under the picture" (
  paper: Paper,
  first: u8,
  second: u8,
  count: u8,
) {
  letters = letter_widths.flat_map(row => row.1.char_list())
  pair = [first, second].map(pick => "{letters[Int(pick) % letters.size]}").join("")
  expect overhang("A{pair.repeat(Int(count) % 150)}", paper) <= 0.0
}

test "the key never overruns, and leaves out only points that would fill over 95% of its line" (
  seed: Int,
) {
  scene = each(streets.busy(seed), streets.hillside(seed), streets.rooftops(seed))
  underlay = try_to_draw(scene) else return
  paper = Paper { format: each(Format.all), orientation: each(Orientation.all) }
  points_only = Underlay { horizon: none, floor: [], vanishing_points: underlay.vanishing_points }
  named = read_sheet(render(Scene { ..scene, paper }, points_only)).key()
  entries = underlay.vanishing_points.map(point => caption.key_entry(point))
  texts = named.map(words => copy words.text.trim_prefix(" · "))
  expect texts == entries.filter(entry => texts.has(entry))
    and texts.first_items(5) == entries.first_items(5)
  expect named.map(words => words.text).join("") == texts.join(" · ")

  room = paper.frame().size().x
  expect named.sum(words => printed_width(words)) <= room
  if named.size > 5 { expect named[0].size == 2.5 }
  for entry in entries.filter(entry => not texts.has(entry)) {
    longer = printed.Words { ..named[0], text: (texts + [entry]).join(" · "), size: 2.5 }
    expect printed_width(longer) > 0.95 * room
  }
}

test "a key names all six points when they take 225 mm of its 267" {
  scene = scene_file.parse("""
    paper a4
    camera at -4 -6 3 turn 35 tilt -10 lens 24
    ramp at 0 0 size 2 4 3
    stairs at 3 -1 size 3 3 2 steps 8
    roof at -4 3 size 3 3 3
    """)
  named = read_sheet(render(scene, underlay.draw(scene))).key()
  expect (named.size, named[0].size) == (6, 2.5)
  expect named.sum(words => printed_width(words)).is_near(225.0, 1.0)
}

test "wider paper has a longer key, and the narrowest names five points in smaller type" {
  (paper, count, size) =
    each(("a4 portrait", 5, 2.44), ("a4", 6, 2.5), ("a3", 9, 2.5), ("a2", 13, 2.5))
  ramps = List.filled_by(12, index => "ramp at {index + 24} 30 size 0.5 2 {index + 1}")
  scene =
    scene_file.parse("paper {paper}\ncamera at 0 0 1.6 turn 45 tilt -5 lens 50\n{ramps.join("\n")}")
  named = read_sheet(render(scene, underlay.draw(scene))).key()
  expect (named.size, named[0].size) == (count, size)
}

test "a scene with any allowed numbers is drawn within its frame" (
  camera: Camera,
  paper: Paper,
  spacing: Length,
  solids: List<Solid>,
  figure: Figure,
) {
  extreme = Scene { camera, paper, spacing, solids: solids.first_items(3), figures: [figure] }
  sheet = render(extreme, try_to_draw(extreme) else return)
  expect not sheet.contains("NaN") and not sheet.contains("inf")
  marks = read_sheet(sheet)
  frame = paper.frame().shrunk(-0.011)
  for line in marks.floor + marks.walls + marks.edges + marks.horizon {
    expect frame.has(line.from) and frame.has(line.to)
  }

  for fill in marks.faces + marks.figures {
    expect fill.outlines.all(outline => outline.all(corner => frame.has(corner)))
  }
}
