// Ramps, roofs and stairs, on scenes whose answers were worked out by hand.
import ./caption
import ./direction { Direction }
import ./helpers { ends_in_level }
import ./model { in_level }
import ./printed { Printed, read_sheet }
import ./scene { Mistake, Scene }
import ./scene_file
import ./svg
import ./underlay { Underlay, draw }

data Drawing { scene: Scene, underlay: Underlay, sheet: Printed }

// On A4, a 24 mm lens has a focal length of 178 mm.
fn Drawing.new(camera: Str, lines: Str) -> Drawing {
  scene = scene_file.parse("paper a4\ncamera at {camera} lens 24\n{lines}")
  underlay = draw(scene)
  Drawing { scene, underlay, sheet: read_sheet(svg.render(scene, underlay)) }
}

fn Drawing.grid_lines(self, way: Direction) -> List<Text> {
  @underlay.face_grids
    .filter(line => line.direction == way)
    .map(line => ends_in_level(@scene, line.stroke))
    .sorted()
}

fn Drawing.edges(self, way: Direction?) -> List<Text> {
  @underlay.edges
    .filter(edge => edge.kind.direction() == way)
    .map(edge => ends_in_level(@scene, edge.stroke))
    .sorted()
}

// The names of the points that come after the level's own.
fn Drawing.added_points(self) -> List<Text> {
  @underlay.vanishing_points[3..].map(point => copy caption.key_entry(point).cut(':').0).sorted()
}

fn Drawing.says(self, entry: Str) -> Bool {
  @sheet.caption.any(words => words.text.contains(entry))
}

// How far the only other cross is above the north–south one, in millimetres.
fn Drawing.rise_of_cross(self) -> Text {
  [level, slope] = @sheet.crosses else panic("expected two crosses")
  if level.at.x != slope.at.x { panic("one isn't straight above the other") }
  (level.at.y - slope.at.y).to_fixed(2)
}

const ramp = "ramp at 0 0 size 4 12 3"
const hill = "ramp at 0 0 size 6 40 10"
const house = "block at 0 0 size 8 6 3\nroof at 0 0 3 size 8 6 2"

test "a ramp's cross is above the level's, and the key gives its pitch and bearing" {
  drawing = Drawing("-3 -8 1.7", ramp)
  expect drawing.says("Up 14.036° toward 0°: at the cross") and drawing.rise_of_cross() == "44.50"
}

test "looking downhill from over a ramp, its cross is below the level's" {
  expect Drawing("3 20 6.7 turn 180", hill).rise_of_cross() == "-44.50"
}

test "a camera is refused within a ramp or a roof, or on it, and nowhere else in its cuboid" {
  expect Drawing(each("3 30 6.7", "3 20 5", "0 20 4"), hill) fails Mistake {
    line: 3,
    message: "the camera is inside this ramp",
  }

  expect Drawing(each("4 3 4.9", "4 3 5", "4 5 3.5"), house) fails Mistake {
    line: 4,
    message: "the camera is inside this roof",
  }
}

test "a camera beside a ridge, or level with the toe of a very thin ramp, is outside" {
  expect Drawing(each("4 1 4", "4 5 4"), house) succeeds
  expect not Drawing("1 -0.5 2", "ramp at 0 0 2 size 2 1000 0.001").underlay.floor.is_empty()
}

test "a roof has ticks for both slopes, and its level lines meet the gable's upright ones" {
  drawing = Drawing("-9 -10 1.7 turn 50", house)
  for bearing in [0, 180] {
    expect drawing.says("Up 33.69° toward {bearing}°")
    expect drawing.underlay.ticks.all.count(
      tick => tick.direction == :uphill(33_690, bearing * 1000)
    ) >= 4
  }

  expect drawing.grid_lines(direction.east_west)
    == ["0,0,1 8,0,1", "0,0,2 8,0,2", "0,1,3.667 8,1,3.667", "0,2,4.333 8,2,4.333"]
  expect drawing.grid_lines(:upright).has("0,1,3 0,1,3.667")
    and drawing.grid_lines(:upright).has("0,3,3 0,3,5")
  expect drawing.grid_lines(direction.north_south).has("0,1.5,4 0,4.5,4")
}

test "a roof's far slope is ruled from the solid's corner, and not from its ridge or its eave" {
  expect Drawing("1 12 6 turn 180 tilt -25", "roof at 0 0 size 2 5.6 2.8")
      .grid_lines(direction.east_west)
    == ["0,3,2.6 2,3,2.6", "0,4,1.6 2,4,1.6", "0,5,0.6 2,5,0.6"]
}

test "slopes share a point if they're parallel, and get none unless a line up them is seen" {
  others = """
    ramp at 5 0 size 1 4 1.00001
    roof at 9 4 size 2 8 1 turn 180
    ramp at 0 -20 size 1 1 1
    ramp at -4 2 size 1 2 2 turn -90
    """
  expect Drawing("4 -10 1.7", "{ramp}\n{others}").added_points()
    == ["Up 14.036° toward 0°", "Up 14.036° toward 180°", "Up 45° toward 270°"]

  // From behind, a ramp is a wall.
  expect Drawing("2 20 1.7 turn 180", ramp).added_points().is_empty()
}

test "slopes have a pale tint of their own" {
  sheet = Drawing("-9 -10 9 turn 50 tilt -20", "{house}\nblock at 0 -3 size 2 2 2").sheet
  expect Set.of(sheet.faces.map(fill => fill.color))
    == Set.of(["#e2e9f0", "#eff3f7", "#f7f9fb", "#f3ece2"])
}

test "a slope that two ramps share has the first one's grid" {
  other = "ramp at 0.5 2.4 0.6 size 3 4 1"
  expect Drawing("2 -6 5 tilt -20", "{ramp}\n{other}").underlay.face_grids
    == Drawing("2 -6 5 tilt -20", ramp).underlay.face_grids
  expect Drawing("2 -6 5 tilt -20", "{other}\n{ramp}")
      .grid_lines(direction.east_west)
      .filter(line => line.contains(",3,") or line.contains(",3.4,"))
    == ["0,3,0.75 0.5,3,0.75", "0.5,3.4,0.85 3.5,3.4,0.85", "3.5,3,0.75 4,3,0.75"]
}

test "the valleys between two roofs are black, and get no point" {
  drawing =
    Drawing("4 -14 12 turn 5 tilt -35", "roof at 0 0 size 12 6 3\nroof at 4 3 size 7 4 2 turn 90")
  expect drawing.edges(none) == ["4,0,0 6,2,2", "6,2,2 8,0,0"]
  expect drawing.sheet.edges.count(line => line.color == "#000000") == 2
  expect drawing.added_points() == ["Up 45° toward 0°", "Up 45° toward 270°", "Up 45° toward 90°"]
}

test "a chimney's creases run along the roof and up it, unless it's turned" {
  (camera, roof) = ("-4 -9 6 turn 30 tilt -15", "roof at 0 0 size 8 6 3")
  square = Drawing(camera, "{roof}\nblock at 2 1 size 1 1 4")
  expect square.edges(direction.east_west).has("2,1,1 3,1,1")
  expect square.edges(:uphill(45_000, 0)).has("2,1,1 2,2,2") and square.edges(none).is_empty()
  expect Drawing(camera, "{roof}\nblock at 2 1 size 1 1 4 turn 45")
    .edges(none)
    .has("2,1,1 2.707,0.293,0.293")
}

// The turned ramp rises 1 in 1 at 60° to the other, so it rises 1 in 2 northward, as that does.
test "a crease between slopes that runs straight up one of them has that one's point" {
  lines: List<Text> = ["ramp at 0 0 size 9 6 3", "ramp at 0.5 2.598076211 size 6 6 6 turn 60"]
  drawing = Drawing("-2 -9 9 tilt -30", each(lines, lines.reversed()).join("\n"))
  expect drawing.edges(:uphill(26_565, 0)).has("2,0,0 2,3.464,1.732")
}

test "a crease across a gable stops at the slopes" {
  drawing = Drawing("-9 3 5 turn 90 tilt -20", "roof at 0 0 size 8 6 3\nblock at -2 -1 size 3 8 1")
  expect drawing.edges(direction.north_south).filter(edge => edge.starts_with("0,"))
    == ["0,1,1 0,5,1"]
}

// Each step is 1 m deep and 0.5 m high, so that grid lines fall on its edges.
const flight = "stairs at 0 0 size 2 3 1.5 steps 3"

test "the side of stairs is one face, whose grid lines run unbroken and stop at its edges" {
  drawing = Drawing("-6 1.5 0.25 turn 90", "{flight}\ngrid 0.5")
  expect drawing.grid_lines(direction.north_south) == ["0,1,0.5 0,3,0.5", "0,2,1 0,3,1"]
  expect drawing.grid_lines(:upright).filter(line => line.starts_with("0,"))
    == ["0,0.5,0 0,0.5,0.5", "0,1,0 0,1,0.5", "0,1.5,0 0,1.5,1", "0,2,0 0,2,1", "0,2.5,0 0,2.5,1.5"]
  expect drawing.edges(:upright).filter(edge => edge.starts_with("0,"))
    == ["0,0,0 0,0,0.5", "0,1,0.5 0,1,1", "0,2,1 0,2,1.5", "0,3,0 0,3,1.5"]
}

test "treads and risers are ruled from the corner of the stairs" {
  expect Drawing("1 -4 4 tilt -30", "{flight}\ngrid 0.8").grid_lines(direction.east_west)
    == ["0,0.8,0.5 2,0.8,0.5", "0,1,0.8 2,1,0.8", "0,1.6,1 2,1.6,1", "0,2.4,1.5 2,2.4,1.5"]
}

test "a camera is refused within stairs or on them, and not over a tread" {
  expect Drawing(each("1 0.5 0.4", "1 1 0.5", "1 1 0.7", "1 2.5 1.5"), flight) fails Mistake {
    line: 3,
    message: "the camera is inside these stairs",
  }

  expect Drawing(each("1 0.5 0.6", "1 1.9 1.4"), flight) succeeds
}

test "a crease in the side of stairs runs unbroken, and isn't drawn over a step's own edge" {
  edges = Drawing("-6 1.5 3 turn 90 tilt -20", "{flight}\nblock at -2 -1 size 3 5 0.5")
    .edges(direction.north_south)
  expect edges.filter(edge => edge.starts_with("0,"))
    == ["0,0,0.5 0,1,0.5", "0,1,0.5 0,3,0.5", "0,1,1 0,2,1", "0,2,1.5 0,3,1.5"]
}

fn Drawing.pitch_lines(self) -> List<Text> {
  @underlay.edges
    .filter(edge => edge.kind is :pitch_line(_))
    .map(edge => ends_in_level(@scene, edge.stroke))
    .sorted()
}

const stairs_and_ramp = "stairs at 0 0 size 2 3 1.5 steps 10\nramp at 3 0 size 2 4 2"

test "pitch lines run from the first nose to the last, and share a cross with a ramp as steep" {
  drawing = Drawing("-2 -5 1.7", stairs_and_ramp)

  // The east one starts outside the picture.
  expect drawing.pitch_lines() == ["0,0,0.15 0,2.7,1.5", "2,0.333,0.317 2,2.7,1.5"]
  expect drawing.added_points() == ["Up 26.565° toward 0°"] and drawing.rise_of_cross() == "89.00"
  dashed = drawing.sheet.edges.filter(line => line.is_dashed)
  expect dashed.map(line => line.color) == List.filled(2, drawing.sheet.crosses[1].color)
}

test "stairs get a point from their pitch lines, unless those are hidden" {
  expect Drawing("1 -5 1.7", flight).added_points() == ["Up 26.565° toward 0°"]
  from_behind = Drawing("1 9 0.5 turn 180", flight)
  expect from_behind.pitch_lines().is_empty() and from_behind.added_points().is_empty()
}

// The height of the lowest and the highest point that's drawn of the only figure.
fn Drawing.feet_and_crown(self) -> (Text, Text) {
  [figure] = @underlay.figures else panic("expected one figure")
  heights = figure.shapes
    .flat_map(shape => shape.corners.map(spot => in_level(@scene, spot).z))
    .sorted_by(z => z)
  (heights[0].to_fixed(3), heights[heights.size - 1].to_fixed(3))
}

test "a figure on top is drawn standing on the ramp, or on the higher of two steps" {
  expect Drawing("-3 -8 1.7", "figure at 2 6 top\n{ramp}").feet_and_crown() == ("1.500", "3.300")
  expect Drawing("-2 -5 1.7", "{stairs_and_ramp}\nfigure at 1 1.5 top height 1.6").feet_and_crown()
    == ("0.900", "2.500")
}
