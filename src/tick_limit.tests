// Sheets with a limit on their ticks, read back and compared with those that have none.
import vectors { vec2 }
import ./paper { Point, Rect }
import ./printed { Printed, read_sheet }
import ./scene { Mistake, Scene, TickLimit }
import ./scene_file
import ./streets { try_to_draw }
import ./svg
import ./underlay { draw }

fn svg_of(scene: Scene) -> Text { svg.render(scene, draw(scene)) }
fn sheet_of(lines: Str) -> Printed { read_sheet(svg_of(scene_file.parse(lines))) }

// Each entry in the key whose colour has ticks, with their first and last numbers.
fn numbers_by_name(sheet: Printed) -> List<Text> {
  sheet.key().filter_map(entry => {
    ticks = sheet.ticks.filter(tick => tick.line.color == entry.color)
    name = entry.text.trim_prefix(" · ").cut(':').0
    "{name}: {(try ticks.first()).label.text} to {(try ticks.last()).label.text}"
  })
}

const bare = "paper a4\ncamera at 0 0 1.7"

test "of two points with as many pairs, the later loses more" {
  expect numbers_by_name(sheet_of("{bare}\nticks 9")) == ["East–west: 1 to 5", "Upright: 6 to 9"]
}

const turned_house = """
  paper a3
  camera at 0 -12 1.7 lens 24
  block at -8 0 size 6 6 5 turn 20
  roof at -8 0 5 size 6 6 2 turn 20
  ramp at 2 0 size 3 12 2
  """

test "a turned house loses pairs before the level does, and every cross and name stays" {
  sheet = sheet_of("ticks 36\n{turned_house}")
  expect numbers_by_name(sheet) == [
    "East–west: 1 to 12",
    "Upright: 13 to 24",
    "110°: 25 to 28",
    "Up 33.69° toward 20°: 29 to 32",
    "Up 33.69° toward 200°: 33 to 36",
  ]
  expect sheet.crosses.size == 3 and sheet.key().size == 8
}

const crossing_roofs = """
  paper a3
  camera at 4 -14 12 turn 5 tilt -35 lens 24
  roof at 0 0 size 12 6 3
  roof at 4 3 size 7 4 2 turn 90
  """

test "slopes are thinned evenly, and the key names all six points" {
  expect numbers_by_name(sheet_of("{crossing_roofs}\nticks 42")) == [
    "East–west: 1 to 11",
    "North–south: 12 to 21",
    "Upright: 22 to 32",
    "Up 45° toward 0°: 33 to 36",
    "Up 45° toward 90°: 37 to 39",
    "Up 45° toward 270°: 40 to 42",
  ]
}

test "slopes keep two pairs each, even when the level's points have to lose some" {
  expect numbers_by_name(sheet_of("{crossing_roofs}\nticks 16")) == [
    "East–west: 1 to 4",
    "North–south: 5 to 7",
    "Upright: 8 to 10",
    "Up 45° toward 0°: 11 to 12",
    "Up 45° toward 90°: 13 to 14",
    "Up 45° toward 270°: 15 to 16",
  ]
}

test "a limit that isn't passed changes no byte" {
  sheet = svg_of(scene_file.parse("{bare}\nticks {each(24, 999)}"))
  expect sheet == svg_of(scene_file.parse(bare)) and read_sheet(sheet).ticks.size == 2 * 24
}

fn without_ticks(sheet: Str) -> List<Str> {
  sheet.lines().filter(row => not row.starts_with(`<g class="tick">`))
}

// Each pair of ticks, in order and without its number, which has to be its place in that order.
fn pairs_of(sheet: Str) -> List<List<printed.Tick>> {
  var pairs = List<List<printed.Tick>>()
  for pair in read_sheet(sheet).ticks.chunks(2) {
    if pair.count(tick => tick.label.text == "{pairs.size + 1}") != 2 { panic("misnumbered") }
    pairs.push(pair.map(tick => printed.Tick {
      ..tick,
      label: printed.Words { ..tick.label, text: "" },
    }))
  }

  pairs
}

test "a limit leaves just so many pairs, in their places and their order, and changes nothing else" (
  seed: Int,
  pick: u8,
) {
  scene = each(streets.busy(seed), streets.hillside(seed))
  underlay = try_to_draw(scene) else return
  least = 2 * underlay.vanishing_points.count(point => point.location is :off_sheet(_))
  most = max(2, least) + Int(pick) % (underlay.ticks.all.size / 2 + 1)
  whole = svg.render(scene, underlay)
  thinned = svg_of(Scene { ..scene, tick_limit: TickLimit { pairs: most } })
  expect without_ticks(thinned) == without_ticks(whole)

  (had, kept) = (pairs_of(whole), pairs_of(thinned))
  expect kept.size == min(had.size, most) and kept == had.filter(pair => kept.has(pair))
}

test "the least limit leaves each point two of its pairs, and less is refused" (seed: Int) {
  scene = each(streets.busy(seed), streets.hillside(seed))
  whole = try_to_draw(scene) else return
  had = whole.ticks.all.group_by(tick => tick.direction)
  if had.size < 2 { return }
  too_low = Scene { ..scene, tick_limit: TickLimit { pairs: 2 * had.size - 1, line: 7 } }
  expect draw(too_low) fails Mistake { line: 7, .. }

  kept = draw(Scene { ..scene, tick_limit: TickLimit { pairs: 2 * had.size } }).ticks.all
  for way, ticks in had {
    ends = kept.filter(tick => tick.direction == way).map(tick => tick.end)
    expect ends.size == 4 and ends.all(end => ticks.any(tick => tick.end == end))
  }
}

// How many millimetres a place is to one side of the ruler between a pair of ticks.
fn beside(pair: [printed.Tick], place: Point) -> F64 {
  (from, to) = (pair[0].line.from, pair[1].line.from)
  (to - from).normalize_or_zero().cross(place - from)
}

test "a point's last two rulers pass 4 to 12 cm from the centre, on opposite sides" {
  scene = scene_file.parse(
    "camera at 0 0 12 turn 45 tilt -35 lens 85\nblock at 10 10 size 5 5 5\nticks 6"
  )
  fans = pairs_of(svg_of(scene)).group_by(pair => pair[0].line.color)
  expect fans.size == 3
  for _, fan in fans {
    [one, other] = fan.map(pair => beside(pair, scene.paper.frame().center())).sorted_by(mm => mm)
      else panic("expected two rulers")
    expect -120.0 <= one <= -40.0 and 40.0 <= other <= 120.0
  }
}

// Where a ruler lies between the corners that are farthest to each side of it, from 0 to 1.
fn share_across(pair: [printed.Tick], area: Rect) -> F64 {
  corners = [area.low, vec2(area.low.x, area.high.y), area.high, vec2(area.high.x, area.low.y)]
  sides = corners.map(corner => beside(pair, corner)).sorted_by(mm => mm)
  sides[3] / (sides[3] - sides[0])
}

// The widest of the parts that a point's rulers cut the picture into, as a share of it.
fn widest_part(fan: [List<printed.Tick>], frame: Rect) -> F64 {
  cuts = (fan.map(pair => share_across(pair, frame)) + [0.0, 1.0]).sorted_by(share => share)
  List.filled_by(fan.size + 1, index => cuts[index + 1] - cuts[index]).max()
    else panic("there's one")
}

test "a thinned point still has rulers in the middle and on each side, and they part it evenly" (
  seed: Int,
  pick: u8,
) {
  scene = each(streets.busy(seed), streets.hillside(seed))
  underlay = try_to_draw(scene) else return
  least = 2 * underlay.vanishing_points.count(point => point.location is :off_sheet(_))
  most = max(2, least) + each(0, Int(pick) % (underlay.ticks.all.size / 2 + 1))
  had = pairs_of(svg.render(scene, underlay))
  kept = pairs_of(svg_of(Scene { ..scene, tick_limit: TickLimit { pairs: most } }))
  frame = scene.paper.frame()
  middle = Rect { low: frame.low.mix(frame.high, 0.25), high: frame.low.mix(frame.high, 0.75) }

  // Colours may repeat, so a point's pairs are found by their numbers.
  for _, ticks in underlay.ticks.all.group_by(tick => tick.direction) {
    before = had[ticks[0].number - 1..ticks[ticks.size - 1].number]
    after = before.filter(pair => kept.has(pair))

    // The middle, and then each side. The leeway is for the sheet's two decimal places.
    for (area, low, high) in [(middle, 0.0, 1.0), (frame, 0.0, 0.5), (frame, 0.5, 1.0)] {
      if before.any(pair => low + 1e-3 < share_across(pair, area) < high - 1e-3) {
        expect after.any(pair => low - 1e-3 < share_across(pair, area) < high + 1e-3)
      }
    }

    // Rulers can't move, so a part may be over its share by one of the parts that there were.
    expect widest_part(after, frame) <= 1.0 / F64(after.size + 1) + widest_part(before, frame)
  }
}
