// Solids that are parallel have the same directions, wherever the rounding of an angle falls.
import ./direction { Direction }
import ./scene_file
import ./placed_solid { PlacedSolid }
import ./view { View }

// The directions of a solid's edges. From high above its corner, the same ones are seen at any
// turn.
fn directions_of(line: Str) -> Set<Direction> {
  scene = scene_file.parse("camera at 0 0 900000\n{line}")
  solid = PlacedSolid(scene.solids[0], View(scene.camera, scene.paper.frame()))
  Set.of(solid.edges.filter_map(edge => edge.kind.direction()))
}

// Writes a whole number of tiny units as the decimal that it is, without rounding.
fn written(units: Int, places: Int) -> Text {
  sign = if units < 0 { "-" } else { "" }
  "{sign}{units.abs() / 10.pow(places)}.{(units.abs() % 10.pow(places)).zero_pad(places)}"
}

fn turned(form: Str, turn: Str) -> Set<Direction> {
  directions_of("{form} at 0 0 size 4 4 3 turn {turn}")
}

test "solids that are whole quarter turns apart have the same directions" (pick: u32) {
  // The search ends on the two turns that are closest to where one thousandth gives way to the
  // next.
  places = each(4, 7, 10, 12, 13, 15)
  (thousandth, quarter) = (10.pow(places - 3), 90 * 10.pow(places))
  var low = (Int(pick) % 90_000) * thousandth, high = low + thousandth
  while high - low > 1 {
    middle = (low + high) / 2
    is_low = turned("block", written(middle, places)) == turned("block", written(low, places))
    if is_low { low = middle } else { high = middle }
  }

  for turn in [low, high] {
    for (form, step) in [("block", 1), ("roof", 2), ("ramp", 4)] {
      for quarters in -4..4 by step {
        expect turned(form, written(turn + quarters * quarter, places))
          == turned(form, written(turn, places))
      }
    }
  }
}

test "equal slopes have the same way up, whatever their size and form" (pick: u32, scale: u8) {
  // Half of these pitches are halfway between thousandths.
  rise = (5.0 + F64(pick % 160_000) / 2000.0).to_radians().tan()
  run = 1.0 + F64(scale) / 10.0
  way_up = directions_of("ramp at 0 0 size 1 1 {rise}")
      .keys()
      .first_where(way => way is :uphill(_, _))
    else panic("its slope is seen")
  for line in [
    "ramp at 0 0 size 1 {run} {run * rise}",
    "roof at 0 0 size 1 {2.0 * run} {run * rise} turn 180",
    "stairs at 0 0 size 1 {run} {run * rise} steps 7",
  ] {
    expect directions_of(line).has(way_up)
  }
}

test "a turn with very many digits is the same in any notation" {
  // A float can't tell these from the place where the rounding changes.
  (digits, plain) =
    each(("4999989994999999", "16"), ("4999989995000001", "16"), ("4999990000000001", "16.001"))
  turn = each(
    "106.000{digits}",
    "+0.106000{digits}E3",
    "0106000{digits}e-19",
    "-3.43999{10.pow(16) - (digits.to_int() else panic("they're digits"))}e+2",
  )
  expect turned("block", turn) == turned("block", plain)
}

test "a turn with an extreme exponent is read" {
  turn = each(
    "1e-400",
    "-1e-400",
    "0e9223372036854775807",
    "1e-99999999999999999999",
    "-360.00000000000000001",
  )
  expect turned("block", turn) == turned("block", "0")
}
