fn mistake_in(text: Str) -> Text {
  _ = parse(text) catch e { return "{e.line else 0}: {e.message}" }
  "none"
}

test "reads a camera's fields in any order, past comments and Windows line ends" {
  text = "\u{feff}#notes\r\ntitle Shot  #4 # draft\r\n\r\npaper A4 portrait\r\n"
    + "camera lens 24 at 1 -2 1.5 roll 3 tilt -10 turn 45\ngrid .5"
  expect parse(text) == Scene {
    title: "Shot #4",
    paper: Paper { format: :a4, orientation: :portrait },
    camera: Camera {
      at: Place { x: 1.0, y: -2.0, z: 1.5 },
      turn: 45.0,
      tilt: -10.0,
      roll: 3.0,
      lens: 24.0,
    },
    spacing: 0.5,
  }
}

test mistake_in {
  ""                                    => "0: there's no camera. Add `camera at 0 0 1.6`, say"
  "camera at 0 0 1\n\ncamera at 0 0 2"  => "3: `camera` is given twice"
  "camera lens 35"                      => "1: expected `at X Y` or `at X Y Z`"
  "camera at 0 0"                       => "1: a camera has to be at least 0.01 above the ground"
  "camera at 0 0 -1"                    => "1: Z has to be from 0, the ground, to 1000000"
  "camera at 0 1e7 1"                   => "1: X and Y have to be from -1000000 to 1000000"
  "camera at 0 0 1 tilt 91"             => "1: `tilt` has to be from -90 to 90"
  "camera at 0 0 1 roll 361"            => "1: `roll` has to be from -360 to 360"
  "camera at 0 0 1 lens 0"              => "1: `lens` has to be from 1 to 5000"
  "camera at 0 0 1 lens"                => "1: `lens` takes one number"
  "camera at 0 0 1 tilt 1 tilt 2"       => "1: `tilt` is given twice"
  "camera 0 0 1"                        => "1: expected one of at, turn, tilt, roll, lens, but found `0`"
  "camera at 0 0 nan"                   => "1: expected a number or one of at, turn, tilt, roll, lens, but found `nan`"
  "paper a3 sideways"                   => "1: `paper` takes one of a4, a3, a2, letter, tabloid, and then landscape or portrait if you like"
  "grid 0"                              => "1: `grid` has to be from 0.001 to 1000000"
  "grid 1 m"                            => "1: `grid` takes one number"
  "ticks 20\nticks 20"                  => "2: `ticks` is given twice"
  "block at 0 0 size 1 2"               => "1: expected `size WIDTH DEPTH HEIGHT`"
  "block at 0 0 size 1 -2 3"            => "1: `size` has to be from 0.001 to 1000000"
  "ramp at 0 0 size 1 1 1 steps 2"      => "1: expected a number or one of at, size, turn, but found `steps`"
  "stairs at 0 0 size 1 1 1"            => "1: expected `steps N`"
  "stairs at 0 0 steps 2 3"             => "1: `steps` takes one number"
  "stairs at 0 0 size 1 1 1 steps 1"    => "1: `steps` has to be a whole number from 2 to 200"
  "stairs at 0 0 size 1 1 1 steps 201"  => "1: `steps` has to be a whole number from 2 to 200"
  "stairs at 0 0 size 1 1 1 steps 2.5"  => "1: `steps` has to be a whole number from 2 to 200"
  "stairs at 0 0 size 1 1 1 steps 1e30" => "1: `steps` has to be a whole number from 2 to 200"
  "figure at 0 0 0 top"                 => "1: `top` finds the figure's Z, so it can't be given one"
  "figure at 0 0 top 2"                 => "1: `top` finds the figure's Z, so it can't be given one"
  "block at 0 0 top size 1 1 1"         => "1: expected a number or one of at, size, turn, but found `top`"
  "figure at 0 0 height 0"              => "1: `height` has to be from 0.001 to 1000000"
  "lamp at 0 0"                         => "1: expected title, paper, camera, grid, ticks, block, ramp, roof, stairs or figure, but found `lamp`"
}

test "a limit on ticks is one whole number from 2 to 999" {
  for pairs in [2, 36, 999] {
    expect parse("camera at 0 0 1\nticks {pairs} # few").tick_limit == TickLimit { pairs, line: 2 }
  }

  words = each("", "1", "0", "-5", "1000", "12.5", "1e30", "nan", "few", "4 6", "4 pairs")
  expect mistake_in("ticks {words}") == "1: `ticks` takes one whole number from 2 to 999"
}

test "any number of steps can be just 1 mm high and deep, and no less" {
  steps = each(2..=200)
  (least, less) = ("0.{steps.zero_pad(3)}", "0.{(steps - 1).zero_pad(3)}999")
  start = "camera at 0 0 1\nstairs at 0 0 steps {steps} size 1"
  expect mistake_in("{start} {least} {least}") == "none"
  for size in ["{less} 1", "1 {less}"] {
    expect mistake_in("{start} {size}") == "2: each step has to be at least 0.001 high and deep"
  }
}

test "a damaged scene is read, or refused on a line that it has" (position: u16, new_byte: u8?) {
  whole = "title A\npaper a4 portrait\ncamera at 1 2 3 tilt -5\ngrid 2\n"
    + "block at 1 2 3 size 4 5 6 turn 7\nfigure at 8 9 height 1.5 # B\n"
    + "ramp at 0 0 size 1 2 3\nroof at 0 0 size 1 2 3\nstairs at 0 0 size 1 2 3 steps 12\n"
    + "figure at 1 1 top height 2\nticks 40\n"
  var bytes = copy whole.bytes
  index = Int(position) % bytes.size
  if new_byte is some(byte) { bytes[index] = byte } else { bytes.truncate(index) }
  text = bytes.utf8_lossy()
  _ = parse(text) catch e {
    expect if e.line is some(line) {
      1 <= line <= text.lines().size
    } else {
      e.message.contains("no camera")
    }
  }
}
