// These tests run the real main on a simulated machine.
import server/scenarios { CommandResult, check_all_or_nothing, read_file, run_command, write_file }
import ./printed { read_sheet }

const example: [u8] = embed "../examples/street.scene"
const hill_example: [u8] = embed "../examples/hill.scene"
const porch_sheet: [u8] = embed "../test/porch.svg"
const street = "title Fish & <chips>\ncamera at 0 0 1.6\n"
const old_sheet = "<svg>old</svg>"
const not_a_sheet = "underlay: --out isn't a sheet, and may be a scene\n"

fn with_tool(steps: fn()) {
  files: List<(Str, [u8])> = [("street", street), ("bad", "\ncamera"), ("old.svg", old_sheet)]
  scenarios.run(main, autostart: false, files: files, steps)
}

test "a sheet is the same whether it's printed or saved, from a file or a pipe" with scenarios {
  with_tool(() => {
    sheet = run_command("street").stdout
    expect sheet.starts_with(`<svg xmlns="http://www.w3.org/2000/svg" width="420.00mm"`)
    expect sheet.contains(">Fish &amp; &lt;chips&gt;</tspan>")
    expect run_command("-", input: street) == CommandResult { stdout: sheet }
    expect run_command("street -o new.svg") == CommandResult {}
    expect read_file("new.svg") == sheet
  })
}

// This pins the order of the strokes and the spelling of the markup, which other tests leave free.
test "a house with steps is drawn just as in test/porch.svg" with scenarios {
  porch = """
    title Porch & steps
    paper a4
    camera at -6 -9 4 turn 35 tilt -12 lens 28
    grid 8
    block at 0 0 size 5 4 3
    roof at 0 0 3 size 5 4 2
    stairs at 1 -2 size 2 2 1 steps 2
    ticks 12
    """
  with_tool(() => {
    expect run_command("-", input: porch) == CommandResult { stdout: porch_sheet.utf8_lossy() }
  })
}

test "a run that's refused says why, and leaves every file as it was" with scenarios {
  (scene, out, exit_code, reason) = each(
    ("paper a4\nblock at 0 5 size 2 2 2\n", "s.svg", 1, "there's no camera"),
    ("camera at 0 0 1.7\nlamp at 0 5\n", "s.svg", 1, "line 2: expected title, paper, camera, grid"),
    ("paper a4\ncamera at 0 0 1.7\nticks 3\n", "s.svg", 1, "line 3: `ticks` has to be at least 4"),
    (
      "camera at 1 2.5 1.2\nstairs at 0 0 size 2 3 1.5 steps 3\n",
      "s.svg",
      1,
      "line 2: the camera is inside these stairs",
    ),
    ("camera at 0 0 1.7\n", "./s.scene", 2, "--out is a scene file"),
    ("camera at 0 0 1.7\n", "nowhere/s.svg", 3, "nowhere"),
  )
  with_tool(() => {
    write_file("s.scene", scene)
    run = run_command("s.scene --out {out}")
    expect run.exit_code == exit_code and run.stdout == "" and run.stderr.contains(reason)
    expect read_file("s.scene") == scene
    expect read_file("s.svg") is none and read_file("nowhere/s.svg") is none
  })
}

test "each example has every layer, and all of its figures are in sight" with scenarios {
  with_tool(() => {
    run = run_command("-", input: each(example, hill_example))
    expect run.exit_code == 0 and run.stderr == ""
    for name in ["faces", "floor", "walls", "edges", "figures", "vanishing-points", "caption"] {
      expect run.stdout.contains("<g id=\"{name}\">\n<")
        and not run.stdout.contains("{name}\">\n</g>")
    }

    expect run.stdout.contains(`<path id="horizon"`)
  })
}

test "a mistake is reported, and costs neither the scene nor the last sheet" with scenarios {
  with_tool(() => {
    expect run_command("bad --out old.svg") == CommandResult {
      exit_code: 1,
      stderr: "underlay: line 2: expected `at X Y` or `at X Y Z`\n",
    }

    expect run_command("- --out old.svg", input: [0xff])
      == CommandResult { exit_code: 1, stderr: "underlay: the scene isn't UTF-8 text\n" }
    expect run_command("- --out old.svg", input: "{street}block at -1 -1 size 2 2 2")
      == CommandResult {
        exit_code: 1,
        stderr: "underlay: line 3: the camera is inside this block\n",
      }

    expect run_command("street --colour --out old.svg").exit_code == 2
    expect run_command("lost --out old.svg")
      == CommandResult { exit_code: 2, stderr: "underlay: \"lost\": no such file or folder\n" }
    expect run_command("street --out ./street")
      == CommandResult { exit_code: 2, stderr: "underlay: --out is a scene file\n" }
    expect run_command("street --out nowhere/new.svg").exit_code == 3
    expect read_file("old.svg") == old_sheet and read_file("street") == street
  })
}

test "a scene that comes through a pipe isn't replaced by its own sheet" with scenarios {
  with_tool(() => {
    expect run_command("- --out street", input: street)
      == CommandResult { exit_code: 2, stderr: not_a_sheet }
    expect read_file("street") == street
  })
}

// Saves a sheet over a file that holds `had`, and checks the one rule about that: a file is
// replaced just if it's empty or begins as a sheet does. Nothing else that it holds makes a
// difference.
fn check_save_over(had: [u8], scene: Str) {
  with_tool(() => {
    write_file("target", had)
    run = run_command("{scene} --out target", input: street)
    if had.is_empty() or had.starts_with("<svg") {
      expect run == CommandResult {} and read_file("target") == run_command("street").stdout
    } else {
      expect run == CommandResult { exit_code: 2, stderr: not_a_sheet }
      expect scenarios.read_file_bytes("target") == copy had
    }
  })
}

test "a file is replaced just if it's empty or begins as a sheet does" (rest: List<u8>)
    with scenarios {
  start = each("", "<", "<sv", "<svg", "<SVG", " <svg", "\u{feff}<svg", "<?xml?><svg")
  check_save_over(concat([start, rest]), each("-", "street"))
}

// Text that an artist might have in a file or a title, which random bytes would never spell.
const sample_lines = [
  "title Quay",
  "paper a4",
  "camera at 0 0 1.6",
  "camera at 0 0 EYE",
  "grid 2",
  "ticks 20",
  "block at 0 9 size 1 1 1",
  "ramp at 0 9 size 1 1 1",
  "roof at 0 0 3 size 8 6 2",
  "stairs at 0 9 size 1 1 1 steps 5",
  "figure at 0 5",
]

fn sample_line(pick: u8) -> Str { sample_lines[Int(pick) % sample_lines.size] }

test "lines of text don't begin as a sheet does, so they're kept" (first: u8, others: List<u8>)
    with scenarios {
  lines = ([first] + others.first_items(3)).map(pick => sample_line(pick))
  start = each("", "\u{feff}", "# Mine\r\n\r\n\t")
  check_save_over(concat([start, lines.join("\n")]), each("-", "street"))
}

fn in_utf16(ascii: Str) -> List<u8> {
  concat([[0xff, 0xfe], ascii.bytes.flat_map(byte => [byte, 0])])
}

test "a file that isn't a sheet is kept, even if it can't be read as a scene" with scenarios {
  had = each(
    copy "Paper a4\nCamera at 0 -10 1.6\nBlock at 0 0 size 4 4 3\n".bytes,
    copy "# The lane\rcamera at 0 -10 1.6\rblock at 0 0 size 4 4 3\r".bytes,
    in_utf16("camera at 0 -10 1.6\r\n"),
    copy "ramp at 0 0 3 size 8 6 2\n".bytes,
    copy "roof at 0 0 3 size 8 6 2\n".bytes,
    copy "stairs at 0 0 3 size 8 6 2\n".bytes,
    copy "ticks 20\n".bytes,
  )
  check_save_over(had, "street")
}

test "a sheet can always be replaced, whatever its title" (pick: u8) with scenarios {
  titled = "title {sample_line(pick)}\ncamera at 0 0 2"
  with_tool(() => {
    expect run_command("- --out old.svg", input: titled) == CommandResult {}
    expect run_command("street --out old.svg") == CommandResult {}
    expect read_file("old.svg") == run_command("street").stdout
  })
}

test "a scene with too many turns for its ticks is refused, and costs no sheet" with scenarios {
  blocks = List.filled_by(200, index => {
    "block at {index % 20 - 10} 30 {index / 20} size 0.1 0.1 0.1 turn {F64(index) * 0.45}"
  })

  with_tool(() => {
    expect run_command("- -o old.svg", input: "{street}paper a4\n{blocks.join("\n")}")
      == CommandResult {
        exit_code: 1,
        stderr: "underlay: there's no room for every vanishing point's ticks. "
          + "Give more of the blocks the same turn, or use larger paper\n",
      }

    expect read_file("old.svg") == old_sheet
  })
}

test "a scene with too many slopes for its ticks is refused, with advice that fits" with scenarios {
  ramps = List.filled_by(300, index => {
    "ramp at {index % 20 - 10} 30 {index / 20} size 0.1 0.1 {0.2 + F64(index) / 1000.0}"
  })

  with_tool(() => {
    expect run_command("-", input: "{street}paper a4\n{ramps.join("\n")}") == CommandResult {
      exit_code: 1,
      stderr: "underlay: there's no room for every vanishing point's ticks. "
        + "Give more of the solids the same turn and pitch, or use larger paper\n",
    }
  })
}

test "a figure that can't be seen gets a note, and the sheet is still made" with scenarios {
  with_tool(() => {
    expect run_command("-", input: "{street}figure at 0 -5") == CommandResult {
      stdout: run_command("street").stdout,
      stderr: "underlay: line 3: note: this figure is out of sight\n",
    }

    write_file("s.scene", "paper a4\ncamera at 0 0 1.7\nfigure at 0 -5\nfigure at 0 8\n")
    expect run_command("s.scene --out s.svg")
      == CommandResult { stderr: "underlay: line 3: note: this figure is out of sight\n" }
    expect read_file("s.svg") is some(sheet) and read_sheet(sheet).figures.size == 1
  })
}

// A row of blocks that are turned 10°, 20°, 30° and so on.
fn row_of_turns(count: Int) -> Text {
  blocks = List.filled_by(count, index => {
    "block at {5 * index - 12} {-2 * index} size 2 2 3 turn {10 * index + 10}\n"
  })

  "camera at -10 -25 22 turn 30 tilt -35 lens 24\n{blocks.join("")}"
}

// The colours of a sheet's crosses and ticks.
fn point_colors(svg: Str) -> Set<Text> {
  sheet = read_sheet(svg)
  Set.of(sheet.crosses.map(cross => cross.color) + sheet.ticks.map(tick => tick.line.color))
}

const repeat_note = "underlay: note: with more than 15 vanishing points, colours repeat\n"

test "six turns get fifteen colours, and a seventh gets a note" with scenarios {
  with_tool(() => {
    for (turns, stderr) in [(6, ""), (7, repeat_note)] {
      expect run_command("- --out s.svg", input: row_of_turns(turns)) == CommandResult { stderr }
      expect point_colors(read_file("s.svg") else panic("it was saved")).size == 15
    }
  })
}

// The wall shows just one face, so it adds one point, and makes their number even.
test "points share a colour only when there are more than fifteen, and then one note says so" (
  count: u8,
  has_wall: Bool,
) with scenarios {
  turns = Int(count) % 10
  scene = row_of_turns(turns) + if has_wall { "block at -11 10 size 10 1 30 turn 5" } else { "" }
  points = underlay.draw(scene_file.parse(scene)).vanishing_points.size
  with_tool(() => {
    run = run_command("-", input: scene)
    expect run.exit_code == 0
    is_shared = point_colors(run.stdout).size < points
    expect run.stderr == if is_shared { repeat_note } else { "" }
    expect is_shared == (points > 15)
  })
}

test "a camera that's inside a block is refused, and no sheet is made" with scenarios {
  with_tool(() => {
    expect run_command("- --out s.svg", input: "camera at 6 2 1.7\nblock at 0 0 size 8 6 5\n")
      == CommandResult {
        exit_code: 1,
        stderr: "underlay: line 2: the camera is inside this block\n",
      }

    expect read_file("s.svg") is none
  })
}

test "slopes count toward the fifteen colours" with scenarios {
  count = each(12, 13)
  ramps = List.filled_by(count, index => "ramp at {index - 6} 20 size 0.5 2 {index + 1}")
  with_tool(() => {
    run = run_command("-", input: "{street}{ramps.join("\n")}")
    expect point_colors(run.stdout).size == 15
    expect run.stderr == if count == 13 { repeat_note } else { "" }
  })
}

test "a camera over a ramp gets a sheet, and one that's within it is refused" with scenarios {
  hill = "paper a4\nramp at 0 0 size 6 40 10\ncamera turn 180 lens 24"
  with_tool(() => {
    expect run_command("- --out s.svg", input: "{hill} at 3 30 6.7") == CommandResult {
      exit_code: 1,
      stderr: "underlay: line 2: the camera is inside this ramp\n",
    }

    expect read_file("s.svg") is none
    expect run_command("- --out s.svg", input: "{hill} at 3 20 6.7") == CommandResult {}
  })
}

test "a limit that's wrong, repeated or too low is reported, and costs no sheet" with scenarios {
  (lines, message) = each(
    ("ticks 12.5", "line 3: `ticks` takes one whole number from 2 to 999"),
    ("ticks 1000", "line 3: `ticks` takes one whole number from 2 to 999"),
    ("ticks 20\nticks 20", "line 4: `ticks` is given twice"),
    (
      "ticks 3",
      "line 3: `ticks` has to be at least 4 here, since each point that's off the sheet needs two pairs",
    ),
  )
  with_tool(() => {
    expect run_command("- --out old.svg", input: "paper a4\ncamera at 0 0 1.7\n{lines}\n")
      == CommandResult { exit_code: 1, stderr: "underlay: {message}\n" }
    expect read_file("old.svg") == old_sheet
  })
}

test "whatever fails while saving, the sheet is the old one or the new one" with scenarios {
  with_tool(() => check_all_or_nothing("street --out old.svg"))
}
