// underlay SCENE [--out FILE]
import cli
import io
import system
import ./palette
import ./scene_file
import ./svg
import ./underlay

// No file is changed except by saving the sheet.
claim never uses files except [
  io.is_same_file,
  io.stat,
  io.open,
  io.File.read_at,
  io.reader,
  io.Reader.read_all,
  io.read_stdin,
  io.save_or_print,
]

// A mistake never costs the last good sheet, since nothing is saved until a whole new one is ready.
claim before io.save_or_print(_, _) { svg.render returned _ }

// Nor is anything saved over a scene file that the command line names.
claim before io.save_or_print(out, _) {
  any cli.read<Options>(_, _, _, _, _) returned options {
    if options.scene.path() is some(input) and out is some(output) {
      io.is_same_file(input, output) returned false
    }
  }
}

// Nor until the file that it would replace has been looked at, and found empty or a sheet.
claim before io.save_or_print(out, _) {
  if out is some(output) { last may_save_to(output) returned true }
}

// The sheet is rendered from just what `draw` returned, which is what its claims are about.
claim before svg.render(scene, drawing) {
  last underlay.draw(drawn) returned answer
    and identical(drawn, scene)
    and identical(answer, drawing)
}

// No sheet has more than fifteen vanishing points without a note that their colours repeat.
claim before svg.render(_, drawing) {
  if drawing.vanishing_points.size > 15 { io.print_error(colors_repeat) called }
}

// Draws a measured perspective grid for a scene, as an SVG sheet to sketch over.
data Options {
  scene: cli.FileOrDash,  // the scene file, or - for standard input
  out: cli.File?,         // save the sheet here instead of printing it
}

Options is cli.Cli { scene as "SCENE", out as "-o --out FILE" }

type Failure = bad_scene(Text) | cannot_start(Text) | write_failed(Text)

const colors_repeat =
  "underlay: note: with more than {palette.ink_count} vanishing points, colours repeat"

fn read_scene(options: Options) -> List<u8> {
  input = options.scene.path() else return io.read_stdin()
  if options.out is some(out) and io.is_same_file(input, out.path()) {
    fail Failure.cannot_start("--out is a scene file")
  }

  io.reader(input).read_all()
}

// Anything but a sheet may be a scene, even one that this program can't read.
fn may_save_to(path: Path) -> Bool {
  // An ordinary file may be replaced just if it's empty, or begins as a sheet does.
  claim every contents: List<u8> {
    if succeeds and io.holds(path.display(), contents) {
      any io.stat(asked) returned found {
        asked == path
          and result
            == (found?.kind != :file or contents.is_empty() or contents.starts_with("<svg"))
      }
    }
  }

  // Reading a pipe or a terminal would wait for input.
  if io.stat(path)?.kind != :file { return true }
  var start: [u8; 4] = [0; 4]
  size = io.open(path).read_at(0, edit start)
  size == 0 or start[..size] == "<svg".bytes
}

fn save(sheet: Str, out: Path?) {
  if out is some(path) and not may_save_to(path) {
    fail Failure.cannot_start("--out isn't a sheet, and may be a scene")
  }

  io.save_or_print(out, add => add(sheet))
}

fn sheet_for(text: Str) -> Text {
  scene = scene_file.parse(text)
  drawing = underlay.draw(scene)
  for line in drawing.unseen_figures.map(figure => figure.line).sorted() {
    io.print_error("underlay: line {line}: note: this figure is out of sight")
  }

  if drawing.vanishing_points.size > palette.ink_count { io.print_error(colors_repeat) }
  svg.render(scene, drawing)
}

fn run(options: Options) {
  bytes = read_scene(options) catch io.Error(e) { fail Failure.cannot_start("{e}") }
  text = bytes.utf8() else fail Failure.bad_scene("the scene isn't UTF-8 text")
  sheet = sheet_for(text) catch e {
    fail Failure.bad_scene(
      if e.line is some(line) { "line {line}: {e.message}" } else { e.message }
    )
  }

  save(sheet, options.out?.path()) catch io.Error(e) { fail Failure.write_failed("{e}") }
}

fn report(exit_code: u8, message: Str) -> u8 {
  io.report(exit_code, "underlay: {system.unquoted_line(message)}")
}

fn main() -> u8 {
  options = cli.read<Options>("underlay") catch e { return cli.report(e) }
  run(options) catch failure {
    return match failure {
      :bad_scene(message) => report(1, message)
      :cannot_start(message) => report(2, message)
      :write_failed(message) => report(3, message)
    }
  }

  0
}
