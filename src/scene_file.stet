// Reads a scene file. README.md describes the format.
import ./footing
import ./paper { Format, Orientation, Paper }
import ./rounding
import ./scene {
  Angle, Solid, Camera, Coordinate, Elevation, Figure, Form, Length, Lens, Mistake, Pairs, Place,
  Scene, Steps, TickLimit, Tilt,
}

// A mistake whose line isn't known yet.
data Complaint { message: Text }

fn complaint(message: Str) -> Complaint { Complaint { message } }

// One who's on top is on the ground until all of the solids have been read.
data Person { figure: Figure, is_on_top: Bool }

// A scene as far as it has been read.
data Draft {
  title: Text = "",
  paper: Paper = Paper {},
  camera: Camera? = none,
  spacing: Length = 1.0,
  tick_limit: TickLimit? = none,
  solids: List<Solid> = [],
  people: List<Person> = [],
  settings_given: Set<Keyword> = Set(),
}

pub fn parse(text: Str) -> Scene {
  var draft = Draft {}
  for index, line in text.lines() {
    words = without_comment(line.words().list())
    first = words.first() else continue
    draft.add(read_keyword(first), words[1..], index + 1) catch e {
      fail Mistake { line: index + 1, message: e.message }
    }
  }

  no_camera = Mistake { line: none, message: "there's no camera. Add `camera at 0 0 1.6`, say" }
  Draft { title, paper, camera, spacing, tick_limit, solids, people, .. } = take draft
  figures = people.map(person => person.standing_among(solids))
  Scene { title, paper, camera: camera else fail no_camera, spacing, tick_limit, solids, figures }
}

// The word that begins a line. A setting may be given only once.
table Keyword | is_setting: Bool {
  title       | true
  paper       | true
  camera      | true
  grid        | true
  ticks       | true
  block       | false
  ramp        | false
  roof        | false
  stairs      | false
  figure      | false
}

fn read_keyword(word: Str) -> Keyword {
  if Keyword.from_name(word) is some(keyword) { return keyword }
  names = Keyword.all.map(keyword => keyword.name)
  last = names.size - 1
  fail complaint("expected {names[..last].join(", ")} or {names[last]}, but found `{word}`")
}

fn Draft.add(edit self, keyword: Keyword, words: [Str], line: Int) {
  if keyword.is_setting {
    if @settings_given.has(keyword) { fail complaint("`{keyword.name}` is given twice") }
    @settings_given.add(keyword)
  }

  match keyword {
    :title => @title = words.join(" ")
    :paper => @paper = read_paper(words)
    :camera => @camera = read_camera(words)
    :grid => @spacing = read_spacing(words)
    :ticks => @tick_limit = TickLimit { pairs: read_pairs(words), line }
    :block => @solids.push(read_solid(Fields(words, solid_fields), :block, line))
    :ramp => @solids.push(read_solid(Fields(words, solid_fields), :ramp, line))
    :roof => @solids.push(read_solid(Fields(words, solid_fields), :roof, line))
    :stairs => @solids.push(read_stairs(words, line))
    :figure => @people.push(read_person(words, line))
  }
}

// After the start of a line, only a # by itself begins a comment, so that a title can be "Shot #4".
fn without_comment(take words: List<Str>) -> List<Str> {
  if words.first() is some(first) and first.starts_with("#") { return [] }
  words.truncate(words.find("#") else words.size)
  words
}

fn read_paper(words: [Str]) -> Paper {
  sizes = Format.all.map(format => format.name).join(", ")
  usage = complaint("`paper` takes one of {sizes}, and then landscape or portrait if you like")
  format = Format.from_name((words.first() else fail usage).lower_ascii()) else fail usage
  match words[1..] {
    [] => Paper { format }
    [word] => Paper { format, orientation: Orientation.from_name(word) else fail usage }
    else => fail usage
  }
}

fn read_spacing(words: [Str]) -> Length {
  usage = complaint("`grid` takes one number")
  [word] = words else fail usage
  length("grid", word.to_float() else fail usage)
}

fn read_pairs(words: [Str]) -> Pairs {
  usage = complaint("`ticks` takes one whole number from 2 to 999")
  [word] = words else fail usage
  Pairs.of(whole(word.to_float() else fail usage) else fail usage) else fail usage
}

fn whole(number: F64) -> Int? {
  if number == number.floor() { number.to_int() } else { none }
}

fn length(name: Str, metres: F64) -> Length {
  Length.of(metres) else fail complaint("`{name}` has to be from 0.001 to 1000000")
}

fn read_camera(words: [Str]) -> Camera {
  fields = Fields(words, ["at", "turn", "tilt", "roll", "lens"])
  at = fields.place()
  if at.z < 0.01 {
    fail complaint("a camera has to be at least 0.01 above the ground")
  }

  plain = Camera { at }
  Camera {
    at,
    turn: fields.angle("turn"),
    tilt: Tilt.of(fields.number("tilt") else plain.tilt)
      else fail complaint("`tilt` has to be from -90 to 90"),
    roll: fields.angle("roll"),
    lens: Lens.of(fields.number("lens") else plain.lens)
      else fail complaint("`lens` has to be from 1 to 5000"),
  }
}

const solid_fields = ["at", "size", "turn"]

fn read_solid(fields: Fields, form: Form, line: Int) -> Solid {
  some([width, depth, height]) =
    fields.numbers.get("size") else fail complaint("expected `size WIDTH DEPTH HEIGHT`")
  Solid {
    at: fields.place(),
    width: length("size", width),
    depth: length("size", depth),
    height: length("size", height),
    turn: fields.solid_turn(),
    form,
    line,
  }
}

fn read_stairs(words: [Str], line: Int) -> Solid {
  fields = Fields(words, ["at", "size", "steps", "turn"])
  number = fields.number("steps") else fail complaint("expected `steps N`")
  bad_count = complaint("`steps` has to be a whole number from 2 to 200")
  steps = Steps.of(whole(number) else fail bad_count) else fail bad_count
  stairs = read_solid(fields, :stairs(steps), line)

  // Dividing the size instead could round a step of just 1 mm to less.
  if min(stairs.depth, stairs.height) < number / 1000.0 {
    fail complaint("each step has to be at least 0.001 high and deep")
  }

  stairs
}

fn read_person(words: [Str], line: Int) -> Person {
  fields = Fields(words, ["at", "height", "top"])
  plain = Figure { at: fields.place(), line }
  top = fields.numbers.get("top")
  if top is some(numbers) and (not numbers.is_empty() or fields.numbers["at"].size > 2) {
    fail complaint("`top` finds the figure's Z, so it can't be given one")
  }

  height = length("height", fields.number("height") else plain.height)
  Person { figure: Figure { ..plain, height }, is_on_top: top is not none }
}

fn Person.standing_among(self, solids: [Solid]) -> Figure {
  // A figure that's put on top keeps its spot, and stands on the highest surface there.
  claim if succeeds and @is_on_top {
    result.at.x == @figure.at.x
      and result.at.y == @figure.at.y
      and result.at.z == footing.highest(solids, @figure.at.x, @figure.at.y)
  }

  if not @is_on_top { return @figure }
  z = Elevation.of(footing.highest(solids, @figure.at.x, @figure.at.y))
    else fail Mistake { line: @figure.line, message: bad_elevation }
  Figure { ..@figure, at: Place { ..@figure.at, z } }
}

const bad_elevation = "Z has to be from 0, the ground, to 1000000"

// The named numbers on a line, such as `at 0 0 1.6 lens 28`, in any order.
type Fields { words: [Str], numbers: Map<Text, List<F64>> }

fn Fields.new(words: [Str], names: [Str]) -> Fields {
  var numbers = Map<Text, List<F64>>(), current: Str? = none
  for word in words {
    if names.has(word) {
      if numbers.has(word) { fail complaint("`{word}` is given twice") }
      numbers[word] = []
      current = word
    } else if current is some(name) and word.to_float() is some(number) {
      numbers.get_or_insert(name, []).push(number)
    } else {
      or_number = if current is none { "" } else { "a number or " }
      fail complaint("expected {or_number}one of {names.join(", ")}, but found `{word}`")
    }
  }

  Fields { words, numbers }
}

fn Fields.number(self, name: Str) -> F64? {
  [number] = try @numbers.get(name) else fail complaint("`{name}` takes one number")
  number
}

fn Fields.angle(self, name: Str) -> Angle {
  Angle.of(@number(name) else 0.0) else fail complaint("`{name}` has to be from -360 to 360")
}

// A float blurs a turn's digits past the twelfth decimal place, and not alike for parallel turns.
// So those digits are dropped from the text, before they can decide its direction.
fn Fields.solid_turn(self) -> Angle {
  turn = @angle("turn")
  at = @words.find("turn") else return turn
  rounding.down_to_twelve_places(@words[at + 1]) else turn
}

// A place with no z is on the ground.
fn Fields.place(self) -> Place {
  (x, y, z) = match @numbers.get("at") {
    some([east, north]) => (east, north, 0.0)
    some([east, north, up]) => (east, north, up)
    else => fail complaint("expected `at X Y` or `at X Y Z`")
  }

  too_far = complaint("X and Y have to be from -1000000 to 1000000")
  Place {
    x: Coordinate.of(x) else fail too_far,
    y: Coordinate.of(y) else fail too_far,
    z: Elevation.of(z) else fail complaint(bad_elevation),
  }
}
