// Reads an SVG sheet back as the marks that an artist sees. It panics at anything it doesn't know,
// so that no mark goes unmeasured.
import vectors { vec2 }
import ./paper { Point, Rect }

pub data Line { from: Point, to: Point, color: Text, width: F64, is_dashed: Bool }
pub data Fill { outlines: List<List<Point>>, color: Text }
pub data Cross { at: Point, color: Text }

// `at` is the middle of the words' baseline for a tick's number.
pub data Words { text: Text, color: Text, at: Point, size: F64 }
pub data Tick { line: Line, label: Words }

// A line in the figures' layer, which is painted after this many figures. Its dashes start `lead`
// millimetres into their pattern.
pub data Overlay { line: Line, after: Size, lead: F64 }

pub data Printed {
  size: Point,
  layers: List<Text> = [],  // those that have marks, in the order they're painted
  frame: Rect? = none,
  faces: List<Fill> = [],
  floor: List<Line> = [],
  walls: List<Line> = [],
  edges: List<Line> = [],
  figures: List<Fill> = [],
  overlays: List<Overlay> = [],
  horizon: List<Line> = [],
  crosses: List<Cross> = [],
  ticks: List<Tick> = [],
  caption: List<Words> = [],
}

pub fn read_sheet(svg: Str) -> Printed {
  rows = svg.lines()
  var sheet = Printed { size: size_of_paper(rows[0]) }, layer = ""
  if rows[rows.size - 1] != "</svg>" { panic("the sheet isn't finished") }
  if point_of(rows[1], "width", "height") != sheet.size { panic("the paper isn't covered") }
  for row in rows[2..rows.size - 1] {
    if row.starts_with(`<g id="`) {
      if layer != "" or row != "<g id=\"{attribute(row, "id")}\">" { panic("a bad layer: {row}") }
      layer = attribute(row, "id")
    } else if row == "</g>" {
      layer = ""
    } else {
      sheet.add(layer, row)
    }
  }

  if layer != "" { panic("the layer {layer} isn't finished") }
  sheet
}

// The key is the caption's third line.
pub fn Printed.key(self) -> List<Words> { @caption.chunks_by(words => words.at.y)[2] }

fn Printed.add(edit self, layer: Str, row: Str) {
  @layers.push_unique(if layer == "" { attribute(row, "id") } else { layer })
  match layer {
    "faces" => @faces.push(fill_of(row))
    "floor" => @floor.append(lines_of(row))
    "walls" => @walls.append(lines_of(row))
    "edges" => @edges.append(lines_of(row))
    "figures" if row.contains(" stroke=") => @overlays.push(overlay_of(row, @figures.size))
    "figures" => @figures.push(fill_of(row))
    "vanishing-points" if row.starts_with(`<g class="tick">`) => @ticks.push(tick_of(row))
    "vanishing-points" => @crosses.push(cross_of(row))
    "caption" => @caption.append(row.split_text("<tspan")[1..].map(span => words_of(row, span)))
    "" if row.starts_with(`<path id="horizon"`) => @horizon.append(lines_of(row))
    "" if row.starts_with(`<rect id="frame"`) => {
      low = point_of(row, "x", "y")
      @frame = Rect { low, high: low + point_of(row, "width", "height") }
    }
    else => panic("an unknown mark: {row}")
  }
}

// One unit of the drawing has to print as one millimetre.
fn size_of_paper(row: Str) -> Point {
  (width, height) = (attribute(row, "width"), attribute(row, "height"))
  if "{attribute(row, "viewBox").replace(" ", "mm ")}mm" != "0mm 0mm {width} {height}" {
    panic("the sheet isn't in millimetres: {row}")
  }

  vec2(number(width.trim_suffix("mm")), number(height.trim_suffix("mm")))
}

fn between(text: Str, before: Str, after: Str) -> Str {
  (text.cut_text(before).1 else panic("expected {before} in {text}")).cut_text(after).0
}

fn attribute(row: Str, name: Str) -> Text { between(row, " {name}=\"", `"`) }

fn number(text: Str) -> F64 {
  text.to_float() else panic("expected a number, but found {text}")
}

fn point_of(row: Str, x: Str, y: Str) -> Point {
  vec2(number(attribute(row, x)), number(attribute(row, y)))
}

// Returns the corners of each run of straight steps in a path.
fn runs_of(row: Str, ending: Str) -> List<List<Point>> {
  attribute(row, "d").split('M').list()[1..].map(run => {
    (run.strip_suffix(ending) else panic("{run} isn't closed")).split('L').map(pair => {
      (x, some(y)) = pair.cut(' ') else panic("expected a point, but found {pair}")
      vec2(number(x), number(y))
    })
  })
}

fn lines_of(row: Str) -> List<Line> {
  (color, width) = (attribute(row, "stroke"), number(attribute(row, "stroke-width")))
  runs_of(row, "").map(run => {
    [from, to] = run else panic("a line has two ends")
    Line { from, to, color, width, is_dashed: row.contains(" stroke-dasharray=") }
  })
}

fn overlay_of(row: Str, after: Size) -> Overlay {
  [line] = lines_of(row) else panic("an overlay is one line")
  has_lead = row.contains(" stroke-dashoffset=")
  Overlay {
    line,
    after,
    lead: if has_lead { number(attribute(row, "stroke-dashoffset")) } else { 0.0 },
  }
}

fn fill_of(row: Str) -> Fill {
  Fill { outlines: runs_of(row, "Z"), color: attribute(row, "fill") }
}

fn words_of(text_tag: Str, span: Str) -> Words {
  Words {
    text: between(span, ">", "<"),
    color: attribute(span, "fill"),
    at: point_of(text_tag, "x", "y"),
    size: number(attribute(text_tag, "font-size")),
  }
}

fn tick_of(row: Str) -> Tick {
  [line] = lines_of(row) else panic("a tick is one line")
  text_tag = between(row, "<text", "</g>")
  if attribute(text_tag, "text-anchor") != "middle" { panic("a number isn't centred") }
  Tick { line, label: words_of(text_tag, text_tag) }
}

// A cross is two arms of 6 mm, which meet at the centre of a circle.
fn cross_of(row: Str) -> Cross {
  if attribute(row, "d") != "M{attribute(row, "cx")} {attribute(row, "cy")}m-3 0h6m-3-3v6" {
    panic("a cross isn't centred on its circle: {row}")
  }

  Cross { at: point_of(row, "cx", "cy"), color: attribute(row, "stroke") }
}
