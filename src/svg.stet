// Writes a sheet as SVG, in millimetres, with a named group for each layer.
import markup
import ./caption
import ./direction { Direction }
import ./face { EdgeKind }
import ./grid { Weight }
import ./grid_stroke { GridStroke }
import ./overlay { Overlay }
import ./paper { Point, Rect }
import ./projection { Shape, Stroke }
import ./scene { Scene }
import ./solid_drawing { EdgeStroke, Patch }
import ./ticks { Tick }
import ./underlay { Underlay }

const ink = "#3c4654"

// Figures take these in turn, so that those who overlap can be told apart.
const figure_inks: List<Text> = ["#929ca9", "#aab2bc", "#7c8795"]

const horizon_ink = "#e08a1e"

// Edges have the color of their vanishing point. The level's own points come first: east-west,
// north-south and upright.
const level_inks: List<Text> = ["#c4553f", "#3c8c5a", "#3e68ad"]

// The points of turned solids and of slopes take these in turn.
const turned_inks: List<Text> = [
  "#8e5bb5", "#1f9a9a", "#a0742c", "#c75a9e", "#7f8f24", "#5a5f6b",
  "#0032f0", "#e6005a", "#780096", "#6e3c28", "#3c460a", "#820a3c",
]

// A crease that runs to no vanishing point is black.
const valley_ink = "#000000"

// A sheet with more vanishing points than this repeats their colors.
pub const ink_count = level_inks.size + turned_inks.size

// `index` is the point's place among the sheet's vanishing points.
fn point_ink(index: Size) -> Text {
  if index < level_inks.size { return level_inks[index] }
  turned_inks[(index - level_inks.size) % turned_inks.size]
}

// No two of the first fifteen points share a color.
claim every one in 0..15 {
  every other in 0..one { point_ink(one) != point_ink(other) }
}

// Dashes start `lead` millimetres into their pattern.
data Pen { color: Text, width: F64, is_dashed: Bool = false, lead: F64 = 0.0 }

const edge_width = 0.32
const dashes = "2 1.2"

table grid_pen(weight: Weight) -> Pen {
  :fine   => Pen { color: "#a9c7de", width: 0.13 }
  :medium => Pen { color: "#8bb1d0", width: 0.18 }
  :heavy  => Pen { color: "#749fc2", width: 0.24 }
}

// Two walls that meet at a corner always get different tints.
table tint(facing: Direction) -> Text {
  :upright                 => "#f7f9fb"
  :level(45_000..=134_999) => "#e2e9f0"
  :level(_)                => "#eff3f7"
  :uphill(_, _)            => "#f3ece2"
}

pub fn render(scene: Scene, underlay: Underlay) -> Text {
  size = scene.paper.sheet().size()
  (width, height) = (mm(size.x), mm(size.y))
  layers = [
    face_layer(underlay.faces),
    grid_layer("floor", underlay.floor),
    grid_layer("walls", underlay.face_grids),
    edge_layer(underlay),
    figure_layer(underlay),
    horizon(underlay.horizon),
    border(scene.paper.frame()),
    vanishing_layer(underlay),
    caption_layer(scene, underlay),
  ]
  page: Html = """
    <svg xmlns="http://www.w3.org/2000/svg" width="{width}mm" height="{height}mm" viewBox="0 0 {width} {height}" font-family="Helvetica, Arial, sans-serif" stroke-linecap="round">
    <rect width="{width}" height="{height}" fill="#fff"/>
    {layers}</svg>

    """
  page.xml()
}

fn mm(length: F64) -> Text { length.to_fixed(2) }

fn line_path(from: Point, to: Point) -> Text { "M{mm(from.x)} {mm(from.y)}L{mm(to.x)} {mm(to.y)}" }

fn layer(name: Str, parts: [Html]) -> Html { "<g id=\"{name}\">\n{parts}</g>\n" }

fn path(strokes: [Stroke], pen: Pen) -> Html {
  if strokes.is_empty() { return "" }
  steps = strokes.map(stroke => line_path(stroke.from.at, stroke.to.at)).join("")
  if pen.is_dashed and pen.lead > 0.0 {
    return "<path d=\"{steps}\" stroke=\"{pen.color}\" stroke-width=\"{pen.width}\" stroke-dasharray=\"{dashes}\" stroke-dashoffset=\"{mm(pen.lead)}\"/>\n"
  }

  if pen.is_dashed {
    return "<path d=\"{steps}\" stroke=\"{pen.color}\" stroke-width=\"{pen.width}\" stroke-dasharray=\"{dashes}\"/>\n"
  }

  "<path d=\"{steps}\" stroke=\"{pen.color}\" stroke-width=\"{pen.width}\"/>\n"
}

// Shapes that touch have to be in one path, or a seam would show between them.
fn filled(shapes: [Shape], color: Str) -> Html {
  outlines = shapes.map(shape => {
    "M{shape.corners.map(spot => "{mm(spot.at.x)} {mm(spot.at.y)}").join("L")}Z"
  })

  "<path d=\"{outlines.join("")}\" fill=\"{color}\"/>\n"
}

fn face_layer(faces: [Patch]) -> Html {
  layer("faces", faces
    .group_by(face => tint(face.facing))
    .map((color, patches) => { filled(patches.map(patch => patch.shape), color) }))
}

fn edge_layer(underlay: Underlay) -> Html {
  var parts = List<Html>()
  for index, point in underlay.vanishing_points {
    pen = Pen { color: point_ink(index), width: edge_width }
    parts.push(edge_path(underlay.edges, :plain(point.direction), pen))
    parts.push(edge_path(underlay.edges, :pitch_line(point.direction), Pen {
      ..pen,
      is_dashed: true,
    }))
  }

  parts.push(edge_path(underlay.edges, :valley, Pen { color: valley_ink, width: edge_width }))
  layer("edges", parts)
}

fn edge_path(edges: [EdgeStroke], kind: EdgeKind, pen: Pen) -> Html {
  path(edges.filter(edge => edge.kind == kind).map(edge => edge.stroke), pen)
}

fn vanishing_layer(underlay: Underlay) -> Html {
  var parts = List<Html>()
  for index, point in underlay.vanishing_points {
    color = point_ink(index)
    if point.location is :on_sheet(at) { parts.push(crosshair(at, color)) }
    for tick in underlay.ticks.all {
      if tick.direction == point.direction { parts.push(tick_mark(tick, color)) }
    }
  }

  layer("vanishing-points", parts)
}

fn tick_mark(tick: Tick, color: Str) -> Html {
  (x, baseline) = (mm(tick.end.label.x), mm(tick.end.label.y + 0.95))
  """
    <g class="tick"><path d="{line_path(tick.end.inner, tick.end.outer)}" stroke="{color}" stroke-width="0.3"/><text x="{x}" y="{baseline}" font-size="2.6" text-anchor="middle" fill="{color}">{tick.number}</text></g>

    """
}

fn crosshair(at: Point, color: Str) -> Html {
  (x, y) = (mm(at.x), mm(at.y))
  """
    <g fill="none" stroke="{color}" stroke-width="0.3"><circle cx="{x}" cy="{y}" r="1.5"/><path d="M{x} {y}m-3 0h6m-3-3v6"/></g>

    """
}

// Pitch lines are whole in the edges' layer, so nothing is lost if this one is hidden.
fn figure_layer(underlay: Underlay) -> Html {
  var parts = List<Html>()
  for index, figure in underlay.figures {
    parts.push(filled(figure.shapes, figure_inks[index % figure_inks.size]))
    parts.append(figure.overlays.map(overlay => overlay_path(overlay, underlay)))
  }

  layer("figures", parts)
}

fn overlay_path(overlay: Overlay, underlay: Underlay) -> Html {
  index = underlay.vanishing_points.find_where(point => point.direction == overlay.direction)
    else panic("a pitch line that's drawn has a vanishing point")
  pen = Pen { color: point_ink(index), width: edge_width, is_dashed: true, lead: overlay.lead }
  path([overlay.stroke], pen)
}

fn grid_layer(name: Str, lines: [GridStroke]) -> Html {
  layer(name, Weight.all.map(weight => {
    path(lines.filter(line => line.weight == weight).map(line => line.stroke), grid_pen(weight))
  }))
}

fn horizon(ends: (Point, Point)?) -> Html {
  (from, to) = ends else return ""
  """
    <path id="horizon" d="{line_path(from, to)}" stroke="{horizon_ink}" stroke-width="0.3" stroke-dasharray="5 1.2 0.4 1.2"/>

    """
}

fn border(frame: Rect) -> Html {
  size = frame.size()
  """
    <rect id="frame" x="{mm(frame.low.x)}" y="{mm(frame.low.y)}" width="{mm(size.x)}" height="{mm(size.y)}" fill="none" stroke="{ink}" stroke-width="0.3"/>

    """
}

// A run of words in one color.
data Phrase { words: Text, color: Text = ink }

// The key names this many vanishing points even if that takes smaller type.
const shortest_key = 5
const key_size = 2.5

fn caption_layer(scene: Scene, underlay: Underlay) -> Html {
  frame = scene.paper.frame()
  layer("caption", [
    text_line([Phrase { words: scene.title }], frame, 12.5, 3.8),
    text_line([Phrase { words: caption.details(scene, underlay) }], frame, 16.5, 2.5),
    text_line(key(underlay, frame), frame, 20.0, key_size),
    text_line([Phrase { words: caption.ruler_hint }], frame, 23.5, 2.5),
  ])
}

// Names as many points as fit on a line. Any others are known by their colors alone.
fn key(underlay: Underlay, frame: Rect) -> List<Phrase> {
  var entries = List<Phrase>()
  for index, point in underlay.vanishing_points {
    entries.push(Phrase { words: caption.key_entry(point), color: point_ink(index) })
    if index >= shortest_key and largest_size(entries, frame) < key_size { _ = entries.pop() }
  }

  entries
}

// The most that a letter takes up in Helvetica or Arial, for type of size 1. Those that the key
// uses are rounded up to the next hundredth, and no further. Japanese letters are square, and the
// widest accented and Cyrillic ones are much the same.
table widest(letter: Char) -> F64 {
  'i' or 'j' or 'l'                      => 0.23
  ' ' or ',' or '.' or ':' or 'f' or 't' => 0.28
  'r' or '·'                             => 0.34
  '°'                                    => 0.40
  'c' or 'k' or 's' or 'v' or 'x' or 'y' or 'z' => 0.50
  'E'                                    => 0.67
  'w' or 'N' or 'U'                      => 0.73
  'm'                                    => 0.84
  'M' or 'W' or '%' or '@'               => 1.02
  'a'..='z' or '0'..='9' or '–'          => 0.56
  '!'..='~'                              => 0.78
  else                                   => 1.02
}

// A phrase's words, with the dot that parts it from the one before. `index` is its place on the
// line.
fn Phrase.spelled(self, index: Int) -> Text {
  if index == 0 { @words } else { " · {@words}" }
}

// The largest type in which a line is sure to fit the frame's width.
fn largest_size(phrases: [Phrase], frame: Rect) -> F64 {
  var width = 0.0
  for index, phrase in phrases {
    width += phrase.spelled(index).char_list().sum(letter => widest(letter))
  }

  // The sheet has two decimal places, and rounding up could overrun the line.
  (frame.size().x / width * 100.0).floor() / 100.0
}

// Writes a line that's `drop` below the frame, in smaller type if it might not fit the frame's
// width.
fn text_line(phrases: [Phrase], frame: Rect, drop: F64, size: F64) -> Html {
  var spans = List<Html>()
  for index, phrase in phrases {
    spans.push("<tspan fill=\"{phrase.color}\">{phrase.spelled(index)}</tspan>")
  }

  fitted = min(size, largest_size(phrases, frame))
  (x, y) = (mm(frame.low.x), mm(frame.high.y + drop))
  "<text x=\"{x}\" y=\"{y}\" font-size=\"{mm(fitted)}\">{spans}</text>\n"
}
