// Writes a sheet as SVG, in millimetres, with a named group for each layer.
import markup
import ./caption
import ./face { EdgeKind }
import ./grid { Weight }
import ./grid_stroke { GridStroke }
import ./palette { Pen, PointInks }
import ./paper { Point, Rect }
import ./projection { Shape, Stroke }
import ./scene { Scene }
import ./silhouette { Silhouette }
import ./solid_drawing { EdgeStroke, Patch }
import ./ticks { Tick }
import ./typesetting { TextLine }
import ./underlay { Underlay }

pub fn render(scene: Scene, underlay: Underlay) -> Text {
  size = scene.paper.sheet().size()
  (width, height) = (mm(size.x), mm(size.y))
  frame = scene.paper.frame()
  inks = palette.point_inks(underlay.vanishing_points)
  layers = [
    face_layer(underlay.faces),
    grid_layer("floor", underlay.floor),
    grid_layer("walls", underlay.face_grids),
    edge_layer(underlay.edges, inks),
    figure_layer(underlay.figures, inks),
    horizon(underlay.horizon),
    border(frame),
    vanishing_layer(underlay, inks),
    layer("caption", caption.lines(scene, underlay, inks).map(line => text_line(line, frame))),
  ]
  page: Html = """
    <svg xmlns="http://www.w3.org/2000/svg" width="{width}mm" height="{height}mm" viewBox="0 0 {width} {height}" font-family="Helvetica, Arial, sans-serif" stroke-linecap="round">
    <rect width="{width}" height="{height}" fill="#fff"/>
    {layers}</svg>

    """
  page.xml()
}

fn mm(length: F64) -> Text { length.to_fixed(2) }

fn line_path(from: Point, to: Point) -> Text { "M{mm(from.x)} {mm(from.y)}L{mm(to.x)} {mm(to.y)}" }

fn layer(name: Str, parts: [Html]) -> Html { "<g id=\"{name}\">\n{parts}</g>\n" }

// An attribute whose value is none is left out. Dashes start `lead` millimetres into their pattern.
fn path(strokes: [Stroke], pen: Pen, lead: F64 = 0.0) -> Html {
  if strokes.is_empty() { return "" }
  steps = strokes.map(stroke => line_path(stroke.from.at, stroke.to.at)).join("")
  offset = if lead > 0.0 { mm(lead) } else { none }
  "<path d=\"{steps}\" stroke=\"{pen.color}\" stroke-width=\"{pen.width}\" stroke-dasharray=\"{pen.dashes}\" stroke-dashoffset=\"{offset}\"/>\n"
}

// Shapes that touch have to be in one path, or a seam would show between them.
fn filled(shapes: [Shape], color: Str) -> Html {
  outlines = shapes.map(shape => {
    "M{shape.corners.map(spot => "{mm(spot.at.x)} {mm(spot.at.y)}").join("L")}Z"
  })

  "<path d=\"{outlines.join("")}\" fill=\"{color}\"/>\n"
}

fn face_layer(faces: [Patch]) -> Html {
  layer("faces", faces
    .group_by(face => palette.tint(face.facing))
    .map((color, patches) => { filled(patches.map(patch => patch.shape), color) }))
}

fn edge_layer(edges: [EdgeStroke], inks: PointInks) -> Html {
  var kinds = List<EdgeKind>()
  for way, _ in inks { kinds.extend([:plain(way), :pitch_line(way)]) }
  kinds.push(:valley)
  layer("edges", kinds.map(kind => {
    strokes = edges.filter(edge => edge.kind == kind).map(edge => edge.stroke)
    path(strokes, palette.edge_pen(kind, inks))
  }))
}

fn vanishing_layer(underlay: Underlay, inks: PointInks) -> Html {
  var parts = List<Html>()
  for point in underlay.vanishing_points {
    color = inks[point.direction]
    if point.location is :on_sheet(at) { parts.push(crosshair(at, color)) }
    for tick in underlay.ticks.all {
      if tick.direction == point.direction { parts.push(tick_mark(tick, color)) }
    }
  }

  layer("vanishing-points", parts)
}

fn tick_mark(tick: Tick, color: Str) -> Html {
  (x, baseline) = (mm(tick.end.label.x), mm(tick.end.label.y + 0.95))
  """
    <g class="tick"><path d="{line_path(tick.end.inner, tick.end.outer)}" stroke="{color}" stroke-width="0.3"/><text x="{x}" y="{baseline}" font-size="2.6" text-anchor="middle" fill="{color}">{tick.number}</text></g>

    """
}

fn crosshair(at: Point, color: Str) -> Html {
  (x, y) = (mm(at.x), mm(at.y))
  """
    <g fill="none" stroke="{color}" stroke-width="0.3"><circle cx="{x}" cy="{y}" r="1.5"/><path d="M{x} {y}m-3 0h6m-3-3v6"/></g>

    """
}

// Pitch lines are whole in the edges' layer, so nothing is lost if this one is hidden.
fn figure_layer(figures: [Silhouette], inks: PointInks) -> Html {
  var parts = List<Html>()
  for index, figure in figures {
    parts.push(filled(figure.shapes, palette.figure_ink(index)))
    for over in figure.overlays {
      parts.push(
        path([over.stroke], palette.edge_pen(:pitch_line(over.direction), inks), over.lead)
      )
    }
  }

  layer("figures", parts)
}

fn grid_layer(name: Str, lines: [GridStroke]) -> Html {
  layer(name, Weight.all.map(weight => {
    path(
      lines.filter(line => line.weight == weight).map(line => line.stroke),
      palette.grid_pen(weight),
    )
  }))
}

fn horizon(ends: (Point, Point)?) -> Html {
  (from, to) = ends else return ""
  """
    <path id="horizon" d="{line_path(from, to)}" stroke="{palette.horizon_ink}" stroke-width="0.3" stroke-dasharray="5 1.2 0.4 1.2"/>

    """
}

fn border(frame: Rect) -> Html {
  size = frame.size()
  """
    <rect id="frame" x="{mm(frame.low.x)}" y="{mm(frame.low.y)}" width="{mm(size.x)}" height="{mm(size.y)}" fill="none" stroke="{palette.plain_ink}" stroke-width="0.3"/>

    """
}

fn text_line(line: TextLine, frame: Rect) -> Html {
  var spans = List<Html>()
  for index, phrase in line.phrases {
    spans.push("<tspan fill=\"{phrase.color}\">{phrase.spelled(index)}</tspan>")
  }

  (x, y) = (mm(frame.low.x), mm(frame.high.y + line.drop))
  "<text x=\"{x}\" y=\"{y}\" font-size=\"{mm(line.size)}\">{spans}</text>\n"
}
