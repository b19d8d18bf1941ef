// Writes a sheet as SVG, in millimetres, with a named group for each layer.
import markup
import ./paper { Point, Rect }
import ./scene { Scene }

const ink = "#3c4654"

pub fn render(scene: Scene) -> Text {
  size = scene.paper.sheet().size()
  (width, height) = (mm(size.x), mm(size.y))
  layers = [border(scene.paper.frame()), caption(scene)]
  page: Html = """
    <svg xmlns="http://www.w3.org/2000/svg" width="{width}mm" height="{height}mm" viewBox="0 0 {width} {height}" font-family="Helvetica, Arial, sans-serif" stroke-linecap="round">
    <rect width="{width}" height="{height}" fill="#fff"/>
    {layers}</svg>

    """
  page.xml()
}

fn mm(length: F64) -> Text { length.to_fixed(2) }

fn border(frame: Rect) -> Html {
  size = frame.size()
  """
    <rect id="frame" x="{mm(frame.low.x)}" y="{mm(frame.low.y)}" width="{mm(size.x)}" height="{mm(size.y)}" fill="none" stroke="{ink}" stroke-width="0.3"/>

    """
}

// Shrinks the type if the words might not fit in `width`.
fn text(words: Str, at: Point, size: F64, width: F64) -> Html {
  fitted = min(size, width / (0.6 * F64(words.char_count())))
  "<text x=\"{mm(at.x)}\" y=\"{mm(at.y)}\" font-size=\"{mm(fitted)}\">{words}</text>\n"
}

fn caption(scene: Scene) -> Html {
  frame = scene.paper.frame()
  camera = scene.camera
  facts = [
    "Camera {camera.at.z} m up at ({camera.at.x}, {camera.at.y})",
    "turn {camera.turn}°, tilt {camera.tilt}°, roll {camera.roll}°",
    "{camera.lens} mm lens",
  ]
  width = frame.size().x
  title = text(scene.title, Point { x: frame.low.x, y: frame.high.y + 13.5 }, 3.8, width)
  details = text(facts.join(" · "), Point { x: frame.low.x, y: frame.high.y + 18.0 }, 2.6, width)
  "<g id=\"caption\" fill=\"{ink}\">\n{title}{details}</g>\n"
}
