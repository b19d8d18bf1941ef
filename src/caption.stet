// The words under the picture.
import ./direction { Direction, degrees }
import ./palette { PointInks }
import ./scene { Scene }
import ./typesetting { Phrase, TextLine }
import ./underlay { Underlay }
import ./vanishing { VanishingPoint }

const small_type = 2.5

// The key names this many vanishing points even if that takes smaller type.
const shortest_key = 5

pub fn lines(scene: Scene, underlay: Underlay, inks: PointInks) -> List<TextLine> {
  room = scene.paper.frame().size().x
  [
    TextLine { phrases: [Phrase { words: scene.title }], drop: 12.5, size: 3.8 },
    TextLine {
      phrases: [Phrase { words: details(scene, underlay) }],
      drop: 16.5,
      size: small_type,
    },
    TextLine { phrases: key(underlay.vanishing_points, inks, room), drop: 20.0, size: small_type },
    TextLine { phrases: [Phrase { words: ruler_hint }], drop: 23.5, size: small_type },
  ].map(line => line.fitted(room))
}

// What an artist needs to measure by the sheet, or to make it again.
fn details(scene: Scene, underlay: Underlay) -> Text {
  camera = scene.camera
  var facts: List<Text> = [
    "Camera {camera.at.z} m up at ({camera.at.x}, {camera.at.y})",
    "turn {camera.turn}°, tilt {camera.tilt}°, roll {camera.roll}°",
    "{camera.lens} mm lens",
    "grid {scene.spacing} m, heavier every {scene.spacing * 4.0} m and {scene.spacing * 16.0} m",
  ]
  heights = underlay.figures.map(figure => figure.height)
  if heights.min() is some(least) and heights.max() is some(most) {
    facts.push(if least == most { "figures {most} m" } else { "figures {least} m to {most} m" })
  }

  if underlay.horizon is none { facts.push("horizon out of view") }
  facts.join(" · ")
}

// Names as many points as fit on a line. Any others are known by their colors alone.
fn key(points: [VanishingPoint], inks: PointInks, room: F64) -> List<Phrase> {
  var entries = List<Phrase>()
  for index, point in points {
    entries.push(Phrase { words: key_entry(point), color: inks[point.direction] })
    if index >= shortest_key and typesetting.largest_size(entries, room) < small_type {
      _ = entries.pop()
    }
  }

  entries
}

// Says where a direction's edges converge. It names no tick, so that each number stays one of a
// pair.
pub fn key_entry(point: VanishingPoint) -> Text {
  meeting: Text = match point.location {
    :on_sheet(_) => "at the cross"
    :off_sheet(beyond) if beyond.is_infinite() => "parallel"
    :off_sheet(beyond) => "{(beyond.distance / 10.0).to_fixed(0)} cm off centre"
  }

  "{name(point.direction)}: {meeting}"
}

table name(way: Direction) -> Text {
  :upright                => "Upright"
  :level(0)               => "North–south"
  :level(90_000)          => "East–west"
  :level(bearing)         => "{degrees(bearing)}°"
  :uphill(pitch, bearing) => "Up {degrees(pitch)}° toward {degrees(bearing)}°"
}

const ruler_hint = "Edges share the colour of their vanishing point. To aim at one that's off the sheet, lay a ruler between two ticks with the same number."
