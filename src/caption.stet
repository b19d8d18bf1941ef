// The words under the picture.
import ./direction { Direction, degrees }
import ./scene { Scene }
import ./underlay { Underlay }
import ./vanishing { VanishingPoint }

// What an artist needs to measure by the sheet, or to make it again.
pub fn details(scene: Scene, underlay: Underlay) -> Text {
  camera = scene.camera
  var facts: List<Text> = [
    "Camera {camera.at.z} m up at ({camera.at.x}, {camera.at.y})",
    "turn {camera.turn}°, tilt {camera.tilt}°, roll {camera.roll}°",
    "{camera.lens} mm lens",
    "grid {scene.spacing} m, heavier every {scene.spacing * 4.0} m and {scene.spacing * 16.0} m",
  ]
  heights = underlay.figures.map(figure => figure.height)
  if heights.min() is some(least) and heights.max() is some(most) {
    facts.push(if least == most { "figures {most} m" } else { "figures {least} m to {most} m" })
  }

  if underlay.horizon is none { facts.push("horizon out of view") }
  facts.join(" · ")
}

// Says where a direction's edges converge. It names no tick, so that each number stays one of a
// pair.
pub fn key_entry(point: VanishingPoint) -> Text {
  meeting: Text = match point.location {
    :on_sheet(_) => "at the cross"
    :off_sheet(beyond) if beyond.is_infinite() => "parallel"
    :off_sheet(beyond) => "{(beyond.distance / 10.0).to_fixed(0)} cm off centre"
  }

  "{name(point.direction)}: {meeting}"
}

table name(way: Direction) -> Text {
  :upright                => "Upright"
  :level(0)               => "North–south"
  :level(90_000)          => "East–west"
  :level(bearing)         => "{degrees(bearing)}°"
  :uphill(pitch, bearing) => "Up {degrees(pitch)}° toward {degrees(bearing)}°"
}

pub const ruler_hint = "Edges share the colour of their vanishing point. To aim at one that's off the sheet, lay a ruler between two ticks with the same number."
