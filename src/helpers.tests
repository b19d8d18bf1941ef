// Small things that several files of tests use.
import vectors { vec2 }
import ./model { in_level }
import ./paper { Rect }
import ./projection { Shape, Stroke }
import ./scene { Camera, Place, Scene }
import ./view { View }

// With a 36 mm lens, the focal length is the frame's width, 200 mm.
pub const test_frame = Rect { low: vec2(0.0, 0.0), high: vec2(200.0, 100.0) }

// Its focal length is 200 mm, and its centre is at (100, 50).
pub fn test_view() -> View {
  View(Camera { at: Place { x: 0.0, y: 0.0, z: 1.0 }, lens: 36.0 }, test_frame)
}

// In square millimetres of paper.
pub fn area_of(shape: Shape) -> F64 {
  var twice = 0.0
  for i, corner in shape.corners {
    twice += corner.at.cross(shape.corners[(i + 1) % shape.corners.size].at)
  }

  twice.abs() / 2.0
}

// A stroke's two ends in the level, to a millimetre.
pub fn ends_in_level(scene: Scene, stroke: Stroke) -> Text {
  places = [stroke.from, stroke.to].map(spot => {
    point = in_level(scene, spot)
    [point.x, point.y, point.z].map(at => "{(at * 1000.0).round() / 1000.0 + 0.0}").join(",")
  })

  places.sorted().join(" ")
}
