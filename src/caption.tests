import ./scene_file
import ./underlay as underlays

test "the details give the camera, the grid and the figures that are seen" {
  scene = scene_file.parse(
    "camera at 1 2 30 tilt -60\ngrid 0.5\nfigure at 1 20\nfigure at 2 20 height 1.2\nfigure at 0 -9 height 3"
  )
  expect details(scene, underlays.draw(scene))
    == "Camera 30 m up at (1, 2) · turn 0°, tilt -60°, roll 0° · 35 mm lens · "
      + "grid 0.5 m, heavier every 2 m and 8 m · figures 1.2 m to 1.8 m · horizon out of view"
}

// The focal length is 390 mm, and 390 tan 52.5° is 508.
test "the key says where each direction's edges meet" {
  scene = scene_file.parse("camera at 0 0 2 lens 36\nblock at 0 9 size 1 1 1 turn 52.5")
  expect underlays.draw(scene).vanishing_points.map(point => key_entry(point)) == [
    "East–west: parallel",
    "North–south: at the cross",
    "Upright: parallel",
    "142.5°: 30 cm off centre",
    "52.5°: 51 cm off centre",
  ]
}

test name {
  direction.uphill(14.0362, 0.0)  => "Up 14.036° toward 0°"
  direction.uphill(33.69, -180.0) => "Up 33.69° toward 180°"
  direction.uphill(0.001, -0.001) => "Up 0.001° toward 359.999°"
}
