import ./direction as directions
import ./paper { Paper }
import ./scene { Angle, Camera, Place, Tilt }

// The focal length is 390 mm, the frame's centre is at (210, 142), and the sheet is 420 mm wide.
fn described(direction: Direction, turn: Angle, tilt: Tilt) -> Text {
  camera = Camera { at: Place { x: 3.0, y: 4.0, z: 5.0 }, turn, tilt, lens: 36.0 }
  match locate(direction, View(camera, Paper {}.frame()), Paper {}.sheet()).location {
    :on_sheet(at) => "at {at.x.round()},{at.y.round()}"
    :off_sheet(beyond) if beyond.is_infinite() => "parallel"
    :off_sheet(beyond) => {
      offset = beyond.toward * beyond.distance
      "off by {offset.x.round() + 0.0},{offset.y.round() + 0.0}"
    }
  }
}

// 390 tan 27° is 199, 390 tan 28° is 207, and 390 / tan 10° is 2212.
test described {
  directions.north_south, 0.0, 0.0   => "at 210,142"
  directions.north_south, 180.0, 0.0 => "at 210,142"
  directions.north_south, 27.0, 0.0  => "at 11,142"
  directions.north_south, 28.0, 0.0  => "off by -207,0"
  directions.east_west, 0.0, 0.0     => "parallel"
  directions.east_west, 45.0, 0.0    => "off by 390,0"
  :upright, 0.0, 0.0                 => "parallel"
  :upright, 0.0, 10.0                => "off by 0,-2212"
  :upright, 0.0, -10.0               => "off by 0,2212"
  :upright, 0.0, -90.0               => "at 210,142"
}

// 390 tan 10° is 69. A slope that falls away from the camera vanishes below the horizon.
test "a slope vanishes above or below its level direction" {
  expect described(directions.uphill(10.0, 0.0), 0.0, 0.0) == "at 210,73"
  expect described(directions.uphill(10.0, 180.0), 0.0, 0.0) == "at 210,211"
  expect described(directions.uphill(45.0, 90.0), 90.0, 0.0) == "off by 0,-390"
  expect described(directions.uphill(45.0, 90.0), 0.0, 0.0) == "parallel"
}
