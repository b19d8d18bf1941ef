import ./direction as directions
import ./paper { Paper }
import ./scene { Camera, Place }
import ./view { View }

// The vanishing points of upright edges, and of blocks at this many evenly spread turns.
fn points_for(camera: Camera, paper: Paper, turns: Int) -> List<VanishingPoint> {
  levels = List.filled_by(2 * turns, index => directions.level(F64(index) * 90.0 / F64(turns)))
  view = View(camera, paper.frame())
  (levels + [Direction.upright]).map(way => vanishing.locate(way, view, paper.sheet()))
}

const street_camera = Camera { at: Place { x: 0.0, y: 0.0, z: 1.6 }, turn: 20.0, tilt: 5.0 }

test "any camera has room in the margin for the level's own points" (camera: Camera, paper: Paper) {
  points = points_for(camera, paper, 1)
  ticks = place(points, paper.frame()).all
  expect ticks.all(tick => not paper.frame().has(tick.end.label))
  for point in points {
    count = ticks.count(tick => tick.direction == point.direction)
    expect if point.location is :on_sheet(_) { count == 0 } else { count >= 8 }
  }
}

test "the smallest paper has room for twenty turns" (camera: Camera) {
  paper = Paper { format: :letter, orientation: each(:landscape, :portrait) }
  expect place(points_for(camera, paper, 20), paper.frame()) succeeds
}

test "a long lens, which sends every ruler the same way, still leaves room for twenty turns" {
  camera = Camera {
    ..street_camera,
    turn: -256.0,
    tilt: 1.0,
    roll: -275.2783989145716,
    lens: 1967.0,
  }

  paper = Paper { format: :letter, orientation: :portrait }
  expect place(points_for(camera, paper, 20), paper.frame()) succeeds
}

test "a sheet that can't hold every point's ticks is refused" {
  expect place(points_for(street_camera, Paper {}, 500), Paper {}.frame()) fails Crowded {}
}
