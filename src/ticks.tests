import vectors { vec2 }
import ./direction as directions
import ./paper { Paper }
import ./scene { Camera, Place }
import ./view { View }

// The vanishing points of upright edges, and of blocks at this many evenly spread turns.
fn points_for(camera: Camera, paper: Paper, turns: Int) -> List<VanishingPoint> {
  levels = List.filled_by(2 * turns, index => directions.level(F64(index) * 90.0 / F64(turns)))
  view = View(camera, paper.frame())
  (levels + [Direction.upright]).map(way => vanishing.locate(way, view, paper.sheet()))
}

const far_above = Beyond { toward: vec2(0.0, -1.0), distance: 1e9 }
const street_camera = Camera { at: Place { x: 0.0, y: 0.0, z: 1.6 }, turn: 20.0, tilt: 5.0 }

test "any camera has room in the margin for the level's own points" (camera: Camera, paper: Paper) {
  points = points_for(camera, paper, 1)
  ticks = place(points, paper.frame()).all
  expect ticks.all(tick => not paper.frame().has(tick.end.label))
  for point in points {
    count = ticks.count(tick => tick.direction == point.direction)
    expect if point.location is :on_sheet(_) { count == 0 } else { 8 <= count <= 24 }
  }
}

test "the smallest paper has room for twenty turns" (camera: Camera) {
  paper = Paper { format: :letter, orientation: each(:landscape, :portrait) }
  expect place(points_for(camera, paper, 20), paper.frame()) succeeds
}

// Ticks are most crowded when a long lens sends the rulers one way, straight across the paper.
test "any paper has room for any twenty turns" (
  paper: Paper,
  aim: (u8, i8, i8),
  first: u8,
  step: u8,
) {
  camera = Camera {
    ..street_camera,
    turn: F64(aim.0),
    tilt: F64(aim.1 % 5) / 4.0,
    roll: each(0.0, 90.0) + F64(aim.2 % 5) / 4.0,
    lens: each(50.0, 600.0, 5000.0),
  }

  var ways: List<Direction> = [directions.east_west, directions.north_south, :upright]
  for index in 0..20 {
    turn = F64(first) + F64(index) * F64(Int(step) + 1) / 60.0
    ways.extend([directions.level(turn), directions.level(turn + 90.0)])
  }

  view = View(camera, paper.frame())
  points = ways.map(way => vanishing.locate(way, view, paper.sheet()))
  expect place(points, paper.frame()) succeeds
}

test "a long lens, which sends every ruler the same way, still leaves room for twenty turns" {
  camera = Camera {
    ..street_camera,
    turn: -256.0,
    tilt: 1.0,
    roll: -275.2783989145716,
    lens: 1967.0,
  }

  paper = Paper { format: :letter, orientation: :portrait }
  expect place(points_for(camera, paper, 20), paper.frame()) succeeds
}

test "A4 has room for twenty turns when every ruler crosses its narrow side" {
  camera = Camera { ..street_camera, tilt: 0.0, roll: 90.0, lens: 5000.0 }
  paper = Paper { format: :a4, orientation: :portrait }
  expect place(points_for(camera, paper, 20), paper.frame()) succeeds
}

test "no tick is put over a cross that's in the margin" {
  // These are where the first two rulers to a point that's far above would start.
  at = vec2(15.0 + 390.0 * each(3.5, 8.5) / 12.0, 12.0)
  points = [
    VanishingPoint { direction: :upright, location: :off_sheet(far_above) },
    VanishingPoint { direction: directions.north_south, location: :on_sheet(at) },
  ]
  cross = Rect { low: at - 3.0, high: at + 3.0 }
  expect place(points[..1], Paper {}.frame()).all.any(tick => tick.end.footprint().overlaps(cross))
  expect not place(points, Paper {}.frame()).all.any(tick => tick.end.footprint().overlaps(cross))
}

test "a point's numbers run in order across the picture" {
  point = VanishingPoint { direction: :upright, location: :off_sheet(far_above) }
  along_top = place([point], Paper {}.frame()).all.filter(tick => tick.end.label.y < 15.0)
  expect along_top.sorted_by(tick => -tick.end.label.x).map(tick => tick.number)
    == [1, 2, 3, 4, 5, 6, 7, 8, 9, 10, 11, 12]
}

test "a sheet that can't hold every point's ticks is refused" {
  expect place(points_for(street_camera, Paper {}, 500), Paper {}.frame()) fails Crowded {}
}
