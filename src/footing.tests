import vectors { vec3 }
import ./model { entry_into, in_solid, parts_of, sides_holding, turned_with }
import ./scene { Mistake, Scene }
import ./scene_file
import ./streets

// The height of a figure that's put on top, whether its line comes before the solids or after.
fn feet(spot: Str, solids: Str) -> Text {
  figure = "figure at {spot} top"
  heights = ["{figure}\n{solids}", "{solids}\n{figure}"].map(lines => {
    scene_file.parse("camera at 0 -9 2\n{lines}").figures[0].at.z
  })

  if heights[0] != heights[1] { panic("the order of the lines matters") }
  heights[0].to_fixed(3)
}

test feet {
  "2 6", ""                                        => "0.000"
  "2 6", "ramp at 0 0 size 4 12 3"                 => "1.500"
  "4 12", "ramp at 0 0 size 4 12 3"                => "3.000"
  "4.001 12", "ramp at 0 0 size 4 12 3"            => "0.000"
  "12 -4", "ramp at 0 0 size 4 12 3 turn 90"       => "3.000"
  "1 1.5", "stairs at 0 0 size 2 3 1.5 steps 10"   => "0.900"
  "1 1.499", "stairs at 0 0 size 2 3 1.5 steps 10" => "0.750"
  "0 0", "stairs at 0 0 size 2 3 1.5 steps 10"     => "0.150"
  "2 3", "stairs at 0 0 size 2 3 1.5 steps 10"     => "1.500"
  "4 3", "roof at 0 0 3 size 8 6 2\nblock at 0 0 size 8 6 3" => "5.000"
  "4 4.5", "block at 0 0 size 8 6 3\nroof at 0 0 3 size 8 6 2" => "4.000"
  "0.3 1", "block at 0.1 0 size 0.2 2 5\nblock at 0.3 0 size 2 2 1" => "5.000"
  "1 1", "block at 0 0 9 size 2 2 1\nramp at 0 0 size 2 2 2" => "10.000"
}

test "a top that's higher than any Z may be is a mistake" {
  expect feet("1 1", "block at 0 0 1 size 2 2 1000000") fails Mistake {
    line: 2,
    message: "Z has to be from 0, the ground, to 1000000",
  }
}

// The model drops a ray from the sky, and knows nothing of tops.
test "a figure on top is on a face or the ground, with nothing above it" (seed: Int) {
  solids = each(streets.hillside(seed), streets.rooftops(seed)).solids
  for solid in solids {
    for index in 0..49 {
      // Some of these are on a rim, a ridge or a riser, and some are just outside.
      shares = [-0.001, 0.0, 0.23, 1.0 / 3.0, 0.5, 0.81, 1.0]
      own = vec3(solid.width * shares[index % 7], solid.depth * shares[index / 7], 0.0)
      spot = solid.at.vector() + turned_with(solid, own)
      feet_at = vec3(spot.x, spot.y, highest(solids, spot.x, spot.y))
      expect feet_at.z == 0.0
        or solids.any(other => not sides_holding(other, [feet_at], 1e-6).is_empty())
      above = feet_at + vec3(0.0, 0.0, 1e-6)
      expect solids.all(other => entry_into(other, 1e-9, above, vec3(0.0, 0.0, 1.0)) is none)
    }
  }
}
