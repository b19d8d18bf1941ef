import vectors { vec3 }
import ./paper { Paper }
import ./scene { Camera }

// In a closed skin, the facets' areas cancel out in every direction.
test "each limb is closed at both ends, so that no view finds a hole" {
  stance = Stance {
    feet: vec3(0.0, 0.0, 0.0),
    right: vec3(1.0, 0.0, 0.0),
    back: vec3(0.0, 1.0, 0.0),
    up: vec3(0.0, 0.0, 1.0),
  }

  var total = vec3(0.0, 0.0, 0.0)
  for facet in stance.limb(each(trunk_and_head, leg, arm), 1.0) {
    total += (facet.corners[2] - facet.corners[0]).cross(facet.corners[3] - facet.corners[1])
  }

  expect total.length() < 1e-9
}

test "a figure reaches from its feet to its height, whichever way it faces" (east: i8, north: i8) {
  eye = Place { x: 0.5, y: 0.5, z: 3.0 }
  camera = View(Camera { at: eye }, Paper {}.frame())
  figure = Figure { at: Place { x: F64(east), y: F64(north), z: 2.0 }, height: 1.5 }
  heights = facets(figure, eye, camera)
    .flat_map(facet => facet.corners.map(corner => eye.z - corner.y))
    .sorted_by(height => height)
  expect heights[0].is_near(2.0, 1e-9)

  // From just below, the brow can hide the crown.
  expect 3.45 < heights[heights.size - 1] < 3.5 + 1e-9
}
