import vectors { vec3 }
import ./paper { Paper }
import ./scene { Camera, Place }

const tower = Solid { at: Place { x: 0.0, y: 10.0, z: 0.0 }, width: 4.0, depth: 6.0, height: 8.0 }

fn view_from(x: F64, y: F64, z: F64) -> View {
  View(Camera { at: Place { x, y, z } }, Paper {}.frame())
}

fn faces_and_edges(x: F64, y: F64, z: F64) -> (Int, Int) {
  solid = PlacedSolid(tower, view_from(x, y, z))
  (solid.faces.size, solid.edges.size)
}

test faces_and_edges {
  2.0, 0.0, 2.0  => (1, 4)
  0.0, 0.0, 8.0  => (1, 4)
  -3.0, 0.0, 2.0 => (2, 7)
  9.0, 20.0, 9.0 => (3, 9)
  2.0, 12.0, 2.0 => (0, 0)
}

test "a block turns clockwise about its corner" {
  camera = view_from(0.0, 0.0, 1.0)
  center = PlacedSolid(Solid { ..tower, turn: 90.0 }, camera).cuboid.center()
  expect (center - camera.point(vec3(3.0, 8.0, 4.0))).length() < 1e-9
}

// The model walks from the eye to the point in short steps, and looks for one that's in the block.
test "a block hides just what's behind it or in it" (from: (i8, i8, u8), to: (i8, i8, u8)) {
  eye = vec3(F64(from.0 % 9) + 0.3, F64(from.1 % 9) - 0.3, F64(from.2 % 12) + 0.7)
  target = vec3(F64(to.0 % 9) + 0.1, F64(to.1 % 9) + 17.1, F64(to.2 % 12) + 0.1)
  var deepest = -1e9
  for step in 0..=2000 {
    point = eye.mix(target, F64(step) / 2000.0)
    depths = [point.x, 4.0 - point.x, point.y - 10.0, 16.0 - point.y, point.z, 8.0 - point.z]
    deepest = max(deepest, depths.min() else panic("there are six"))
  }

  camera = view_from(eye.x, eye.y, eye.z)
  is_hidden = PlacedSolid(tower, camera)
    .shadows()
    .any(shadow => not shadow.is_clear_of([camera.point(target)]))
  expect if is_hidden { deepest > -0.01 } else { deepest < 0.001 }
}
