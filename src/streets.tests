// Generated scenes, for the tests that measure whole sheets.
import random { Rng }
import ./paper { Format, Orientation, Paper }
import ./scene { Solid, Camera, Figure, Form, Place, Scene }
import ./underlay { Underlay }

// Generated floats are mostly tiny or huge, so scenes of a street's size are made from bytes.
pub data Street {
  paper: Paper,
  eye: (i8, i8, u8),
  aim: (i8, i8, i8, u8),
  spacing: u8,
  blocks: List<(i8, i8, u8, u8)>,
  figures: List<(i8, i8, u8)>,
}

pub fn Street.scene(self) -> Scene {
  camera = Camera {
    at: Place { x: F64(@eye.0) / 7.0, y: F64(@eye.1) / 7.0, z: 1.0 + F64(@eye.2) / 7.0 },
    turn: F64(@aim.0) * 1.5,
    tilt: F64(@aim.1 % 91),
    roll: F64(@aim.2),
    lens: 12.0 + F64(@aim.3) / 4.0,
  }

  blocks = @blocks.first_items(5).map(((x, y, size, turn)) => Solid {
    at: Place { x: F64(x % 30) + 0.3, y: F64(y % 30) + 9.3, z: F64(size % 2) },
    width: 2.5 + F64(size % 9),
    depth: 2.5 + F64(size % 7),
    height: 0.9 + F64(size % 11),
    turn: F64(turn),
  })

  // No two are as tall as each other, so that a test can tell whose silhouette is whose.
  var figures = List<Figure>()
  for index, (x, y, z) in @figures.first_items(3) {
    at = Place { x: F64(x % 30), y: F64(y % 30) + 6.0, z: F64(z % 3) }
    figures.push(Figure { at, height: 1.2 + 0.3 * F64(index), line: index + 1 })
  }

  Scene { paper: @paper, camera, spacing: 0.3 + F64(@spacing) / 100.0, solids: blocks, figures }
}

fn draw_between(edit rng: Rng, low: F64, high: F64) -> F64 { low + (high - low) * rng.float() }

fn place_near(edit rng: Rng, x: F64, y: F64, reach: F64) -> Place {
  Place {
    x: x + draw_between(edit rng, -reach, reach),
    y: y + draw_between(edit rng, -reach, reach),
    z: if rng.chance(0.25) { draw_between(edit rng, 0.0, 4.0) } else { 0.0 },
  }
}

// A Street's camera often looks at nothing. This one's looks at blocks and people who hide each
// other, and has one more block beside it, which may reach behind it.
pub fn busy(seed: Int) -> Scene {
  var rng = random.new(seed)
  (turn, tilt) = (draw_between(edit rng, -360.0, 360.0), draw_between(edit rng, -35.0, 10.0))
  eye = Place { ..place_near(edit rng, 0.0, 0.0, 500.0), z: 1.0 + max(-tilt, 0.0) / 3.0 }
  (x, y) = (eye.x + 18.0 * turn.to_radians().sin(), eye.y + 18.0 * turn.to_radians().cos())
  var blocks = List<Solid>()
  for index in 0..5 {
    blocks.push(Solid {
      at: if index == 0 {
        place_near(edit rng, eye.x, eye.y, 6.0)
      } else {
        place_near(edit rng, x, y, 9.0)
      },
      width: draw_between(edit rng, 0.5, 7.0),
      depth: draw_between(edit rng, 0.5, 7.0),
      height: draw_between(edit rng, 0.5, 7.0),
      turn: if rng.chance(0.5) { F64(rng.between(-360_000, 360_000)) / 1000.0 } else { 0.0 },
    })
  }

  var figures = List<Figure>()
  for line in 1..=3 {
    at = place_near(edit rng, x, y, 9.0)
    figures.push(Figure { at, height: draw_between(edit rng, 1.0, 2.5), line })
  }

  Scene {
    paper: Paper {
      format: Format.all[rng.below(Format.all.size)],
      orientation: Orientation.all[rng.below(2)],
    },
    camera: Camera {
      at: eye,
      turn,
      tilt,
      roll: draw_between(edit rng, -25.0, 25.0),
      lens: draw_between(edit rng, 14.0, 45.0),
    },
    spacing: draw_between(edit rng, 0.3, 2.0),
    solids: blocks,
    figures,
  }
}

// Blocks that run into each other, seen from above or below. They're set out on a coarse lattice,
// so that many walls, roofs and undersides are flush, and their grids don't match.
pub fn huddle(seed: Int) -> Scene {
  var rng = random.new(seed), blocks = List<Solid>()
  center = Place { ..place_near(edit rng, 0.0, 0.0, 500.0), z: 15.0 }
  lattice_turn = F64(rng.between(-360_000, 0)) / 1000.0
  (sin, cos) = (lattice_turn.to_radians().sin(), lattice_turn.to_radians().cos())
  for _ in 0..5 {
    (x, y, z) = (1.7 * F64(rng.below(3)), 1.7 * F64(rng.below(3)), 1.3 * F64(rng.below(2)))
    turn = if rng.chance(0.25) { rng.below(360) } else { 90 * rng.below(4) }
    blocks.push(Solid {
      at: Place { x: center.x + x * cos + y * sin, y: center.y + y * cos - x * sin, z: 13.0 + z },
      width: 1.7 * F64(rng.between(1, 3)),
      depth: 1.7 * F64(rng.between(1, 3)),
      height: 1.3 * F64(rng.between(2, 3)),
      turn: lattice_turn + F64(turn),
    })
  }

  (turn, tilt) = (draw_between(edit rng, 0.0, 360.0), draw_between(edit rng, -70.0, 70.0))
  camera = looking_at(center, turn, tilt, draw_between(edit rng, 7.0, 15.0))
  Scene { camera, spacing: draw_between(edit rng, 0.3, 1.2), solids: blocks }
}

fn with_any_forms(scene: Scene, seed: Int) -> Scene {
  var rng = random.new(~seed)
  solids = scene.solids.map(solid => {
    forms: List<Form> = [:block, :ramp, :roof, :stairs(rng.between(2, 6))]
    Solid { ..solid, form: forms[rng.below(forms.size)] }
  })

  Scene { ..scene, solids }
}

// A busy street and a huddle, with solids of every form.
pub fn hillside(seed: Int) -> Scene { with_any_forms(busy(seed), seed) }
pub fn rooftops(seed: Int) -> Scene { with_any_forms(huddle(seed), seed) }

// Solids and a camera on one lattice, so that sides, treads and slopes are often seen just edge on.
pub fn edge_on(seed: Int) -> Scene {
  var rng = random.new(seed), solids = List<Solid>()
  for _ in 0..3 {
    solids.push(Solid {
      at: Place { x: F64(rng.below(4)), y: F64(rng.below(4)), z: F64(rng.below(2)) },
      width: F64(rng.between(1, 3)),
      depth: F64(rng.between(2, 4)),
      height: F64(rng.between(1, 3)),
      turn: 90.0 * F64(rng.below(4)),
    })
  }

  at = Place {
    x: F64(rng.between(-2, 6)),
    y: F64(rng.between(-5, 0)),
    z: F64(rng.between(1, 8)) / 2.0,
  }

  with_any_forms(Scene { camera: Camera { at, lens: 20.0 }, spacing: 0.5, solids }, seed)
}

// A scene from each of the generators above.
pub fn six_kinds(street: Street, seed: Int) -> List<Scene> {
  [street.scene(), busy(seed), huddle(seed), hillside(seed), rooftops(seed), edge_on(seed)]
}

fn looking_at(target: Place, turn: F64, tilt: F64, distance: F64) -> Camera {
  back = -distance * tilt.to_radians().cos()
  at = Place {
    x: target.x + back * turn.to_radians().sin(),
    y: target.y + back * turn.to_radians().cos(),
    z: target.z - distance * tilt.to_radians().sin(),
  }

  Camera { at, turn, tilt }
}

// Whether two people have room to stand without touching.
fn are_apart(one: Figure, other: Figure) -> Bool {
  offset = other.at.vector() - one.at.vector()
  offset.z >= one.height
    or -offset.z >= other.height
    or offset.xy().length() >= 0.165 * (one.height + other.height)
}

// People close together on several levels, seen from anywhere between straight above and straight
// below.
pub fn crowd(seed: Int) -> Scene {
  var rng = random.new(seed), figures = List<Figure>()
  for line in 1..=8 {
    z = 30.0 + if rng.chance(0.3) { 0.0 } else { draw_between(edit rng, 0.0, 4.0) }
    at = Place { ..place_near(edit rng, 0.0, 0.0, 1.0), z }
    figure = Figure { at, height: draw_between(edit rng, 1.0, 2.5), line }
    if figures.all(other => are_apart(figure, other)) { figures.push(figure) }
  }

  (turn, tilt) = (draw_between(edit rng, 0.0, 360.0), draw_between(edit rng, -90.0, 90.0))
  distance = draw_between(edit rng, 6.0, 28.0)
  camera = looking_at(Place { x: 0.0, y: 0.0, z: 32.5 }, turn, tilt, distance)
  Scene { camera, spacing: 100.0, figures }
}

// A crowd with two narrow flights of stairs and a block among them.
pub fn stairway(seed: Int) -> Scene {
  var rng = random.new(~seed), solids = List<Solid>()
  forms: List<Form> = [:stairs(3), :stairs(5), :block]
  for form in forms {
    turn = draw_between(edit rng, 0.0, 360.0)
    (x, y) = (-1.5 * turn.to_radians().sin(), -1.5 * turn.to_radians().cos())
    solids.push(Solid {
      at: Place { ..place_near(edit rng, x, y, 1.0), z: draw_between(edit rng, 30.0, 32.0) },
      width: draw_between(edit rng, 0.2, 1.0),
      depth: 4.0,
      height: draw_between(edit rng, 0.5, 3.0),
      turn,
      form,
    })
  }

  Scene { ..crowd(seed), solids }
}

// Returns none if the camera is inside a solid. Any other mistake fails the test.
pub fn try_to_draw(scene: Scene) -> Underlay? {
  underlay.draw(scene) catch e {
    if not e.message.starts_with("the camera is inside ") { panic("{e.message}") }
    return none
  }
}

test "most busy streets show blocks and people, and hide some" {
  drawn = List.filled_by(20, seed => busy(seed)).filter_map(scene => try_to_draw(scene))
  expect drawn.count(sheet => sheet.edges.size >= 10 and not sheet.figures.is_empty()) >= 12
  expect drawn.count(sheet => not sheet.unseen_figures.is_empty()) >= 5
}
