// Whatever the second camera finds in plain sight has to be on the sheet.
import vectors { vec2, vec3 }
import ./model {
  Entry, Side, Triple, edges_of, entry_into, entry_into_part, in_solid, in_picture,
  is_on_earlier_face, is_parallel, normals_holding, parts_of, pitch_lines_of, ray, runs_toward,
  turned_with,
}
import ./paper { Point }
import ./printed { Printed, read_sheet }
import ./projection { Shape, Stroke }
import ./scene { Scene }
import ./scene_file
import ./streets { Street, try_to_draw }
import ./svg
import ./underlay { Underlay }

// Points all over the picture. The odd offsets keep them off a square-on view's edges.
fn probes(scene: Scene) -> List<Point> {
  frame = scene.paper.frame()
  List.filled_by(144, index => {
    frame.low + frame.size() * vec2(F64(index % 12) + 0.4137, F64(index / 12) + 0.5291) / 12.0
  })
}

// The first solid that a ray from the eye meets, by its place in the scene. Of those that it meets
// at once, that's the earliest.
fn first_hit(scene: Scene, way: Triple) -> (Int, Entry)? {
  var hits = List<(Int, Entry)>()
  for index, solid in scene.solids {
    if entry_into(solid, 0.0, scene.camera.at.vector(), way) is some(entry) {
      hits.push((index, entry))
    }
  }

  nearest = try hits.map(((_, entry)) => entry.steps).min()
  hits.first_where(((_, entry)) => entry.steps < nearest + 1e-9)
}

// Whether the way to a point stays `clearance` metres from each convex part of a solid. That
// leaves out a part if a side of it has both the eye and all of `piece` in front, or on it.
fn is_unblocked(scene: Scene, point: Triple, clearance: F64, piece: [Triple] = []) -> Bool {
  scene.solids.all(solid => {
    eye = in_solid(solid, scene.camera.at.vector())
    ends = piece.map(end => in_solid(solid, end))
    parts_of(solid).all(part => {
      entry = entry_into_part(part, clearance, eye, in_solid(solid, point) - eye) else return true
      entry.steps >= 1.0
        or not ends.is_empty() and part.any(side => {
          side.height(eye) > 1e-5 and ends.all(end => side.height(end) > -1e-8)
        })
    })
  })
}

// Returns the ends on the paper of the piece that reaches `half` each way from a point, if all of
// it is in plain sight and it's long enough to print.
fn seen_piece(scene: Scene, middle: Triple, half: Triple) -> [Point; 2]? {
  (from, to) = (try in_picture(scene, middle - half), try in_picture(scene, middle + half))
  is_seen = (to - from).length() > 0.101
    and is_unblocked(scene, middle, half.length() + 1e-3, [middle - half, middle + half])
  if is_seen { [from, to] } else { none }
}

fn is_along(from: Point, to: Point, point: Point, leeway: F64) -> Bool {
  share = ((point - from).dot(to - from) / (to - from).length_squared()).clamp(0.0, 1.0)
  (from.mix(to, share) - point).length() < leeway
}

fn runs_through(stroke: Stroke, points: [Point], leeway: F64 = 1e-5) -> Bool {
  points.all(point => is_along(stroke.from.at, stroke.to.at, point, leeway))
}

// A point is in a shape if the way to its left crosses the outline an odd number of times.
fn covers(shape: Shape, point: Point) -> Bool {
  var is_inside = false
  for index, corner in shape.corners {
    (a, b) = (corner.at, shape.corners[(index + 1) % shape.corners.size].at)
    if (a.y > point.y) != (b.y > point.y) and a.mix(b, (point.y - a.y) / (b.y - a.y)).x < point.x {
      is_inside = not is_inside
    }
  }

  is_inside
}

test "each part of the picture shows the face that its ray meets first, or none" (
  street: Street,
  seed: Int,
) {
  scene = each(street.scene(), streets.busy(seed), streets.hillside(seed))
  underlay = try_to_draw(scene) else return
  for probe in probes(scene) {
    painted = underlay.faces.filter(face => covers(face.shape, probe))
    some((index, entry)) = first_hit(scene, ray(scene, probe)) else {
      expect painted.is_empty()
      continue
    }

    if entry.steps < 0.001 { continue }  // It's too near the lens to be drawn.
    expect not painted.is_empty()
    normal = turned_with(scene.solids[index], entry.side.normal)
    expect painted.all(face => runs_toward(normal, face.facing))
  }
}

test "each edge and pitch line is drawn wherever it's in plain sight" (street: Street, seed: Int) {
  scene = each(streets.six_kinds(street, seed))
  underlay = try_to_draw(scene) else return
  for solid in scene.solids {
    for (from, to) in edges_of(solid) + pitch_lines_of(solid) {
      for share in [0.01, 0.2, 0.4, 0.6, 0.8, 0.99] {
        piece = seen_piece(scene, from.mix(to, share), (to - from) * 0.01) else continue
        expect underlay.edges.any(drawn => runs_through(drawn.stroke, piece))
      }
    }
  }
}

// The solid that's seen at a point on the paper, and which face of it.
fn face_seen(scene: Scene, at: Point) -> (Int, Side)? {
  (index, entry) = try first_hit(scene, ray(scene, at))
  (index, entry.side)
}

// Returns a place between two points on the paper where one face gives way to another, or to none.
fn border_between(scene: Scene, from: Point, to: Point) -> Point? {
  first = face_seen(scene, from)
  if face_seen(scene, to) == first { return none }
  var near = from, far = to
  while (far - near).length() > 1e-5 {
    middle = near.mix(far, 0.5)
    if face_seen(scene, middle) == first { near = middle } else { far = middle }
  }

  near
}

// This knows nothing of edges or creases. It only follows what's seen across the picture.
test "wherever one face gives way to another, a line parts them" (street: Street, seed: Int) {
  scene = each(streets.six_kinds(street, seed))
  underlay = try_to_draw(scene) else return
  for probe in probes(scene) {
    for way in [vec2(0.5, 0.0), vec2(0.0, 0.4)] {
      step = scene.paper.frame().size() * way / 12.0
      aside = way.perpendicular().normalize_or_zero() * 0.1
      borders =
        [-aside, aside].filter_map(by => border_between(scene, probe + by, probe + by + step))
      [from, to] = borders else continue

      // It has to run straight for long enough to print, and not be too near the lens.
      middle = border_between(scene, probe, probe + step) else continue
      if (middle - from.mix(to, 0.5)).length() > 1e-4 { continue }
      if first_hit(scene, ray(scene, middle)) is some((_, entry)) and entry.steps < 0.01 {
        continue
      }

      expect underlay.edges.any(drawn => runs_through(drawn.stroke, [middle], 0.001))
    }
  }
}

// Lines that run `along` the floor or a solid's face, and are counted `across` it from `origin`. A
// step across it goes a metre along `counted`, which on a slope is level.
data Ruling {
  origin: Triple,
  normal: Triple,
  along: Triple,
  across: Triple,
  counted: Triple,
  solid: Int?,
}

// Returns the point where a ray ends, and the two sets of lines on the surface there.
fn rulings_at(scene: Scene, way: Triple) -> (Triple, [Ruling; 2])? {
  eye = scene.camera.at.vector()
  if first_hit(scene, way) is some((index, entry)) {
    solid = scene.solids[index]
    normal = turned_with(solid, entry.side.normal)
    [one, other] = entry.side.counted_axes().map(axis => {
      counted = turned_with(solid, axis)
      along = normal.cross(counted).normalize_or_zero()
      aside = along.cross(normal)
      across = aside / aside.dot(counted)
      Ruling { origin: solid.at.vector(), normal, along, across, counted, solid: index }
    }) else panic("a face has two")

    return (eye + way * entry.steps, [one, other])
  }

  if way.z > -1e-3 { return none }
  (east, north) = (vec3(1.0, 0.0, 0.0), vec3(0.0, 1.0, 0.0))
  one = Ruling {
    origin: Triple.zero(),
    normal: east.cross(north),
    along: east,
    across: north,
    counted: north,
    solid: none,
  }

  (eye - way * (eye.z / way.z), [one, Ruling { ..one, along: north, across: east, counted: east }])
}

// A face's lines stop at its edges and at an earlier solid's face, and there's none along an edge.
fn Ruling.reaches(self, scene: Scene, point: Triple) -> Bool {
  index = @solid else return true
  if is_on_earlier_face(scene, index, @normal, point) { return false }
  normals_holding(scene.solids[index], [point]) == [@normal]
}

// How many faces of other solids pass through a piece of a line. Each may have its own line there.
fn Ruling.crossing_faces(self, scene: Scene, ends: [Triple]) -> Int {
  if @solid is none { return 0 }
  scene.solids.count(solid => {
    normals_holding(solid, ends, 1e-8).any(normal => not is_parallel(normal, @normal))
  })
}

// Returns the gap on the paper to the line's neighbours, once every finer line has gone. Line 12
// outlasts the odd ones and line 10, so its neighbours are then 4 steps away.
fn Ruling.gap(self, scene: Scene, point: Triple, index: Int) -> F64? {
  var stride = 1
  while index % (2 * stride) == 0 and stride < 1 << 20 { stride *= 2 }
  nudge = 1e-6 * (point - scene.camera.at.vector()).length()
  here = try in_picture(scene, point)
  onward = (try in_picture(scene, point + @along * nudge)) - here
  aside = (try in_picture(scene, point + @across * nudge)) - here
  onward.normalize_or_zero().cross(aside).abs() / nudge * scene.spacing * F64(stride)
}

test "each grid line is drawn where it's in plain sight and has room, and not where it's crowded" (
  street: Street,
  seed: Int,
) {
  scene = each(streets.six_kinds(street, seed))
  underlay = try_to_draw(scene) else return
  for number, probe in probes(scene) {
    (hit, rulings) = rulings_at(scene, ray(scene, probe)) else continue
    for ruling in rulings {
      // The probes take the nearest line of all, or the nearest of every second, fourth or eighth.
      (offset, stride) = ((hit - ruling.origin).dot(ruling.counted), [1, 1, 2, 4, 8][number % 5])
      strides = (offset / scene.spacing / F64(stride)).round().to_int() else panic("it's in sight")
      index = strides * stride
      middle = hit + ruling.across * (F64(index) * scene.spacing - offset)
      half = ruling.along * (0.002 * (middle - scene.camera.at.vector()).length())
      ends = [middle - half, middle + half]
      if not ends.all(end => ruling.reaches(scene, end)) { continue }
      piece = seen_piece(scene, middle, half) else continue
      gaps = ends.filter_map(end => ruling.gap(scene, end, index))
      lines = if ruling.solid is none { underlay.floor } else { underlay.face_grids }
      times_drawn = lines.count(line => runs_through(line.stroke, piece))
      (least, most) = (
        if gaps.count(gap => gap > 1.601) == 2 { 1 } else { 0 },
        if gaps.any(gap => gap < 1.599) { 0 } else { 1 },
      )
      expect least <= times_drawn <= most + ruling.crossing_faces(scene, ends)
    }
  }
}

// Points in a person's crown, chest, shoulders, hands and feet, as shares of their height: to the
// side, and up.
const body = [
  (0.001, 0.99),
  (0.003, 0.7),
  (-0.105, 0.79),
  (0.105, 0.79),
  (-0.138, 0.45),
  (0.138, 0.45),
  (-0.062, 0.005),
  (0.062, 0.005),
]

test "each figure is drawn from head to foot, wherever it's in plain sight" (
  street: Street,
  seed: Int,
) {
  scene = each(street.scene(), streets.busy(seed), streets.crowd(seed), streets.hillside(seed))
  underlay = try_to_draw(scene) else return
  people = underlay.figures.flat_map(one => one.shapes)
  for figure in scene.figures {
    away = (figure.at.vector() - scene.camera.at.vector()).xy()
    if away.length() < 0.5 { continue }  // The camera may be inside it.
    side = away.perpendicular().normalize_or_zero()
    shapes = underlay.figures.filter(one => one.height == figure.height).flat_map(one => one.shapes)
    for (out, up) in body {
      point = figure.at.vector() + Triple.of(side * out, up) * figure.height
      at = in_picture(scene, point) else continue
      if not is_unblocked(scene, point, 1e-3) { continue }
      depth = (point - scene.camera.at.vector()).length() / ray(scene, at).length()
      expect shapes.any(shape => covers(shape, at))
        or people.any(shape => depth_at(shape, at) is some(nearer) and nearer < depth)
    }
  }
}

// Returns how far off a shape is at a point on the paper, or none if it doesn't cover that point.
fn depth_at(shape: Shape, point: Point) -> F64? {
  for last in 2..shape.corners.size {
    (a, b, c) = (shape.corners[0], shape.corners[last - 1], shape.corners[last])
    (to_a, to_b, to_c) = (a.at - point, b.at - point, c.at - point)
    (of_a, of_b, of_c) = (to_b.cross(to_c), to_c.cross(to_a), to_a.cross(to_b))
    if of_a * of_b > 0.0 and of_a * of_c > 0.0 {
      return (of_a + of_b + of_c) / (of_a / a.depth + of_b / b.depth + of_c / c.depth)
    }
  }

  none
}

test "wherever people overlap, the one that's painted last is the nearest" (seed: Int) {
  figures = (try_to_draw(streets.crowd(seed)) else panic("there are no solids")).figures
  for index, top in figures {
    under = figures[..index].flat_map(figure => figure.shapes)
    for spot in top.shapes.map(shape => shape.corners[0]) {
      expect under.filter_map(shape => depth_at(shape, spot.at)).all(depth => depth > spot.depth)
    }
  }
}

// Whether a pitch line is printed over the last figure at a place, or none if no figure is there.
fn is_over_figure(underlay: Underlay, sheet: Printed, at: Point) -> Bool? {
  top = try underlay.figures.find_last_where(
    figure => figure.shapes.any(shape => covers(shape, at))
  )
  sheet.overlays.any(over => over.after > top and is_along(over.line.from, over.line.to, at, 0.01))
}

// Says whether the west and the east pitch line are over the figure or under it, where they meet
// it.
fn pitch_lines_at(figure: Str) -> Text {
  scene = scene_file.parse(
    "paper a4\ncamera at -5 1.5 1.6 turn 90\nstairs at 0 0 size 2 3 1.5 steps 5\nfigure at {figure}"
  )
  underlay = try_to_draw(scene) else panic("the camera is outside")
  sheet = read_sheet(svg.render(scene, underlay))
  pitch_lines_of(scene.solids[0])
    .map(((from, to)) => {
      places = List
        .filled_by(200, index => from.mix(to, F64(index) / 200.0))
        .filter_map(point => in_picture(scene, point))
      found = places.filter_map(at => is_over_figure(underlay, sheet, at))
      Set.of(found.map(is_over => if is_over { "over" } else { "under" })).keys().join(" and ")
    })
    .join(", ")
}

test pitch_lines_at {
  "3 2"     => "over, over"
  "1 1 top" => "over, under"
}

test "a pitch line in plain sight is over a figure just where it's the nearer" (seed: Int) {
  scene = streets.stairway(seed)
  underlay = try_to_draw(scene) else return
  sheet = read_sheet(svg.render(scene, underlay))
  people = underlay.figures.flat_map(figure => figure.shapes)
  strokes = underlay.edges.filter(edge => edge.kind is :pitch_line(_)).map(edge => edge.stroke)
  for Stroke { from, to } in strokes {
    length = (to.at - from.at).length()
    for step in 1..40 {
      // A stretch has to be long enough to print, and not be where two pitch lines cross.
      shares = [-0.1, -0.05, 0.0, 0.05, 0.1].map(mm => F64(step) / 40.0 + mm / length)
      middle = from.at.mix(to.at, shares[2])
      if length < 4.0 or strokes.count(other => runs_through(other, [middle], 0.05)) > 1 {
        continue
      }

      is_nearer = shares.map(share => {
        depth = 1.0 / ((1.0 - share) / from.depth + share / to.depth)
        depths = people.filter_map(shape => depth_at(shape, from.at.mix(to.at, share)))
        depths.min().map(nearest => depth < nearest)
      })

      if is_nearer.all(answer => answer == is_nearer[0]) {
        expect is_over_figure(underlay, sheet, middle) == is_nearer[0]
      }
    }
  }
}

test "what's painted over a figure repeats a pitch line, in its ink and in step with its dashes" (
  seed: Int,
) {
  scene = streets.stairway(seed)
  sheet = read_sheet(svg.render(scene, try_to_draw(scene) else return))
  expect sheet.edges
    == read_sheet(svg.render(scene, try_to_draw(Scene { ..scene, figures: [] }) else return)).edges
  for over in sheet.overlays {
    expect sheet.edges.any(edge => {
      edge.is_dashed
        and edge == printed.Line { ..over.line, from: edge.from, to: edge.to }
        and [over.line.from, over.line.to].all(end => is_along(edge.from, edge.to, end, 0.015))
        and (over.line.from - edge.from).length().is_near(over.lead, 0.02)
    })
  }
}
