// Works out everything that goes on the sheet.
import ./contact { Layout }
import ./crowd
import ./direction { Direction }
import ./grid
import ./grid_stroke { GridStroke }
import ./overlay { PitchLine }
import ./paper { Point }
import ./placed_solid { PlacedSolid }
import ./scene { Figure, Form, Mistake, Scene }
import ./sight { Sight }
import ./silhouette { Silhouette }
import ./solid_drawing { EdgeStroke, Patch }
import ./ticks { Crowded, LimitTooLow, Ticks }
import ./vanishing { VanishingPoint }
import ./view { View }

pub data Underlay {
  horizon: (Point, Point)?,
  floor: List<GridStroke>,
  faces: List<Patch> = [],
  face_grids: List<GridStroke> = [],
  edges: List<EdgeStroke> = [],
  figures: List<Silhouette> = [],  // in the order to paint them
  unseen_figures: List<Figure> = [],
  vanishing_points: List<VanishingPoint> = [],
  ticks: Ticks = Ticks.empty(),
}

spec fn Underlay.has_point_for(self, way: Direction) -> Bool {
  any point in @vanishing_points { point.direction == way }
}

pub fn draw(scene: Scene) -> Underlay {
  // The level's three directions have a vanishing point, and so has every edge and every line of
  // a face's grid that's drawn, except for a valley.
  claim if succeeds {
    result.has_point_for(direction.east_west)
      and result.has_point_for(direction.north_south)
      and result.has_point_for(:upright)
      and every edge in result.edges {
        if edge.kind is :plain(way) | :pitch_line(way) { result.has_point_for(way) }
      }
      and every line in result.face_grids { result.has_point_for(line.direction) }
  }

  // No direction has two, which would print its ticks twice over.
  claim if succeeds {
    every i, point in result.vanishing_points {
      every j, other in result.vanishing_points {
        if other.direction == point.direction { i == j }
      }
    }
  }

  // A point is either marked on the scene's paper, or off it and given at least two pairs of ticks.
  claim if succeeds {
    every point in result.vanishing_points {
      match point.location {
        :on_sheet(at) => vanishing.is_printable(at, scene.paper.sheet())
        :off_sheet(beyond) => result.ticks.count_for(point.direction) >= 4
          and not vanishing.is_printable(
            scene.paper.frame().center() + beyond.toward * beyond.distance,
            scene.paper.sheet(),
          )
      }
    }
  }

  // Every tick stands for one of the points that are off the sheet.
  claim if succeeds {
    every tick in result.ticks.all { ticks.is_off_sheet(result.vanishing_points, tick.direction) }
  }

  // A sheet never has more pairs of ticks than the scene allows.
  claim if succeeds and scene.tick_limit is some(allowed) {
    result.ticks.all.size <= 2 * allowed.pairs
  }

  // However the grids are thinned, each line that's drawn is at a whole multiple of the spacing.
  spec camera = View(scene.camera, scene.paper.frame())
  claim if succeeds {
    every line in result.floor { line.is_ruled_on(grid.floor(camera), camera, scene.spacing) }
  }

  claim if succeeds {
    every line in result.face_grids {
      any solid in scene.solids {
        any face in PlacedSolid(solid, camera).faces {
          line.is_ruled_on(face.surface, camera, scene.spacing)
        }
      }
    }
  }

  view = View(scene.camera, scene.paper.frame())
  solids = scene.solids.map(solid => PlacedSolid(solid, view))
  if solids.find_where(solid => solid.holds_camera()) is some(index) {
    around = scene.solids[index]
    fail Mistake { line: around.line, message: "the camera is inside {named(around.form)}" }
  }

  distances = solids.map(solid => solid.cuboid.center().length())
  nearest_first = List.filled_by(solids.size, index => index).sorted_by(index => distances[index])
  sight = Sight(view, nearest_first.flat_map(index => solids[index].shadows()))
  var underlay = Underlay {
    horizon: view.horizon(),
    floor: grid_stroke.rule(sight, grid.floor(view), scene.spacing),
  }

  layout = Layout(solids)
  for index, solid in solids {
    drawing = solid_drawing.draw(sight, solid, layout, index, scene.spacing)
    underlay.faces.append(drawing.patches)
    underlay.face_grids.append(drawing.grids)
    underlay.edges.append(drawing.edges)
  }

  // A figure isn't drawn on a solid's face, so it's hidden even where it's flush with one.
  figure_sight =
    Sight(view, nearest_first.flat_map(index => solids[index].shadows(hides_surface: true)))
  underlay.add_figures(figure_sight, scene)

  drawn = underlay.edges.filter_map(edge => edge.kind.direction())
    + underlay.face_grids.map(line => line.direction)
  underlay.vanishing_points =
    with_level_directions(drawn).map(way => vanishing.locate(way, view, scene.paper.sheet()))

  // Without these steps, the first claim is only proved by a long search.
  prove every edge in underlay.edges {
    if edge.kind is :plain(way) | :pitch_line(way) { drawn.has(way) }
  }

  prove every way in drawn { underlay.has_point_for(way) }

  limit = scene.tick_limit
  underlay.ticks = ticks.place(underlay.vanishing_points, view.frame, limit?.pairs) catch e {
    fail match e {
      Crowded(_) => Mistake { line: none, message: no_room(underlay.vanishing_points) }
      LimitTooLow(low) => Mistake { line: limit?.line, message: too_few(low.least) }
    }
  }

  underlay
}

// The edges have to be drawn first, since their pitch lines may cross the figures.
fn Underlay.add_figures(edit self, sight: Sight, scene: Scene) {
  pitch_lines = @edges.filter_map(edge => {
    :pitch_line(way) = edge.kind else return none
    PitchLine { stroke: edge.stroke, direction: way }
  })

  eye = scene.camera.at
  figures = crowd.back_to_front(scene.figures, eye)
  for index, figure in figures {
    match take silhouette.draw(sight, figure, figures[..index], eye, pitch_lines) {
      some(drawn) => @figures.push(drawn)
      none => @unseen_figures.push(figure)
    }
  }
}

fn no_room(points: [VanishingPoint]) -> Text {
  has_slopes = points.any(point => point.direction is :uphill(_, _))
  alike = if has_slopes { "solids the same turn and pitch" } else { "blocks the same turn" }
  "there's no room for every vanishing point's ticks. Give more of the {alike}, or use larger paper"
}

fn too_few(least: Int) -> Text {
  "`ticks` has to be at least {least} here, since each point that's off the sheet needs two pairs"
}

table named(form: Form) -> Str {
  :block     => "this block"
  :ramp      => "this ramp"
  :roof      => "this roof"
  :stairs(_) => "these stairs"
}

// The level's own three directions come first, and then those of any turned solids and slopes that
// are seen.
fn with_level_directions(drawn: [Direction]) -> List<Direction> {
  claim result.has(direction.east_west)
    and result.has(direction.north_south)
    and result.has(:upright)
  claim every way in drawn { result.has(way) }
  claim every i, way in result {
    every j, other in result {
      if other == way { i == j }
    }
  }

  var found = Set.of([direction.east_west, direction.north_south, Direction.upright])
  for way in drawn { found.add(way) }
  found.keys()
}
