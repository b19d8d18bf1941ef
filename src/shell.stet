// What a solid turns to the camera, and what that hides. Each form only has to list its sides and
// its edges, and this decides which of them are shown.
import ./convex { HalfSpace, Line, Region, overlap }
import ./direction { Direction }
import ./face { Edge, Face, Strip, skin }
import ./grid { Axis, Surface }
import ./view { Vector }

// A face's plane has to pass this many metres from the eye, or the face is seen edge on.
const edge_on = 1e-6

// Whether a face is turned to the camera. Its solid is `behind` it.
pub fn is_shown(behind: HalfSpace) -> Bool { behind.offset < -edge_on }

// The faces that are shown, and each of their edges once. The outline is those edges that only one
// of the faces has. `center` is the mean of the solid's corners.
pub data Shell {
  center: Vector,
  faces: List<Face> = [],
  edges: List<Edge> = [],
  outline: List<Line> = [],
}

pub fn Shell.add_side(
  edit self,
  surface: Surface,
  facing: Direction,
  behind: HalfSpace,
  strips: [Strip] = [],
) {
  if is_shown(behind) {
    @faces.push(Face { ..Face(surface, facing, behind), strips })
  }
}

// The edge runs along `axis`, between the two sides that the solid is behind.
pub fn Shell.add_edge(edit self, one: HalfSpace, other: HalfSpace, through: Vector, axis: Axis) {
  if not is_shown(one) and not is_shown(other) { return }
  line = Line { through, along: axis.direction, span: axis.extent }
  @edges.push(Edge { line, kind: :plain(axis.way) })
  if is_shown(one) != is_shown(other) { @outline.push(line) }
}

// A convex solid hides all that's within its outline, and behind the faces that it shows.
pub type Shadow { within: List<HalfSpace>, behind: List<HalfSpace> }

// The solid has to be convex. Returns none if it shows no face.
pub fn Shell.shadow(self) -> Shadow? {
  if @faces.is_empty() { return none }
  within = @outline.map(line => {
    normal = line.through.cross(line.along).normalize()
      else panic("the eye isn't in line with an edge of a face that it sees")
    HalfSpace { normal: normal * normal.dot(@center).sign(), offset: overlap }
  })

  Shadow { within, behind: @faces.map(face => face.behind) }
}

// A cuboid's shadow has up to six sides of outline and three faces. Every region is given that much
// room, because a large level's are searched twice as fast if they're evenly spaced in memory.
const most_sides = 9

// Unless `hides_surface` is true, this leaves out the faces themselves.
pub fn Shadow.region(self, hides_surface: Bool) -> Region {
  margin = if hides_surface { overlap } else { -skin }
  var sides = List<HalfSpace>()
  sides.reserve(most_sides)
  sides.extend(@within)
  for side in @behind {
    sides.push(HalfSpace { ..side, offset: side.offset + margin })
  }

  Region { sides }
}
