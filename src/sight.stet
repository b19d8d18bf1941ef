// Decides which parts of things the camera sees, and draws those.
import vectors { vec3 }
import ./convex { HalfSpace, Line, Region }
import ./projection { Stroke }
import ./view { View }

// Shorter strokes would print as specks. This is in millimetres of paper.
const shortest_stroke = 0.1

pub type Sight { pub readonly view: View, field: Region }

pub fn Sight.new(view: View) -> Sight {
  spread = view.frame.size() / (2.0 * view.focal_length)
  normals = [
    vec3(1.0, 0.0, spread.x),
    vec3(-1.0, 0.0, spread.x),
    vec3(0.0, 1.0, spread.y),
    vec3(0.0, -1.0, spread.y),
  ]
  Sight { view, field: Region { sides: normals.map(normal => HalfSpace { normal }) } }
}

pub fn Sight.strokes(self, line: Line) -> List<Stroke> {
  part = line.inside(@field) else return []
  drawn = projection.stroke(@view, part.at(part.span.from), part.at(part.span.to)) else return []
  if (drawn.to.at - drawn.from.at).length() >= shortest_stroke { [drawn] } else { [] }
}
