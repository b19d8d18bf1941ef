// A solid in camera space: the faces and edges that it turns to the camera, and what it hides.
// This is where the forms differ, and all that draws them treats them alike.
import vectors { vec2 }
import ./convex { Region }
import ./cuboid { Cuboid }
import ./face { Edge, Face }
import ./paper { Point }
import ./prism
import ./scene { Solid, Steps }
import ./shell { Shadow, Shell }
import ./view { View }

// The edges include any pitch lines. There's a shadow for each of the solid's convex parts, or none
// for a part that shows no face.
pub type PlacedSolid {
  pub readonly cuboid: Cuboid,
  pub readonly faces: List<Face>,
  pub readonly edges: List<Edge>,
  parts: List<Shadow?>,
}

pub fn PlacedSolid.new(solid: Solid, camera: View) -> PlacedSolid {
  // A block's grid steps are never stretched, as a slope's are.
  claim if solid.form == :block {
    every face in result.faces {
      face.surface.first.stretch == 1.0 and face.surface.second.stretch == 1.0
    }
  }

  cuboid = Cuboid(solid, camera)
  (front, back) = (vec2(0.0, 0.0), vec2(solid.depth, 0.0))
  (top, ridge) = (vec2(solid.depth, solid.height), vec2(solid.depth / 2.0, solid.height))
  match solid.form {
    :block => in_one_part(cuboid, cuboid.shell())
    :ramp => in_one_part(cuboid, prism.shell(cuboid, [front, top, back]))
    :roof => in_one_part(cuboid, prism.shell(cuboid, [front, ridge, back]))
    :stairs(count) => stairs(cuboid, top, count)
  }
}

fn in_one_part(cuboid: Cuboid, take shell: Shell) -> PlacedSolid {
  shadow = shell.shadow()
  PlacedSolid { cuboid, faces: shell.faces, edges: shell.edges, parts: [shadow] }
}

// Stairs aren't convex, so each step is a part, which reaches from its nose to the back and the
// bottom. The parts overlap, and leave no seam for anything to show through.
fn stairs(cuboid: Cuboid, top: Point, count: Steps) -> PlacedSolid {
  back = vec2(top.x, 0.0)
  var skyline = List<Point>(), parts = List<Shadow?>()
  for step in 0..count {
    foot = top * (F64(step) / F64(count))
    nose = vec2(foot.x, top.y * (F64(step + 1) / F64(count)))
    skyline.extend([foot, nose])
    parts.push(prism.shell(cuboid, [vec2(nose.x, 0.0), nose, vec2(top.x, nose.y), back]).shadow())
  }

  pitch_lines = prism.pitch_lines(cuboid, skyline[1], skyline[skyline.size - 1])
  whole = prism.shell(cuboid, skyline + [top, back])
  PlacedSolid { cuboid, faces: whole.faces, edges: whole.edges + pitch_lines, parts }
}

// A solid shows no face to a camera that it holds, except that stairs show their lower treads. A
// very thin slope that's seen edge on shows none either, so the cuboid has to hold the camera too.
pub fn PlacedSolid.holds_camera(self) -> Bool {
  (@faces.is_empty() or @parts.any(shadow => shadow is none)) and @cuboid.holds_camera()
}

// Returns all that the solid hides. Unless `hides_surface` is true, that leaves out its own faces.
pub fn PlacedSolid.shadows(self, hides_surface: Bool = false) -> List<Region> {
  @parts.filter_map(shadow => shadow?.region(hides_surface))
}
