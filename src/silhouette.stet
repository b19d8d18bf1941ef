// Draws what the camera sees of one figure.
import ./crowd
import ./mannequin
import ./overlay { Overlay, PitchLine }
import ./projection { Shape }
import ./scene { Figure, Length, Place }
import ./sight { Sight }

pub data Silhouette { shapes: List<Shape>, height: Length, overlays: List<Overlay> }

// A figure is painted over the `earlier` ones, so it leaves out whatever they hide of it. Returns
// none if it's out of sight.
pub fn draw(
  whole_sight: Sight,
  figure: Figure,
  earlier: [Figure],
  eye: Place,
  pitch_lines: [PitchLine],
) -> Silhouette? {
  view = whole_sight.view
  facets = mannequin.facets(figure, eye, view)
  in_front = earlier
    .filter(other => crowd.may_hide(other, figure, eye))
    .flat_map(other => mannequin.facets(other, eye, view))
  corners = facets.flat_map(facet => facet.corners)

  // Adding shadows copies those that a sight has, so the level's are narrowed down first. Then so
  // are the other figures', which have one for every triangle.
  among_solids = whole_sight.narrowed_to(corners)
  sight =
    among_solids.with_shadows(in_front.flat_map(facet => facet.shadows())).narrowed_to(corners)
  shapes = facets.flat_map(facet => sight.shapes(facet))
  if shapes.is_empty() { return none }
  overlays = overlay.over_figure(view, pitch_lines, shapes, facets, in_front)
  Silhouette { shapes, height: figure.height, overlays }
}
