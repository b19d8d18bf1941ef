// Works out everything that goes on the sheet.
import ./paper { Point }
import ./scene { Scene }
import ./view { View }

pub data Underlay { horizon: (Point, Point)? }

pub fn draw(scene: Scene) -> Underlay {
  view = View(scene.camera, scene.paper.frame())
  Underlay { horizon: view.horizon() }
}
