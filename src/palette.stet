// The sheet's inks, tints and pens.
import ./direction { Direction }
import ./face { EdgeKind }
import ./grid { Weight }
import ./vanishing { VanishingPoint }

pub const plain_ink = "#3c4654"
pub const horizon_ink = "#e08a1e"

// Figures take these in turn, so that those who overlap can be told apart.
const figure_inks: List<Text> = ["#929ca9", "#aab2bc", "#7c8795"]

pub fn figure_ink(index: Size) -> Text { figure_inks[index % figure_inks.size] }

// Edges have the color of their vanishing point. The level's own points come first: east-west,
// north-south and upright.
const level_inks: List<Text> = ["#c4553f", "#3c8c5a", "#3e68ad"]

// The points of turned solids and of slopes take these in turn.
const turned_inks: List<Text> = [
  "#8e5bb5", "#1f9a9a", "#a0742c", "#c75a9e", "#7f8f24", "#5a5f6b",
  "#0032f0", "#e6005a", "#780096", "#6e3c28", "#3c460a", "#820a3c",
]

// A crease that runs to no vanishing point is black.
const valley_ink = "#000000"

// A sheet with more vanishing points than this repeats their colors.
pub const ink_count = level_inks.size + turned_inks.size

// `index` is the point's place among the sheet's vanishing points.
fn point_ink(index: Size) -> Text {
  if index < level_inks.size { return level_inks[index] }
  turned_inks[(index - level_inks.size) % turned_inks.size]
}

// No two of the first fifteen points share a color.
claim every one in 0..15 {
  every other in 0..one { point_ink(one) != point_ink(other) }
}

// The ink of each of a sheet's vanishing points, by its direction and in the points' order.
pub type PointInks = Map<Direction, Text>

pub fn point_inks(points: [VanishingPoint]) -> PointInks {
  var inks = PointInks()
  for index, point in points { inks[point.direction] = point_ink(index) }
  inks
}

// `dashes` gives the lengths of a dash and a gap. These and the width are in millimetres.
pub data Pen { color: Text, width: F64, dashes: Text? = none }

const edge_width = 0.32

// `underlay.draw` claims that any edge but a valley has a vanishing point, and so an ink.
pub fn edge_pen(kind: EdgeKind, inks: PointInks) -> Pen {
  match kind {
    :plain(way) => Pen { color: inks[way], width: edge_width }
    :pitch_line(way) => Pen { color: inks[way], width: edge_width, dashes: "2 1.2" }
    :valley => Pen { color: valley_ink, width: edge_width }
  }
}

pub table grid_pen(weight: Weight) -> Pen {
  :fine   => Pen { color: "#a9c7de", width: 0.13 }
  :medium => Pen { color: "#8bb1d0", width: 0.18 }
  :heavy  => Pen { color: "#749fc2", width: 0.24 }
}

// Two walls that meet at a corner always get different tints.
pub table tint(facing: Direction) -> Text {
  :upright                 => "#f7f9fb"
  :level(45_000..=134_999) => "#e2e9f0"
  :level(_)                => "#eff3f7"
  :uphill(_, _)            => "#f3ece2"
}
