// Works out where parallel edges converge.
import ./direction { Direction }
import ./paper { Point, Rect }
import ./view { View }

// Printers leave this many millimetres blank at the paper's edge, so a point there counts as off
// it.
const unprintable = 4.0

// Edges that stay parallel are taken to meet this many millimetres away, which no ruler could tell.
const infinitely_far = 1e9

// A place off the sheet, `distance` millimetres from the frame's centre. `toward` has a length
// of 1.
pub data Beyond { toward: Point, distance: F64 }

pub fn Beyond.is_infinite(self) -> Bool { @distance >= infinitely_far }

pub type Location = on_sheet(Point) | off_sheet(Beyond)
pub data VanishingPoint { direction: Direction, location: Location }

pub spec fn is_printable(at: Point, sheet: Rect) -> Bool {
  sheet.low.x + 4.0 <= at.x <= sheet.high.x - 4.0
    and sheet.low.y + 4.0 <= at.y <= sheet.high.y - 4.0
}

pub fn locate(direction: Direction, view: View, sheet: Rect) -> VanishingPoint {
  claim result.direction == direction

  // It's marked just if it's clear of the strip that printers leave blank.
  claim match result.location {
    :on_sheet(at) => is_printable(at, sheet)
    :off_sheet(beyond) =>
      not is_printable(view.frame.center() + beyond.toward * beyond.distance, sheet)
  }

  // An edge runs both ways, and vanishes in the one that's in front of the camera.
  either_way = view.direction(direction.vector())
  ahead = if either_way.z < 0.0 { -either_way } else { either_way }
  toward = ahead.xy().normalize_or_zero()
  distance = min(view.focal_length * ahead.xy().length() / ahead.z.abs(), infinitely_far)
  at = view.frame.center() + toward * distance
  is_printed = sheet.shrunk(unprintable).has(at)
  VanishingPoint {
    direction,
    location: if is_printed { :on_sheet(at) } else { :off_sheet(Beyond { toward, distance }) },
  }
}
