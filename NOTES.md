# Notes

## Rules that must always hold
A solid is a block, a ramp, a roof or stairs, and these rules hold for all four.

1. Nothing behind the camera is ever drawn.
2. A vanishing point that falls off the sheet is replaced by at least two pairs of ticks, and a limit
   that's too low for that is refused. Each tick's number appears exactly twice.
3. A ruler laid between two ticks with the same number points at their vanishing point.
4. A sheet never has more pairs of ticks than I allow. A limit never moves a tick, or changes
   anything but the ticks, and a point that had a ruler through the middle still has one.
5. Parallel edges share one vanishing point, however their turns are written, and every line that
   runs straight up a slope aims at that slope's point.
6. Two vanishing points never share a colour unless I'm told.
7. Grid lines, however much they're thinned, fall on whole multiples of the original spacing.
8. No part of any face carries two solids' grids.
9. Solids and figures are drawn at their true size for the camera, and the horizon at eye level.
10. Every crease in plain sight is drawn, and none that's hidden.
11. A figure put on top never stands in the air or inside a solid.
12. A mistake in my scene is reported, and never costs me the scene file or my last good sheet.
    `--out` never replaces anything but a sheet or an empty file.

## Other rules that a user would notice
- A camera inside a solid, or on its surface, is refused, so a block can't be a room. One that's over
  a slope or a tread is outside.
- Edges that stay parallel on paper get ticks, as if their point were infinitely far off the sheet.
- The horizon and the crosses are drawn over everything, and a cross may fall on the caption. A
  horizon that's out of view is only named in the caption.
- A turned or uphill direction gets a point only if an edge, a pitch line or a grid line that runs
  that way is seen.
- Directions share a point if their bearings and their pitches round to the same 0.001°, so a slope
  that rounds to level or upright shares that direction's. An angle that's halfway, or within a
  billionth of a degree of that, rounds up. A solid's turn is rounded down to twelve decimal places as
  it's read.
- A crease has the colour of any direction of either face that it follows to 0.001°.
- A point gets at most twelve pairs of ticks. Only its first two may stand inside the picture, and
  only when the margin is full.
- Under `ticks`, evenness goes by how far each ruler passes from the centre, as a share of the way to
  the farthest corner. The picture's rims count as the ends of the row, so two rulers part it in three.
- The message that refuses a limit as too low gives the least that would do.
- A scene whose ticks can't all fit is refused even with `ticks`, which only thins a finished sheet.
- The key passes over a point that doesn't fit, and still names a later, shorter one that does.
- A face's grid counts from its solid's corner, even on a roof's far slope.
- A grid line ends where it would come within 1.6 mm of its neighbour on the paper.
- Faces count as flush wherever they're less than 0.01 mm apart. Beyond that, the one in front hides
  the other.
- Strokes under 0.1 mm, and anything less than 1 mm in front of the camera, aren't drawn. Nor are
  slivers of a tint or a figure that are under 0.00001 mm wide in the level.
- `top` goes by the figure's own spot, so a foot may overhang a rim or sink into a slope. A spot within
  0.0001 mm of a rim is on it. A top that's over 1,000 km up is a mistake, as such a Z is.
- Figures face the camera, and the nearer covers the farther. Of two who stand so close that they
  touch, the one that's nearer on the level's plan is painted on top.
- A figure that only other figures cover needs no note, and usually gets none.
- A pitch line that passes through a figure is covered where it's inside. The parts that show over
  figures are repeated in the figures' layer, so they stay if only the edges' layer is hidden.
- `--out /dev/stdout` counts as a link to any ordinary file that the output goes to. A file that can't
  be read isn't replaced, and the exit code is 3.
