# underlay

Draws a measured perspective grid for a chosen camera, as an SVG sheet to print and sketch over. It
shows ruled floors, walls and slopes, the horizon, figures at their true size, and the vanishing
points.

    stet build                                        # writes tmp/main
    tmp/main examples/street.scene --out street.svg
    echo 'camera at 0 0 1.6 turn 30' | tmp/main - > plain.svg

`--out` replaces an ordinary file only if it's empty or begins with `<svg`, as a sheet does. Any other
may be a scene, so it's left untouched, even through a link, and the exit code is 2. New files, pipes
and devices are written as usual.

## A scene

    title Market corner
    paper a4 landscape
    camera at 0 -6 1.7 turn 25 tilt 5 lens 24
    grid 0.5
    block at 5 6 size 8 10 7  # the bakery
    roof at 5 6 7 size 8 10 3
    stairs at 2 4 size 2 3 1.5 steps 10
    figure at 3 3 height 1.65
    figure at 3 5.5 top

Lengths are in metres, with X east, Y north and Z up from the ground. Angles are in degrees. Only
the camera is required, and there can be any number of solids and figures. A comment begins with a
`#` at the start of a line, or with one that stands by itself. There are two whole scenes in
examples/.

| Line | Meaning |
|-|-|
| `camera at X Y Z [turn A] [tilt A] [roll A] [lens MM]` | It looks north, turns and rolls clockwise, and tilts up. The lens is for film that's 36 mm along the picture's longer side, and is 35 unless you say. |
| `block at X Y [Z] size WIDTH DEPTH HEIGHT [turn A]` | A solid box that runs east, north and up from its corner, and then turns clockwise about that corner. |
| `ramp at X Y [Z] size WIDTH DEPTH HEIGHT [turn A]` | The part of that block under a slope that rises northward, before it's turned, from nothing to full height. |
| `roof at X Y [Z] size WIDTH DEPTH HEIGHT [turn A]` | The part under a ridge that runs east, midway across its depth. Its gables are upright. |
| `stairs at X Y [Z] size WIDTH DEPTH HEIGHT steps N [turn A]` | The part under N equal steps that climb northward, starting with a riser. N is from 2 to 200, and a step is at least 1 mm high and deep. |
| `figure at X Y [Z] [height H]` | A person, 1.8 tall unless you say. One that's out of sight gets a note. |
| `figure at X Y top [height H]` | A person on the highest surface at that spot, or on the ground. On a rim or between steps, that's the higher one. |
| `grid SPACING` | The finest grid, 1 unless you say. |
| `ticks N` | The most pairs of ticks that the sheet may have, from 2 to 999. |
| `paper SIZE [landscape\|portrait]` | a4, a3, a2, letter or tabloid. It's a3 landscape unless you say. |
| `title WORDS` | Printed under the picture, in smaller type if it's long. |

Positions and sizes go up to 1,000 km, sizes down to 1 mm, and lenses from 1 to 5000. A camera
is at least 1 cm above the ground. The exit code is 1 for a mistake in the scene, 2 for a wrong
option or a scene that can't be read, and 3 if the sheet can't be written.

## Reading the sheet
- **Grids** drop every other line as they recede, to 2, 4, 8 … times the spacing. Every fourth and
  sixteenth line is heavier.
- Slopes and treads are ruled as seen from above, so their level lines meet the upright lines on the
  solid's sides. Slopes have a warm tint.
- Stairs have a dashed pitch line along each side, from the first step's nose to the last. It
  shows over a figure where it's nearer the camera, and is whole if the figures' layer is hidden.
- Where solids have flush faces, the part that they share has the grid of the one that comes first
  in the scene. Each solid keeps its edges.
- Where a face of one solid cuts through a face of another, the crease is drawn as an edge. One that
  slants and runs straight up neither face, like a valley between roofs, is black and has no point.
- **The horizon** is the dashed orange line.
- **Edges have the colour of their vanishing point.** A point on the sheet is a cross. For one that's
  off it, lay a ruler between two ticks with the same number, and it aims at that point.
- Each different turn of a solid adds two points, and each uphill direction adds one, which the key
  names as in "Up 14.036° toward 0°". A sheet has room for twenty turns, and usually many more, but
  slopes take some of that room. If the ticks can't all fit, the scene is refused.
- Solids whose turns differ by a multiple of 90° share their level points, and equal slopes that climb
  the same way share their uphill point.
- `ticks N` leaves pairs out until N remain, and renumbers the rest where they stand. Turned solids
  and slopes lose theirs before the level does, and the point that has most loses first, or of
  equals the latest in the key's order. Each point keeps at least two pairs, and a limit that's too
  low for that is refused.
- The rulers that a thinned point keeps divide the picture about evenly. If it had any through the
  middle, which is the centred rectangle of half the picture's width and height, it keeps one. So it
  does on each side of the centre.
- Up to fifteen points, which is six turns of blocks, each have their own colour. With more, the
  sheet is still made, and a note on standard error says that colours repeat. The key names as
  many points as fit on its line without smaller type, and at least the first five. The fit is judged
  by Helvetica's and Arial's widths.
- Each layer is a named group in the SVG, so a drawing program can hide it.

## What's proved, and what's tested
The proofs about the picture stop before it's written as SVG. They don't say what hides what, or that
anything is drawn at all. They also take it as given how far each point is ahead of the camera and
to its side. Working that out from the scene's positions and angles is only tested.

Proved, for every input:
- **Nothing behind the camera is drawn.** Each end of a line and corner of a shape is in front of the
  camera, and a line or shape that's wholly behind it is dropped.
- **Points land in perspective.** With any lens and paper, a point within a million km lands where
  the ray from the eye to it meets the picture. A line that comes from behind the camera is cut
  short without being bent. Which points make up a solid or a figure is only tested.
- **Every vanishing point is marked.** The level's three directions have one each, and so has the
  direction of each grid line and each edge that's drawn, apart from black creases. One that's at
  least 4 mm inside the paper gets a cross and no ticks. Any other gets at least two pairs, or else
  the scene is refused. Each number is on exactly two ticks, both for the same point. That a ruler
  between them aims at that point is only tested. So is where the points lie, which point a line
  belongs to, which creases are black, and that ordinary scenes aren't refused.
- **A limit on ticks is kept, and moves none.** A sheet never has more pairs than its limit. Given the
  same vanishing points and paper, each tick that stays is just where it would be with no limit. The
  count of how many pairs each point should keep follows the order under "Reading the sheet", and
  drops no more than it has to. That the sheet's ticks match that count is only tested. So is
  reading the limit, that each tick keeps its twin, and that nothing else changes.
- **Thinning leaves a ruler in the middle and on each side,** for each point that had one there. That
  takes it as given how far each ruler passes from the centre. Working that out, that the rulers which
  are chosen are the ones printed, and that they're evenly spread, is only tested.
- **Colours don't repeat without a note.** The first fifteen points have fifteen different inks, and
  a note is printed before any sheet with more is written. That edges, crosses and ticks are printed
  in their point's ink, and that the inks are easy to tell apart, is only tested.
- **Grids keep their measure.** Each grid line is a whole number of steps from the level's origin, or
  from where its face's grid starts. Every fourth and sixteenth is heavier, and no other. On the
  floor and on blocks, a step is the scene's spacing. On ramps, roofs and stairs, that's only tested.
  So is which lines are kept, where they end, and where a face's grid starts.
- **A figure on top is given the highest footing.** Its Z is that of the ground or of one solid's top
  at its spot, and no solid's top there is higher. Working out each solid's top, and that a line
  with `top` is placed this way among all of the scene's solids, is only tested.
- **With `--out`, a mistake costs no file.** The program changes no file except by saving the sheet.
  That's only done once the whole sheet is ready, and never over the scene file that the command
  line names. Any other ordinary file is kept unless it's empty or begins with `<svg`, provided that
  no other program changes it meanwhile. The shell's `>` has none of this protection, since it
  empties the file before the program starts.

Tested, on examples and on generated streets with every kind of solid, against a second model of the
camera that casts rays:
- Each grid line, edge, face and figure that's drawn is traced back to its place in the level, and
  isn't behind a solid. At sample points, all that's in plain sight is drawn, and crowded grid lines
  aren't. Where people overlap, the nearest is on top, and a pitch line is over a figure just where
  it's the nearer.
- Where faces are flush, only the first solid's grid is drawn. Wherever one face gives way to
  another in the picture, an edge or a crease parts them.
- Each line that runs straight up a slope aims at that slope's point. A figure on top is on a face
  or the ground, with nothing above it.
- The SVG is read back. Every line, shape and tick is printed whole and in its place, rulers aim at
  their points, crosses are on theirs, and the horizon is at eye level from side to side. Colours
  match, lines are heavier where the caption says, and layers are in order.
- Parallel solids and equal slopes have the same directions, even right where an angle's rounding
  changes.
- Numbers don't overlap, titles and the key fit, and mistakes in a scene are reported. A point is left
  out of the key only if naming it would fill over 95% of the line.
- A wall behind a long fence, or beside 200 steps, makes a sheet of under 1 MB.
- A save is all or nothing under simulated failures, and a scene that's piped or redirected in is
  never replaced by `--out`.

Checked at run time: each number in a scene is in its range. Nothing proves that the program can't
panic, but scenes with extreme numbers and damaged scenes are tested.
