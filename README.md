# underlay

This program makes guide sheets for a concept artist to sketch over, so that a drawing of a street
matches the real dimensions of the game's level. You describe a camera, some rough buildings and the
spots where people stand. It draws them in perspective as an SVG sheet to print, with measured grids
on the ground and the buildings, the horizon, and figures at their true size.

## Making a sheet
Build the program once, and then give it a scene. From the top of this project, run:

    stet build
    tmp/main examples/street.scene --out street.svg

Open street.svg in a browser or a drawing program, and print it at full size. There's a second
scene, with slopes and stairs, in examples/hill.scene. A `-` in place of the scene's name reads it
from standard input:

    echo 'camera at 0 0 1.6 turn 30' | tmp/main - --out plain.svg

Always save with `--out`. It replaces an ordinary file only if that's empty or begins with `<svg`, as
a sheet does. Any other may be a scene, so it's left untouched, even through a link. New files, pipes
and devices are written as usual. Without `--out` the sheet is printed to standard output, but the
shell's `>` empties a file before the program starts, so a mistake would cost you your last sheet.

The exit code is 1 for a mistake in the scene. It's 2 for a wrong option, a scene that can't be read
or a file that `--out` won't replace, and 3 if the sheet can't be written.

## The words that this page uses
- The **level** is the game's world. Its three directions are east–west, north–south and upright.
- A **solid** is a block, a ramp, a roof or a flight of stairs. A **figure** is a person.
- A **vanishing point**, or just a point, is the place where edges that are parallel in the level
  seem to meet on the paper. One that's on the sheet is marked with a **cross**.
- A **tick** is a short, numbered stroke at the edge of the picture. Ticks come in pairs, and stand
  in for a point that's off the sheet. The line between two with the same number is called a
  **ruler**, since a ruler that you lay there aims at the point.
- A **pitch line** is a dashed line that shows how steeply stairs climb. It runs over the steps'
  front edges, from the first to the last.
- A **crease** is the line along which a face of one solid cuts through a face of another.
- The **caption** is the text under the picture. Its **key** names the points, each in its colour.

## Writing a scene
A scene is a text file with one thing on each line. Save this one as market.scene:

    title Market corner
    paper a4 landscape
    camera at 0 -6 1.7 turn 25 tilt 5 lens 24
    grid 0.5
    block at 5 6 size 8 10 7  # the bakery
    roof at 5 6 7 size 8 10 3
    stairs at 2 4 size 2 3 1.5 steps 10
    figure at 3 3 height 1.65
    figure at 3 5.5 top

Then draw it:

    tmp/main market.scene --out market.svg

Lengths are in metres, with X east, Y north and Z up from the ground. Angles are in degrees. Only
the camera is required, and there can be any number of solids and figures. A comment begins with a
`#` at the start of a line, or with one that stands by itself. Whatever is in square brackets below
may be left out.

| Line | Meaning |
|-|-|
| `camera at X Y Z [turn A] [tilt A] [roll A] [lens MM]` | The camera looks north, turns and rolls clockwise, and tilts up. The lens is for film that's 36 mm along the picture's longer side, and is 35 unless you say. |
| `block at X Y [Z] size WIDTH DEPTH HEIGHT [turn A]` | A block is a box that runs east, north and up from its corner, and then turns clockwise about that corner. |
| `ramp at X Y [Z] size WIDTH DEPTH HEIGHT [turn A]` | A ramp is the part of that box under a slope that rises northward, before it's turned, from nothing to full height. |
| `roof at X Y [Z] size WIDTH DEPTH HEIGHT [turn A]` | A roof is the part under a ridge that runs east, midway across its depth. Its gables are upright. |
| `stairs at X Y [Z] size WIDTH DEPTH HEIGHT steps N [turn A]` | Stairs are the part under N equal steps that climb northward, starting with a riser. N is from 2 to 200, and a step is at least 1 mm high and deep. |
| `figure at X Y [Z] [height H]` | A person stands there, 1.8 tall unless you say. One that's out of sight gets a note on standard error. |
| `figure at X Y top [height H]` | A person stands on the highest surface at that spot, or on the ground. On a rim or between steps, that's the higher one. |
| `grid SPACING` | This is the spacing of the finest grid, which is 1 unless you say. |
| `ticks N` | The sheet may have at most N pairs of ticks. N is from 2 to 999. |
| `paper SIZE [landscape\|portrait]` | The size is a4, a3, a2, letter or tabloid. It's a3 landscape unless you say. |
| `title WORDS` | The title is printed under the picture, in smaller type if it's long. |

Positions and sizes go up to 1,000 km, sizes down to 1 mm, and lenses from 1 to 5000. A camera
is at least 1 cm above the ground.

## Reading the sheet
The horizon is the dashed orange line. Each layer of the sheet is a named group in the SVG, so a
drawing program can hide it.

### Grids
- A grid drops every other line as it recedes, to 2, 4, 8 … times the spacing. Every fourth and
  sixteenth line is heavier. The floor's lines are counted from the level's origin.
- Slopes and treads are ruled as seen from above, so their horizontal lines meet the upright lines on
  the solid's sides. Slopes have a warm tint.
- Where solids have flush faces, the part that they share has the grid of the one that comes first
  in the scene. Each solid keeps its edges.

### Edges
- Each edge has the colour of its vanishing point.
- A crease is drawn as an edge. One that slants and runs straight up neither face, like a valley
  between roofs, is black and has no point.
- Stairs have a pitch line along each side. It shows over a figure where it's nearer the camera, and
  is whole if the figures' layer is hidden.

### Vanishing points
- A point that's at least 4 mm inside the paper gets a cross, even in the margin. Any other gets
  ticks, since printers leave the paper's edge blank.
- The level's three directions always have points. Each different turn of a solid adds two, and each
  uphill direction adds one, which the key names as in "Up 14.036° toward 0°".
- Solids whose turns differ by a multiple of 90° share those two points, and equal slopes that climb
  the same way share their uphill point.
- A sheet has room for twenty turns, and usually many more, but slopes take some of that room. If the
  ticks can't all fit, the scene is refused.
- Up to fifteen points, which is six turns of blocks, each have their own colour. With more, the
  sheet is still made, and a note on standard error says that colours repeat.
- The key names as many points as fit on its line without smaller type, and at least the first five.
  The fit is judged by Helvetica's and Arial's widths.

### Fewer ticks
- `ticks N` leaves pairs out until N remain, and renumbers the rest where they stand. Each point
  keeps at least two pairs, and a limit that's too low for that is refused.
- The points of turned solids and slopes lose their pairs before the level's three do. The point that
  has most loses first, or of equals the latest in the key's order.
- The rulers that a point keeps divide the picture about evenly. If it had any through the middle,
  which is the centred rectangle of half the picture's width and height, it keeps one. So it does on
  each side of the centre.

## Known limits
- From nearly overhead, a person between a giant's feet is painted over the giant.
- A lone carriage return (CR) doesn't end a line, so a solid after a comment and a CR is left out
  without a word. Save scenes with LF or CR LF line ends.
- Time grows with about the square of the solids in view. From the air, 10,000 blocks took 0.8 s, and
  40,000 took 11.5 s.
- Thousands of figures make a sheet of tens of megabytes, and more behind many pitch lines.

## What's proved, and what's only tested
What's proved has been checked by Stet's prover for every input. What's tested has only been tried on
examples and on generated scenes. `stet prove` checks the proofs, and `stet test --scripts` runs the
tests.

### Proved
The proofs about the picture stop before it's written as SVG. They don't say what hides what, or that
anything is drawn at all. They also take it as given how far each place in the level is ahead of the
camera and to its side.

1. **Nothing behind the camera is drawn.** Each end of a line and corner of a shape is in front of the
   camera, and a line or shape that's wholly behind it is dropped.
2. **Places land in perspective.** With any lens and paper, a place within a million km lands where
   the ray from the eye to it meets the picture. A line that comes from behind the camera is cut
   short without being bent.
3. **Every vanishing point is marked.** The level's three directions have one each, and so has the
   direction of each grid line and each edge that's drawn, apart from black creases. One that's at
   least 4 mm inside the paper gets a cross and no ticks. Any other gets at least two pairs, or else
   the scene is refused. Each number is on exactly two ticks, both for the same point.
4. **A limit on ticks is kept, and moves none.** A sheet never has more pairs than its limit. Given
   the same vanishing points and paper, each tick that stays is just where it would be with no limit.
   The count of how many pairs each point should keep follows the order under "Fewer ticks", and
   drops no more than it has to.
5. **The rulers that are chosen to stay include one in the middle and one on each side,** for each
   point that had one there. This takes it as given how far each ruler passes from the centre.
6. **Colours don't repeat without a note.** The first fifteen points have fifteen different inks, and
   a note is printed before any sheet with more is written.
7. **Grids keep their measure.** Each grid line is a whole number of steps from the level's origin, or
   from where its face's grid starts. Every fourth and sixteenth is heavier, and no other. On the
   floor and on blocks, a step is the scene's spacing.
8. **A figure on top is given the highest footing.** Its Z is that of the ground or of one solid's top
   at its spot, and no solid's top there is higher. This takes each solid's top as given.
9. **With `--out`, a mistake costs no file.** The program changes no file except by saving the sheet.
   That's only done once the whole sheet is ready, and never over the scene file that the command
   line names. Any other ordinary file is kept unless it's empty or begins with `<svg`, provided that
   no other program changes it meanwhile.

### Only tested
Everything else is only tested. That includes these jobs, which the proofs above rely on or stop
short of.

- **Perspective (1 and 2).** Tests check how far each place is ahead of the camera and to its side,
  given the scene's positions and angles, and which places make up a solid or a figure.
- **Vanishing points (3).** Tests check where the points lie, that a ruler aims at its point, which
  point a line belongs to, which creases are black, and that ordinary scenes aren't refused.
- **The limit on ticks (4).** Tests check that the limit is read rightly, that the sheet's ticks match
  the count, that each tick keeps its twin, and that nothing else changes.
- **The rulers that stay (5).** Tests check how far each passes from the centre, that those which are
  chosen are the ones printed, and that they're evenly spread.
- **Colours (6).** Tests check that edges, crosses and ticks are printed in their point's ink, and
  that the inks are easy to tell apart.
- **Grids (7).** Tests check that a step is the scene's spacing on ramps, roofs and stairs. They also
  check which lines are kept, where they end, and where a face's grid starts.
- **Figures on top (8).** Tests check each solid's top, and that a figure with `top` is placed among
  all of the scene's solids. It has to be on a face or the ground, with nothing above it.
- **Saving (9).** Tests check that a save is all or nothing under simulated failures, and that a
  scene that's piped or redirected in is never replaced by `--out`.

The picture is tested on streets with every kind of solid, against a second model of the camera that
casts rays.

- Each grid line, edge, face and figure that's drawn is traced back to its place in the level, and
  isn't behind a solid. At sample points, all that's in plain sight is drawn, and crowded grid lines
  aren't.
- Where people overlap, the nearest is on top, though the tests have no giants. A pitch line is over
  a figure just where it's the nearer.
- Where faces are flush, only the first solid's grid is drawn. Wherever one face gives way to
  another in the picture, an edge or a crease parts them.
- Each line that runs straight up a slope aims at that slope's point. Parallel solids and equal slopes
  have the same directions, even right where an angle's rounding changes.
- The SVG is read back. Every line, shape and tick is printed whole and in its place, crosses are on
  their points, and the horizon is at eye level from side to side. Lines are heavier where the
  caption says, and layers are in order.
- Numbers don't overlap, and titles and the key fit. A point is left out of the key only if naming it
  would fill over 95% of the line.
- A wall behind a long fence, or beside 200 steps, makes a sheet of under 1 MB.

The program checks that each number in a scene is in its range as it reads it, and tests check that
mistakes are reported. Nothing proves that it can't crash, but scenes with extreme numbers and
damaged scenes are tested.
