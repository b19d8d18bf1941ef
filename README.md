# underlay

Draws a measured perspective grid for a chosen camera, as an SVG sheet to print and sketch over. It
shows ruled floors and walls, the horizon, figures at their true size, and the vanishing points.

    stet build                                        # writes tmp/main
    tmp/main examples/street.scene --out street.svg
    echo 'camera at 0 0 1.6 turn 30' | tmp/main - > plain.svg

## A scene

    title Market corner
    paper a4 landscape
    camera at 0 -6 1.7 turn 25 tilt 5 lens 24
    grid 0.5
    block at 5 6 size 8 10 7  # the bakery
    figure at 3 3 height 1.65

Lengths are in metres, with X east, Y north and Z up from the ground. Angles are in degrees. Only
the camera is required, and there can be any number of blocks and figures. A comment begins with a
`#` at the start of a line, or with one that stands by itself.

| Line | Meaning |
|-|-|
| `camera at X Y Z [turn A] [tilt A] [roll A] [lens MM]` | It looks north, turns and rolls clockwise, and tilts up. The lens is for film that's 36 mm along the picture's longer side, and is 35 unless you say. |
| `block at X Y [Z] size WIDTH DEPTH HEIGHT [turn A]` | A solid box that runs east, north and up from its corner, and then turns clockwise about that corner. |
| `figure at X Y [Z] [height H]` | A person, 1.8 tall unless you say. Give a Z to stand one on a roof. One that's out of sight gets a note. |
| `grid SPACING` | The finest grid, 1 unless you say. |
| `paper SIZE [landscape\|portrait]` | a4, a3, a2, letter or tabloid. It's a3 landscape unless you say. |
| `title WORDS` | Printed under the picture, in smaller type if it's long. |

Positions and sizes go up to 1,000 km, sizes down to 1 mm, and lenses from 1 to 5000. A camera
is at least 1 cm above the ground. The exit code is 1 for a mistake in the scene, 2 for a wrong
option or a scene that can't be read, and 3 if the sheet can't be written.

## Reading the sheet
- **Grids** drop every other line as they recede, to 2, 4, 8 … times the spacing. Every fourth and
  sixteenth line is heavier.
- Where blocks have flush walls, roofs or undersides, the part that they share has the grid of the
  one that comes first in the scene. Each block keeps its edges.
- Where a face of one block cuts through a face of another, the crease is drawn as an edge.
- **The horizon** is the dashed orange line.
- **Edges have the colour of their vanishing point.** A point on the sheet is a cross. For one that's
  off it, lay a ruler between two ticks with the same number, and it aims at that point.
- Each different turn of a block adds two points. A sheet has room for twenty turns, and usually
  many more. If the ticks can't all fit, the scene is refused.
- Up to fifteen points, which is six turns, each have their own colour. With more, the sheet is still
  made, and a note on standard error says that colours repeat. The key names the first five.
- Each layer is a named group in the SVG, so a drawing program can hide it.

## What's proved, and what's tested
The proofs about the picture end at `draw`, which works out the sheet that main then prints. They
don't say what hides what, how the SVG is written, or that anything is drawn at all.

Proved, for every input:
- **Nothing behind the camera is drawn.** Each end of a line and corner of a shape has a depth in
  front of the camera, and a line or shape that's wholly behind it is dropped. Working out those
  depths from the camera's position and angles is only tested.
- **Points land in perspective.** With any lens and paper, the ray from the eye through a projected
  point leads back to that point, if it's within a million km, and it's never mirrored. A line from
  behind the camera is cut on its own course. Which points of a block or a figure are projected, and
  in what order, is only tested.
- **Every vanishing point is marked.** The level's three directions have one each, and so has the
  direction of each edge and wall line that's drawn. One that's at least 4 mm inside the paper is
  set down for a cross and gets no ticks. Any other gets at least two pairs, or else the scene is
  refused. Each tick's number belongs to exactly two ticks, both for the same point. Which way a
  line runs, where the points and the ticks lie, and that ordinary scenes aren't refused are only
  tested.
- **Colours don't repeat without a note.** The first fifteen points have fifteen different inks, and
  a note is printed before any sheet with more is written. That edges, crosses and ticks are printed
  in their point's ink, and that the inks are easy to tell apart, is only tested.
- **Grids keep their measure.** Each stroke of a floor or wall grid shows part of a line at a whole
  multiple of the scene's spacing, from the level's origin or from the corner of a block's face.
  Every fourth and sixteenth is set down as heavier, and no other. Which lines survive, where they
  end and where a block's faces lie are only tested.
- **A mistake costs no file.** No file is changed except by saving the sheet. That's only done once
  the whole sheet is ready, and never over the scene file that the command line names. Any other
  file is first searched for a scene's lines, and is kept if one is found. Finding them is only
  tested.

Tested, on examples and on generated streets, against a second model of the camera that casts rays:
- Each grid line, edge, face and figure that's drawn is traced back to its place in the level, and
  isn't behind a block. At sample points, all that's in plain sight is drawn, and crowded grid lines
  aren't. Where people overlap, the nearest is on top.
- Where faces are flush, only the first block's grid is drawn. Wherever one face gives way to
  another in the picture, an edge or a crease parts them.
- The SVG is read back. Every line, shape and tick is printed whole and in its place, rulers aim at
  their points, crosses are on theirs, and the horizon is at eye level from side to side. Colours
  match, lines are heavier where the caption says, and layers are in order.
- Numbers don't overlap, titles fit, and mistakes in a scene are reported.
- A save is all or nothing under simulated failures, and a scene that's piped or redirected in is
  never replaced by `--out`.

Checked at run time: each number in a scene is in its range. Nothing proves that the program can't
panic, but scenes with extreme numbers and damaged scenes are tested.
