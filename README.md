# underlay

Draws a measured perspective grid for a chosen camera, as an SVG sheet to print and sketch over. It
shows ruled floors and walls, the horizon, figures at their true size, and the vanishing points.

    stet build                                        # writes tmp/main
    tmp/main examples/street.scene --out street.svg
    echo 'camera at 0 0 1.6 turn 30' | tmp/main - > plain.svg

## A scene

    title Market corner
    paper a4 landscape
    camera at 0 -6 1.7 turn 25 tilt 5 lens 24
    grid 0.5
    block at 5 6 size 8 10 7  # the bakery
    figure at 3 3 height 1.65

Lengths are in metres, with X east, Y north and Z up from the ground. Angles are in degrees. Only
the camera is required, and there can be any number of blocks and figures. A comment begins with a
`#` at the start of a line, or with one that stands by itself.

| Line | Meaning |
|-|-|
| `camera at X Y Z [turn A] [tilt A] [roll A] [lens MM]` | It looks north, turns and rolls clockwise, and tilts up. The lens is for film that's 36 mm along the picture's longer side, and is 35 unless you say. |
| `block at X Y [Z] size WIDTH DEPTH HEIGHT [turn A]` | A solid box that runs east, north and up from its corner, and then turns clockwise about that corner. |
| `figure at X Y [Z] [height H]` | A person, 1.8 tall unless you say. Give a Z to stand one on a roof. One that's out of sight gets a note. |
| `grid SPACING` | The finest grid, 1 unless you say. |
| `paper SIZE [landscape\|portrait]` | a4, a3, a2, letter or tabloid. It's a3 landscape unless you say. |
| `title WORDS` | Printed under the picture. |

Positions and sizes go up to 1,000 km, sizes down to 1 mm, and lenses from 1 to 5000. A camera
is at least 1 cm above the ground. The exit code is 1 for a mistake in the scene, 2 for a wrong
option or a scene that can't be read, and 3 if the sheet can't be written.

## Reading the sheet
- **Grids** drop every other line as they recede, to 2, 4, 8 … times the spacing. Every fourth and
  sixteenth line is heavier.
- **The horizon** is the dashed orange line.
- **Edges have the colour of their vanishing point.** A point on the sheet is a cross. For one that's
  off it, lay a ruler between two ticks with the same number, and it aims at that point.
- Each different turn of a block adds two points. A sheet has room for twenty turns, and usually
  many more. If the ticks can't all fit, the scene is refused.
- Each layer is a named group in the SVG, so a drawing program can hide it.

## What's proved, and what's tested
Proved, for every input:
- Each end of a line and corner of a shape that's put on the paper has a depth in front of the
  camera, and a line or shape that's wholly behind it is dropped. Working out those depths from the
  camera's position and angles is only tested.
- Each tick's number belongs to exactly two ticks, both for the same vanishing point. Each point
  that's found to be off the sheet gets at least two pairs, or else the scene is refused, and a point
  that gets a cross is on the paper. That ordinary scenes aren't refused is only tested.
- Each grid line that survives thinning is set out at a whole multiple of the original spacing.
  Which lines survive, and carrying them to the paper, are only tested.

Tested, on examples and generated scenes: that rulers aim at their points, that numbers don't
overlap, the sizes of blocks and figures, the horizon, what blocks hide, and the SVG itself, partly
against a second model of the camera. Simulated failures test that a save is all or nothing.
