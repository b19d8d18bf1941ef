# Reviews

## 2027-01-07, at 5450f61
One small bug was found, in the key. No wrong line, tick or figure was found, and no panic.

### Bug: the key leaves out points that fit on its line
- **Input:** examples/hill.scene, as it is.
- **Right answer:** the key names all nine points. The ticket and README.md both say that it names as
  many as fit on its line without smaller type.
- **What it did:** it names eight, and leaves out "Up 45° toward 270°", so the grey ticks and roof
  edge have no name. Measured in Chromium with Arial's widths, the key takes 302 mm of its 390 mm
  line, and the ninth entry needs under 50 mm.

This scene's key names five of its six points, in 179 mm of 267. The sixth needs under 50 mm too.

    paper a4
    camera at -4 -6 3 turn 35 tilt -10 lens 24
    ramp at 0 0 size 2 4 3
    stairs at 3 -1 size 3 3 2 steps 8
    roof at -4 3 size 3 3 3

NOTES.md says that some of the line stays blank. But here that's a third of it, and the key is no
longer than it was before the ticket.

### For the owner to decide
These look deliberate, or are named in NOTES.md, but could hurt a user.
1. **A point that's down to two pairs may get rulers that only cross the picture's corners.** Add
   `ticks 20` to examples/hill.scene. Pair 14 cuts off the top left corner and 13 the top right, and
   pairs 15 to 20 are much the same. All eight rulers aim true, but none comes within 14 cm of the
   picture's centre. Is that what the ticket means by "spread across the picture"?
2. **A limit that the ticket allows is often refused.** examples/hill.scene needs at least `ticks 14`,
   and a bare `camera at 0 0 1.6` needs 4. This is the open question in NOTES.md.
3. **With the shell's `>`, a mistake does cost the last good sheet.** After
   `tmp/main bad.scene > good.svg`, good.svg is empty. The program can't prevent that, but one of
   README.md's two examples saves this way.
4. **`--out` replaces a scene that's saved as UTF-16,** which some Windows tools write.
   `tmp/main a.scene --out utf16.scene` overwrites it and exits 0. The program can't read such a scene
   either, but NOTES.md says that `--out` is refused for any scene.

### What was tried
- **The picture:** 2,000 random scenes, read back and compared with a new ray caster, for edges,
  creases, grids and tints. They had every kind of solid, with flush, crossing and repeated ones, and
  some were 999 km from the origin. Another 5,000 checked figures, `top` and the edges' colours.
- **Ticks:** 3,000 scenes with and without a limit, for the rulers' aim, the order of thinning, the
  numbering, and that nothing else changes. None of 20,000 scenes with twenty turns was refused.
  Three sheets were looked at on screen.
- **Odd input:** 3,000 scenes with numbers at their limits, odd spellings of N, a byte order mark,
  CRLF, and markup and control characters in a title.
- **Files:** `--out` through hard, soft and dangling links, to a folder, and from six runs at once;
  printing to a full disk; and a sheet piped back in as a scene.
- **Size:** 15,625 stacked cubes, 10,000 figures, 100 flights of 200 steps, and a wall behind a lattice.
  The slowest was 10,000 blocks on one slab, at 13 s.

## 2027-01-07, second review, at 4f1d41d
The code is the same as above, and this review looked where that one didn't. It found three small
bugs, and no panic or line in the wrong place. The bug in the key is still there.

### Bug 1: blocks that are exactly parallel can get separate vanishing points
    camera at 0 -20 8 tilt -15
    block at -8 0 size 4 4 4 turn 8.4375
    block at 6 0 size 4 4 4 turn -171.5625

- **Right answer:** five points, shared by both blocks, whose turns are exactly 180° apart. NOTES.md
  says that turns that agree to 0.001° share their points. Writing the same turn as `188.4375` does
  give five, and 33 pairs of ticks.
- **What it did:** seven points and 43 pairs. The key has "8.438°" and "8.437°", with one cross printed
  over the other, and "98.438°" and "98.437°", with eleven pairs each. Parallel edges have different
  colours. With `ticks 6` the scene is refused, though it's drawn with `188.4375`.
- The turns `-2.8125` and `357.1875` do it too, and so do `16.0005` and `106.0005`. Every case seen has a
  5 as its fourth decimal, as from an editor that snaps to 128ths of a circle.

### Bug 2: a figure hides a pitch line that's in front of it
    paper a4
    camera at -5 1.5 1.6 turn 90
    stairs at 0 0 size 2 3 1.5 steps 5
    figure at 3 2

- **Right answer:** the east pitch line crosses the figure's chest. It's at X 2, a metre nearer than
  the figure, and nothing is in front of it. The ticket for stairs says that it counts as an edge, and
  README.md that all that's in plain sight is drawn.
- **What it did:** the figure covers about 15 mm of it, so the line seems to pass behind someone who
  stands beyond the stairs. The near pitch line is cut in the same way by the legs of someone on the
  stairs, as with `figure at 1 1 top`.

### Bug 3: from above, a person under a giant is painted on top of the giant
    paper a4
    camera at 0 -2 40 tilt -87 lens 50
    figure at 0 0 height 20
    figure at 0 -0.3

- **Right answer:** only the giant is seen, since its body is between the camera and the person.
  NOTES.md says that the nearer covers the farther. Its exception is for two who touch, and this
  person stands clear between the giant's feet.
- **What it did:** the whole person is painted over the giant's body. It takes a giant and a camera
  that's nearly overhead, so few will meet it.

### For the owner to decide
1. **Time grows with the square of the number of blocks in view.** A city of separate blocks, seen
   from the air, took 3 s for 12,500, 14 s for 25,000, 51 s for 50,000 and 197 s for 100,000, with the
   four runs started together. No limit is given. Is any level that large?
2. **A crowd makes a large file.** 6,500 figures on a stand make a sheet of 50 MB, in about a second.
3. **A lone CR doesn't end a line.** A `block` that follows a comment and a CR is left out without a
   word. `--out` also replaces a scene that begins with a comment and has only CRs, and one whose
   keywords are all capitalised, as in `Camera`. Like UTF-16 above, neither can be read as a scene.

### What was tried
- **Whole numbers:** 6,000 scenes in which faces, rims and the camera often line up exactly. Each was
  run again, turned a quarter, reversed, given twice over, and seen from 0.4 mm away. The lines
  agreed, but for two of the moved cameras, one of which was on a pitch line.
- **Old scenes:** 2,000 against a build from before `ticks`, and half of them against one from before
  slopes. Apart from the key, and from how the older one writes tints and figures, all were the same.
- **The ticket's cases,** for the pairs, crosses and names that it lists.
- **What's painted over what,** in six views on screen.
- **Villages** whose roofed houses each have their own turn. A4 refused none under 63 houses, and A3
  and A2 none up to 79.
- **Size:** crossing, flush and repeated flights of 200 steps, crowds behind railings and on stairs, a
  forest, brickwork, terrain, and a 1 mm grid from 1,000 km up. None took over 4 s.
- **Input and files:** each way to spell `--out`, named pipes, `/dev/stdin` and `/dev/stdout`, a file's
  permissions after a save, odd numerals, and titles with Unicode line breaks and noncharacters.
