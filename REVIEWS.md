# Reviews

## 2027-01-07, at 5450f61
One small bug was found, in the key. No wrong line, tick or figure was found, and no panic.

### Bug: the key leaves out points that fit on its line
- **Input:** examples/hill.scene, as it is.
- **Right answer:** the key names all nine points. The ticket and README.md both say that it names as
  many as fit on its line without smaller type.
- **What it did:** it names eight, and leaves out "Up 45° toward 270°", so the grey ticks and roof
  edge have no name. Measured in Chromium with Arial's widths, the key takes 302 mm of its 390 mm
  line, and the ninth entry needs under 50 mm.

This scene's key names five of its six points, in 179 mm of 267. The sixth needs under 50 mm too.

    paper a4
    camera at -4 -6 3 turn 35 tilt -10 lens 24
    ramp at 0 0 size 2 4 3
    stairs at 3 -1 size 3 3 2 steps 8
    roof at -4 3 size 3 3 3

NOTES.md says that some of the line stays blank. But here that's a third of it, and the key is no
longer than it was before the ticket.

### For the owner to decide
These look deliberate, or are named in NOTES.md, but could hurt a user.
1. **A point that's down to two pairs may get rulers that only cross the picture's corners.** Add
   `ticks 20` to examples/hill.scene. Pair 14 cuts off the top left corner and 13 the top right, and
   pairs 15 to 20 are much the same. All eight rulers aim true, but none comes within 14 cm of the
   picture's centre. Is that what the ticket means by "spread across the picture"?
2. **A limit that the ticket allows is often refused.** examples/hill.scene needs at least `ticks 14`,
   and a bare `camera at 0 0 1.6` needs 4. This is the open question in NOTES.md.
3. **With the shell's `>`, a mistake does cost the last good sheet.** After
   `tmp/main bad.scene > good.svg`, good.svg is empty. The program can't prevent that, but one of
   README.md's two examples saves this way.
4. **`--out` replaces a scene that's saved as UTF-16,** which some Windows tools write.
   `tmp/main a.scene --out utf16.scene` overwrites it and exits 0. The program can't read such a scene
   either, but NOTES.md says that `--out` is refused for any scene.

### What was tried
- **The picture:** 2,000 random scenes, read back and compared with a new ray caster, for edges,
  creases, grids and tints. They had every kind of solid, with flush, crossing and repeated ones, and
  some were 999 km from the origin. Another 5,000 checked figures, `top` and the edges' colours.
- **Ticks:** 3,000 scenes with and without a limit, for the rulers' aim, the order of thinning, the
  numbering, and that nothing else changes. None of 20,000 scenes with twenty turns was refused.
  Three sheets were looked at on screen.
- **Odd input:** 3,000 scenes with numbers at their limits, odd spellings of N, a byte order mark,
  CRLF, and markup and control characters in a title.
- **Files:** `--out` through hard, soft and dangling links, to a folder, and from six runs at once;
  printing to a full disk; and a sheet piped back in as a scene.
- **Size:** 15,625 stacked cubes, 10,000 figures, 100 flights of 200 steps, and a wall behind a lattice.
  The slowest was 10,000 blocks on one slab, at 13 s.
