# Reviews

## 2027-01-08, at 86b177e

Three bugs, none of which lights a forbidden area or a stopped beam. Unless it says otherwise, each
case uses README.md's show with `"forbidden": []`, and `"frames": []` if it has artwork.

### Bugs, worst first

**1. A crowded animation takes minutes, though it has no oversize stroke.**
- Input: examples/hall.json with `"tolerance": 64`, and this file 2,400 times, which is a two-minute
  show: `<svg viewBox="0 0 4000 4000" stroke="red">` around `<path d="M400 Yh3200"/>` for each Y from
  0 to 3999. Each frame keeps 2 of its 4,000 strokes.
- Right: seconds. The program at bda73c8, before the oversize ticket, packs the same bytes and prints
  the same report in 13 s on four cores.
- Did: `pack` took 145 s, and 9 minutes of processor time. With 1,000 such lines in 3,600 frames it
  went from 7 s to 60 s, or from 6 s to 20 s at the default tolerance.

**2. An oversize stroke can cost a frame a stroke that's ranked above it.**
- Input: `"points_per_frame": 287`, and a frame of these strokes.

  ```json
  [{"importance": 1, "colors": ["#ff0000"], "points": [[24000, 14000], [21000, 19000]]},
   {"importance": 1, "colors": ["#ff0000"], "points": [[-18000, 18000], [-15000, 18000]]},
   {"importance": 1, "colors": ["#ff0000"], "points": [[21000, -7000], [20000, -4000]]},
   {"importance": 1, "colors": ["#ff0000"], "points": [[-7000, -3000], [-4000, 1000]]},
   {"importance": 1, "colors": ["#ff0000"], "points": [[5000, -1000], [8000, -4000]]},
   {"importance": -1, "colors": ["#ff0000"], "points": [[-1000, 0], [0, 0]]},
   {"closed": true, "colors": ["#000080"],
    "points": [[-32000, -32000], [32000, -32000], [32000, 32000], [-32000, 32000]]}]
  ```
- Right: strokes 0 to 4 are kept. Without the backdrop the frame keeps "6 of 6". The ticket says that
  the others are fitted as though it had never been there, and README.md that it "spares those that
  are ranked the same or higher".
- Did: "4 of 7 strokes", with "dropped stroke 4 (importance 1)". It's rare: one of 180,000 random
  frames did the like. The answer to question 1 below bears on it.

**3. An arc that ends where it begins can be drawn as a whole circle.**
- Input: `<svg viewBox="0 0 64 64"><path stroke="red" d="M30.1 30.1l.1 .1 .1 .1A10 10 0 1 0 30.3 30.3"/></svg>`
- Right: just the short line, since SVG omits an arc whose two ends are the same. With
  `L30.2 30.2 30.3 30.3` in place of the relative steps, that's what is drawn, in 53 points.
- Did: it also lit a circle 20,000 units across, in 319 points, which breaks rule 10 of NOTES.md.

### For the owner to decide

The boat here is the one in the ticket's first case.

1. **Should a backdrop that outranks the drawing still blank the frame?** With `data-importance="1"` on
   the sky, or `-1` on the boat, it's "0 of 3 strokes", which is what the ticket complains of. The
   ticket's words rule that out, and rule 5 of NOTES.md requires it. It's the open question there.
2. **Should a `transform-origin` be refused even if the shape seems to be outside the `viewBox`?** The
   boat in `<g transform="scale(-1,1)" transform-origin="center">`, a usual way to mirror a drawing,
   gives "0 of 0 strokes", a dark frame and exit 0. So does `rotate(90)`, while `rotate(10)` is
   refused. NOTES.md allows it, but the artwork is lost with no warning.
3. **Should other things that move a shape be refused too?** `transform-box: fill-box`, and `translate`,
   `rotate` or `width` in `style`, are ignored, so the shape is silently misplaced or the wrong size.
   `transform="scale(1,-1)"` on the root acts like a group's, and gives "0 of 0 strokes".
4. **Should the report name a kept stroke that gives little or no light?** A dot counts as kept and
   draws nothing. A line 71 units outside a slanted area is darkened, and only its points are counted.
5. **Should a stroke that's all black crowd out a visible one?** In 400 points, a black line across the
   field is kept, and the red one after it is dropped, which leaves the frame dark.
6. **Should a malformed opacity that no shape needs refuse the file?** `fill-opacity=""` does, on a
   shape that's drawn in its stroke's color. So does a gradient that nothing uses, outside `defs`.

### What else was tried, with nothing found

- About 85,000 random frames over the whole range of mirrors and tolerances, with hairpins, tiny loops,
  color patterns and strokes on the border. A separate simulator in floating point checked for stray
  light, and for light of the right color all along each edge, allowing 4 units and 1% for its own
  drift. One frame just exceeded that, on the slowest and least damped mirror.
- 300 frames through random rectangles, circles and triangles, for light in an area or a stopped beam.
- 180,000 frames with and without oversize strokes, against bda73c8 given the same frames without them.
- 14,000 random SVG paths, half against separately computed outlines and half with extreme numbers.
- The opacity rules, odd XML and `style`, repeated JSON keys, flat polygons and a show cut short.
- Output through links, onto the show and to a folder or a pipe. Previews with and without a backdrop.
- 200,000-point strokes, 20,000 copies of one circle, and 100,000 dots.

## 2027-01-08, second review, at 3275c60

One small bug, in previews. The code is the same as in the review above, so its bugs and questions
still stand, and weren't tried again. The cases use the same show as they do there.

### Bug

**4. `--overlay` can leave out a thin forbidden area altogether.**
- Input: `preview show.json -o p.png --overlay`, with a stroke from `[0, 0]` to `[20000, 0]` and
  `"forbidden": [{"rectangle": {"from": [10190, -30000], "to": [10280, 30000]}}]`, as for a cable.
- Right: a tinted line down most of the picture. README.md says that `--overlay` adds the forbidden
  areas, and it's the only way to see that an area is where it was meant to be.
- Did: no pixel is tinted. The beam does go dark there, and `check` says "darkened 1 as forbidden".
  The strip is a little narrower than a pixel, which is 102 units at the default size.

### For the owner to decide

7. **Should a file that's named by mistake as the output be replaced if it's artwork?** With the
   output's name forgotten, `pack hall.json -o frames/*.svg` replaces the first drawing with the
   stream, and exits with 0. That drawing is lost. Only the files that are read are protected.
8. **Should `preview` say what was dropped?** At 100 points a frame, examples/balloon.svg gives a black
   picture, prints nothing and exits with 0. `check` and `pack` name all six dropped strokes.
9. **Should a `stroke-width` of 0 count as `none`, as a `stroke-opacity` of 0 now does?** Widths are
   ignored, so `fill="none" stroke="red" stroke-width="0"` lights a shape that the artist can't see,
   and `fill="red" stroke="white" stroke-width="0"` lights a red shape in white.
10. **Should an element whose prefix isn't declared be refused?** `<svg:rect>` with no `xmlns:svg`, as
    when it's pasted from another file, is skipped as an editor's: "0 of 0 strokes" and exit 0.
11. **Should a dot affect the order of the others?** It draws nothing, but can cost a visible stroke.
    In 104 points, the lines `[[-2000, 4000], [0, 3000]]` and `[[9000, -6000], [11000, -3000]]` both
    fit. Put `[[-5000, -30000], [-5000, -30000]]` before them, and the second line is dropped. One dot
    made 544 of 3,000 small frames longer, and 386 shorter.

### What else was tried, with nothing found

- 654 real SVG files, nearly all desktop icons. 582 were drawn whole, and 72 were refused for reasons
  that README.md or NOTES.md gives. 200 of them were also checked on 60 settings of the mirrors.
- 120,000 staircases, zigzags, spirals, noisy plots and retraced lines, with `min_speed` from 1 to 100.
  None had gaps where README.md says that it shouldn't. A quarter were tried again in a frame of just
  the points that they needed, and all of those fitted.
- Raising the tolerance in 12 steps for 306 frames. At worst, one step cost a frame 5% more points.
- Previews from 16 to 2048 pixels, read with separate code: checksums, the animation's numbering and
  speed, and `--frame` against the same picture of the animation. The stream's first and last headers.
- Malformed areas, such as two shapes in one, and the extremes of `tolerance` and `min_speed`.
- `pack` ended by four signals, stopped by a limit on file size, and run three times at once to one
  file. The output was always whole. A signal leaves a hidden partial file, until the next save.
- Drawings that are hard to order (4,096 rings, 50,000 rays), a million-point line, 20 MB of embedded
  data and 65,535 SVG files. Each took under 4 s.
- 1,000 forbidden circles. They slow `pack` of 3,600 frames from 1.4 s to 14 s, and one picture with
  `--overlay --size 2048` from 0.3 s to 24 s.
