# Laser Show Mirror Bench

This command turns drawings into the points that a laser projector plays. A projector steers its beam
with two small mirrors, which lag behind and overshoot, so it can't simply be sent an artist's lines.

You give the command colored strokes or SVG files, the response of the two mirrors, and the areas that
must stay dark. It simulates the mirrors to order the strokes, space their points, pause at corners and
delay each color change until the beam gets there. It writes a stream with a fixed number of points in
each frame, or a preview of what that would draw.

It's proved that the simulated beam is dark in a forbidden area and whenever it has stopped, and that
all of its light is near a stroke of the right color. Reading the files, the report and most of the
previews are only tested. The full lists begin at [What's proved](#whats-proved). Real mirrors will
differ from the simulated ones, so a real projector still needs its own safety equipment.

## Packing a show

Run these from the top of the project. They build the command, and pack a show of six frames into an
ILDA file in format 5, which is what a projector plays.

    stet build -o tmp/mirror-bench
    tmp/mirror-bench pack examples/regatta.json -o tmp/regatta.ild

It prints this report:

    points are 280 units apart
    frame 0: 18 of 18 strokes in 1902 of 1970 points; darkened 55 as forbidden, 2 as stopped
    frame 1: 18 of 18 strokes in 1905 of 1970 points; darkened 40 as forbidden, 2 as stopped
    frame 2: 18 of 18 strokes in 1945 of 1970 points; darkened 32 as forbidden, 2 as stopped
    frame 3: 17 of 18 strokes in 1953 of 1970 points; darkened 42 as forbidden, 1 as stopped
      dropped stroke 17 "spark" (importance 1)
    frame 4: 16 of 18 strokes in 1931 of 1970 points; darkened 63 as forbidden, 1 as stopped
      dropped stroke 17 "spark" (importance 1)
      dropped stroke 16 "spark" (importance 1)
    frame 5: 16 of 18 strokes in 1922 of 1970 points; darkened 69 as forbidden, 2 as stopped
      dropped stroke 17 "spark" (importance 1)
      dropped stroke 16 "spark" (importance 1)

The first line gives the usual spacing of the points along a stroke, on a field that's 65,536 units
across. Then each frame has a line, and frames and strokes are numbered from 0.

- Frame 3 kept 17 of its 18 strokes. Those need 1953 of its 1970 points, counting the pauses and the
  travel, and the spare points are dark.
- 42 of its points would have been lit, but were darkened to keep the light out of a forbidden area.
  One more was darkened because the beam had stopped. A few of those are usual.
- It had no room for stroke 17, which is named "spark", so that was dropped whole. To keep it, raise
  `points_per_frame` or the `tolerance`. See [Crowded frames](#crowded-frames).
- A line that begins `gaps in stroke` would name a stroke that was kept, but couldn't be lit from end
  to end. See [Flights and gaps](#flights-and-gaps).

## Checking and previewing

`check` prints the same report, and writes nothing. `preview` plays the same points on the simulated
mirrors, and writes an animated PNG.

    tmp/mirror-bench check examples/regatta.json
    tmp/mirror-bench preview examples/regatta.json -o tmp/regatta.png
    tmp/mirror-bench preview examples/regatta.json -o tmp/frame.png --frame 3 --size 900 --overlay

`--frame` draws just one frame, and `--size` sets the width and height, from 16 to 2048 pixels.
`--overlay` tints every pixel that holds any part of a forbidden area, and adds the dark beam's path in
gray. The beam, lit or dark, is drawn over the tint, so it can cover a small area wholly.

`preview` prints no report, so it doesn't say what was dropped. Run `check` to find that out.

## Exit codes and outputs

A command exits with 1 for a mistake in the show or the artwork, 2 for a wrong argument or an
unreadable file, and 3 if it can't write. Dropped strokes and gaps aren't failures, so it exits with 0
for those.

An output whose name ends in `.svg`, in any letter case, is a wrong argument, so forgetting the name
in `-o NAME frames/*.svg` doesn't cost you a drawing. Other names are protected only if they're being
read, as the show or as artwork. Any other file is replaced. A link with another name is followed, even
if it leads to a drawing that isn't being read.

## A show

A show is a JSON file that describes the projector, the areas that must stay dark, and each frame's
strokes. A stroke is a chain of straight *edges* through some points.

```json
{
  "points_per_second": 30000,
  "points_per_frame": 1000,
  "mirrors": {
    "x": {"hertz": 2000, "damping_percent": 65},
    "y": {"hertz": 1900, "damping_percent": 60}
  },
  "forbidden": [
    {"rectangle": {"from": [-32768, -32768], "to": [32767, -20000]}},
    {"circle": {"center": [10000, 0], "radius": 3000}},
    {"polygon": [[-14000, 2000], [-6000, 4000], [-9000, 8000]]}
  ],
  "frames": [
    {"strokes": [
      {"name": "tent", "importance": 2, "closed": true, "colors": ["#ff0000", "#00ff80"],
       "points": [[-20000, -10000], [20000, -10000], [0, 20000]]}
    ]}
  ]
}
```

Coordinates are whole units from -32768 to 32767, and y points up.

| Field | Meaning |
|-|-|
| `points_per_second` | Up to 1,000,000, and 4 to 200 times each mirror's `hertz`. |
| `points_per_frame`, `frames` | 1 to 65,535 of each, which is what ILDA can hold. Each SVG file counts as a frame. |
| `mirrors` | Each is a damped spring, with a natural frequency and 10 to 200% of critical damping. |
| `tolerance` | How far the light may stray from an outline: 16 to 32,767 units, or 256 if left out. More fits in a frame if it's raised. To see hurried mirrors wobble, try 6000 with 25% damping. |
| `min_speed` | The beam has stopped if neither mirror is moving this fast: 1 to 65,535 units a point, or 4 if left out. |
| `forbidden` | Rectangles, circles and convex polygons. Overlap them for other shapes, or write `[]` for none. |
| `colors` | A stroke's edges take these in turn, and start again when they run out. |
| `importance` | The lowest goes first from a crowded frame. It's 0 if left out. `name` and `closed` are optional too. |

## Artwork

Each command takes SVG files after the show, and each file adds a frame after the show's own. The
show's `frames` may then be `[]`, as they are here:

    tmp/mirror-bench pack examples/hall.json examples/balloon.svg -o tmp/balloon.ild
    tmp/mirror-bench preview examples/hall.json examples/balloon.svg -o tmp/balloon.png

- **Shapes** are `path`, `line`, `polyline`, `polygon`, `rect`, `circle` and `ellipse`, in nested `g`,
  with any `transform`. Lengths are plain numbers or `px`. `transform-box` is ignored, and so are
  `translate`, `rotate`, `scale` and sizes in `style`, so a shape that relies on them is misplaced,
  the wrong size or missing, with no warning.
- **The `viewBox`** is centered on the field, upright, and its longer side runs from -32000 to 32000.
  What's outside it is cut off. Curves become edges, to within an eighth of the tolerance.
- **An arc** in a path draws nothing if its two ends are the same. To allow for rounding, they count
  as the same if they're nearer than 10⁻¹⁵ times the sum of every x and y that the path has
  stopped at since its last `M`, without their signs. So `M30 30a10 10 0 1 0 .00001 0` draws a circle,
  since its limit is 10⁻¹⁵ × 120.
- **A shape's color** is its `stroke`, or its `fill` if the stroke is missing, `none` or black. Write
  `#f80`, `#ff8000`, `rgb(255,128,0)` or one of the sixteen basic names, as an attribute or in `style`.
  A `stroke-opacity` or `fill-opacity` of 0 makes that color `none`, and a child can override it.
  Only outlines are drawn, and widths, dashes, markers, filters and partial opacity are ignored. So a
  `stroke-width` of 0 is still lit.
- **A shape is left out** if it's only black, has no length inside the `viewBox`, or is hidden by
  `display`, `visibility` or an `opacity` of 0. So are `defs`, `title`, `desc`, `metadata` and editors'
  own elements. An element whose prefix isn't declared, such as `svg:rect` with no `xmlns:svg`, is
  taken for an editor's and skipped.
- **Every other shape is one stroke,** however many *pieces*, or unbroken parts, it has. The strokes are
  numbered from 0 in the file's order, and named by their `id`. Set `data-importance` on a shape or a
  group to rank them.
- **A file is refused** for any other visible element, such as `text`, `image` or `use`, so convert those
  to paths. It's also refused for a `style` element, a `clip-path` or `mask` on what's drawn, a
  needed color that can't be read, such as a gradient, a missing or empty `viewBox`, or malformed XML,
  numbers, transforms or path data.
- **A `transform` with a `transform-origin`,** on a shape or a group around it, refuses the file too,
  wherever the shape would land. Only a shape that's hidden, only black or has no length is let off.

## Crowded frames

A frame that can't hold all of its strokes is *crowded*. It drops each *oversize* stroke, which is one
that wouldn't fit even alone, such as a backdrop. It fits the others from the most important down,
with the earlier of two equals first, until one doesn't fit.

A frame never keeps a stroke that matters less than one that it drops. So an oversize stroke takes all
of the lower-ranked ones with it. Don't rank a backdrop above what's in front of it.

The strokes that are ranked the same or higher are usually fitted as though the oversize one weren't
there, but not always. The room that strokes need depends on the order in which they're drawn, and
adding or removing one can change that order. So some strokes fit only by a lucky order:

- An oversize stroke that takes a lesser one with it can also cost one that fitted only by a lucky
  order, even if that one is ranked above it.
- An oversize stroke that's far down among the dropped ones can change how many are kept, but only
  where that number depends on a lucky order.
- An oversize stroke can itself fit in company, by a lucky order. It's kept if the whole frame fits.
- A *dot*, which is a stroke with no length, draws nothing and takes no points, though it's counted
  like any other stroke. It can change the order of the other strokes, and so cost one.

## Flights and gaps

Sluggish mirrors creep into a pause, and a creeping beam is dark. If that would leave a gap in a
stroke that's bigger than the tolerance, the stroke is flown: the beam takes a run-up in the dark,
and passes its ends and awkward corners at speed. That can take several times as many points.
A stroke is also flown if pauses would miss a short dash at an end or a corner. Each piece of a
shape is paused or flown by itself.

If flying doesn't help, the whole piece is drawn with pauses and their gaps, and the report names its
stroke. Expect that only if the spacing is under four times `min_speed`, the field's border leaves no
room for a run-up, or the flights wouldn't fit in 65,535 points. Raise the tolerance, lower
`min_speed`, or move the stroke.

## What's proved

These are about the finished frame, and take the simulated mirrors as the truth about the beam. They
hold for artwork too, once it has become edges. A *piece* is one unbroken part of a stroke. A stroke in
the show has just one.

- Throughout every lit point, the beam is moving and is outside every forbidden area, even between
  the simulation's steps.
- A frame has exactly `points_per_frame` points, and its packed records have those points' positions,
  colors and blanking.
- Each stroke is either kept or dropped, and none that's dropped is more important than one that's
  kept. Dropped strokes use none of the frame's points.
- A frame that drops anything drops every oversize stroke. It drops everything only if all of its most
  important strokes are oversize.
- Looking for oversize strokes changes nothing in a frame that fits whole, or that has none.
- Every piece of a kept stroke has its own stretch of the frame's points. All the rest is dark, so
  dropped strokes give no light.
- Travel to a piece is dark until each mirror is within a quarter of the tolerance of where the piece
  begins. A flown piece is also allowed the length of its run-up.
- All of a piece's light is within the tolerance of one of its edges, and has that edge's color, at
  every step of the simulation.
- Unless a kept piece is marked as having gaps, its light comes within the tolerance of both ends of
  every edge that has a length and isn't black. If the edge is longer than the tolerance, that light
  has the edge's own color. An end may still be dark if the program finds a forbidden area in the
  beam's way.
- All of this still holds when frames are repeated or played in any order, since each frame leaves
  the mirrors at rest in the center. That last part is checked for every frame, as below.

The proofs take the program's word for what fits, what's oversize and which pieces have gaps. They
don't promise any light for a piece with gaps. So it's only tested that a stroke is kept when there's
room, that it's then drawn whole, and that the report names it if it isn't.

Two more things are proved, apart from the frames:

- No command saves to a name that ends in `.svg`. That's the name as it's given, and not where a link
  leads.
- The overlay's tint covers every pixel that holds part of a forbidden area, at every size. Putting
  that tint in the picture, under the beam, is only tested.

## What's checked as it runs

- The program checks that each frame leaves the mirrors at rest in the center, which playing in any
  order relies on, and that an open piece is entered at an end. It stops if either is false.
- It checks that each point keeps to its edge, and that each end of an edge gets its light. The proofs
  rest on these checks: a point that strays is darkened, and a piece with an unlit end is flown or
  marked.

## What's only tested

- The simulated mirrors behave like a textbook's spring, and come to rest.
- Strokes are marked as having gaps only in the cases above, and those are still traced from end to end.
- The light covers the edges between their ends, and a fine pattern isn't drawn in just one color.
- A polygon that isn't convex is refused. The proof that areas stay dark relies on that.
- The program doesn't find an area in the way of a beam that's far from it.
- A stroke isn't dropped when there's room for it, within the limits in "Crowded frames" and NOTES.md.
- Beside an oversize stroke that outranks none of them, the same strokes are kept as without it, and
  they get the same points, but for the lucky orders in "Crowded frames".
- Strokes that are crowded out take little more time than it takes to read, order and report them.
- Artwork's edges and its true outlines inside the `viewBox` are within an eighth of the tolerance of
  each other. That's worked out in floating point. So of the nine eighths that a shape's light may
  stray, eight are proved and one is tested.
- An SVG file is read as described above, and each stroke gets the right pieces.
- The overlay tints no pixel that's more than a pixel away from every area.
- The strokes' order keeps the travel short, a show is read as described above, and the stream's
  headers, the report and the previews are right.

## The code

Start at src/planner.stet. It orders strokes with tour.stet, turns them into points with tracer.stet,
and passes those to interlock.stet, which has the last word on what's lit. fidelity.stet says what the
planner's claims mean by drawing a stroke, and src/lemmas has the longer proofs. artwork.stet turns an
SVG file into strokes, with the modules in src/svg.

A module's tests are beside it. Those that run the whole command are in src/main.tests and src/scenes,
and the scripts in test/ try the built program. `stet prove --thorough` checks the proofs, and
`stet test --thorough --scripts` runs all of the tests. NOTES.md has the rules that must always hold,
and the finer ones that this page leaves out.
