# Notes

## Rules that must always hold
These hold for artwork as they do for a show's strokes, and when frames are repeated or played in
another order.

1. The beam is dark wherever it really is in a forbidden area, even if it only overshot into it.
2. The beam is dark whenever it has stopped moving.
3. Travel is never lit, whether it's between strokes or between the pieces of one.
4. Every frame has exactly the number of points that the show asks for.
5. A crowded frame loses whole strokes, with all of their pieces, and those give no light and use none
   of its points. It loses every oversize stroke. It never loses a stroke, even an oversize one, that
   matters more than one that it keeps.
6. A color changes where the artist drew the change, however far the mirrors lag.
7. All light is within the tolerance of an edge of its own color. For artwork, that puts it within nine
   eighths of the tolerance of the shape's true outline inside the `viewBox`.
8. Away from the forbidden areas, every edge of a kept stroke that isn't black has light within the
   tolerance, or else the report names the stroke. An edge that's longer than that has its own color.
9. No command writes to a name that ends in `.svg`.
10. A visible shape with a color is never left out in silence because its `transform-origin` was
    ignored.
11. The overlay tints every forbidden area, however thin or small. The beam is drawn over the tint, and
    so is the gray of the dark beam's path, which can cover a small area wholly.

## Other rules

### Light
- An area includes its border.
- A color lasts for a whole point, so a point is dark if any part of it would be a hazard. The test
  for areas uses the upright box around the beam's path in that point, so it errs toward dark.
- A stroke that runs close beside a slanted or round area may be dark, up to about three quarters of
  the tolerance away. Its points are counted as forbidden, and the report doesn't name it.
- If the tolerance makes the spacing less than `min_speed`, strokes are darkened as stopped.
- The mirrors have end stops at the edges of the field, so the beam never leaves it.
- An open stroke may be drawn from either end, and a closed one from any of its points.
- If the usual spacing would step over an edge that's longer than the tolerance and lose its color, or
  would miss a dash between two points of the same color, the whole piece or flight is drawn at half
  the tolerance, or twice `min_speed` if that's more. That takes up to three times the points.
- An edge that's no longer than the tolerance may get a neighbor's color, and details that are smaller
  than the tolerance may be lost.

### Room in a frame
- Leaving the center and parking there count toward a frame's points. Spare points are dark, and
  spent parked.
- A stroke uses its points even where an area hides it, or its color is black.
- The room in a frame decides whether a stroke is kept, and not how it's drawn. One that has to be
  flown is dropped if its flights don't fit, and isn't drawn with gaps instead.
- A crowded frame keeps a number of strokes such that the next one wouldn't fit. It's found by
  bisection, so a larger number that fits only by a luckier order may be missed.
- Only the leading strokes are tried alone, to find the oversize ones: 16 that aren't oversize, or up
  to about twice as many as fit, and always the one that ends the fitting. An oversize stroke further
  down still counts in the bisection. Those that an oversize stroke outranks count too, unless the
  bisection would then keep one of them.

### Files and the report
- A show with an unknown field is refused. Too many frames in all, or none, is a mistake in the show
  too, and exits with 1.
- An output that's named `.svg` is refused before anything is read.
- An output file is replaced whole or not at all.
- Dropped strokes are reported from the least important up, and the later of two equals first,
  whether or not they're oversize.
- Control characters and direction marks in a stroke's name are escaped or replaced in the report.

### Artwork
- A shape's pieces are ordered like separate strokes, so other strokes may be drawn between them.
- A closed outline that the border cuts becomes open pieces, and isn't also split at its first point.
- Outlines are cut before they're rounded. Anything within a thousandth of a unit of the border is on
  it, and halves round away from the center. A shape that rounds to one point is a stroke with no length.
- A child with `visibility="visible"` shows in a group whose `visibility` hides it. Nothing undoes a
  group's `display` or `opacity`.
- A `stroke-opacity` or `fill-opacity` is read like `opacity`: it may be a percentage, less than 0 is
  0, and a malformed one is refused even if no shape needs it. It's inherited apart from its color.
- A `transform-origin` is refused only on an element that has its own `transform`, other than `none`.
  It may be the parent's, by `inherit`. If there's a `clip-path` or `mask` too, the message names the
  origin.
- A transform that flattens a shape, such as `scale(1,0)`, hides it. One on the root acts like a
  group's. One in `style` wins, and may use `px` and `deg`.
- A hidden shape's geometry isn't read. A black one's is, but it may use any unit, as a backdrop with
  `width="100%"` does.
- A size or radius of 0 leaves a shape out, and a negative one is refused. A missing `rx` or `ry` is
  the same as the other.
- `inherit` is read. `currentColor`, and `rgb` with percentages or numbers over 255, can't be.
- A prefix that's bound to SVG's namespace isn't an editor's, so `svg:path` is a path if `xmlns:svg`
  says so.
- A shape that's inside anything but groups is refused, unless it's hidden or skipped.
- A `style` element is refused even where it's hidden, and so is an `xml-stylesheet` instruction.
- A shape is refused if it's so large that floating point can't place it to within a unit. That takes
  over a billion times the size of the `viewBox`.
- A file is UTF-8, UTF-16 with a byte-order mark, or ISO-8859-1 if it says so. An entity from the
  doctype may be used if it's plain text. Other files are never read.
