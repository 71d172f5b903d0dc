# Notes

## Open questions
- Should a stroke that's too long for a frame, even alone, take every less important stroke with
  it? The spec says that strokes are lost "beginning with the least important", so for now it does.
- How slow is "stopped moving"? A settling mirror creeps for a long time, so for now it's anything
  under the show's `min_speed`.
- Should a stroke that the mirrors can't light whole be dropped? The spec only drops strokes from
  crowded frames, so for now it's drawn with its gaps, and reported.
- Should the report name a stroke that's dark because it runs close beside a slanted or round area?
  The margin can be up to about three quarters of the tolerance. For now its points are only counted
  as forbidden. A narrower margin would light more of it, nearer to the area.
- Should a stroke with no length be refused or reported? A dot can't be lit, since the beam would have
  stopped. For now it counts as kept.
- Should every edge get its own color, however short? That would take a point for each edge of a
  fade, so for now one that's no longer than the tolerance may get a neighbor's instead.

## Rules that must always hold
1. The beam is dark wherever it really is in a forbidden area, even if it only overshot into it.
2. The beam is dark whenever it has stopped moving.
3. Travel between strokes is never lit.
4. Every frame has exactly the number of points that I asked for.
5. A crowded frame loses whole strokes, and never one that matters more than one that it keeps.
6. A color changes where I drew the change, however far the mirrors lag.
7. All light is within the tolerance of an edge of its own color.
8. Away from the forbidden areas, every edge of a kept stroke that isn't black has light within the
   tolerance, or else the report names the stroke. An edge that's longer than that has its own color.
9. All of this still holds when frames are repeated, or played in another order.

## Other rules
- An area includes its border.
- A color lasts for a whole point, so a point is dark if any part of it would be a hazard. The test
  for areas uses the upright box around the beam's path in that point, so it errs toward dark.
- If the tolerance makes the spacing less than `min_speed`, strokes are darkened as stopped.
- A point is dark if the beam would be further than the tolerance from its edge.
- The room in a frame decides whether a stroke is kept, and not how it's drawn. One that has to be
  flown is dropped if its flights don't fit, and isn't drawn with gaps instead.
- If even flights leave a gap, or would overfill the largest frame by themselves, the whole stroke is
  drawn with pauses, and reported.
- The mirrors have end stops at the edges of the field, so the beam never leaves it.
- Leaving the center and parking there count toward a frame's points. Spare points are dark, and
  spent parked.
- Of two equally important strokes, the later one in the file is dropped first.
- A crowded frame keeps a number of strokes such that the next one wouldn't fit. It's found by
  bisection, so a larger number that fits only by a luckier order may be missed.
- A stroke uses its points even where an area hides it, or its color is black.
- An open stroke may be drawn from either end, and a closed one from any of its points.
- If the usual spacing would step over an edge that's longer than the tolerance and lose its color, or
  would miss a dash between two points of the same color, the whole stroke or flight is drawn at half
  the tolerance, or twice `min_speed` if that's more. That takes up to three times the points.
- There are no dots: a stroke with no length counts as kept, but draws nothing. Details that are
  smaller than the tolerance may be lost too.
- A show with an unknown field is refused.
- Control characters and direction marks in a stroke's name are escaped or replaced in the report.
- An output file is replaced whole or not at all, and can't be the show itself.
