# Notes

## Open questions
- Should a stroke that's too long for a frame, even alone, take every less important stroke with
  it? The spec says that strokes are lost "beginning with the least important", so for now it does.
- How slow is "stopped moving"? A settling mirror creeps for a long time, so for now it's anything
  under the show's `min_speed`.

## Rules that must always hold
1. The beam is dark wherever it really is in a forbidden area, even if it only overshot into it.
2. The beam is dark whenever it has stopped moving.
3. Travel between strokes is never lit.
4. Every frame has exactly the number of points that I asked for.
5. A crowded frame loses whole strokes, and never one that matters more than one that it keeps.
6. A color changes where I drew the change, however far the mirrors lag.
7. All of this still holds when frames are repeated, or played in another order.
