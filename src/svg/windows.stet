// Finds the parts of a true outline that are inside the viewBox. This is done before curves become
// edges, since an edge can be inside where its curve isn't. Distances are in the field's units.
import vectors { vec2 }
import ./segments { Segment }
import ./transforms { Vector }

// A place this near the border is on it, so that floating point can't push an outline off it.
pub const slack = 0.001

// Up to this size, floating point is accurate to a fraction of a unit.
const max_magnitude = 1e14

// Each side of a window is named by the direction that leads out through it.
const sides = [vec2(1.0, 0.0), vec2(-1.0, 0.0), vec2(0.0, 1.0), vec2(0.0, -1.0)]

// An upright rectangle from `-corner` to `corner`, which includes its border.
pub data Window { corner: Vector }

// Part of a curve, between two times.
pub data Span { start: F64, end: F64 }

// How far a place is beyond a side. It's negative for one that's inside.
fn Window.beyond(self, side: Vector, place: Vector) -> F64 {
  place.dot(side) - @corner.dot(side.abs())
}

// The ends of the part of a line that's inside.
pub fn Window.cut_line(self, line: Segment) -> (Vector, Vector)? {
  var from = line.from, to = line.to
  for side in sides {
    (first, last) = (@beyond(side, from), @beyond(side, to))
    if first > slack and last > slack { return none }
    if first > slack {
      from = if last < -slack { @crossing(side, line) } else { to }
    }

    if last > slack {
      to = if first < -slack { @crossing(side, line) } else { from }
    }
  }

  (from, to)
}

fn Window.crossing(self, side: Vector, line: Segment) -> Vector {
  (start, step, along) = (nearer_end(line), line.to - line.from, side.perpendicular())
  offset = start.dot(along) - step.dot(along) * (@beyond(side, start) / step.dot(side))
  @corner.times(side) + along * offset
}

// Measuring from this end stays accurate however far off the other is.
fn nearer_end(line: Segment) -> Vector {
  if line.from.max_abs_component() <= line.to.max_abs_component() { line.from } else { line.to }
}

// The parts of a curve that are inside, in order.
pub fn Window.cut_curve(self, curve: Segment) -> List<Span> {
  // Between two turning times, a curve crosses each side once at most.
  turns = [0.0] + curve.turning_times() + [1.0]
  var times = copy turns
  for at in 1..turns.size {
    times.extend(sides.filter_map(side => @crossing_time(side, curve, turns[at - 1], turns[at])))
  }

  times.sort_by(time => time)
  var spans = List<Span>()
  for at in 1..times.size {
    (start, end) = (times[at - 1], times[at])
    middle = curve.at((start + end) / 2.0)
    if sides.any(side => @beyond(side, middle) > slack) { continue }
    if spans.last()?.end == start {
      spans[spans.size - 1].end = end
    } else {
      spans.push(Span { start, end })
    }
  }

  spans
}

fn Window.crossing_time(self, side: Vector, curve: Segment, start: F64, end: F64) -> F64? {
  (first, last) = (@beyond(side, curve.at(start)), @beyond(side, curve.at(end)))
  if max(first, last) <= slack or min(first, last) >= -slack { return none }

  var inside = start, outside = end
  if first > last { swap(edit inside, edit outside) }
  loop {
    middle = (inside + outside) / 2.0
    if middle == inside or middle == outside { return inside }
    if @beyond(side, curve.at(middle)) > 0.0 { outside = middle } else { inside = middle }
  }
}

// Whether a segment can be cut accurately. A huge one can if it's plainly nowhere near.
pub fn Window.can_cut(self, segment: Segment) -> Bool {
  // No step of the arithmetic makes a number 16 times as large.
  (low, high) = segment.bounds()
  if not (low * 16.0).is_finite() or not (high * 16.0).is_finite() { return false }

  // An error along a line doesn't move it, so one that's level or upright may be any length.
  is_line = segment.bend is :straight
  near = nearer_end(segment).abs()
  magnitude = if is_line { min(near.x, near.y) } else { high.max(-low).max_abs_component() }
  if magnitude <= max_magnitude { return true }

  wider = Window { corner: @corner + vec2(magnitude, magnitude) / max_magnitude }
  if is_line { wider.cut_line(segment) is none } else { wider.cut_curve(segment).is_empty() }
}
