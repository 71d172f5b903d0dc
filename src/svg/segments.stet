// The true outline of a shape, before it becomes edges.
import math { pi }
import vectors { vec2 }
import ./transforms { Transform, Vector }

// Each segment begins where the one before it ends. If it's closed, the last leads back to the
// first.
pub data Subpath { segments: List<Segment> = [], closed: Bool = false }

pub data Segment { from: Vector, to: Vector, bend: Bend = :straight }

pub type Bend = straight | cubic(Vector, Vector) | arc(Arc)

// After turning by an angle a, an arc has moved by `ahead * sin(a) + inward * (1 - cos(a))`. Unlike
// a center and radii, this survives any transform, and stays accurate when it's nearly straight.
pub data Arc { ahead: Vector, inward: Vector, angle: F64 }

// How SVG describes an arc between two points. `tilt` is in degrees.
pub data ArcOptions {
  radii: Vector,
  tilt: F64 = 0.0,
  is_large: Bool = false,
  is_clockwise: Bool = true,
}

pub fn Subpath.has_length(self) -> Bool {
  @segments.any(segment => {
    (low, high) = segment.bounds()
    low != high
  })
}

pub fn quadratic(from: Vector, control: Vector, to: Vector) -> Segment {
  Segment { from, to, bend: :cubic(from.mix(control, 2.0 / 3.0), to.mix(control, 2.0 / 3.0)) }
}

pub fn arc(from: Vector, to: Vector, options: ArcOptions) -> Segment {
  radii = options.radii.abs()
  if from == to or radii.x == 0.0 or radii.y == 0.0 { return Segment { from, to } }

  // Work where the ellipse is a circle of radius 1. If that can't span the chord, it grows.
  chord = transforms.rotate(-options.tilt).apply(to - from).over(radii)
  length = chord.x.hypot(chord.y)
  grown = radii * max(length / 2.0, 1.0)
  small_half = min(length / 2.0, 1.0).asin()
  half = if options.is_large { pi - small_half } else { small_half }

  turn = if options.is_clockwise { 1.0 } else { -1.0 }
  tangent = (chord / length).rotate(vec2(half.cos(), -turn * half.sin()))
  back = transforms.rotate(options.tilt).after(transforms.scale(grown.x, grown.y))
  (ahead, inward) = (back.apply(tangent), back.apply(tangent.perpendicular() * turn))
  Segment { from, to, bend: :arc(Arc { ahead, inward, angle: 2.0 * half }) }
}

pub fn Segment.transformed(self, moves: Transform) -> Segment {
  bend: Bend = match @bend {
    :straight => :straight
    :cubic(first, second) => :cubic(moves.apply(first), moves.apply(second))
    :arc(Arc { ahead, inward, angle }) =>
      :arc(Arc { ahead: moves.apply_to_step(ahead), inward: moves.apply_to_step(inward), angle })
  }

  Segment { from: moves.apply(@from), to: moves.apply(@to), bend }
}

// A segment is traced as its time goes from 0 to 1.
pub fn Segment.at(self, time: F64) -> Vector {
  if time == 1.0 { return @to }
  match @bend {
    :straight => @from.mix(@to, time)
    :cubic(first, second) => {
      (a, b, c) = (@from.mix(first, time), first.mix(second, time), second.mix(@to, time))
      a.mix(b, time).mix(b.mix(c, time), time)
    }
    :arc(Arc { ahead, inward, angle }) => {
      half_sine = (angle * time / 2.0).sin()
      @from + ahead * (angle * time).sin() + inward * (2.0 * half_sine * half_sine)
    }
  }
}

// The times when x or y turns back, in order, after 0 and before 1.
pub fn Segment.turning_times(self) -> List<F64> {
  times: List<F64> = match @bend {
    :straight => []
    :cubic(first, second) => {
      (a, b, c) = (first - @from, second - first, @to - second)
      zeros_of_speed(a.x, b.x, c.x) + zeros_of_speed(a.y, b.y, c.y)
    }
    :arc(Arc { ahead, inward, angle }) => [ahead.x / inward.x, ahead.y / inward.y].flat_map(
      ratio => {
        [0.0, pi, 2.0 * pi].map(turned => (turned - ratio.atan()) / angle)
      }
    )
  }

  times.filter(time => 0.0 < time < 1.0).sorted_by(time => time)
}

// When a cubic's coordinate stands still, given its three steps from one control point to the next.
// A root that doesn't exist is NaN or infinite.
fn zeros_of_speed(first: F64, second: F64, third: F64) -> List<F64> {
  (a, half_b) = (first - 2.0 * second + third, second - first)

  // Dividing by the size keeps the products from overflowing.
  size = max(a.abs(), max(half_b.abs(), first.abs()))
  root = ((half_b / size).powi(2) - (a / size) * (first / size)).sqrt() * size
  q = -(half_b + root.copysign(half_b))
  [q / a, first / q]
}

// A bound on how far the segment and its chord are from each other between two times. That's an
// eighth of the greatest acceleration times the square of the duration, so cutting it into n equal
// parts divides the bound by n squared.
pub fn Segment.bow(self, start: F64, end: F64) -> F64 {
  duration = end - start
  match @bend {
    :straight => 0.0
    :cubic(first, second) => {
      (early, late) = (@from - first * 2.0 + second, first - second * 2.0 + @to)
      acceleration = 6.0 * max(early.mix(late, start).length(), early.mix(late, end).length())
      acceleration * duration * duration / 8.0
    }
    :arc(curve) => curve.major_radius() * (curve.angle * duration).powi(2) / 8.0
  }
}

fn Arc.major_radius(self) -> F64 {
  (sum, difference) = (@ahead + @inward.perpendicular(), @ahead - @inward.perpendicular())
  (sum.x.hypot(sum.y) + difference.x.hypot(difference.y)) / 2.0
}

// The low and high corners of a box that holds the segment. It may not be the smallest.
pub fn Segment.bounds(self) -> (Vector, Vector) {
  (low, high) = (@from.min(@to), @from.max(@to))
  match @bend {
    :straight => (low, high)
    :cubic(first, second) => (low.min(first).min(second), high.max(first).max(second))
    :arc(curve) => {
      reach = curve.major_radius() * min(curve.angle, 2.0)
      (low - vec2(reach, reach), high + vec2(reach, reach))
    }
  }
}
