// Random outlines for the tests of several modules, and a way to measure them.
import random
import vectors { vec2 }
import ./segments { ArcOptions, Segment }
import ./transforms { Vector }

pub fn random_place(edit rng: random.Rng, reach: F64) -> Vector {
  vec2(2.0 * rng.float() - 1.0, 2.0 * rng.float() - 1.0) * reach
}

pub fn random_segment(edit rng: random.Rng, from: Vector, reach: F64) -> Segment {
  (first, second) = (random_place(edit rng, reach), random_place(edit rng, reach))
  to = from + random_place(edit rng, reach)
  match rng.below(4) {
    0 => Segment { from, to }
    1 => Segment { from, to, bend: :cubic(from + first, to + second) }
    2 => segments.quadratic(from, from + first, to)
    else => segments.arc(from, to, ArcOptions {
      radii: first,
      tilt: 360.0 * rng.float(),
      is_large: rng.chance(0.5),
      is_clockwise: rng.chance(0.5),
    })
  }
}

pub fn places_on(segment: Segment, steps: Size, start: F64 = 0.0, end: F64 = 1.0) -> List<Vector> {
  List.filled_by(steps + 1, step => segment.at(start + (end - start) * F64(step) / F64(steps)))
}

pub fn distance_to_line(place: Vector, from: Vector, to: Vector) -> F64 {
  share = ((place - from).dot(to - from) / max((to - from).length_squared(), 1e-30)).clamp(0.0, 1.0)
  (place - from.mix(to, share)).length()
}
