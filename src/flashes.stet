// Words for claims about what some samples draw. None of this runs.
import ./field { Point, fine_per_unit }
import ./interlock { beam_after }
import ./mirrors { Beam, Mirrors, Sweep, parked }
import ./nearness { is_at, is_on }
import ./samples { Color, Sample, dark }
import ./strokes { End }

// Where the beam really goes during one sample, and its color.
pub spec data Flash { sweep: Sweep, color: Color }

// What these samples do when they're played from the parked position.
pub spec fn light_of(pair: Mirrors, played: [Sample]) -> [Flash] {
  claim result.size == played.size

  last = played.last() else return []
  before = played[..played.size - 1]
  light_of(pair, before)
    + [Flash { sweep: pair.sweep(beam_after(pair, before), last.aim), color: last.color }]
}

pub spec fn stays_on(sweep: Sweep, from: Point, to: Point, tolerance: Int) -> Bool {
  opaque
  every spot in sweep.path { is_on(spot, from, to, tolerance) }
}

pub spec fn comes_to(sweep: Sweep, point: Point, tolerance: Int) -> Bool {
  opaque
  any spot in sweep.path { is_at(spot, point, tolerance) }
}

// A black line needs no light, and one that's no longer than the tolerance can make do with another
// color's. Any other line needs its own.
pub spec fn suits(light: Color, end: End, tolerance: Int) -> Bool {
  end.color == dark
    or light == end.color
    or (light != dark and is_at(end.other.spot(), end.point, tolerance))
}

// Whether each mirror is within a quarter of the tolerance of a point, but for a run-up.
pub spec fn has_arrived(beam: Beam, point: Point, tolerance: Int, run_up: Int) -> Bool {
  limit = (tolerance + 4 * run_up) * fine_per_unit
  4 * (beam.x.position - point.x * fine_per_unit).abs() <= limit
    and 4 * (beam.y.position - point.y * fine_per_unit).abs() <= limit
}

pub proof fn later_samples_change_nothing(pair: Mirrors, start: [Sample], whole: [Sample]) {
  require start.is_prefix_of(whole)
  claim light_of(pair, start).is_prefix_of(light_of(pair, whole))

  if start.size < whole.size {
    later_samples_change_nothing(pair, start, whole[..whole.size - 1])
  }
}

// A frame draws the same thing after any frames that park the mirrors.
pub proof fn frames_join_faithfully(pair: Mirrors, first: [Sample], second: [Sample]) {
  require beam_after(pair, first) == parked
  claim light_of(pair, first + second) == light_of(pair, first) + light_of(pair, second)
  claim beam_after(pair, first + second) == beam_after(pair, second)

  if second.size > 0 {
    frames_join_faithfully(pair, first, second[..second.size - 1])
  }
}
