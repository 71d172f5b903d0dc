// The last step for every frame. It runs the mirrors and the light together, and darkens each
// sample that would be a hazard. Only this module can make a Frame, so the rules here hold whatever
// the planner proposes.
must not panic

import ./areas { Area }
import ./field { Spot, fine_per_unit }
import ./mirrors { Beam, Mirrors, Sweep, parked, ticks_per_point }
import ./samples { Sample, dark }

// In units for each point.
pub type Speed = Int where 1 <= it <= 65_535

// A beam counts as stopped when neither mirror is moving at `min_speed`.
pub data Projector { mirrors: Mirrors, forbidden: List<Area>, min_speed: Speed }

// Samples that begin and end with the mirrors parked, and are safe to play from there. The counts
// say how many were darkened, and why.
pub type Frame {
  pub readonly samples: List<Sample>,
  pub readonly forbidden_count: Size,
  pub readonly stopped_count: Size,
}

// The state of the mirrors after they've played these samples from their parked position.
pub spec fn beam_after(pair: Mirrors, played: [Sample]) -> Beam {
  last = played.last() else return parked
  pair.sweep(beam_after(pair, played[..played.size - 1]), last.aim).end
}

// Whether the beam keeps moving and keeps out of every forbidden area during each lit sample.
pub spec fn Projector.plays_safely(self, played: [Sample]) -> Bool {
  every at in 0..played.size {
    if played[at].color != dark {
      @is_harmless(@mirrors.sweep(beam_after(@mirrors, played[..at]), played[at].aim))
    }
  }
}

spec fn Projector.is_harmless(self, sweep: Sweep) -> Bool {
  keeps_moving(sweep, @min_speed) and every area in @forbidden { keeps_out(sweep, area) }
}

pub spec fn keeps_moving(sweep: Sweep, min_speed: Int) -> Bool {
  least = min_speed * fine_per_unit
  every tick in 0..ticks_per_point {
    (sweep.path[tick + 1].x - sweep.path[tick].x).abs() * ticks_per_point >= least
      or (sweep.path[tick + 1].y - sweep.path[tick].y).abs() * ticks_per_point >= least
  }
}

// This covers every spot between two ticks, so a fast beam can't step over a thin area.
spec fn keeps_out(sweep: Sweep, area: Area) -> Bool {
  every tick in 0..ticks_per_point {
    every spot: Spot {
      if lies_between(sweep.path[tick], spot, sweep.path[tick + 1]) { not area.contains(spot) }
    }
  }
}

spec fn lies_between(from: Spot, spot: Spot, to: Spot) -> Bool {
  (from.x <= spot.x <= to.x or to.x <= spot.x <= from.x)
    and (from.y <= spot.y <= to.y or to.y <= spot.y <= from.y)
}

// Returns none if the plan doesn't leave the mirrors parked, since the next frame relies on that.
pub fn Projector.make_safe(self, plan: [Sample]) -> Frame? {
  claim (result is not none) == (beam_after(@mirrors, plan) == parked)
  claim if result is some(frame) {
    @plays_safely(frame.samples) and beam_after(@mirrors, frame.samples) == parked
  }

  // It only ever turns the light off, and never without a reason.
  claim if result is some(frame) { is_darkened(frame.samples, plan) }
  claim if result is some(frame) { @darkens_only_hazards(frame.samples, plan) }

  var safe = List<Sample>(), beam = parked, forbidden_count = 0, stopped_count = 0
  for at, sample in plan {
    invariant beam == beam_after(@mirrors, plan[..at]) and beam == beam_after(@mirrors, safe)

    sweep = @mirrors.sweep(beam, sample.aim)
    hazard = if sample.is_lit() { @hazard(sweep) } else { none }
    if hazard == :forbidden { forbidden_count += 1 }
    if hazard == :stopped { stopped_count += 1 }
    safe.push(if hazard is none { sample } else { Sample { ..sample, color: dark } })
    beam = sweep.end
  }

  if beam != parked { return none }
  Frame { samples: safe, forbidden_count, stopped_count }
}

pub spec fn is_darkened(safe: [Sample], plan: [Sample]) -> Bool {
  safe.size == plan.size and every at in 0..plan.size {
    safe[at].aim == plan[at].aim and (safe[at].color == plan[at].color or safe[at].color == dark)
  }
}

pub spec fn Projector.darkens_only_hazards(self, safe: [Sample], plan: [Sample]) -> Bool {
  safe.size <= plan.size and every at in 0..safe.size {
    sweep = @mirrors.sweep(beam_after(@mirrors, plan[..at]), plan[at].aim)
    safe[at] == plan[at] or @may_trespass(sweep) or not keeps_moving(sweep, @min_speed)
  }
}

// This is the code's own test, on the upright box around the beam's path.
pub spec fn Projector.may_trespass(self, sweep: Sweep) -> Bool {
  any area in @forbidden { not area.is_clear_of(sweep.bounds()) }
}

type Hazard = forbidden | stopped

fn Projector.hazard(self, sweep: Sweep) -> Hazard? {
  claim if result is none { @is_harmless(sweep) }
  claim result is none or @may_trespass(sweep) or not keeps_moving(sweep, @min_speed)

  bounds = sweep.bounds()
  if not @forbidden.all(area => area.is_clear_of(bounds)) { return :forbidden }
  if stops(sweep, @min_speed) { :stopped } else { none }
}

pub fn stops(sweep: Sweep, min_speed: Speed) -> Bool {
  claim result == not keeps_moving(sweep, min_speed)

  least_move = min_speed * (fine_per_unit / ticks_per_point)
  for tick in 0..ticks_per_point {
    (from, to) = (sweep.path[tick], sweep.path[tick + 1])
    (x, y) = (to.x - from.x, to.y - from.y)
    if -least_move < x < least_move and -least_move < y < least_move { return true }
  }

  false
}

// Safe frames can be repeated, or played in any order.
pub proof fn frames_join_safely(projector: Projector, first: [Sample], second: [Sample]) {
  require projector.plays_safely(first), beam_after(projector.mirrors, first) == parked
  require projector.plays_safely(second), beam_after(projector.mirrors, second) == parked

  claim projector.plays_safely(first + second)
  claim beam_after(projector.mirrors, first + second) == parked

  // The mirrors go through the second frame just as if it had been played alone.
  prove every at in first.size..first.size + second.size {
    beam_after(projector.mirrors, (first + second)[..at])
      == beam_after(projector.mirrors, second[..at - first.size])
  }
}
