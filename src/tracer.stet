// Turns strokes into samples. It runs the mirrors as it goes, so each pause lasts as long as they
// need, and each color changes when the beam gets there.
import ./coverage { Coverage }
import ./field { Bounds, Point, fine_per_unit }
import ./interlock { Speed, stops }
import ./mirrors { Beam, Mirrors, Sweep, parked, ticks_per_point }
import ./nearness { Tolerance, is_near_line, is_on }
import ./samples { Color, Sample, dark }
import ./strokes { Edge }
import ./tuning { Tuning }

// Nobody sees an overshoot in the dark, so travel is this many times as fast as drawing.
const travel_speedup = 8

// With fewer, the aim could step right over a small loop, and the beam would never move.
const min_stroke_points = 6

pub data FrameFull {}

// A stroke is broken if its light has a gap where the beam is too slow, or strays.
pub type Outcome = whole | broken

// The samples in `start..end` draw one stroke. The travel to it is over by then.
pub data Leg { start: Size = 0, end: Size = 0, outcome: Outcome = :whole }

// The beam's progress in one pass along some edges. It's on `beam_edge`, which may be several
// behind the aim.
type Pass { coverage: Coverage, beam_edge: Size = 0 }

pub type Tracer {
  mirrors: Mirrors,
  tuning: Tuning,
  min_speed: Speed,
  pub readonly capacity: Size,
  samples: List<Sample> = [],
  aim: Point = field.center,
  beam: Beam = parked,
}

pub fn Tracer.new(pair: Mirrors, tuned: Tuning, min_speed: Speed, capacity: Size) -> Tracer {
  Tracer { mirrors: pair, tuning: tuned, min_speed, capacity }
}

// Travels to a stroke in the dark, and draws it.
pub fn Tracer.trace(edit self, edges: [Edge]) -> Leg fails FrameFull {
  first = edges.first() else return Leg {}
  @travel_to(first.from)
  start = @samples.size
  outcome = if @draw(edges) { Outcome.whole } else { :broken }
  Leg { start, end: @samples.size, outcome }
}

// Brings the mirrors to rest in the center, and returns all of the samples.
pub fn Tracer.finish(take self) -> List<Sample> fails FrameFull {
  claim if succeeds { adds_only_darkness(old @samples, result) }

  @travel_to(field.center)
  while @beam != parked { @move_in_dark(field.center) }
  take @samples
}

spec fn adds_only_darkness(before: [Sample], after: [Sample]) -> Bool {
  after.size >= before.size and every at in 0..after.size {
    if at < before.size { after[at] == before[at] } else { after[at].color == dark }
  }
}

fn Tracer.travel_to(edit self, end: Point) fails FrameFull {
  claim adds_only_darkness(old @samples, @samples)

  // Travel isn't over until the beam itself has arrived, and not just its aim.
  claim if succeeds {
    4 * (@beam.x.position - end.x * fine_per_unit).abs() <= @tuning.tolerance * fine_per_unit
      and 4 * (@beam.y.position - end.y * fine_per_unit).abs() <= @tuning.tolerance * fine_per_unit
  }

  start = @aim
  steps = start.jump_to(end).ceil_div(@tuning.spacing * travel_speedup)
  for step in 1..=steps { @move_in_dark(start.toward(end, step, steps)) }

  margin = @tuning.tolerance * fine_per_unit / 4
  while not @mirrors.have_settled(@beam, end, margin) { @move_in_dark(end) }
}

fn Tracer.move_in_dark(edit self, aim: Point) fails FrameFull {
  @emit(aim, dark, @mirrors.sweep(@beam, aim).end)
}

// Points are evenly spaced along the whole stroke, so a curve of many short edges costs no more
// than its length. The spacing only starts again after a pause. Returns false if it left a gap.
fn Tracer.draw(edit self, edges: [Edge]) -> Bool fails FrameFull {
  require not edges.is_empty()

  spacing = min(@tuning.spacing * fine_per_unit, edges.sum(edge => edge.length) / min_stroke_points)
  var distance = spacing, pass = Pass { coverage: Coverage(@tuning.tolerance) }
  for at, edge in edges {
    while at > 0 and not @can_turn_onto(edge) {
      @move_in_light(edge.from, edges, at - 1, edit pass)
      distance = spacing
    }

    while distance < edge.length {
      @move_in_light(edge.point_at(distance), edges, at, edit pass)
      distance += spacing
    }

    distance -= edge.length
  }

  // The light stays on while the beam catches up with the end.
  last = edges[edges.size - 1]
  near_end = last.length / fine_per_unit - @tuning.tolerance / 4
  loop {
    @move_in_light(last.to, edges, edges.size - 1, edit pass)
    if last.progress(@beam.spot()) >= near_end { break }
  }

  pass.coverage.is_whole(edges)
}

// Whether the beam is lined up behind an edge, so that it can follow without cutting the corner. On
// a gentle bend it already is. The sharper the corner, the nearer the beam has to come first.
fn Tracer.can_turn_onto(self, edge: Edge) -> Bool {
  margin = @tuning.tolerance / 2
  edge.offset(@beam.spot()) <= margin and edge.progress(@beam.spot()) <= margin
}

// The sample takes the color of the edge that the beam is on halfway through it, which shifts each
// change of color by the lag at that place.
fn Tracer.move_in_light(edit self, aim: Point, edges: [Edge], aim_edge: Size, edit pass: Pass)
    fails FrameFull {
  sweep = @mirrors.sweep(@beam, aim)
  halfway = sweep.path[ticks_per_point / 2]
  ahead = edges[pass.beam_edge + 1..aim_edge + 1]
  if ahead.find_last_where(edge => edge.progress(halfway) >= 0) is some(passed) {
    pass.beam_edge += passed + 1
  }

  // The spacing should keep the beam this near, but the worst mirrors stray at any spacing.
  edge = edges[pass.beam_edge]
  is_on_edge = keeps_to(sweep, edge, @tuning.tolerance)
  @emit(aim, if is_on_edge { edge.color } else { dark }, sweep.end)

  // The interlock will darken a sample that stops.
  if is_on_edge and not stops(sweep, @min_speed) {
    pass.coverage.add_light(sweep, edges, pass.beam_edge)
  } else {
    pass.coverage.add_darkness(sweep, edges)
  }
}

fn keeps_to(sweep: Sweep, edge: Edge, tolerance: Tolerance) -> Bool {
  claim if result {
    every spot in sweep.path { is_on(spot, edge.from, edge.to, tolerance) }
  }

  // The first test is quicker, and is nearly always enough.
  is_near_line(sweep.bounds(), edge.from, edge.to, tolerance)
    or sweep.path.all(
      spot => is_near_line(Bounds.between(spot, spot), edge.from, edge.to, tolerance)
    )
}

// Adds a sample, which leaves the mirrors at `beam`.
fn Tracer.emit(edit self, aim: Point, color: Color, beam: Beam) fails FrameFull {
  if @samples.size >= @capacity { fail FrameFull {} }
  @samples.push(Sample { aim, color })
  @aim = aim
  @beam = beam
}
