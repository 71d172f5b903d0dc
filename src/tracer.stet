// Turns pieces into samples. It runs the mirrors as it goes, so each pause lasts as long as they
// need, and each color changes when the beam gets there.
part flights, lemmas/tracer

import ./coverage { Coverage }
import ./field { Bounds, Point, fine_per_unit }
import ./flashes {
  Flash, comes_to, has_arrived, later_samples_change_nothing, light_of, stays_on, suits,
}
import ./interlock { Speed, beam_after, keeps_moving, stops }
import ./mirrors { Beam, Mirrors, Sweep, parked, ticks_per_point }
import ./nearness { Tolerance, is_near_line }
import ./samples { Color, Sample, dark }
import ./strokes { Edge, End, chord, straight_count }
import ./tuning { Tuning }

// Nobody sees an overshoot in the dark, so travel is this many times as fast as drawing.
const travel_speedup = 8

// With fewer, the aim could step right over a small loop, and the beam would never move.
const min_piece_points = 6

// The stream's format has 16 bits for a frame's size.
pub const max_capacity = 65_535

pub data FrameFull {}

// The two ways to draw a piece.
type Manner = pausing | flying

// How a piece was drawn.
pub type Outcome =
  | paused  // whole, with pauses at its corners
  | flown   // whole, with run-ups and run-outs in the dark
  | broken  // with pauses, and with gaps where the beam is too slow or strays

// The samples in `start..end` draw one piece. The travel to it is over by then.
pub data Leg { start: Size = 0, end: Size = 0, outcome: Outcome = :paused }

// How to aim along some edges. The spacing is in fine units. A flight takes the first `straight` of
// them as one line.
data Course { manner: Manner, spacing: Int, straight: Size = 1 }

// One pass along some edges, from the sample `start` on. The next aim is `distance` along the aim's
// edge, in fine units like the spacing. The beam's edge may be several behind the aim's. During a
// run-up, `approaching` is the line that the beam hasn't reached yet.
data Pass {
  start: Size,
  spacing: Int,
  distance: Int,
  coverage: Coverage,
  approaching: Edge? = none,
  aim_edge: Size = 0,
  beam_edge: Size = 0,
  has_missed_color: Bool = false,
}

// A place in the samples that the tracer can go back to.
type Mark { size: Size, aim: Point, beam: Beam }

pub type Tracer {
  pub readonly mirrors: Mirrors,
  pub readonly tuning: Tuning,
  pub readonly min_speed: Speed,
  pub readonly capacity: Size,
  pub readonly samples: List<Sample> = [],
  aim: Point = field.center,
  beam: Beam = parked,
}
  claim @beam == beam_after(@mirrors, @samples)

pub spec fn Tracer.light(self) -> [Flash] { light_of(@mirrors, @samples) }

// Whether this is an earlier tracer with samples added.
pub spec fn Tracer.continues(self, before: Tracer) -> Bool {
  @mirrors == before.mirrors
    and @tuning == before.tuning
    and @min_speed == before.min_speed
    and before.samples.is_prefix_of(@samples)
    and before.light().is_prefix_of(@light())
}

// Whether the added samples are dark travel to some edges, and then a leg that draws them.
pub spec fn Tracer.has_traced(self, before: Tracer, edges: [Edge], leg: Leg) -> Bool {
  if edges.size == 0 { return self == before and leg == Leg {} }
  run_up = if leg.outcome is :flown {
    run_up_length(@mirrors, @tuning.tolerance, @min_speed)
  } else {
    0
  }

  @adds_only(before, edges)
    and leg.end == @samples.size
    and @has_traveled(before, leg.start, edges[0].from, run_up)
    and (leg.outcome is :broken or @lights_ends(leg.start, edges, 2 * edges.size))
}

pub fn Tracer.new(pair: Mirrors, tuned: Tuning, min_speed: Speed, capacity: Size) -> Tracer {
  Tracer { mirrors: pair, tuning: tuned, min_speed, capacity }
}

// Travels to a piece in the dark, and draws it. Sluggish mirrors creep into a pause, and the
// interlock darkens a beam that creeps. If that would leave a gap, the piece is flown instead.
pub fn Tracer.trace(edit self, edges: [Edge]) -> Leg fails FrameFull {
  claim if succeeds { @has_traced(old self, edges, result) }

  if edges.is_empty() { return Leg {} }
  before = @mark()
  if @try_drawing(edges, :pausing, @capacity) is some(paused) {
    if paused.outcome is not :broken or @tuning.spacing <= @min_speed { return paused }
  } else {
    @rewind(before)
    if not @fits_when_flown(edges) { fail FrameFull {} }
  }

  // A lack of room in this frame mustn't decide whether the piece has gaps.
  @rewind(before)
  if @try_drawing(edges, :flying, before.size + max_capacity) is some(flown) {
    if @samples.size > @capacity { fail FrameFull {} }
    return flown
  }

  @rewind(before)
  @trace_with_pauses(edges)
}

// Whether a piece has to be flown, and fits that way. Flights can take fewer points than pauses.
// They're tried first, so that a huge piece isn't traced whole for a small frame.
fn Tracer.fits_when_flown(edit self, edges: [Edge]) -> Bool {
  claim @continues(old self)

  before = @mark()
  if @tuning.spacing <= @min_speed or @try_drawing(edges, :flying, @capacity) is none {
    return false
  }

  @rewind(before)
  @try_drawing(edges, :pausing, before.size + max_capacity)?.outcome != :paused
}

// Returns none if flights leave a gap, or if the samples would outgrow `limit`. That stands in for
// the capacity during the try, and may be past the frame's end.
fn Tracer.try_drawing(edit self, edges: [Edge], manner: Manner, limit: Size) -> Leg? {
  claim @continues(old self)
  claim if result is some(leg) { @has_traced(old self, edges, leg) }

  capacity = replace(edit @capacity, limit)
  leg: Leg? = match manner {
    :pausing => @trace_with_pauses(edges) catch FrameFull(_) { none }
    :flying => @fly(edges) catch FrameFull(_) { none }
  }

  @capacity = capacity
  leg
}

fn Tracer.trace_with_pauses(edit self, edges: [Edge]) -> Leg fails FrameFull {
  claim @continues(old self)
  claim if succeeds { @has_traced(old self, edges, result) }

  spacing = min(@tuning.spacing * fine_per_unit, edges.sum(edge => edge.length) / min_piece_points)
  pass = @draw(edges, Course { manner: :pausing, spacing })
  outcome = if pass.coverage.is_whole(edges) { Outcome.paused } else { :broken }
  Leg { start: pass.start, end: @samples.size, outcome }
}

// A spacing, in fine units, at which the whole of a sample is near any detail that it passes.
fn Tracer.gentle_spacing(self) -> Int { max(@tuning.tolerance / 2, 2 * @min_speed) * fine_per_unit }

// How many units before its first edge a pass begins.
fn Tracer.run_up(self, manner: Manner) -> Int {
  match manner {
    :pausing => 0
    :flying => run_up_length(@mirrors, @tuning.tolerance, @min_speed)
  }
}

fn Tracer.mark(self) -> Mark { Mark { size: @samples.size, aim: @aim, beam: @beam } }

fn Tracer.rewind(edit self, mark: Mark) {
  proved require mark.size <= @samples.size
    and mark.beam == beam_after(@mirrors, @samples[..mark.size])

  @samples.truncate(mark.size)
  @aim = mark.aim
  @beam = mark.beam
}

// Brings the mirrors to rest in the center, and returns all of the samples.
pub fn Tracer.finish(take self) -> List<Sample> fails FrameFull {
  claim if succeeds { adds_only_darkness(old @samples, result) }

  @travel_to(field.center)
  while @beam != parked { @move_in_dark(field.center) }
  take @samples
}

pub spec fn adds_only_darkness(before: [Sample], after: [Sample]) -> Bool {
  after.size >= before.size and every at in 0..after.size {
    if at < before.size { after[at] == before[at] } else { after[at].color == dark }
  }
}

fn Tracer.travel_to(edit self, end: Point) fails FrameFull {
  claim adds_only_darkness(old @samples, @samples) and @adds_only(old self, [])

  // Travel isn't over until the beam itself has arrived, and not just its aim.
  claim if succeeds {
    4 * (@beam.x.position - end.x * fine_per_unit).abs() <= @tuning.tolerance * fine_per_unit
      and 4 * (@beam.y.position - end.y * fine_per_unit).abs() <= @tuning.tolerance * fine_per_unit
  }

  start = @aim
  steps = start.jump_to(end).ceil_div(@tuning.spacing * travel_speedup)
  for step in 1..=steps { @move_in_dark(start.toward(end, step, steps)) }

  margin = @tuning.tolerance * fine_per_unit / 4
  while not @mirrors.have_settled(@beam, end, margin) {
    invariant adds_only_darkness(old @samples, @samples) and @adds_only(old self, [])

    @move_in_dark(end)
  }
}

fn Tracer.move_in_dark(edit self, aim: Point) fails FrameFull {
  @emit(aim, dark, @mirrors.sweep(@beam, aim))
}

// Makes a pass along some edges, and does it again more slowly if it stepped over a color.
fn Tracer.draw(edit self, edges: [Edge], course: Course) -> Pass fails FrameFull {
  claim @continues(old self)
  claim if succeeds { @has_made_pass(old self, edges, course.manner, result) }

  before = @mark()
  pass = @make_pass(edges, course)
  if not pass.has_missed_color or course.spacing <= @gentle_spacing() { return pass }
  @rewind(before)
  @make_pass(edges, Course { ..course, spacing: @gentle_spacing() })
}

fn Tracer.make_pass(edit self, edges: [Edge], course: Course) -> Pass fails FrameFull {
  match course.manner {
    :pausing => @pass_with_pauses(edges, course.spacing)
    :flying => @pass_in_flight(edges, course.spacing, course.straight)
  }
}

// Travels to some edges, and goes along them from a pause at their start to a pause at their end.
fn Tracer.pass_with_pauses(edit self, edges: [Edge], spacing: Int) -> Pass fails FrameFull {
  claim @continues(old self)
  claim if succeeds { @has_made_pass(old self, edges, :pausing, result) }

  var pass = @begin_pass(edges[0], spacing, @run_up(:pausing))
  spec arrived = self
  for at, edge in edges {
    invariant @continues_pass(arrived, edges, arrived.samples.size, pass)

    if at > 0 { @turn_onto(edge, edges, edit pass) }
    @aim_along(edge, at, edges, edit pass)
  }

  // The light stays on while the beam catches up with the end.
  last = edges[edges.size - 1]
  loop {
    invariant @continues_pass(arrived, edges, arrived.samples.size, pass)

    @move_in_light(last.to, edges, edit pass)
    if @has_caught_up(last) { return pass }
  }
}

// Travels to where a pass begins, which is `run_up` units before the start of its first line.
fn Tracer.begin_pass(edit self, first: Edge, spacing: Int, run_up: Size) -> Pass fails FrameFull {
  claim @adds_only(old self, [])
  claim if succeeds {
    @has_traveled(old self, result.start, first.from, run_up) and result.start == @samples.size
  }

  distance = -run_up * fine_per_unit
  @travel_to(first.point_at(distance))
  Pass {
    start: @samples.size,
    spacing,
    distance: distance + spacing,
    coverage: Coverage(first.from, @tuning.tolerance),
  }
}

// Pauses at the corner before an edge, for as long as the beam needs.
fn Tracer.turn_onto(edit self, edge: Edge, edges: [Edge], edit pass: Pass) fails FrameFull {
  proved require @is_in_pass(edges, pass)
  claim @continues_pass(old self, edges, old pass.start, pass)

  while not @can_turn_onto(edge) {
    @move_in_light(edge.from, edges, edit pass)
    pass.distance = pass.spacing
  }
}

// Moves the aim along a line that ends where the edge at index `at` does.
//
// Points are evenly spaced along all of the edges, so a curve of many short ones costs no more than
// its length. The spacing only starts again after a pause.
fn Tracer.aim_along(edit self, line: Edge, at: Size, edges: [Edge], edit pass: Pass)
    fails FrameFull {
  proved require @is_in_pass(edges, pass)
  claim @continues_pass(old self, edges, old pass.start, pass)

  pass.aim_edge = at
  while pass.distance < line.length {
    invariant @continues_pass(old self, edges, old pass.start, pass)

    @move_in_light(line.point_at(pass.distance), edges, edit pass)
    pass.distance += pass.spacing
  }

  pass.distance -= line.length
}

// Whether the beam is level with the end of a pass's last line, or nearly so.
fn Tracer.has_caught_up(self, last: Edge) -> Bool {
  last.progress(@beam.spot()) >= last.length / fine_per_unit - @tuning.tolerance / 4
}

// Whether the beam is lined up behind an edge, so that it can follow without cutting the corner. On
// a gentle bend it already is. The sharper the corner, the nearer the beam has to come first.
fn Tracer.can_turn_onto(self, edge: Edge) -> Bool {
  margin = @tuning.tolerance / 2
  edge.offset(@beam.spot()) <= margin and edge.progress(@beam.spot()) <= margin
}

fn Tracer.move_in_light(edit self, aim: Point, edges: [Edge], edit pass: Pass) fails FrameFull {
  proved require @is_in_pass(edges, pass)
  claim @adds_only(old self, edges) and pass.start == old pass.start
  claim @is_in_pass(edges, pass)

  sweep = @mirrors.sweep(@beam, aim)
  if pass.approaching is some(line) and line.progress(sweep.end.spot()) < -@tuning.tolerance / 4 {
    @emit(aim, dark, sweep)
    return
  }

  pass.approaching = none
  shown = pass.choose_edge(edges, sweep, @samples.last()?.color else dark, @tuning.tolerance)

  // The spacing should keep the beam this near, but the worst mirrors stray at any spacing.
  edge = edges[shown]
  is_on_edge = keeps_to(sweep, edge, @tuning.tolerance)
  @emit(aim, if is_on_edge { edge.color } else { dark }, sweep)
  proof stays_lit(old self, self, pass.start, pass.start, edges, edges)

  // The interlock will darken a sample that stops.
  if is_on_edge and not stops(sweep, @min_speed) {
    prove @light()[@samples.size - 1] == Flash { sweep, color: edge.color }
    prove every end: End {
      if comes_to(sweep, end.point, @tuning.tolerance)
          and suits(edge.color, end, @tuning.tolerance) {
        @lights(pass.start, edges, end)
      }
    }

    pass.coverage.add_light(sweep, edges, shown)
  } else {
    pass.coverage.add_darkness(sweep, edges)
  }
}

// A sample takes the color of the edge that the beam is on halfway through it, which shifts each
// change of color by the lag at that place. Returns that edge's index.
//
// Every sample could then land on the same color of a fine pattern, even on black. So if the color
// would be the same as the `previous` sample's, an edge that was stepped over is shown instead.
fn Pass.choose_edge(
  edit self,
  edges: [Edge],
  sweep: Sweep,
  previous: Color,
  tolerance: Tolerance,
) -> Size {
  halfway = sweep.path[ticks_per_point / 2]
  next = @beam_edge + 1
  ahead = edges[next..@aim_edge + 1]
  passed = ahead.find_last_where(edge => edge.progress(halfway) >= 0) else return @beam_edge
  @beam_edge = next + passed

  (skipped, color) = (ahead[..passed], ahead[passed].color)
  if skipped.any(
    edge => edge.color != previous
      and edge.color != color
      and edge.length > tolerance * fine_per_unit
  ) {
    @has_missed_color = true
  }

  if color != previous { return @beam_edge }
  other = skipped.find_last_where(edge => edge.color != color) else return @beam_edge
  if keeps_to(sweep, skipped[other], tolerance) { return next + other }
  @has_missed_color = true
  @beam_edge
}

fn keeps_to(sweep: Sweep, edge: Edge, tolerance: Tolerance) -> Bool {
  claim if result { stays_on(sweep, edge.from, edge.to, tolerance) }

  // The first test is quicker, and is nearly always enough.
  is_near_line(sweep.bounds(), edge.from, edge.to, tolerance)
    or sweep.path.all(
      spot => is_near_line(Bounds.between(spot, spot), edge.from, edge.to, tolerance)
    )
}

fn Tracer.emit(edit self, aim: Point, color: Color, sweep: Sweep) fails FrameFull {
  proved require sweep == @mirrors.sweep(@beam, aim)
  claim @continues(old self)
  claim if succeeds { @light() == (old self).light() + [Flash { sweep, color }] }

  if @samples.size >= @capacity { fail FrameFull {} }
  @samples.push(Sample { aim, color })
  @aim = aim
  @beam = sweep.end
}
