// Draws a piece that pauses would leave gaps in. A flight takes a run-up in the dark, and its aim
// runs on past its last edge, so the beam is at speed at both ends.
part of tracer

// Draws a piece in as many flights as it takes. Returns none if some edge has a gap even when it's
// flown alone, as it may when the field's border leaves no room for a run-up.
fn Tracer.fly(edit self, edges: [Edge]) -> Leg? fails FrameFull {
  require not edges.is_empty()
  claim @continues(old self)
  claim if succeeds and result is some(leg) { @has_traced(old self, edges, leg) }

  first = try @fly_some(edges)
  var done = first.edge_count
  while done < edges.size {
    invariant @adds_only(old self, edges) and @lights_ends(first.start, edges, 2 * done)

    spec before = self
    next = try @fly_some(edges[done..])
    proof stays_lit(before, self, first.start, first.start, edges, edges)
    proof stays_lit(self, self, next.start, first.start, edges[done..], edges)
    done += next.edge_count
  }

  Leg { start: first.start, end: @samples.size, outcome: :flown }
}

data Flight { start: Size, edge_count: Size }

// Draws some of the leading edges in one flight, with no gap.
fn Tracer.fly_some(edit self, edges: [Edge]) -> Flight? fails FrameFull {
  claim @continues(old self)
  claim if succeeds and result is some(flight) {
    @adds_only(old self, edges)
      and @lights_ends(flight.start, edges, 2 * flight.edge_count)
      and @has_traveled(
        old self,
        flight.start,
        edges[0].from,
        run_up_length(@mirrors, @tuning.tolerance, @min_speed),
      )
  }

  before = @mark()
  var count = edges.size, cut = 1
  loop {
    course = @flight_course(edges[..count])
    pass = @draw(edges[..count], course)
    proof stays_lit(self, self, pass.start, pass.start, edges[..count], edges)
    if pass.coverage.is_whole(edges[..count]) {
      return Flight { start: pass.start, edge_count: count }
    }

    if count == 1 { return none }

    // Run out where the aim was when the gap appeared, or else further and further before that.
    @rewind(before)
    fewest = if count > course.straight { course.straight } else { 1 }
    count = max(min(pass.aim_edge + 1, count - cut), fewest)
    cut *= 2
  }
}

fn Tracer.flight_course(self, edges: [Edge]) -> Course {
  straight = straight_count(edges, @tuning.tolerance / 4)

  // At full speed, no sample might be wholly near a short edge.
  gentle = @gentle_spacing()
  Course {
    manner: :flying,
    spacing: min(@tuning.spacing * fine_per_unit, max(chord(edges[..straight]).length, gentle)),
    straight,
  }
}

// Takes a run-up to some edges, and goes along them. It gives up at its first gap.
fn Tracer.pass_in_flight(edit self, edges: [Edge], spacing: Int, straight: Size) -> Pass
    fails FrameFull {
  claim @continues(old self)
  claim if succeeds { @has_made_pass(old self, edges, :flying, result) }

  first = chord(edges[..straight])
  var pass = @begin_pass(first, spacing, @run_up(:flying))
  pass.approaching = first
  spec arrived = self
  @aim_along(first, straight - 1, edges, edit pass)
  for at in straight..edges.size {
    invariant @continues_pass(arrived, edges, arrived.samples.size, pass)

    @turn_onto(edges[at], edges, edit pass)
    if pass.coverage.has_gap { return pass }
    @aim_along(edges[at], at, edges, edit pass)
  }

  last = if straight == edges.size { first } else { edges[edges.size - 1] }
  @run_out(last, edges, edit pass)
  pass
}

// Aims on past the end of the last line until the beam has caught up with that end. It then goes on
// while more light could still make the pass whole, unless the border has stopped the aim.
fn Tracer.run_out(edit self, last: Edge, edges: [Edge], edit pass: Pass) fails FrameFull {
  proved require @is_in_pass(edges, pass)
  claim @continues_pass(old self, edges, old pass.start, pass)

  loop {
    aim = last.point_at(last.length + pass.distance)
    is_moving = aim != @aim
    @move_in_light(aim, edges, edit pass)
    may_do_more = is_moving and not pass.coverage.is_whole(edges) and not pass.coverage.has_gap
    if @has_caught_up(last) and not may_do_more { return }
    pass.distance += pass.spacing
  }
}

// A distance in units that's ample for the beam to get up to `min_speed`, wherever travel leaves
// it.
pub fn run_up_length(pair: Mirrors, tolerance: Tolerance, min_speed: Speed) -> Int {
  4 * min_speed * pair.response_time() + tolerance
}
