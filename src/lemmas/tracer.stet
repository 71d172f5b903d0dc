// What the tracer's steps promise each other.
part of tracer

// Whether this tracer has only added samples to an earlier one, and lit only these edges.
spec fn Tracer.adds_only(self, before: Tracer, edges: [Edge]) -> Bool {
  @continues(before) and every at in before.samples.size..@samples.size {
    @light()[at].color == dark or is_on_some(@light()[at], edges, @tuning.tolerance)
  }
}

pub spec fn is_on_some(flash: Flash, edges: [Edge], tolerance: Int) -> Bool {
  any edge in edges {
    flash.color == edge.color and stays_on(flash.sweep, edge.from, edge.to, tolerance)
  }
}

// Whether the samples before `start` are dark, and bring the beam to a point or its run-up.
spec fn Tracer.has_traveled(self, before: Tracer, start: Int, point: Point, run_up: Int) -> Bool {
  before.samples.size <= start <= @samples.size
    and has_arrived(beam_after(@mirrors, @samples[..start]), point, @tuning.tolerance, run_up)
    and every at in before.samples.size..start { @samples[at].color == dark }
}

// Whether the samples from `start` on light the first `count` of the edges' ends.
spec fn Tracer.lights_ends(self, start: Int, edges: [Edge], count: Int) -> Bool {
  edges.size > 0 and count <= 2 * edges.size and every at in 0..edges.size {
    (2 * at >= count or @lights(start, edges, edges[at].first_end()))
      and (2 * at + 1 >= count or @lights(start, edges, edges[at].last_end()))
  }
}

pub spec fn Tracer.lights(self, start: Int, edges: [Edge], end: End) -> Bool {
  opaque
  any at in 0..@samples.size {
    flash = @light()[at]
    at >= start
      and comes_to(flash.sweep, end.point, @tuning.tolerance)
      and suits(flash.color, end, @tuning.tolerance)
      and keeps_moving(flash.sweep, @min_speed)
      and is_on_some(flash, edges, @tuning.tolerance)
  }
}

// Whether a pass has an honest count of the edges' ends that it has lit.
spec fn Tracer.is_in_pass(self, edges: [Edge], pass: Pass) -> Bool {
  pass.start <= @samples.size
    and pass.coverage.tolerance == @tuning.tolerance
    and @lights_ends(pass.start, edges, pass.coverage.ends)
}

// Whether the added samples are more of the pass that began at the sample `start`.
spec fn Tracer.continues_pass(self, before: Tracer, edges: [Edge], start: Int, pass: Pass) -> Bool {
  @adds_only(before, edges) and @is_in_pass(edges, pass) and pass.start == start
}

// Whether the added samples are dark travel to some edges or their run-up, and then one pass.
spec fn Tracer.has_made_pass(
  self,
  before: Tracer,
  edges: [Edge],
  manner: Manner,
  pass: Pass,
) -> Bool {
  @adds_only(before, edges)
    and @is_in_pass(edges, pass)
    and @has_traveled(before, pass.start, edges[0].from, @run_up(manner))
}

// A point that's lit stays lit when there are more samples, and more edges.
proof fn stays_lit(
  before: Tracer,
  after: Tracer,
  start: Int,
  earlier: Int,
  few: [Edge],
  all: [Edge],
) {
  require after.continues(before), earlier <= start, every edge in few { all.has(edge) }
  claim every end: End {
    if before.lights(start, few, end) { after.lights(earlier, all, end) }
  }
}
