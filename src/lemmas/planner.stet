// Carries what the tracer promises of each piece through to the finished frame.
part of planner

import ../fidelity { is_part_of }
import ../flashes { Flash, later_samples_change_nothing, light_of, stays_on }
import ../interlock { is_darkened }
import ../mirrors { Mirrors }
import ../nearness { either_end_may_be_first }
import ../strokes { Edge, End, is_chain }
import ../tracer { is_on_some }

spec fn Planner.is_drawn(self, played: [Sample], legs: [Leg], pieces: [Piece]) -> Bool {
  legs.size == pieces.size
    and is_dark_between(played, legs)
    and every at in 0..legs.size { @showing(played).draws(pieces[at], legs[at]) }
}

spec fn Planner.owns(self, pen: Tracer) -> Bool {
  pen.mirrors == @projector.mirrors
    and pen.tuning == @tuning
    and pen.min_speed == @projector.min_speed
}

proof fn traced_leg_draws(
  bench: Planner,
  before: Tracer,
  pen: Tracer,
  piece: Piece,
  entry: Int,
  edges: [Edge],
  leg: Leg,
) {
  require bench.owns(pen), pen.has_traced(before, edges, leg)
  require piece.is_made_of(edges), is_chain(edges)
  require 0 <= entry < piece.points.size,
    piece.closed or entry == 0 or entry == piece.points.size - 1
  require edges.size == 0 or edges[0].from == piece.points[entry]
  claim bench.showing(pen.samples).draws(piece, leg)

  showing = bench.showing(pen.samples)
  prove every flash: Flash {
    if is_on_some(flash, edges, showing.tolerance) { is_part_of(flash, piece, showing.tolerance) }
  } by {
    edges_are_lines(flash, piece, edges, showing.tolerance)
  }

  prove showing.lights_only(piece, leg)
  if edges.size > 0 and leg.outcome is not :broken {
    prove every end: End {
      if pen.lights(leg.start, edges, end) { showing.lights(end, piece, leg) }
    }
  }
}

proof fn edges_are_lines(flash: Flash, piece: Piece, edges: [Edge], tolerance: Int) {
  require piece.is_made_of(edges), is_on_some(flash, edges, tolerance)
  claim is_part_of(flash, piece, tolerance)

  prove every edge in edges {
    if stays_on(flash.sweep, edge.from, edge.to, tolerance) {
      stays_on(flash.sweep, edge.to, edge.from, tolerance)
    }
  } by {
    either_end_may_be_first(edge.from, edge.to, tolerance)
  }
}

proof fn stays_drawn(bench: Planner, start: [Sample], whole: [Sample], piece: Piece, leg: Leg) {
  require start.is_prefix_of(whole), bench.showing(start).draws(piece, leg)
  claim bench.showing(whole).draws(piece, leg)

  later_samples_change_nothing(bench.projector.mirrors, start, whole)
  prove every end: End {
    if bench.showing(start).lights(end, piece, leg) { bench.showing(whole).lights(end, piece, leg) }
  }
}

proof fn darkness_changes_nothing(
  bench: Planner,
  start: [Sample],
  whole: [Sample],
  legs: [Leg],
  pieces: [Piece],
) {
  require bench.is_drawn(start, legs, pieces), tracer.adds_only_darkness(start, whole)
  claim bench.is_drawn(whole, legs, pieces)

  prove every at in 0..legs.size { bench.showing(whole).draws(pieces[at], legs[at]) } by {
    stays_drawn(bench, start, whole, pieces[at], legs[at])
  }
}

proof fn interlock_spares_leg(
  bench: Planner,
  plan: [Sample],
  safe: [Sample],
  piece: Piece,
  leg: Leg,
) {
  require is_darkened(safe, plan), bench.projector.darkens_only_hazards(safe, plan)
  require bench.showing(plan).draws(piece, leg)
  claim bench.showing(safe).draws(piece, leg)

  pair = bench.projector.mirrors
  prove every at in 0..plan.size + 1 {
    beam_after(pair, safe[..at]) == beam_after(pair, plan[..at])
  }

  each_flash(pair, plan)
  each_flash(pair, safe)
  prove every at in 0..plan.size {
    light_of(pair, safe)[at].sweep == light_of(pair, plan)[at].sweep
  }

  prove every end: End {
    if bench.showing(plan).lights(end, piece, leg) { bench.showing(safe).lights(end, piece, leg) }
  }

  prove bench.showing(safe).lights_only(piece, leg)
}

proof fn each_flash(pair: Mirrors, played: [Sample]) {
  claim every at in 0..played.size {
    light_of(pair, played)[at].color == played[at].color
      and light_of(pair, played)[at].sweep
        == pair.sweep(beam_after(pair, played[..at]), played[at].aim)
  }

  if played.size > 0 { each_flash(pair, played[..played.size - 1]) }
}
