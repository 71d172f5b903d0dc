// Fits a drawing into a frame: chooses its strokes, orders and traces them, and hands the result to
// the interlock.
import ./interlock { Frame, Projector, beam_after }
import ./mirrors { parked }
import ./samples { Sample, dark }
import ./strokes { Stroke }
import ./tracer { FrameFull, Leg, Tracer, max_capacity }
import ./tuning { Tuning }
import ./field
import ./tour

// Most frames fit whole, and take one try. A huge one isn't ordered whole just to find that it
// doesn't.
const first_try = 4096

pub type FrameSize = Int where 1 <= it <= max_capacity

pub data Planner { projector: Projector, tuning: Tuning, frame_size: FrameSize }

// `kept` and `dropped` are indexes into the drawing, with the most important first. `legs` has one
// for each of `kept`. `needed` is the number of points before the frame was padded.
pub data Plan { frame: Frame, kept: List<Int>, legs: List<Leg>, dropped: List<Int>, needed: Size }

// The samples that draw some strokes, and each stroke's leg.
data Tracing { samples: List<Sample> = [], legs: List<Leg> = [] }

pub fn Planner.plan(self, drawing: [Stroke]) -> Plan {
  claim result.frame.samples.size == @frame_size
  claim @projector.plays_safely(result.frame.samples)
  claim beam_after(@projector.mirrors, result.frame.samples) == parked
  claim is_permutation(result.kept + result.dropped, range_list(0, drawing.size))
  claim every kept in result.kept {
    every dropped in result.dropped { drawing[dropped].importance <= drawing[kept].importance }
  }

  ranking = rank(drawing)
  Tracing { samples: traced, legs } = @trace_most(ranking.map(index => drawing[index]))
  padding = List.filled(@frame_size - traced.size, Sample { aim: field.center, color: dark })
  frame = @projector.make_safe(traced + padding) else panic("a traced frame parks the mirrors")
  Plan {
    frame,
    kept: ranking[..legs.size],
    legs,
    dropped: ranking[legs.size..],
    needed: traced.size,
  }
}

// The strokes' indexes, with the most important first. Of two equals, the earlier one comes first.
fn rank(drawing: [Stroke]) -> List<Int> {
  claim is_permutation(result, range_list(0, drawing.size))
  claim every index in result { 0 <= index < drawing.size }
  claim every later in 0..result.size {
    every earlier in 0..later {
      drawing[result[later]].importance <= drawing[result[earlier]].importance
    }
  }

  List.filled_by(drawing.size, index => index).sorted_by(index => -i128(drawing[index].importance))
}

// Traces as many of the leading strokes as fit, such that one more wouldn't.
// Each try is ordered afresh, since losing a stroke changes the best way around the others.
fn Planner.trace_most(self, ranked: [Stroke]) -> Tracing {
  var fitting = 0, traced = Tracing {}, too_many = ranked.size + 1
  var count = min(ranked.size, first_try)
  while count > fitting {
    if @try_tracing(ranked[..count]) is some(more) {
      (fitting, traced) = (count, more)
    } else {
      too_many = count
    }

    // Double the count until it's too many, and then bisect.
    count = if too_many > ranked.size {
      min(2 * count, ranked.size)
    } else {
      (fitting + too_many) / 2
    }
  }

  traced
}

fn Planner.try_tracing(self, drawing: [Stroke]) -> Tracing? {
  var pen = Tracer(@projector.mirrors, @tuning, @projector.min_speed, @frame_size)
  var legs = List.filled(drawing.size, Leg {})
  for visit in tour.order(drawing) {
    edges = drawing[visit.stroke].edges_from(visit.entry)
    legs[visit.stroke] = pen.trace(edges) catch FrameFull(_) { return none }
  }

  traced = pen.finish() catch FrameFull(_) { return none }
  Tracing { samples: traced, legs }
}
