// Fits a drawing into a frame: chooses its strokes, orders and traces them, and hands the result to
// the interlock.
part lemmas/choice, lemmas/planner

import ./fidelity { Showing, is_dark_between }
import ./interlock { Frame, Projector, beam_after }
import ./mirrors { parked }
import ./samples { Sample, dark }
import ./strokes { Piece, Stroke }
import ./tracer { FrameFull, Leg, Tracer, max_capacity }
import ./tuning { Tuning }
import ./field
import ./tour

// Most frames fit whole, and take one try. A huge one isn't ordered whole just to find that it
// doesn't.
const first_try = 4096

// Trying this many strokes alone costs about as much as fitting a crowded frame.
const min_sifted = 16

pub type FrameSize = Int where 1 <= it <= max_capacity

pub data Planner { projector: Projector, tuning: Tuning, frame_size: FrameSize }

// `kept` and `dropped` are indexes into the drawing, with the most important first. `legs` has one
// for each piece of each of `kept`, in that order. `needed` is the number of points before the
// frame was padded.
pub data Plan { frame: Frame, kept: List<Int>, legs: List<Leg>, dropped: List<Int>, needed: Size }

// The samples that draw some pieces, and each piece's leg.
data Tracing { samples: List<Sample> = [], legs: List<Leg> = [] }

// Some strokes that fit together, with the most important first.
data Fit { kept: List<Int> = [], tracing: Tracing = Tracing {} }

// `best` has the most leading strokes of a ranking that are known to fit. The first `too_many`
// don't, or there aren't that many.
data Search { best: Fit = Fit {}, too_many: Int }

fn Search.fitting(self) -> Size { @best.kept.size }

// The leading strokes of a ranking, each tried alone. Both lists keep its order.
data Sifted { oversize: List<Int> = [], others: List<Int> = [] }

fn Sifted.size(self) -> Int { @oversize.size + @others.size }

// The ranking without the oversize strokes that have been found so far.
fn Sifted.candidates(self, ranking: [Int]) -> List<Int> { @others + ranking[@size()..] }

pub fn Planner.plan(self, drawing: [Stroke]) -> Plan {
  claim result.frame.samples.size == @frame_size
  claim @projector.plays_safely(result.frame.samples)
  claim beam_after(@projector.mirrors, result.frame.samples) == parked
  claim is_permutation(result.kept + result.dropped, range_list(0, drawing.size))
  claim every kept in result.kept {
    every dropped in result.dropped { drawing[dropped].importance <= drawing[kept].importance }
  }

  // Every piece of every kept stroke is drawn in its own leg. Nothing else is lit, so travel and
  // dropped strokes aren't.
  claim result.legs.size == all_pieces(drawing, result.kept).size
  claim every at, piece in all_pieces(drawing, result.kept) {
    @showing(result.frame.samples).draws(piece, result.legs[at])
  }

  claim is_dark_between(result.frame.samples, result.legs)

  // A stroke is oversize just if it's dropped when it's alone. A crowded frame keeps none of those.
  claim if drawing.size == 1 { result.kept.is_empty() == @is_oversize(drawing[0]) }
  claim result.dropped.is_empty() or every kept in result.kept { not @is_oversize(drawing[kept]) }

  // Dropped strokes use no points: the frame needs just as many as the kept ones do by themselves.
  claim if result.kept.is_empty() {
    result.needed == 0
  } else {
    @try_tracing(gather_pieces(drawing, result.kept))?.samples.size == result.needed
  }

  // A frame isn't left empty if one of its most important strokes would fit.
  claim if result.kept.is_empty() {
    every at in 0..drawing.size {
      @is_oversize(drawing[at])
        or any other in drawing { other.importance > drawing[at].importance }
    }
  }

  ranking = rank(drawing)
  Fit { kept, tracing: Tracing { samples: traced, legs } } = @choose(drawing, ranking)
  spec pieces = all_pieces(drawing, kept)
  padding = List.filled(@frame_size - traced.size, Sample { aim: field.center, color: dark })
  spec padded = traced + padding
  frame = @projector.make_safe(traced + padding) else panic("a traced frame parks the mirrors")
  proof darkness_changes_nothing(self, traced, padded, legs, pieces)
  prove every at in 0..legs.size { @showing(frame.samples).draws(pieces[at], legs[at]) } by {
    interlock_spares_leg(self, padded, frame.samples, pieces[at], legs[at])
  }

  Plan { frame, kept, legs, dropped: without(ranking, kept), needed: traced.size }
}

pub spec fn Planner.showing(self, played: [Sample]) -> Showing {
  Showing { projector: @projector, tolerance: @tuning.tolerance, played }
}

pub spec fn all_pieces(drawing: [Stroke], indexes: [Int]) -> [Piece] {
  last = indexes.last() else return []
  all_pieces(drawing, indexes[..indexes.size - 1]) + (drawing.get(last)?.pieces else [])
}

fn gather_pieces(drawing: [Stroke], indexes: [Int]) -> List<Piece> {
  claim result == all_pieces(drawing, indexes)

  var pieces = List<Piece>()
  for index in indexes { pieces.extend(drawing[index].pieces) }
  pieces
}

// The strokes' indexes, with the most important first. Of two equals, the earlier one comes first.
fn rank(drawing: [Stroke]) -> List<Int> {
  claim is_permutation(result, range_list(0, drawing.size))
  claim is_ranked(drawing, result)

  List.filled_by(drawing.size, index => index).sorted_by(index => -i128(drawing[index].importance))
}

fn without(ranking: [Int], kept: [Int]) -> List<Int> {
  claim every index in result { ranking.has(index) and not kept.has(index) }
  claim if ranking.all_distinct(index => index)
      and kept.all_distinct(index => index)
      and kept.all(index => ranking.has(index)) {
    is_permutation(kept + result, ranking)
  }

  left_out = Set.of(kept)
  ranking.filter(index => not left_out.has(index))
}

// A crowded frame drops its oversize strokes, and fits the others as if those weren't there.
fn Planner.choose(self, drawing: [Stroke], ranking: [Int]) -> Fit {
  proved require is_ranked(drawing, ranking)
  claim @is_sound(drawing, result) and leads(drawing, result.kept, ranking)
  claim if ranking.size == 1 { result.kept.is_empty() == @is_oversize(drawing[ranking[0]]) }
  claim result.kept == ranking or every kept in result.kept { not @is_oversize(drawing[kept]) }
  claim if result.kept.is_empty() { @leads_with_oversize(drawing, ranking) }

  // A frame that fits whole, or has no oversize stroke, is left as `trace_most` has it.
  claim if @trace_most(drawing, ranking) returns plain {
    if plain.kept == ranking or (every index in ranking { not @is_oversize(drawing[index]) }) {
      result == plain
    }
  }

  // The whole frame is tried first, since an oversize stroke may fit in company by a lucky order.
  // This is only the first half of `trace_most`. The bisection waits, because it would be wasted on
  // a frame that turns out to have a backdrop, and has to be fitted again without it.
  search = @bracket(drawing, ranking)
  if search.fitting() == ranking.size { return take search.best }

  (sifted, fit) = @fit_without_oversize(drawing, ranking, search)
  @drop_outranked(drawing, ranking, sifted, fit)
}

// Fits a crowded frame without its oversize strokes. If it finds none, it carries on with `search`.
//
// Trying every stroke alone would cost far more than the fitting, so only the leading ones are
// tried. They have to include all that are kept, and the one that ends the fitting.
fn Planner.fit_without_oversize(
  self,
  drawing: [Stroke],
  ranking: [Int],
  take search: Search,
) -> (Sifted, Fit) {
  proved require is_ranked(drawing, ranking) and @has_searched(drawing, ranking, search)
  claim @has_fitted_others(drawing, ranking, result.0, result.1)
  claim if @bisect(drawing, ranking, old search) returns plain {
    if result.0.oversize.is_empty() { result.1 == plain }
  }

  var sifted = Sifted {}
  @sift(drawing, ranking, min_sifted, edit sifted)
  var fit = if sifted.oversize.is_empty() {
    @bisect(drawing, ranking, search)
  } else {
    @trace_most(drawing, sifted.candidates(ranking))
  }

  while sifted.others.size <= fit.kept.size and sifted.size() < ranking.size {
    invariant fit.kept.is_prefix_of(sifted.candidates(ranking))

    found = sifted.oversize.size
    @sift(drawing, ranking, 2 * (fit.kept.size + 1), edit sifted)
    if sifted.oversize.size > found { fit = @trace_most(drawing, sifted.candidates(ranking)) }
  }

  (sifted, fit)
}

// No stroke may be kept that matters less than a dropped one, even an oversize one. If `fit` keeps
// any, the frame is fitted again without all that the foremost oversize stroke outranks.
fn Planner.drop_outranked(
  self,
  drawing: [Stroke],
  ranking: [Int],
  sifted: Sifted,
  take fit: Fit,
) -> Fit {
  proved require is_ranked(drawing, ranking) and @has_fitted_others(drawing, ranking, sifted, fit)
  claim @is_sound(drawing, result) and leads(drawing, result.kept, ranking)
  claim every kept in result.kept { sifted.others.has(kept) }
  claim if sifted.oversize.is_empty() { result == old fit }
  claim if result.kept.is_empty() { @leads_with_oversize(drawing, ranking) }

  foremost = sifted.oversize.first() else return fit
  least = drawing[foremost].importance
  if fit.kept.any(index => drawing[index].importance < least) {
    peers = sifted.others.filter(index => drawing[index].importance >= least)
    fit = @trace_most(drawing, peers)
    proof leads_the_lesser_too(drawing, sifted.others, least, peers, fit.kept)
  }

  proof leads_the_oversize_too(self, drawing, ranking, sifted, fit.kept)
  fit
}

// Goes on through the ranking until `count` strokes aren't oversize, or it runs out.
fn Planner.sift(self, drawing: [Stroke], ranking: [Int], count: Int, edit sifted: Sifted) {
  proved require is_ranked(drawing, ranking) and @has_sifted(drawing, ranking, sifted)
  proved require sifted.others.size <= count
  claim @has_sifted(drawing, ranking, sifted) and sifted.others.size <= count
  claim sifted.others.size == count or sifted.size() == ranking.size
  claim sifted.oversize.size >= old sifted.oversize.size
  claim if sifted.oversize.size == old sifted.oversize.size {
    sifted.candidates(ranking) == (old sifted).candidates(ranking)
  }

  for at in sifted.size()..ranking.size {
    invariant at == sifted.size() and sifted.others.size <= count

    if sifted.others.size == count { break }
    index = ranking[at]
    if @is_oversize(drawing[index]) {
      sifted.oversize.push(index)
    } else {
      sifted.others.push(index)
    }
  }
}

// Whether a stroke would be dropped from a frame that held nothing else.
fn Planner.is_oversize(self, stroke: Stroke) -> Bool { @try_tracing(stroke.pieces) is none }

// Traces as many of the leading strokes as fit, such that one more wouldn't.
// Each try is ordered afresh, since losing a stroke changes the best way around the others.
fn Planner.trace_most(self, drawing: [Stroke], ranking: [Int]) -> Fit {
  @bisect(drawing, ranking, @bracket(drawing, ranking))
}

// Doubles the count until it's too many, or all of the strokes fit.
fn Planner.bracket(self, drawing: [Stroke], ranking: [Int]) -> Search {
  claim @has_searched(drawing, ranking, result)
  claim result.fitting() == ranking.size or result.too_many <= ranking.size

  var search = Search { too_many: ranking.size + 1 }
  while search.fitting() < ranking.size and search.too_many > ranking.size {
    count = min(max(2 * search.fitting(), first_try), ranking.size)
    @try_count(drawing, ranking, count, edit search)
  }

  search
}

// Halves the gap between the count that fits and the one that's too many, until they're neighbors.
fn Planner.bisect(self, drawing: [Stroke], ranking: [Int], take search: Search) -> Fit {
  proved require @has_searched(drawing, ranking, search)
  claim @is_sound(drawing, result) and result.kept.is_prefix_of(ranking)
  claim (old search).fitting() <= result.kept.size < old search.too_many
  claim if result.kept.size <= 1
      and ranking.first() is some(first)
      and drawing.get(first) is some(stroke) {
    result.kept.is_empty() == @is_oversize(stroke)
  }

  while search.fitting() + 1 < search.too_many {
    @try_count(drawing, ranking, (search.fitting() + search.too_many) / 2, edit search)
  }

  take search.best
}

fn Planner.try_count(self, drawing: [Stroke], ranking: [Int], count: Size, edit search: Search) {
  proved require @has_searched(drawing, ranking, search)
    and search.fitting() < count < search.too_many
  claim @has_searched(drawing, ranking, search)

  if @try_tracing(gather_pieces(drawing, ranking[..count])) is some(tracing) {
    search.best = Fit { kept: ranking[..count], tracing }
  } else {
    search.too_many = count
  }
}

fn Planner.try_tracing(self, pieces: [Piece]) -> Tracing? {
  claim if result is some(traced) { @is_drawn(traced.samples, traced.legs, pieces) }

  var pen = Tracer(@projector.mirrors, @tuning, @projector.min_speed, @frame_size)
  var legs = List.filled(pieces.size, Leg {})
  visits = tour.order(pieces)
  for at, visit in visits {
    invariant @owns(pen) and legs.size == pieces.size and is_dark_between(pen.samples, legs)
    invariant every later in at..visits.size { legs[visits[later].piece] == Leg {} }
    invariant every done in visits[..at] {
      @showing(pen.samples).draws(pieces[done.piece], legs[done.piece])
    }

    spec before = pen
    edges = pieces[visit.piece].edges_from(visit.entry)
    leg = pen.trace(edges) catch FrameFull(_) { return none }
    proof traced_leg_draws(self, before, pen, pieces[visit.piece], visit.entry, edges, leg)
    prove every done in visits[..at] {
      @showing(pen.samples).draws(pieces[done.piece], legs[done.piece])
    } by {
      stays_drawn(self, before.samples, pen.samples, pieces[done.piece], legs[done.piece])
    }

    legs[visit.piece] = leg
  }

  spec drawn = pen.samples
  traced = pen.finish() catch FrameFull(_) { return none }

  // Parking is dark, so it spoils none of the legs.
  proof darkness_changes_nothing(self, drawn, traced, legs, pieces)
  Tracing { samples: traced, legs }
}
