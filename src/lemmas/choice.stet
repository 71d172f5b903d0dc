// What the steps of choosing a frame's strokes promise each other, and why dropping oversize
// strokes never keeps one that matters less than one that's dropped.
part of planner

// Some of a drawing's indexes, each only once, with the most important first.
spec fn is_ranked(drawing: [Stroke], indexes: [Int]) -> Bool {
  (every index in indexes { 0 <= index < drawing.size }) and every later in 0..indexes.size {
    every earlier in 0..later {
      indexes[later] != indexes[earlier]
        and drawing[indexes[later]].importance <= drawing[indexes[earlier]].importance
    }
  }
}

// Whether `kept` is some of a ranking, and none of the rest matters more than any of it.
spec fn leads(drawing: [Stroke], kept: [Int], ranking: [Int]) -> Bool {
  is_ranked(drawing, kept) and is_ranked(drawing, ranking) and every one in kept {
    ranking.has(one) and every other in ranking {
      kept.has(other) or drawing[other].importance <= drawing[one].importance
    }
  }
}

// Whether a fit's tracing draws its strokes, and is just what they'd get with no others around.
spec fn Planner.is_sound(self, drawing: [Stroke], fit: Fit) -> Bool {
  @is_drawn(fit.tracing.samples, fit.tracing.legs, all_pieces(drawing, fit.kept))
    and if fit.kept.is_empty() {
      fit.tracing == Tracing {}
    } else {
      @try_tracing(gather_pieces(drawing, fit.kept)) == fit.tracing
    }
}

// Whether all of a ranking's most important strokes are oversize.
spec fn Planner.leads_with_oversize(self, drawing: [Stroke], ranking: [Int]) -> Bool {
  every index in ranking {
    @is_oversize(drawing[index]) or drawing[index].importance < drawing[ranking[0]].importance
  }
}

spec fn Planner.has_searched(self, drawing: [Stroke], ranking: [Int], search: Search) -> Bool {
  (fitting, too_many) = (search.best.kept.size, search.too_many)
  fitting < too_many <= ranking.size + 1
    and search.best.kept.is_prefix_of(ranking)
    and @is_sound(drawing, search.best)
    and if ranking.first() is some(first) and drawing.get(first) is some(stroke) {
      (fitting != 1 or not @is_oversize(stroke)) and (too_many != 1 or @is_oversize(stroke))
    } else {
      true
    }
}

spec fn Planner.has_sifted(self, drawing: [Stroke], ranking: [Int], sifted: Sifted) -> Bool {
  size = sifted.oversize.size + sifted.others.size
  size <= ranking.size
    and is_ranked(drawing, sifted.oversize)
    and is_ranked(drawing, sifted.others)
    and (every index in sifted.oversize {
      ranking[..size].has(index) and @is_oversize(drawing[index])
    })
    and (every index in sifted.others {
      ranking[..size].has(index) and not @is_oversize(drawing[index])
    })
    and every index in ranking[..size] { sifted.oversize.has(index) or sifted.others.has(index) }
}

// Whether a fit has the leading strokes that aren't oversize, and is only empty if there are none.
spec fn Planner.has_fitted_others(
  self,
  drawing: [Stroke],
  ranking: [Int],
  sifted: Sifted,
  fit: Fit,
) -> Bool {
  @has_sifted(drawing, ranking, sifted)
    and @is_sound(drawing, fit)
    and fit.kept.is_prefix_of(sifted.others)
    and (fit.kept.size > 0 or sifted.oversize.size == ranking.size)
}

proof fn leads_the_oversize_too(
  bench: Planner,
  drawing: [Stroke],
  ranking: [Int],
  sifted: Sifted,
  kept: [Int],
) {
  require is_ranked(drawing, ranking), bench.has_sifted(drawing, ranking, sifted)
  require leads(drawing, kept, sifted.others), sifted.oversize.size > 0
  require every index in kept {
    drawing[index].importance >= drawing[sifted.oversize[0]].importance
  }

  claim leads(drawing, kept, ranking)
}

proof fn leads_the_lesser_too(
  drawing: [Stroke],
  ranking: [Int],
  least: Int,
  peers: [Int],
  kept: [Int],
) {
  require is_ranked(drawing, ranking), kept.is_prefix_of(peers)
  require peers == ranking.filter(index => drawing[index].importance >= least)
  claim leads(drawing, kept, ranking)
  claim every index in kept { drawing[index].importance >= least }
}
