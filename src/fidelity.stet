// What it means for a frame to draw some pieces, each in its own leg. These are the words of the
// planner's claims. They look only at the artist's points and at where the beam really goes.
import ./flashes { Flash, comes_to, has_arrived, light_of, stays_on, suits }
import ./interlock { Projector, beam_after, keeps_moving }
import ./nearness { Tolerance }
import ./samples { Sample, dark }
import ./strokes { End, Piece }
import ./tracer { Leg, run_up_length }

// No two legs share a sample, and all that's between them is dark.
pub spec fn is_dark_between(played: [Sample], legs: [Leg]) -> Bool {
  (every leg in legs { leg.start <= leg.end <= played.size })
    and (every one in 0..legs.size {
      every other in 0..one {
        legs[one].end <= legs[other].start or legs[other].end <= legs[one].start
      }
    })
    and every at in 0..played.size {
      played[at].color == dark or any leg in legs { leg.start <= at < leg.end }
    }
}

// Some samples, as a projector plays them.
pub spec data Showing { projector: Projector, tolerance: Tolerance, played: List<Sample> }

pub spec fn Showing.light(self) -> [Flash] { light_of(@projector.mirrors, @played) }

pub spec fn Showing.draws(self, piece: Piece, leg: Leg) -> Bool {
  opaque
  leg.start <= leg.end <= @played.size
    and (leg.start == leg.end or @begins_at(piece, leg))
    and @lights_only(piece, leg)
    and (leg.outcome is :broken or @lights_every_end(piece, leg))
}

// None of the travel to a piece is in its leg. The beam is already at an entry, or its run-up.
pub spec fn Showing.begins_at(self, piece: Piece, leg: Leg) -> Bool {
  beam = beam_after(@projector.mirrors, @played[..min(leg.start, @played.size)])
  run_up = run_up_length(@projector.mirrors, @tolerance, @projector.min_speed)
  any entry in 0..piece.points.size {
    (piece.closed or entry == 0 or entry == piece.points.size - 1)
      and has_arrived(
        beam,
        piece.points[entry],
        @tolerance,
        if leg.outcome is :flown { run_up } else { 0 },
      )
  }
}

pub spec fn Showing.lights_only(self, piece: Piece, leg: Leg) -> Bool {
  every at in 0..@played.size {
    if leg.start <= at < leg.end and @light()[at].color != dark {
      is_part_of(@light()[at], piece, @tolerance)
    }
  }
}

// The beam stays within the tolerance of one of the piece's lines, and has that line's color.
pub spec fn is_part_of(flash: Flash, piece: Piece, tolerance: Int) -> Bool {
  any line in 0..piece.line_count() {
    flash.color == piece.color(line)
      and stays_on(flash.sweep, piece.point(line), piece.point(line + 1), tolerance)
  }
}

pub spec fn Showing.lights_every_end(self, piece: Piece, leg: Leg) -> Bool {
  every line in 0..piece.line_count() {
    (from, to, color) = (piece.point(line), piece.point(line + 1), piece.color(line))
    from == to
      or (@lights(End { point: from, other: to, color }, piece, leg)
        and @lights(End { point: to, other: from, color }, piece, leg))
  }
}

// A forbidden area excuses a dark end, but a beam that's too slow doesn't.
pub spec fn Showing.lights(self, end: End, piece: Piece, leg: Leg) -> Bool {
  opaque
  any at in 0..@played.size {
    flash = @light()[at]
    leg.start <= at < leg.end
      and comes_to(flash.sweep, end.point, @tolerance)
      and keeps_moving(flash.sweep, @projector.min_speed)
      and ((is_part_of(flash, piece, @tolerance) and suits(flash.color, end, @tolerance))
        or @projector.may_trespass(flash.sweep))
  }
}
