// Places the viewBox on the field, and turns what it shows of an outline into pieces.
import vectors { vec2 }
import ../field { Coordinate, Point }
import ../nearness { Tolerance }
import ./faults { Fault }
import ./numbers
import ./segments { Segment, Subpath }
import ./transforms { Transform, Vector }
import ./windows { Span, Window, slack }

const longer_side = 64_000.0

// Rounding moves a point by up to 0.71 units, and the rest is for floating point.
const rounding_room = 1.0

// With fewer, a loop that's smaller than the tolerance could become an edge with no length.
const min_loop_edges = 4

// `max_bow` is how many units an edge and its curve may be apart, before rounding.
pub type View { centering: Transform, scaling: Transform, window: Window, max_bow: F64 }

// The points of one piece.
pub data Run { points: List<Point>, closed: Bool }

pub fn View.new(view_box: Str, tolerance: Tolerance) -> View fails Fault {
  if view_box.is_blank() { fail Fault.no_view_box }
  some([x, y, width, height]) =
    numbers.parse_list(view_box) else fail Fault.malformed("viewBox", view_box)
  if width <= 0.0 or height <= 0.0 { fail Fault.no_view_box }

  scale = longer_side / max(width, height)
  View {
    centering: transforms.translate(-x - width / 2.0, -y - height / 2.0),
    scaling: transforms.scale(scale, -scale),
    window: Window { corner: vec2(width, height) * scale / 2.0 },
    max_bow: F64(tolerance) / 8.0 - rounding_room,
  }
}

// Leaves out any piece that has no length.
pub fn View.place(self, outline: [Subpath], moves: Transform) -> List<Run> fails Fault {
  centered = @centering.after(moves)
  var runs = List<Run>()
  for subpath in outline {
    var chains =
      @chains(subpath.segments.map(each => each.transformed(centered).transformed(@scaling)))
    closed = subpath.closed and chains.size == 1
    if closed {
      _ = chains[0].pop()
    } else if subpath.closed {
      // The border has cut it, so its first point is just a corner on the way.
      first = chains.remove(0)
      continue_chain(edit chains, first)
    }

    for chain in chains {
      if chain.any(place => (place - chain[0]).length() > slack) {
        runs.push(Run {
          points: chain.map(place => Point(rounded(place.x), rounded(place.y))),
          closed,
        })
      }
    }
  }

  runs
}

// The nudge sends halves away from the center, even if floating point has left them a little short.
fn rounded(value: F64) -> Coordinate {
  (value + 1e-7.copysign(value)).round().to_int(-32_768, 32_767)
    else panic("the window is on the field")
}

// Follows some segments, and begins a new chain of places wherever they're outside. So the first or
// last chain is empty if they begin or end there.
fn View.chains(self, outline: [Segment]) -> List<List<Vector>> {
  var chains: List<List<Vector>> = [[]]
  for segment in outline {
    if not @window.can_cut(segment) { fail Fault.too_large }
    var ends_inside = false
    if segment.bend is not :straight {
      for span in @window.cut_curve(segment) {
        if span.start > 0.0 { chains.push([]) }
        continue_chain(edit chains, @flatten(segment, span))
        ends_inside = span.end == 1.0
      }
    } else if @window.cut_line(segment) is some((from, to)) {
      if from != segment.from { chains.push([]) }
      continue_chain(edit chains, [from, to])
      ends_inside = to == segment.to
    }

    if not ends_inside { chains.push([]) }
  }

  chains
}

// The places begin where the last chain ends, unless it's empty.
fn continue_chain(edit chains: [List<Vector>], places: [Vector]) {
  edit chain = chains[chains.size - 1]
  if not places.is_empty() { _ = chain.pop() }
  chain.extend(places)
}

fn View.flatten(self, curve: Segment, span: Span) -> List<Vector> {
  Span { start, end } = span
  bow = curve.bow(start, end)
  is_loop = 4.0 * bow > (curve.at(end) - curve.at(start)).length()
  needed = (bow / @max_bow).sqrt().ceil().to_int() else panic("a curve that can be cut is finite")
  count = max(needed, if is_loop { min_loop_edges } else { 1 })
  List.filled_by(count, at => curve.at(start + (end - start) * F64(at) / F64(count)))
    + [curve.at(end)]
}
