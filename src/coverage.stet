// Follows the light along some edges, to find out whether it leaves a gap. That's an end of an edge
// with no suitable light within the tolerance, or a dark stretch that's longer than the tolerance.
import ./field { Point, fine_per_unit }
import ./flashes { comes_to, suits }
import ./mirrors { Sweep, ticks_per_point }
import ./nearness { Tolerance, is_near_point }
import ./samples { Color, dark }
import ./strokes { Edge, End, end_at }

// `ends` is how many the light has reached, in order. Each edge has two.
pub type Coverage {
  pub readonly tolerance: Tolerance,
  pub readonly ends: Size = 0,
  pub readonly has_gap: Bool = false,
  last_lit: Point,
}

pub fn Coverage.new(start: Point, tolerance: Tolerance) -> Coverage {
  Coverage { tolerance, last_lit: start }
}

pub fn Coverage.is_whole(self, edges: [Edge]) -> Bool { @ends >= 2 * edges.size and not @has_gap }

// The sweep has the color of the edge whose index is `shown`.
pub fn Coverage.add_light(edit self, sweep: Sweep, edges: [Edge], shown: Int) {
  require 0 <= shown < edges.size
  claim @ends <= max(old @ends, 2 * edges.size)
  claim every at in old @ends..@ends {
    comes_to(sweep, end_at(edges, at).point, @tolerance)
      and suits(edges[shown].color, end_at(edges, at), @tolerance)
  }

  color = edges[shown].color
  while @ends < 2 * edges.size and reveals(sweep, color, end_at(edges, @ends), @tolerance) {
    @ends += 1
  }

  if @ends <= 2 * shown { @has_gap = true }
  spot = sweep.end.spot()
  @last_lit = Point(spot.x / fine_per_unit, spot.y / fine_per_unit)
}

pub fn Coverage.add_darkness(edit self, sweep: Sweep, edges: [Edge]) {
  if @ends < 2 * edges.size and not is_near_point(sweep.end.spot(), @last_lit, @tolerance) {
    @has_gap = true
  }
}

fn reveals(sweep: Sweep, light: Color, end: End, tolerance: Tolerance) -> Bool {
  claim if result {
    comes_to(sweep, end.point, tolerance) and suits(light, end, tolerance)
  }

  if not passes_near(sweep, end.point, tolerance) { return false }
  if light == end.color or end.color == dark { return true }
  light != dark and is_near_point(end.other.spot(), end.point, tolerance)
}

fn passes_near(sweep: Sweep, point: Point, tolerance: Tolerance) -> Bool {
  claim if result { comes_to(sweep, point, tolerance) }

  // Most samples are nowhere near the next corner.
  (halfway, reach) = (sweep.path[ticks_per_point / 2], 2 * tolerance * fine_per_unit)
  if max((halfway.x - point.spot().x).abs(), (halfway.y - point.spot().y).abs()) > reach {
    return false
  }

  sweep.path.any(spot => is_near_point(spot, point, tolerance))
}
