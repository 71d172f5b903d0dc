// Follows the light along some edges, to find out whether it leaves a gap. That's a corner with no
// light within the tolerance, or a dark stretch that's longer than the tolerance.
import ./field { Point, fine_per_unit }
import ./flashes { comes_to }
import ./mirrors { Sweep, ticks_per_point }
import ./nearness { Tolerance, is_near_point }
import ./strokes { Edge, corner }

// `corners` is how many the light has reached. The two ends count as corners.
pub type Coverage {
  pub readonly tolerance: Tolerance,
  pub readonly corners: Size = 0,
  pub readonly has_gap: Bool = false,
  last_lit: Point,
}

pub fn Coverage.new(start: Point, tolerance: Tolerance) -> Coverage {
  Coverage { tolerance, last_lit: start }
}

pub fn Coverage.is_whole(self, edges: [Edge]) -> Bool { @corners > edges.size and not @has_gap }

pub fn Coverage.add_light(edit self, sweep: Sweep, edges: [Edge], beam_edge: Int) {
  claim @corners <= max(old @corners, edges.size + 1)
  claim every at in old @corners..@corners { comes_to(sweep, corner(edges, at), @tolerance) }

  while @corners <= edges.size and passes_near(sweep, corner(edges, @corners), @tolerance) {
    @corners += 1
  }

  if @corners <= beam_edge { @has_gap = true }
  end = sweep.end.spot()
  @last_lit = Point(end.x / fine_per_unit, end.y / fine_per_unit)
}

pub fn Coverage.add_darkness(edit self, sweep: Sweep, edges: [Edge]) {
  if @corners <= edges.size and not is_near_point(sweep.end.spot(), @last_lit, @tolerance) {
    @has_gap = true
  }
}

fn passes_near(sweep: Sweep, point: Point, tolerance: Tolerance) -> Bool {
  claim if result { comes_to(sweep, point, tolerance) }

  // Most samples are nowhere near the next corner.
  (halfway, reach) = (sweep.path[ticks_per_point / 2], 2 * tolerance * fine_per_unit)
  if max((halfway.x - point.spot().x).abs(), (halfway.y - point.spot().y).abs()) > reach {
    return false
  }

  sweep.path.any(spot => is_near_point(spot, point, tolerance))
}
