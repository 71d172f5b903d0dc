// Finds how fast a pair of mirrors can draw, by trying them on a test line.
import ./field { Point, fine_per_unit }
import ./mirrors { Mirrors, parked, ticks_per_point }
import ./nearness { Tolerance }

// `spacing` is the distance between a stroke's points, in units.
pub data Tuning { tolerance: Tolerance, spacing: Int } where 1 <= spacing <= 2 * tolerance

// The test line is long enough for the slowest mirror to reach a steady speed.
const trial_points = 1000
const trial_spacing = 24

// How far the beam strayed, and the most that it moved in a point, both in fine units.
data Trial { stray: Int, top_speed: Int }

pub fn tune(pair: Mirrors, tolerance: Tolerance) -> Tuning {
  trial = run_trial(pair)

  // The mirrors are linear, so what was measured grows in step with the spacing.
  scale = tolerance * fine_per_unit * trial_spacing

  // Straying gets half of the tolerance, and cutting corners gets the rest.
  for_shape = scale / 2 / max(trial.stray, 1)

  // A color can only change between points, so it may be half a point early or late. That gets
  // three quarters of the tolerance, since the beam may be off to one side too.
  for_color = scale * 3 / 2 / trial.top_speed
  Tuning { tolerance, spacing: max(min(for_shape, for_color), 1) }
}

// Runs the beam along a diagonal and then stops it. It bows to one side if one mirror lags more
// than the other, and it overshoots the end. Every swing to either side of the end is counted,
// because the swings from a series of corners can add up.
fn run_trial(pair: Mirrors) -> Trial {
  end = trial_points * trial_spacing
  var beam = parked, x_swings = 0, y_swings = 0, bow = 0, top_speed = 0
  for point in 1..=2 * trial_points {
    along = min(point * trial_spacing, end)
    sweep = pair.sweep(beam, Point(along, along))
    for tick in 1..sweep.path.size {
      (from, to) = (sweep.path[tick - 1], sweep.path[tick])
      if x_swings > 0 or from.x > end * fine_per_unit { x_swings += (to.x - from.x).abs() }
      if y_swings > 0 or from.y > end * fine_per_unit { y_swings += (to.y - from.y).abs() }
      bow = max(bow, (to.x - to.y).abs() / 2)
      top_speed = max(top_speed, max(to.x - from.x, to.y - from.y) * ticks_per_point)
    }

    beam = sweep.end
  }

  // Each swing goes out and comes back.
  Trial { stray: max(x_swings, y_swings) / 2 + bow, top_speed }
}
