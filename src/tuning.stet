// Finds how fast a pair of mirrors can draw, by trying them on a test line.
import ./field { Point, fine_per_unit }
import ./mirrors { Mirrors, parked }

// How many units the lit beam may stray from the artist's outline.
pub type Tolerance = Int where 16 <= it <= 32_767

// `spacing` is the distance between a stroke's points, in units.
pub data Tuning { tolerance: Tolerance, spacing: Int } where 1 <= spacing <= 2 * tolerance

// The test line is long enough for the slowest mirror to reach a steady speed.
const trial_points = 1000
const trial_spacing = 24

pub fn tune(pair: Mirrors, tolerance: Tolerance) -> Tuning {
  // The mirrors are linear, so their error grows in step with their speed. It gets half of the
  // tolerance, and cutting corners gets the rest.
  steady = tolerance * fine_per_unit / 2 * trial_spacing / max(trial_error(pair), 1)

  // A color can only change between points, so it may be half a spacing early or late.
  Tuning { tolerance, spacing: steady.clamp(1, 2 * tolerance) }
}

// How far the beam strays, in fine units, when it's run along a diagonal and then stopped. It
// overshoots the end, and it bows to one side if one mirror lags more than the other.
fn trial_error(pair: Mirrors) -> Int {
  end = trial_points * trial_spacing
  var beam = parked, overshoot = 0, bow = 0
  for point in 1..=2 * trial_points {
    along = min(point * trial_spacing, end)
    sweep = pair.sweep(beam, Point(along, along))
    for spot in sweep.path {
      overshoot = max(overshoot, max(spot.x, spot.y) - end * fine_per_unit)
      bow = max(bow, (spot.x - spot.y).abs() / 2)
    }

    beam = sweep.end
  }

  overshoot + bow
}
