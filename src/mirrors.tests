import math { tau }
import ./fixtures { matched_mirrors, mirror, points_per_second }

type UsableHertz = Int where 150 <= it <= 7500

// The beam's place after each tick, when it starts parked and the aim is held.
fn step_response(pair: Mirrors, aim: Point, points: Int) -> List<Spot> {
  var beam = parked, spots = List<Spot>()
  for _ in 0..points {
    sweep = pair.sweep(beam, aim)
    spots.extend(sweep.path[1..])
    beam = sweep.end
  }

  spots
}

// The textbook's answer for an underdamped spring, as a share of the step.
fn exact_response(hertz: Int, damping: F64, seconds: F64) -> F64 {
  angle = tau * F64(hertz) * seconds
  root = (1.0 - damping * damping).sqrt()
  1.0 - (-damping * angle).exp() * ((root * angle).cos() + damping / root * (root * angle).sin())
}

test "a mirror follows the textbook's spring, to within one tick's movement" {
  hertz = each(150, 600, 2000, 7500)
  percent = each(10, 40, 70, 95)
  tick_seconds = 1.0 / F64(points_per_second * ticks_per_point)
  for tick, spot in step_response(matched_mirrors(hertz, percent), Point(10_000, 0), 400) {
    exact = exact_response(hertz, F64(percent) / 100.0, F64(tick + 1) * tick_seconds)
    simulated = F64(spot.x) / F64(10_000 * fine_per_unit)
    expect (simulated - exact).abs() < tau * F64(hertz) * tick_seconds
    expect spot.y == 0
  }
}

test "a lightly damped mirror overshoots, and a heavily damped one doesn't" {
  pair = Mirrors { x: mirror(1000, 30), y: mirror(1000, 150) }
  spots = step_response(pair, Point(10_000, 10_000), 300)
  expect spots.map(spot => spot.x / fine_per_unit / 100).max() == 137  // The textbook has 37%.

  // This is in hundredths of a unit, since rounding moves a mirror by a little less than that.
  expect spots.map(spot => 100 * spot.y / fine_per_unit).max() == 1_000_000
}

test "a mirror lags a creeping aim by as long as the textbook says" {
  (hertz, percent, speed) = (each(150, 400, 2000), each(10, 100, 200), each(1, 2, 10))
  pair = matched_mirrors(hertz, percent)
  var beam = parked
  for point in 1..=3000 { beam = pair.sweep(beam, Point(point * speed, 0)).end }
  lag = (3000.0 - F64(beam.x.position) / F64(speed * fine_per_unit))
  expect (lag - F64(2 * percent * points_per_second) / (100.0 * tau * F64(hertz))).abs() < 1.0
}

test "an overshoot ends at the edge of the field" {
  spots = step_response(matched_mirrors(2000, 10), Point(30_000, -30_000), 20)
  expect spots.has(Spot { x: max_fine, y: min_fine })
}

test "the quick sweep agrees with the full one" (pair: Mirrors, start: Beam, aim: Point) {
  expect pair.sweep(start, aim) == pair.sweep_with_stops(start, aim)
}

fn comes_to_rest(pair: Mirrors, start: Beam) -> Bool {
  var beam = start
  for _ in 0..5000 {
    if beam == parked { return true }
    beam = pair.sweep(beam, field.center).end
  }

  false
}

test "mirrors come exactly to rest" (hertz: UsableHertz, percent: DampingPercent, start: Beam) {
  expect comes_to_rest(matched_mirrors(hertz, percent), start)
}

test "so do the most extreme ones, from a corner" {
  corner = Beam { x: Motion { position: min_fine }, y: Motion { position: max_fine } }
  expect comes_to_rest(matched_mirrors(each(150, 7500), each(10, 100, 200)), corner)
}
