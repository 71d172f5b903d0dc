import random
import ./sketches { distance_to_line, places_on, random_place, random_segment }

fn is_near(one: Vector, other: Vector) -> Bool { (one - other).length() < 1e-6 }

test "an arc's flags choose among its four ways round" {
  (is_large, is_clockwise, y) =
    each((false, true, -2.0), (false, false, 2.0), (true, true, -8.0), (true, false, 8.0))
  options = ArcOptions { radii: vec2(5.0, -5.0), is_large, is_clockwise }
  expect is_near(arc(vec2(0.0, 0.0), vec2(8.0, 0.0), options).at(0.5), vec2(4.0, y))
}

test "an arc's radii grow to reach, and may be huge or zero" {
  (radii, tilt, y) = each(
    (vec2(2.0, 1.0), 0.0, -2.0),
    (vec2(2.0, 1.0), 90.0, -8.0),
    (vec2(1e200, 1e200), 0.0, 0.0),
    (vec2(0.0, 5.0), 0.0, 0.0),
  )

  expect is_near(
    arc(vec2(0.0, 0.0), vec2(8.0, 0.0), ArcOptions { radii, tilt }).at(0.5),
    vec2(4.0, y),
  )
}

expect is_near(quadratic(vec2(0.0, 0.0), vec2(4.0, 8.0), vec2(8.0, 0.0)).at(0.25), vec2(2.0, 3.0))

test "a segment reaches its end, and keeps to its bounds, its bow and its transform" (seed: u32) {
  var rng = random.new(seed)
  segment = random_segment(edit rng, random_place(edit rng, 1.0), 1.0)
  expect is_near(segment.at(1.0 - 1e-15), segment.to)

  (low, high) = segment.bounds()
  (start, end) = (rng.float() / 2.0, 1.0 - rng.float() / 2.0)
  for place in places_on(segment, 50, start, end) {
    expect is_near(place.max(low).min(high), place)
    expect distance_to_line(place, segment.at(start), segment.at(end))
      <= segment.bow(start, end) + 1e-9
  }

  moves = transforms.parse("matrix(1 2 3 -4 5 6)") else panic("it's well formed")
  expect is_near(segment.transformed(moves).at(start), moves.apply(segment.at(start)))
}

test "x and y each go one way between turning times" (seed: u32) {
  var rng = random.new(seed)
  segment = random_segment(edit rng, vec2(0.0, 0.0), 1.0)
  times = [0.0] + segment.turning_times() + [1.0]
  for at in 1..times.size {
    places = places_on(segment, 50, times[at - 1], times[at])
    var moved = vec2(0.0, 0.0)
    for step in 1..=50 { moved += (places[step] - places[step - 1]).abs() }
    expect is_near(moved, (places[50] - places[0]).abs())
  }
}
