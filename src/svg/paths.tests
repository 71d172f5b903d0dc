import random
import ../fixtures { log_between }

// Each subpath's points, including its cubics' control points.
fn points_of(text: Str) -> Text {
  parse(text)
    .map(subpath => {
      places = [subpath.segments[0].from] + subpath.segments.flat_map(segment => {
        controls: List<Vector> = if segment.bend is :cubic(first, second) {
          [first, second]
        } else {
          []
        }

        controls + [segment.to]
      })

      places.map(place => "{place.x},{place.y}").join(" ")
        + if subpath.closed { " closed" } else { "" }
    })
    .join("; ")
}

test points_of {
  ""                                => ""
  "none"                            => ""
  "M1 2 M3 4z"                      => ""
  "M1 2 3 4,5 6L7 8H9V1"            => "1,2 3,4 5,6 7,8 9,8 9,1"
  "m1 2 3 4l-1-1h.5.5v1e1"          => "1,2 4,6 3,5 3.5,5 4,5 4,15"
  "M1 1h2zv2zz m1 1h1"              => "1,1 3,1 1,1 closed; 1,1 1,3 1,1 closed; 2,2 3,2"
  "M1 1C2 3 4 5 6 6S9 9 7 1"        => "1,1 2,3 4,5 6,6 8,7 9,9 7,1"
  "M0 0Q3 6 6 0T12 0 18 0"          => "0,0 2,4 4,4 6,0 8,-4 10,-4 12,0 14,4 16,4 18,0"
  "M0 0Q3 6 6 0S7 7 9 0T12 0"       => "0,0 2,4 4,4 6,0 6,0 7,7 9,0 9,0 10,0 12,0"
  "M0 0S1 1 2 0h1S4 4 5 0zS1 1 2 2" => "0,0 0,0 1,1 2,0 3,0 3,0 4,4 5,0 0,0 closed; 0,0 0,0 1,1 2,2"
}

expect parse("m1 1c1 2 3 4 5 5s3 3 1-5q3 6 6 0t6 0a2 1 30 101-1")
  == parse("M1 1C2 3 4 5 6 6S9 9 7 1Q10 7 13 1T19 1A2,1,30,1,0,20,0")

test "an arc's arguments" {
  options = ArcOptions { radii: vec2(9.0, 7.0), tilt: 30.0, is_large: true, is_clockwise: false }
  expect parse("M0 0A9 7 30 1 0 3 4")[0].segments == [segments.arc(origin, vec2(3.0, 4.0), options)]
}

// A path of relative steps, and where it really ends. Its numbers are whole multiples of a power of
// ten, such as "e-3", so they're added up exactly here.
fn random_walk(edit rng: random.Rng, unit: Str) -> (Text, Int, Int) {
  (reach, stride) = (log_between(edit rng, 1, 100_000_000), log_between(edit rng, 1, 10_000))
  var x = rng.between(-reach, reach), y = rng.between(-reach, reach)
  var text = "M{x}{unit} {y}{unit}"
  for _ in 0..rng.between(1, 5) {
    (across, down) = (rng.between(-stride, stride), rng.between(-stride, stride))
    command = ["m", "l", "t", "q1 1 ", "c1 1 2 2 ", "a1 1 0 0 0 "][rng.below(6)]

    // The errors of a repeated step don't cancel out.
    count = log_between(edit rng, 1, 1000)
    text.add("{command}{across}{unit} {down}{unit}".repeat(count))
    (x, y) = (x + count * across, y + count * down)
  }

  // Here the error is far larger than the ends' own coordinates.
  if rng.chance(0.25) { return ("{text}l{-x}{unit} {-y}{unit}", 0, 0) }
  (text, x, y)
}

fn ends_in_an_arc(text: Str) -> Bool { parse(text).last()?.segments.last()?.bend is some(:arc(_)) }

test "an arc is drawn just if its ends differ, by exact arithmetic" (seed: u32) {
  var rng = random.new(seed)
  unit = "e{rng.between(-12, 3)}"
  (walk, x, y) = random_walk(edit rng, unit)
  radius = "{log_between(edit rng, 1, 1_000_000)}{unit}"
  for (across, down) in [(0, 0), (1, 0), (0, -1)] {
    for (letter, end_x, end_y) in [("A", x + across, y + down), ("a", across, down)] {
      expect ends_in_an_arc("{walk}{letter}{radius} {radius} 0 1 0 {end_x}{unit} {end_y}{unit}")
        == (across != 0 or down != 0)
    }
  }
}

// The limit that README.md gives.
test ends_in_an_arc {
  "M30 30a10 10 0 1 0 1e-13 0"               => false
  "M30 30a10 10 0 1 0 1.4e-13 0"             => true
  "M1e12 0H30V30a10 10 0 1 0 .00001 0"       => false
  "M1e12 0H30V30M30 30a10 10 0 1 0 .00001 0" => true
}

test "malformed data is refused, with its place" {
  (good, bad) = each(
    ("", "L1 1"),
    ("", "M"),
    ("", "M,1 1"),
    ("M1 1,", "L2 2"),
    ("M1 1L2 2 ", "3"),
    ("M1 1h1z ", "2 2"),
    ("M1 1", "X2"),
    ("M1 1 ", "é"),
    ("M1 1z", "é"),
    ("M1 1", "a1 1 0 2 0 3 3"),
    ("M1 1", "h1e999"),
  )

  expect parse(good + bad) fails Fault.malformed_path(bad)
}
