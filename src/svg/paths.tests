// Each subpath's points, including its cubics' control points.
fn points_of(text: Str) -> Text {
  parse(text)
    .map(subpath => {
      places = [subpath.segments[0].from] + subpath.segments.flat_map(segment => {
        controls: List<Vector> = if segment.bend is :cubic(first, second) {
          [first, second]
        } else {
          []
        }

        controls + [segment.to]
      })

      places.map(place => "{place.x},{place.y}").join(" ")
        + if subpath.closed { " closed" } else { "" }
    })
    .join("; ")
}

test points_of {
  ""                                => ""
  "none"                            => ""
  "M1 2 M3 4z"                      => ""
  "M1 2 3 4,5 6L7 8H9V1"            => "1,2 3,4 5,6 7,8 9,8 9,1"
  "m1 2 3 4l-1-1h.5.5v1e1"          => "1,2 4,6 3,5 3.5,5 4,5 4,15"
  "M1 1h2zv2zz m1 1h1"              => "1,1 3,1 1,1 closed; 1,1 1,3 1,1 closed; 2,2 3,2"
  "M1 1C2 3 4 5 6 6S9 9 7 1"        => "1,1 2,3 4,5 6,6 8,7 9,9 7,1"
  "M0 0Q3 6 6 0T12 0 18 0"          => "0,0 2,4 4,4 6,0 8,-4 10,-4 12,0 14,4 16,4 18,0"
  "M0 0Q3 6 6 0S7 7 9 0T12 0"       => "0,0 2,4 4,4 6,0 6,0 7,7 9,0 9,0 10,0 12,0"
  "M0 0S1 1 2 0h1S4 4 5 0zS1 1 2 2" => "0,0 0,0 1,1 2,0 3,0 3,0 4,4 5,0 0,0 closed; 0,0 0,0 1,1 2,2"
}

expect parse("m1 1c1 2 3 4 5 5s3 3 1-5q3 6 6 0t6 0a2 1 30 101-1")
  == parse("M1 1C2 3 4 5 6 6S9 9 7 1Q10 7 13 1T19 1A2,1,30,1,0,20,0")

test "an arc's arguments" {
  options = ArcOptions { radii: vec2(9.0, 7.0), tilt: 30.0, is_large: true, is_clockwise: false }
  expect parse("M0 0A9 7 30 1 0 3 4")[0].segments == [segments.arc(origin, vec2(3.0, 4.0), options)]
}

test "malformed data is refused, with its place" {
  (good, bad) = each(
    ("", "L1 1"),
    ("", "M"),
    ("", "M,1 1"),
    ("M1 1,", "L2 2"),
    ("M1 1L2 2 ", "3"),
    ("M1 1h1z ", "2 2"),
    ("M1 1", "X2"),
    ("M1 1 ", "é"),
    ("M1 1z", "é"),
    ("M1 1", "a1 1 0 2 0 3 3"),
    ("M1 1", "h1e999"),
  )

  expect parse(good + bad) fails Fault.malformed_path(bad)
}
