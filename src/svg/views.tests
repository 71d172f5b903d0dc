import random
import ../fixtures { log_between }
import ./paths
import ./sketches { distance_to_line, places_on, random_place, random_segment }

fn runs_of(
  path: Str,
  view_box: Str = "-320 -160 640 320",
  moves: Transform = transforms.identity,
) -> List<Run> {
  View(view_box, 256).place(paths.parse(path), moves)
}

fn describe(runs: [Run]) -> Text {
  texts = runs.map(run => {
    words = run.points.map(point => "{point.x},{point.y}").join(" ")
    if run.closed { "{words} closed" } else { words }
  })

  texts.join("; ")
}

fn placed(path: Str) -> Text { describe(runs_of(path)) }

expect describe(runs_of("M10 20 11 23", "10,20,1,3")) == "-10667,32000 10667,-32000"
expect describe(runs_of("M.1 .1 102.3 102.3", "0 0 102.4 102.4")) == "-31938,31938 31938,-31938"

test placed {
  "M0 0h1v2z"                => "0,0 100,0 100,-200 closed"
  "M-999-999 999 999"        => "-16000,16000 16000,-16000"
  "M0 0v999h1V0"             => "0,0 0,-16000; 100,-16000 100,0"
  "M0 0h1v999h-1z"           => "0,-16000 0,0 100,0 100,-16000"
  "M0 999V0h1v999z"          => "0,-16000 0,0 100,0 100,-16000"
  "M-999 160H999"            => "-32000,-16000 32000,-16000"
  "M-999-999H999V999H-999z"  => ""
  "M0 170 5 160 9 170"       => ""
  "M310 170 330 150"         => ""
  "M5 5h0z"                  => ""
  "M-9 169Q0 151 9 169"      => ""
  "M1e30 1e29 0 0"           => "32000,-3200 0,0"
  "M-1e300 5H1e300"          => "-32000,-500 32000,-500"
  "M1e30 0A1 1 0 0 0-1e30 0" => ""
}

test "an outline on the border stays whole, though floating point misses it" {
  path = each("M-.3-.3h.6v.6h-.6z", "M0 .3A.3 .3 0 1 1 .3 0z")
  expect runs_of(path, "-.3 -.3 .6 .6", transforms.rotate(each(0.0, 90.0, 180.0)))
      .map(run => run.closed)
    == [true]
}

test "it's the curve that's inside or outside, and not its chord" {
  expect placed("M310 169.9Q320.1 160.1 329.9 150") == ""
  expect placed("M-100 160.1Q0 159.7 100 160.1") == "-7071,-16000 7071,-16000"
}

test "only what's inside of a huge curve becomes edges" {
  expect placed("M-1e10 1e10A1e10 1e10 0 0 1 1e10 1e10") == "-32000,0 32000,0"
}

test "what floating point can't place is refused" {
  path = each(
    "M-1e30-1e30 1e30 1e30",
    "M0 0C1e200 0 0 1e200 9 9",
    "M0 0h1e308h1e308",
    "M0 0a1e-320 1e-320 0 0 0 9 9",
  )
  expect placed(path) fails Fault.too_large
}

expect placed("M0 0c.2 0 0 .2 0 0") == "0,0 8,-3 8,-8 3,-8 0,0"

test "a viewBox needs four numbers and an area" {
  expect View(each("", "0 0 0 5", "0 0 5 -5"), 256) fails Fault.no_view_box
  expect View(each("0 0 5", "0 0 5px 5px"), 256) fails Fault.malformed(_, _)
}

fn is_near_some(place: Vector, lines: [(Vector, Vector)], distance: F64) -> Bool {
  lines.any(((from, to)) => distance_to_line(place, from, to) <= distance)
}

fn lines_through(places: [Vector]) -> List<(Vector, Vector)> {
  List.filled_by(places.size - 1, at => (places[at], places[at + 1]))
}

// Whether the curve has a place in the window that's near another, by halving it down to specks.
fn comes_near(curve: Segment, start: F64, end: F64, place: Vector, distance: F64) -> Bool {
  (from, to, middle) = (curve.at(start), curve.at(end), (start + end) / 2.0)
  if distance_to_line(place, from, to) > distance + curve.bow(start, end) { return false }
  if is_inside(from) and (from - place).length() <= distance { return true }
  (to - from).length() + curve.bow(start, end) > 0.05
    and (comes_near(curve, start, middle, place, distance)
      or comes_near(curve, middle, end, place, distance))
}

fn is_inside(place: Vector) -> Bool { place.x.abs() <= 32_000.0 and place.y.abs() <= 20_000.0 }

test "the edges and the curve inside are within an eighth of the tolerance of each other" (
  seed: u32,
) {
  var rng = random.new(seed)
  tolerance = log_between(edit rng, 16, 32_767)
  reach = F64(log_between(edit rng, 100, 300_000))
  curve = random_segment(edit rng, random_place(edit rng, 33_000.0), reach)
  view = View("-32000 -20000 64000 40000", tolerance)
  edges = view.place([Subpath { segments: [curve] }], transforms.identity)
    .flat_map(run => lines_through(run.points.map(point => vec2(F64(point.x), F64(-point.y)))))

  limit = F64(tolerance) / 8.0
  for place in places_on(curve, 1000).filter(is_inside) { expect is_near_some(place, edges, limit) }
  for (from, to) in edges {
    expect [0.0, 0.3, 0.5, 1.0].all(
      share => comes_near(curve, 0.0, 1.0, from.mix(to, share), limit)
    )
  }
}
