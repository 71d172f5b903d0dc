import random
import vectors { vec2 }
import ./areas { Circle, Rectangle }
import ./field { Point }
import ./fixtures { green, log_between, matched_mirrors, planner_for, red }
import ./strokes { Piece }
import ./svg/sketches { distance_to_line }
import ./svg/transforms { Vector }

// A picture of 64 pixels a side. It has a line along row 15, which is red on the left and green on
// the right, and which ends in a forbidden area that fills the top right corner.
fn picture(has_overlay: Bool) -> List<u8> {
  corner = Area.rectangle(Rectangle { from: Point(16_384, 0), to: Point(32_767, 32_767) })
  bench = planner_for(500, matched_mirrors(2000, 70), forbidden: [corner])
  line = Piece { colors: [red, green], points: [-30_000, 0, 30_000].map(x => Point(x, 16_896)) }
  Camera(bench.projector, bench.tuning.spacing, 64, has_overlay)
    .photograph(bench.plan(fixtures.strokes_of([line])).frame)
}

fn pixel(pixels: [u8], column: Int, row: Int) -> Color {
  at = 3 * (64 * row + column)
  Color { red: pixels[at], green: pixels[at + 1], blue: pixels[at + 2] }
}

test "light appears where it was drawn, with a glow" {
  pixels = picture(false)
  expect pixel(pixels, 10, 15).red > 200 and pixel(pixels, 10, 15).green < 40
  expect pixel(pixels, 40, 15).green > 200 and pixel(pixels, 40, 15).red < 40
  expect 0 < pixel(pixels, 10, 18).red < 100
  expect pixel(pixels, 58, 15) == dark
  expect pixels[3 * 64 * 23..].all(value => value == 0)
}

test "the overlay shows forbidden areas and dark travel" {
  pixels = picture(true)
  expect pixel(pixels, 48, 0) == forbidden_tint and pixel(pixels, 63, 31) == forbidden_tint
  expect pixel(pixels, 47, 0) == dark and pixel(pixels, 63, 32) == dark
  expect pixel(pixels, 58, 15) == travel_tint and pixel(pixels, 32, 31) == travel_tint
}

test "the overlay shows a cable that's narrower than a pixel" {
  cable = Area.rectangle(Rectangle { from: Point(10_190, -30_000), to: Point(10_280, 30_000) })
  row = tint_areas([cable], 640)[640 * each(27, 320, 612)..].first_items(640)
  expect row[419..421] == [forbidden_tint, forbidden_tint]
  expect row.count(color => color != dark) == 2
}

fn random_point(edit rng: random.Rng, near: Point) -> Point {
  reach = log_between(edit rng, 1, 65_536) - 1
  Point(
    (near.x + rng.between(-reach, reach)).clamp(-32_768, 32_767),
    (near.y + rng.between(-reach, reach)).clamp(-32_768, 32_767),
  )
}

// It may be as small as a point, or a needle that crosses the field. It comes with its corners, and
// how far it reaches beyond those.
fn random_area(edit rng: random.Rng) -> (Area, List<Point>, Int) {
  a = Point(rng.between(-32_768, 32_767), rng.between(-32_768, 32_767))
  (b, c) = (random_point(edit rng, a), random_point(edit rng, a))
  radius = log_between(edit rng, 1, 10_000) - 1
  match rng.below(4) {
    0 => (:circle(Circle { center: a, radius }), [a], radius)
    1 => (:rectangle(Rectangle { from: a, to: b }), [a, Point(a.x, b.y), b, Point(b.x, a.y)], 0)
    2 => (:polygon([a, b, b]), [a, b], 0)
    else => (:polygon([a, b, c]), [a, b, c], 0)
  }
}

fn sides_of(corners: [Vector]) -> List<(Vector, Vector)> {
  List.filled_by(corners.size, at => (corners[at], corners[(at + 1) % corners.size]))
}

fn turn(from: Vector, to: Vector, place: Vector) -> F64 {
  (to - from).perpendicular().dot(place - from)
}

// How far the corners of one convex shape are from another, or 0 if one is inside or their sides
// cross.
fn reach_between(one: [Vector], other: [Vector]) -> F64 {
  var least = F64.infinity()
  for (a, b) in sides_of(one) {
    turns = sides_of(other).map(((c, d)) => turn(c, d, a))
    if turns.all(each => each > 0.0) or turns.all(each => each < 0.0) { return 0.0 }
    for (c, d) in sides_of(other) {
      if turn(a, b, c) * turn(a, b, d) < 0.0 and turn(c, d, a) * turn(c, d, b) < 0.0 { return 0.0 }
      least = min(least, distance_to_line(a, c, d))
    }
  }

  least
}

test "any area tints each pixel that it's in, and none that's a pixel away" (seed: u32) {
  var rng = random.new(seed)
  size = rng.between(16, 48)
  (area, corners, radius) = random_area(edit rng)

  // From here on, everything is in pixels from the top left.
  scale = F64(size) / 65_536.0
  outline = corners.map(point => vec2(F64(32_768 + point.x), F64(32_768 - point.y)) * scale)

  // A pixel's own border may belong to its neighbor.
  (low, high) = (1e-7, 1.0 - 1e-7)
  inside = [vec2(low, low), vec2(high, low), vec2(high, high), vec2(low, high)]
  for at, color in tint_areas([area], size) {
    square = inside.map(corner => corner + vec2(F64(at % size), F64(at / size)))
    distance =
      min(reach_between(square, outline), reach_between(outline, square)) - F64(radius) * scale
    expect if color == forbidden_tint { distance < 1.0 } else { color == dark and distance > 0.0 }
  }
}

test "a bright orange doesn't turn yellow" {
  orange = develop([200_000, 100_000, 0], dark)
  expect orange.red > 230 and 115 <= orange.green <= 128
}
