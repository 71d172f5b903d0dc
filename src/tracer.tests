import random
import ./fixtures {
  green, log_between, matched_mirrors, mirror, polyline, random_mirrors, red, scribble,
}
import ./glows { expect_faithful, play }
import ./strokes { Piece }
import ./tuning { tune }

const tolerance = 256

fn usual_mirrors() -> Mirrors { matched_mirrors(1500, 70) }

fn traced(pair: Mirrors, pieces: [Piece], capacity: Size = 1_000_000) -> List<Sample> {
  var tracer = Tracer(pair, tune(pair, tolerance), 4, capacity)
  for piece in pieces { _ = tracer.trace(piece.edges_from(0)) }
  tracer.finish()
}

// The number of samples that wait at the corner when a line along the x axis turns toward a point.
fn pause_before(pair: Mirrors, next: Point) -> Int {
  corner = Point(1000, 0)
  traced(pair, [polyline([Point(-9000, 0), corner, next])])
    .count(sample => sample.aim == corner and sample.is_lit())
}

test "sharper corners and slower mirrors get longer pauses" {
  pair = usual_mirrors()
  expect pause_before(pair, Point(9000, 100)) == 0
  expect 0 < pause_before(pair, Point(9000, 2000)) < pause_before(pair, Point(1000, 9000))
  expect pause_before(pair, Point(1000, 9000))
    < pause_before(matched_mirrors(500, 70), Point(1000, 9000))
}

test "points are evenly spaced, however a line is divided" {
  (step, shade_count) = each((20, 1), (20, 200), (300, 1), (12_000, 1))
  colors = List.filled_by(shade_count, at => Color { ..red, green: u8(at) })
  line = Piece { colors, points: List.filled_by(12_000 / step + 1, at => Point(at * step, 0)) }
  aims = traced(matched_mirrors(1500, 100), [line])
    .filter(sample => sample.is_lit())
    .map(sample => sample.aim.x)
  spacing = tune(matched_mirrors(1500, 100), tolerance).spacing
  expect aims[..32] == List.filled_by(32, at => min(spacing * (at + 1), 12_000))
}

test "points are closer only if they'd step over a pattern's color" {
  (dash, spacing) = each((191, 128), (300, 128), (400, 382))
  line = Piece { colors: [red, green], points: List.filled_by(60, at => Point(at * dash, 0)) }
  aims = traced(matched_mirrors(1500, 100), [line]).map(sample => sample.aim.x)
  expect aims[..20] == List.filled_by(20, at => spacing * (at + 1))
}

test "a color changes where it was drawn, long after the aim has passed" {
  pair = matched_mirrors(each(300, 700, 1500), 100)
  plan = traced(pair, [polyline([Point(-30_000, 0), Point(0, 0), Point(30_000, 0)])])
  first_green = plan.first_where(sample => sample.color == green) else panic("no green")
  expect first_green.aim.x > 2000
  for glow in play(pair, plan) {
    if glow.x.abs() > F64(tolerance) {
      expect glow.color == if glow.x < 0.0 { red } else { green }
    }
  }
}

test "nothing is lit between two pieces" {
  lines = [-9000, 9000].map(y => polyline([Point(-9000, y), Point(9000, y)]))
  light = play(usual_mirrors(), traced(usual_mirrors(), lines))
  expect light.all(glow => (glow.y.abs() - 9000.0).abs() <= 64.0)
  expect light.any(glow => glow.y < 0.0) and light.any(glow => glow.y > 0.0)
}

test "a plan may fill its frame, but no more" {
  pieces = [polyline([Point(100, 100), Point(9000, 0)])]
  plan = traced(usual_mirrors(), pieces)
  expect traced(usual_mirrors(), pieces, plan.size) == plan
  expect traced(usual_mirrors(), pieces, plan.size - 1) fails FrameFull {}
}

// The samples that a piece adds to a frame whose first `used` are spent, or none if it doesn't
// fit.
fn added_to_frame(fresh: Tracer, piece: Piece, used: Size, room: Size) -> List<Sample>? {
  samples = List.filled(used, Sample { aim: field.center, color: dark })
  var tracer = Tracer { ..fresh, capacity: used + room, samples }
  _ = tracer.trace(piece.edges_from(0)) catch FrameFull(_) { return none }
  all = tracer.finish() catch FrameFull(_) { return none }
  copy all[used..]
}

test "the room in a frame decides whether a piece fits, and nothing else" (seed: u32) {
  var rng = random.new(seed)
  (pair, margin) = (random_mirrors(edit rng), log_between(edit rng, 16, 1000))
  fresh = Tracer(pair, tune(pair, margin), log_between(edit rng, 1, 32), max_capacity)

  // A flight cuts through a fine ripple, so it may take fewer points than pauses do.
  ripple = polyline(List.filled_by(1000, at => Point(at * margin / 100, at % 2 * margin / 100)))
  piece = if rng.chance(0.5) { ripple } else { scribble(edit rng, margin) }
  whole = added_to_frame(fresh, piece, 0, max_capacity) else return
  for room in [whole.size, rng.between(0, min(2 * whole.size, max_capacity))] {
    for used in [0, max_capacity - room] {
      added = added_to_frame(fresh, piece, used, room)
      expect added == if room >= whole.size { whole } else { none }
    }
  }
}

test "a piece with no length takes no points" {
  expect traced(usual_mirrors(), [polyline([Point(5, 5), Point(5, 5)])]).is_empty()
}

test "the lit beam follows any piece, on any mirrors" (seed: u32, are_matched: Bool) {
  var rng = random.new(seed)
  x = mirror(rng.between(150, 7500), rng.between(10, 200))
  y = if are_matched { x } else { mirror(rng.between(150, 7500), rng.between(10, 200)) }
  (pair, piece) = (Mirrors { x, y }, scribble(edit rng))
  expect_faithful(pair, traced(pair, [piece]), [piece], tolerance)
}

test "a zigzag that's in time with the mirrors' ringing stays within the tolerance" {
  zigzag = [
    (45, 66),
    (53, -177),
    (-26, -230),
    (53, -49),
    (127, 37),
    (109, -247),
    (286, 92),
    (169, 602),
  ]
  (pair, piece) = (matched_mirrors(3376, 14), polyline(zigzag.map(((x, y)) => Point(x, y))))
  expect_faithful(pair, traced(pair, [piece]), [piece], tolerance)
}
