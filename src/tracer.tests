import math { tau }
import random
import ./fixtures { blue, green, matched_mirrors, mirror, red }
import ./strokes { Stroke }
import ./tuning { tune }

const tolerance = 256

fn usual_mirrors() -> Mirrors { matched_mirrors(1500, 70) }

fn traced(pair: Mirrors, drawn: [Stroke], capacity: Size = 1_000_000) -> List<Sample> {
  var tracer = Tracer(pair, tune(pair, tolerance), capacity)
  for stroke in drawn { tracer.trace(stroke.edges_from(0)) }
  tracer.finish()
}

// Where the beam is, in units, at one tick of a lit sample.
data Glow { x: F64, y: F64, color: Color }

fn play(pair: Mirrors, plan: [Sample]) -> List<Glow> {
  var beam = parked, light = List<Glow>()
  for sample in plan {
    sweep = pair.sweep(beam, sample.aim)
    beam = sweep.end
    if not sample.is_lit() { continue }
    for spot in sweep.path {
      light.push(Glow { x: F64(spot.x) / 65_536.0, y: F64(spot.y) / 65_536.0, color: sample.color })
    }
  }

  expect beam == parked
  light
}

fn Glow.distance_to(self, from: Point, to: Point) -> F64 {
  (across, up) = (F64(to.x - from.x), F64(to.y - from.y))
  (x, y) = (@x - F64(from.x), @y - F64(from.y))
  share = ((x * across + y * up) / max(across * across + up * up, 1.0)).clamp(0.0, 1.0)
  ((x - share * across).powi(2) + (y - share * up).powi(2)).sqrt()
}

fn polyline(take points: List<Point>) -> Stroke { Stroke { colors: [red, green, blue], points } }

// The number of samples that wait at the corner when a line along the x axis turns toward a point.
fn pause_before(pair: Mirrors, next: Point) -> Int {
  corner = Point(1000, 0)
  traced(pair, [polyline([Point(-9000, 0), corner, next])])
    .count(sample => sample.aim == corner and sample.is_lit())
}

test "sharper corners and slower mirrors get longer pauses" {
  pair = usual_mirrors()
  expect pause_before(pair, Point(9000, 100)) == 0
  expect 0 < pause_before(pair, Point(9000, 2000)) < pause_before(pair, Point(1000, 9000))
  expect pause_before(pair, Point(1000, 9000))
    < pause_before(matched_mirrors(500, 70), Point(1000, 9000))
}

test "points are evenly spaced, however a line is divided" {
  step = each(20, 300, 12_000)
  line = polyline(List.filled_by(12_000 / step + 1, at => Point(at * step, 0)))
  aims = traced(matched_mirrors(1500, 100), [line])
    .filter(sample => sample.is_lit())
    .map(sample => sample.aim.x)
  spacing = tune(matched_mirrors(1500, 100), tolerance).spacing
  expect aims[..32] == List.filled_by(32, at => min(spacing * (at + 1), 12_000))
}

test "a color changes where it was drawn, long after the aim has passed" {
  pair = matched_mirrors(each(300, 700, 1500), 100)
  plan = traced(pair, [polyline([Point(-30_000, 0), Point(0, 0), Point(30_000, 0)])])
  first_green = plan.first_where(sample => sample.color == green) else panic("no green")
  expect first_green.aim.x > 2000
  for glow in play(pair, plan) {
    if glow.x.abs() > F64(tolerance) {
      expect glow.color == if glow.x < 0.0 { red } else { green }
    }
  }
}

test "nothing is lit between two strokes" {
  lines = [-9000, 9000].map(y => polyline([Point(-9000, y), Point(9000, y)]))
  light = play(usual_mirrors(), traced(usual_mirrors(), lines))
  expect light.all(glow => (glow.y.abs() - 9000.0).abs() <= 64.0)
  expect light.any(glow => glow.y < 0.0) and light.any(glow => glow.y > 0.0)
}

test "a plan may fill its frame, but no more" {
  drawn = [polyline([Point(100, 100), Point(9000, 0)])]
  plan = traced(usual_mirrors(), drawn)
  expect traced(usual_mirrors(), drawn, plan.size) == plan
  expect traced(usual_mirrors(), drawn, plan.size - 1) fails FrameFull {}
}

test "a stroke with no length takes no points" {
  expect traced(usual_mirrors(), [polyline([Point(5, 5), Point(5, 5)])]).is_empty()
}

// A random walk, which may be a jagged scribble, a wavy line or a coil.
fn scribble(edit rng: random.Rng) -> Stroke {
  longest = 30.0 * 100.0.pow(rng.float())
  (curl, wobble) = (rng.float().powi(3), tau * rng.float().powi(3))
  var points = List<Point>(), x = 0.0, y = 0.0, heading = tau * rng.float()
  for _ in 0..rng.between(2, 30) {
    heading += curl + wobble * (rng.float() - 0.5)
    length = longest * rng.float()
    (x, y) = (x + length * heading.cos(), y + length * heading.sin())
    points.push(Point(x.to_int_clamped(-32_768, 32_767), y.to_int_clamped(-32_768, 32_767)))
  }

  polyline(points)
}

// All of the light is near an edge of its own color, and some is near each of the stroke's points.
fn expect_faithful(pair: Mirrors, stroke: Stroke) {
  edges = stroke.edges_from(0)
  light = play(pair, traced(pair, [stroke]))
  near = F64(tolerance)
  for glow in light {
    expect edges.any(
      edge => edge.color == glow.color and glow.distance_to(edge.from, edge.to) <= near
    )
  }

  for edge in edges {
    for point in [edge.from, edge.to] {
      expect light.any(glow => glow.distance_to(point, point) <= near)
    }
  }
}

test "the lit beam follows any outline, on any mirrors" (seed: u32, are_matched: Bool) {
  var rng = random.new(seed)
  x = mirror(rng.between(150, 7500), rng.between(10, 200))
  y = if are_matched { x } else { mirror(rng.between(150, 7500), rng.between(10, 200)) }
  expect_faithful(Mirrors { x, y }, scribble(edit rng))
}

test "a zigzag that's in time with the mirrors' ringing stays within the tolerance" {
  zigzag = [
    (45, 66),
    (53, -177),
    (-26, -230),
    (53, -49),
    (127, 37),
    (109, -247),
    (286, 92),
    (169, 602),
  ]
  expect_faithful(matched_mirrors(3376, 14), polyline(zigzag.map(((x, y)) => Point(x, y))))
}
