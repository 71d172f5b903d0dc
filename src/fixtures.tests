// Values that the tests of several modules share.
import math { tau }
import random
import ./areas { Area }
import ./field { Point }
import ./interlock { Projector, Speed }
import ./mirrors { DampingPercent, Hertz, Mirror, Mirrors, Response }
import ./nearness { Tolerance }
import ./planner { FrameSize, Planner }
import ./samples { Color, dark }
import ./strokes { Piece, Stroke }
import ./tuning

pub const points_per_second = 30_000

pub fn mirror(hertz: Hertz, damping_percent: DampingPercent) -> Mirror {
  Mirror(Response { hertz, damping_percent }, points_per_second)
}

pub fn matched_mirrors(hertz: Hertz, damping_percent: DampingPercent) -> Mirrors {
  Mirrors { x: mirror(hertz, damping_percent), y: mirror(hertz, damping_percent) }
}

pub fn planner_for(
  frame_size: FrameSize,
  pair: Mirrors = matched_mirrors(2000, 65),
  tolerance: Tolerance = 256,
  min_speed: Speed = 4,
  forbidden: [Area] = [],
) -> Planner {
  projector = Projector { mirrors: pair, forbidden, min_speed }
  Planner { projector, tuning: tuning.tune(pair, tolerance), frame_size }
}

// A number that's as likely to be in any one octave of its range as in another.
pub fn log_between(edit rng: random.Rng, low: Int, high: Int) -> Int {
  (F64(low) * (F64(high) / F64(low)).pow(rng.float())).round().to_int_clamped(low, high)
}

// Half of the pairs are matched.
pub fn random_mirrors(edit rng: random.Rng) -> Mirrors {
  x = mirror(log_between(edit rng, 150, 7500), rng.between(10, 200))
  y = mirror(log_between(edit rng, 150, 7500), rng.between(10, 200))
  Mirrors { x, y: if rng.chance(0.5) { x } else { y } }
}

pub const red = Color { red: 255, green: 0, blue: 0 }
pub const green = Color { red: 0, green: 255, blue: 0 }
pub const blue = Color { red: 0, green: 0, blue: 255 }

pub fn polyline(take points: List<Point>) -> Piece { Piece { colors: [red, green, blue], points } }

// A random walk, which may be a jagged scribble, a wavy line or a coil. Its edges may be much
// shorter than the tolerance, or much longer.
pub fn scribble(edit rng: random.Rng, tolerance: Int = 256) -> Piece {
  longest = F64(log_between(edit rng, tolerance / 9, 24 * tolerance))
  (curl, wobble) = (rng.float().powi(3), tau * rng.float().powi(3))
  var points = List<Point>(), x = 0.0, y = 0.0, heading = tau * rng.float()
  for _ in 0..rng.between(2, 30) {
    heading += curl + wobble * (rng.float() - 0.5)
    length = longest * rng.float()
    (x, y) = (x + length * heading.cos(), y + length * heading.sin())
    points.push(Point(x.to_int_clamped(-32_768, 32_767), y.to_int_clamped(-32_768, 32_767)))
  }

  Piece { ..polyline(points), closed: rng.chance(0.25) }
}

// A line or a gentle arc with a repeating pattern of colors, some of which may be black. Half of
// the patterns are in step with the spacing.
pub fn dashed_line(edit rng: random.Rng, spacing: Int) -> Piece {
  var colors = List<Color>(), shares = List<F64>()
  for _ in 0..rng.between(2, 4) {
    colors.push([red, green, blue, dark, dark][rng.below(5)])
    shares.push(0.01 + rng.float())
  }

  period = F64(spacing)
    * if rng.chance(0.5) { 2.0 / F64(rng.between(1, 6)) } else { 6.0 * rng.float() }
  curl = if rng.chance(0.5) { 0.0 } else { 0.1 * rng.float() }
  var points = List<Point>(), x = 0.0, y = 0.0, heading = tau * rng.float()
  for at in 0..rng.between(2, 100) {
    points.push(Point(x.to_int_clamped(-32_768, 32_767), y.to_int_clamped(-32_768, 32_767)))
    length = period * shares[at % shares.size] / shares.sum()
    (x, y, heading) = (x + length * heading.cos(), y + length * heading.sin(), heading + curl)
  }

  Piece { colors, points }
}

// Small open and closed strokes all over the field. Many have the same importance.
pub fn scattered_strokes(seed: Int, count: Int) -> List<Stroke> {
  var rng = random.new(seed), drawing = List<Stroke>()
  for _ in 0..count {
    (x, y) = (rng.between(-30_000, 30_000), rng.between(-30_000, 30_000))
    var points = List<Point>()
    for _ in 0..rng.between(2, 5) {
      points.push(Point(x + rng.between(-2000, 2000), y + rng.between(-2000, 2000)))
    }

    drawing.push(Stroke {
      importance: rng.between(-2, 2),
      pieces: [Piece { colors: [red], closed: rng.chance(0.5), points }],
    })
  }

  drawing
}

pub fn scattered_pieces(seed: Int, count: Int) -> List<Piece> {
  scattered_strokes(seed, count).flat_map(stroke => stroke.pieces)
}

// A drawing in which each piece is a stroke.
pub fn strokes_of(pieces: [Piece]) -> List<Stroke> {
  pieces.map(piece => Stroke { pieces: [piece] })
}

// A show that has every kind of area, and a crowded second frame.
pub const small_show: Str = embed "../test/small.json"
