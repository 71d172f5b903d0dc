// Values that the tests of several modules share.
import math { tau }
import random
import ./field { Point }
import ./mirrors { DampingPercent, Hertz, Mirror, Mirrors, Response }
import ./samples { Color }
import ./strokes { Stroke }

pub const points_per_second = 30_000

pub fn mirror(hertz: Hertz, damping_percent: DampingPercent) -> Mirror {
  Mirror(Response { hertz, damping_percent }, points_per_second)
}

pub fn matched_mirrors(hertz: Hertz, damping_percent: DampingPercent) -> Mirrors {
  Mirrors { x: mirror(hertz, damping_percent), y: mirror(hertz, damping_percent) }
}

pub const red = Color { red: 255, green: 0, blue: 0 }
pub const green = Color { red: 0, green: 255, blue: 0 }
pub const blue = Color { red: 0, green: 0, blue: 255 }

pub fn polyline(take points: List<Point>) -> Stroke {
  Stroke { colors: [red, green, blue], points }
}

// A random walk, which may be a jagged scribble, a wavy line or a coil.
pub fn scribble(edit rng: random.Rng) -> Stroke {
  longest = 30.0 * 100.0.pow(rng.float())
  (curl, wobble) = (rng.float().powi(3), tau * rng.float().powi(3))
  var points = List<Point>(), x = 0.0, y = 0.0, heading = tau * rng.float()
  for _ in 0..rng.between(2, 30) {
    heading += curl + wobble * (rng.float() - 0.5)
    length = longest * rng.float()
    (x, y) = (x + length * heading.cos(), y + length * heading.sin())
    points.push(Point(x.to_int_clamped(-32_768, 32_767), y.to_int_clamped(-32_768, 32_767)))
  }

  polyline(points)
}

// Small open and closed strokes all over the field. Many have the same importance.
pub fn scattered_strokes(seed: Int, count: Int) -> List<Stroke> {
  var rng = random.new(seed), drawing = List<Stroke>()
  for _ in 0..count {
    (x, y) = (rng.between(-30_000, 30_000), rng.between(-30_000, 30_000))
    var points = List<Point>()
    for _ in 0..rng.between(2, 5) {
      points.push(Point(x + rng.between(-2000, 2000), y + rng.between(-2000, 2000)))
    }

    drawing.push(Stroke {
      importance: rng.between(-2, 2),
      colors: [red],
      closed: rng.chance(0.5),
      points,
    })
  }

  drawing
}

// A show that has every kind of area, and a crowded second frame.
pub const small_show: Str = embed "../test/small.json"
