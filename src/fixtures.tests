// Values that the tests of several modules share.
import random
import ./field { Point }
import ./mirrors { DampingPercent, Hertz, Mirror, Mirrors, Response }
import ./samples { Color }
import ./strokes { Stroke }

pub const points_per_second = 30_000

pub fn mirror(hertz: Hertz, damping_percent: DampingPercent) -> Mirror {
  Mirror(Response { hertz, damping_percent }, points_per_second)
}

pub fn matched_mirrors(hertz: Hertz, damping_percent: DampingPercent) -> Mirrors {
  Mirrors { x: mirror(hertz, damping_percent), y: mirror(hertz, damping_percent) }
}

pub const red = Color { red: 255, green: 0, blue: 0 }
pub const green = Color { red: 0, green: 255, blue: 0 }
pub const blue = Color { red: 0, green: 0, blue: 255 }

// Small open and closed strokes all over the field. Many have the same importance.
pub fn scattered_strokes(seed: Int, count: Int) -> List<Stroke> {
  var rng = random.new(seed), drawing = List<Stroke>()
  for _ in 0..count {
    (x, y) = (rng.between(-30_000, 30_000), rng.between(-30_000, 30_000))
    var points = List<Point>()
    for _ in 0..rng.between(2, 5) {
      points.push(Point(x + rng.between(-2000, 2000), y + rng.between(-2000, 2000)))
    }

    drawing.push(Stroke {
      importance: rng.between(-2, 2),
      colors: [red],
      closed: rng.chance(0.5),
      points,
    })
  }

  drawing
}

// A show that has every kind of area, and a crowded second frame.
pub const small_show: Str = embed "../test/small.json"
