// Compares the light of some samples with some pieces. It works in floating point from the pieces'
// own points, so it shares no geometry with the code that it judges.
import ./field { Point }
import ./mirrors { Mirrors, parked }
import ./samples { Color, Sample, dark }
import ./strokes { Piece }

// Where the beam is, in units, at one tick of a lit sample.
pub data Glow { x: F64, y: F64, color: Color }

pub fn play(pair: Mirrors, plan: [Sample]) -> List<Glow> {
  var beam = parked, light = List<Glow>()
  for sample in plan {
    sweep = pair.sweep(beam, sample.aim)
    beam = sweep.end
    if not sample.is_lit() { continue }
    for spot in sweep.path {
      light.push(Glow { x: F64(spot.x) / 65_536.0, y: F64(spot.y) / 65_536.0, color: sample.color })
    }
  }

  expect beam == parked
  light
}

// The samples light all of each piece, and nothing else.
pub fn expect_faithful(pair: Mirrors, plan: [Sample], pieces: [Piece], tolerance: Int) {
  light = play(pair, plan)
  expect stray_glow(light, pieces, tolerance) == none
  expect unlit_place(light, pieces, tolerance) == none
}

fn Glow.distance_to(self, from: Point, to: Point) -> F64 {
  (across, up) = (F64(to.x - from.x), F64(to.y - from.y))
  (x, y) = (@x - F64(from.x), @y - F64(from.y))
  share = ((x * across + y * up) / max(across * across + up * up, 1.0)).clamp(0.0, 1.0)
  ((x - share * across).powi(2) + (y - share * up).powi(2)).sqrt()
}

data Line { from: Point, to: Point, color: Color }

fn lines_of(pieces: [Piece]) -> List<Line> {
  var lines = List<Line>()
  for piece in pieces {
    var points = copy piece.points[..]
    if piece.closed { points.push(points[0]) }
    for at in 0..points.size - 1 {
      color = piece.colors[at % piece.colors.size]
      lines.push(Line { from: points[at], to: points[at + 1], color })
    }
  }

  lines.filter(line => line.from != line.to)
}

// The first light that isn't within the tolerance of an edge of its own color.
pub fn stray_glow(light: [Glow], pieces: [Piece], tolerance: Int) -> Glow? {
  lines = lines_of(pieces)
  var latest = 0
  for glow in light {
    latest = find_from(lines, latest, line => {
      line.color == glow.color and glow.distance_to(line.from, line.to) <= F64(tolerance)
    }) else return glow
  }

  none
}

// The first corner, or place along an edge, that has no light within the tolerance. A black edge
// needs none, and one that's longer than the tolerance needs its own color.
pub fn unlit_place(light: [Glow], pieces: [Piece], tolerance: Int) -> Point? {
  var latest = 0
  for Line { from, to, color } in lines_of(pieces).filter(line => line.color != dark) {
    (across, up) = (to.x - from.x, to.y - from.y)
    is_short = across * across + up * up <= tolerance * tolerance
    steps = (2 * (across.abs() + up.abs())).ceil_div(tolerance)
    for step in 0..=steps {
      place = Point(from.x + across * step / steps, from.y + up * step / steps)
      latest = find_from(light, latest, glow => {
        (is_short or glow.color == color) and glow.distance_to(place, place) <= F64(tolerance)
      }) else return place
    }
  }

  none
}

// Searches outward from an index, since each match is usually near the one before.
fn find_from<T>(items: [T], start: Int, matches: fn(T) -> Bool) -> Int? {
  for away in 0..items.size {
    for at in [start + away, start - away] {
      if 0 <= at < items.size and matches(items[at]) { return at }
    }
  }

  none
}
