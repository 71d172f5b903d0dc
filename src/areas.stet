// The areas that must stay dark. Each includes its own border.
must not panic

import json { Json }
import ./field { Bounds, Fine, Point, Spot, fine_per_unit }

// The largest covers the whole field from any center.
pub type Radius = Int where 0 <= it <= 100_000

// `from` and `to` are any two opposite corners.
pub data Rectangle { from: Point, to: Point }
pub data Circle { center: Point, radius: Radius }

// The corners may go around in either direction.
pub type Polygon = List<Point> where is_convex(it), "must be convex, with 3 corners or more"

pub type Area = rectangle(Rectangle) | circle(Circle) | polygon(Polygon)

pub Area is Json

// What it means to be in an area. The code below shares nothing with this.
pub spec fn Area.contains(self, spot: Spot) -> Bool {
  match self {
    :rectangle(rectangle) => rectangle.contains(spot)
    :circle(circle) => circle.contains(spot)
    :polygon(corners) => is_amid(corners, spot) and is_within_edges(corners, spot)
  }
}

spec fn Rectangle.contains(self, spot: Spot) -> Bool {
  is_between(@from.x, spot.x, @to.x) and is_between(@from.y, spot.y, @to.y)
}

spec fn Circle.contains(self, spot: Spot) -> Bool {
  radius = @radius * fine_per_unit
  squared_distance(@center.x * fine_per_unit, spot.x)
      + squared_distance(@center.y * fine_per_unit, spot.y)
    <= radius * radius
}

spec fn squared_distance(from: Int, to: Int) -> Int { (to - from) * (to - from) }

spec fn is_between(a: Int, fine: Int, b: Int) -> Bool {
  a * fine_per_unit <= fine <= b * fine_per_unit or b * fine_per_unit <= fine <= a * fine_per_unit
}

// Without this, a polygon whose corners are all in line would contain the whole of that line.
spec fn is_amid(corners: [Point], spot: Spot) -> Bool {
  corners.any(corner => corner.x * fine_per_unit <= spot.x)
    and corners.any(corner => corner.x * fine_per_unit >= spot.x)
    and corners.any(corner => corner.y * fine_per_unit <= spot.y)
    and corners.any(corner => corner.y * fine_per_unit >= spot.y)
}

spec fn is_within_edges(corners: [Point], spot: Spot) -> Bool {
  every edge in 0..corners.size { side_of_edge(corners, edge, spot) >= 0 }
    or every edge in 0..corners.size { side_of_edge(corners, edge, spot) <= 0 }
}

spec fn side_of_edge(corners: [Point], edge: Int, spot: Spot) -> Int {
  from = corners.get(edge) else return 0
  to = corners[(edge + 1) % corners.size]
  (to.x - from.x) * (spot.y - from.y * fine_per_unit)
    - (to.y - from.y) * (spot.x - from.x * fine_per_unit)
}

pub fn Area.is_clear_of(self, bounds: Bounds) -> Bool {
  claim if result {
    every spot: Spot { not (bounds.has(spot) and @contains(spot)) }
  }

  match self {
    :rectangle(rectangle) => rectangle.is_clear_of(bounds)
    :circle(circle) => circle.is_clear_of(bounds)
    :polygon(corners) => is_beside(corners, bounds) or is_past_an_edge(corners, bounds)
  }
}

fn Rectangle.is_clear_of(self, bounds: Bounds) -> Bool {
  claim if result {
    every spot: Spot { not (bounds.has(spot) and @contains(spot)) }
  }

  is_beside([@from, @to], bounds)
}

fn Circle.is_clear_of(self, bounds: Bounds) -> Bool {
  claim if result {
    every spot: Spot { not (bounds.has(spot) and @contains(spot)) }
  }

  center = @center.spot()
  radius = i128(@radius * fine_per_unit)
  squared_gap(center.x, bounds.low.x, bounds.high.x)
      + squared_gap(center.y, bounds.low.y, bounds.high.y)
    > radius * radius
}

// The square of the distance from a place to the nearest one in a range.
fn squared_gap(from: Fine, low: Fine, high: Fine) -> i128 {
  claim every place in low..=high { result <= squared_distance(from, place) }

  gap = i128(if from < low { low - from } else if from > high { from - high } else { 0 })
  gap * gap
}

// Whether all of the corners are off to the same side of the bounds.
fn is_beside(corners: [Point], bounds: Bounds) -> Bool {
  claim if result {
    every spot: Spot { not (bounds.has(spot) and is_amid(corners, spot)) }
  }

  corners.all(corner => corner.spot().x < bounds.low.x)
    or corners.all(corner => corner.spot().x > bounds.high.x)
    or corners.all(corner => corner.spot().y < bounds.low.y)
    or corners.all(corner => corner.spot().y > bounds.high.y)
}

// A spot that's left of one edge and right of another is outside, whichever way the edges run.
fn is_past_an_edge(corners: [Point], bounds: Bounds) -> Bool {
  claim if result {
    every spot: Spot { not (bounds.has(spot) and is_within_edges(corners, spot)) }
  }

  var left_of: Size? = none, right_of: Size? = none
  for edge, from in corners {
    invariant if left_of is some(found) {
      found < edge and every spot: Spot {
        if bounds.has(spot) { side_of_edge(corners, found, spot) > 0 }
      }
    }

    invariant if right_of is some(found) {
      found < edge and every spot: Spot {
        if bounds.has(spot) { side_of_edge(corners, found, spot) < 0 }
      }
    }

    to = corners[(edge + 1) % corners.size]
    if is_wholly_left(from, to, bounds) { left_of = edge }
    if is_wholly_left(to, from, bounds) { right_of = edge }
  }

  left_of is not none and right_of is not none
}

fn is_wholly_left(from: Point, to: Point, bounds: Bounds) -> Bool {
  claim if result {
    every spot: Spot {
      if bounds.has(spot) { leftness(from, to, spot) > 0 }
    }
  }

  furthest_right = Spot {
    x: if to.y > from.y { bounds.high.x } else { bounds.low.x },
    y: if to.x > from.x { bounds.low.y } else { bounds.high.y },
  }

  leftness(from, to, furthest_right) > 0
}

// Positive for a spot on the left of the line, and negative for one on its right.
fn leftness(from: Point, to: Point, spot: Spot) -> Int {
  (to.x - from.x) * (spot.y - from.spot().y) - (to.y - from.y) * (spot.x - from.spot().x)
}

// Whether every corner is on the same side of every edge. Looking only at the turns would accept a
// five-pointed star.
fn is_convex(corners: [Point]) -> Bool {
  var has_left = false, has_right = false
  for edge, from in corners {
    to = corners[(edge + 1) % corners.size]
    if corners.any(corner => leftness(from, to, corner.spot()) > 0) { has_left = true }
    if corners.any(corner => leftness(from, to, corner.spot()) < 0) { has_right = true }
  }

  corners.size >= 3 and not (has_left and has_right)
}
