// Whether the beam is within some distance of a point, or of the line between two. Distances are in
// units, and are measured straight, with no rounding.
must not panic

part lemmas/nearness

import ./field { Bounds, Point, Spot, fine_per_unit }

// How many units the lit beam may stray from the artist's outline.
pub type Tolerance = Int where 16 <= it <= 32_767

// What it means to be near a point. The code below shares nothing with this.
pub spec fn is_at(spot: Spot, point: Point, distance: Int) -> Bool {
  opaque
  is_no_longer(spot.x - point.x * fine_per_unit, spot.y - point.y * fine_per_unit, distance)
}

// A spot is near a line if it's near some place between the line's ends.
pub spec fn is_on(spot: Spot, from: Point, to: Point, distance: Int) -> Bool {
  opaque
  any share: Share { is_at_share(spot, from, to, share, distance) }
}

spec data Share { part: Int, whole: Int }

// Every length here is multiplied by `whole`, so that there's no need to divide.
spec fn is_at_share(spot: Spot, from: Point, to: Point, share: Share, distance: Int) -> Bool {
  (part, whole) = (share.part, share.whole)
  0 <= part <= whole
    and whole > 0
    and is_no_longer(
      (spot.x - from.x * fine_per_unit) * whole - (to.x - from.x) * fine_per_unit * part,
      (spot.y - from.y * fine_per_unit) * whole - (to.y - from.y) * fine_per_unit * part,
      distance * whole,
    )
}

spec fn is_no_longer(x: Int, y: Int, distance: Int) -> Bool {
  x * x + y * y <= (distance * fine_per_unit) * (distance * fine_per_unit)
}

pub fn is_near_point(spot: Spot, point: Point, tolerance: Tolerance) -> Bool {
  claim result == is_at(spot, point, tolerance)

  (x, y) = (i128(spot.x - point.spot().x), i128(spot.y - point.spot().y))
  x * x + y * y <= tolerance * tolerance * fine_per_unit * fine_per_unit
}

// This is exact for a single spot. For wider bounds it errs toward false.
pub fn is_near_line(bounds: Bounds, from: Point, to: Point, tolerance: Tolerance) -> Bool {
  claim every spot: Spot {
    if result and bounds.has(spot) { is_on(spot, from, to, tolerance) }
  }

  (across, up) = (to.x - from.x, to.y - from.y)
  squared_length = across * across + up * up

  // How far the bounds reach past either end, and to either side, times the line's length.
  past = max(max(bounds_reach(bounds, to, across, up), bounds_reach(bounds, from, -across, -up)), 0)
  aside = max(bounds_reach(bounds, from, -up, across), bounds_reach(bounds, from, up, -across))

  limit = i128(tolerance * tolerance * fine_per_unit * fine_per_unit) * squared_length
  is_near = squared_length > 0 and i128(past) * past + i128(aside) * aside <= limit
  prove every spot: Spot {
    if is_near and bounds.has(spot) { is_on(spot, from, to, tolerance) }
  } by {
    pythagoras(spot, from, to, tolerance, past, aside)
  }

  is_near
}

type Shift = Int where -65_535 <= it <= 65_535

// The greatest dot product of (across, up) with the way from a point to a spot in the bounds.
inline fn bounds_reach(bounds: Bounds, from: Point, across: Shift, up: Shift) -> Int {
  claim every spot: Spot {
    if bounds.has(spot) { dot(spot, from, across, up) <= result }
  }

  x = if across > 0 { bounds.high.x } else { bounds.low.x }
  y = if up > 0 { bounds.high.y } else { bounds.low.y }
  (x - from.spot().x) * across + (y - from.spot().y) * up
}

spec fn dot(spot: Spot, from: Point, across: Int, up: Int) -> Int {
  (spot.x - from.x * fine_per_unit) * across + (spot.y - from.y * fine_per_unit) * up
}
