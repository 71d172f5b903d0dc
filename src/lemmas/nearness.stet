// The geometry behind is_near_line.
part of nearness

proof fn pythagoras(spot: Spot, from: Point, to: Point, distance: Int, past: Int, aside: Int) {
  spec across = to.x - from.x
  spec up = to.y - from.y
  spec squared_length = across * across + up * up
  spec limit = distance * distance * fine_per_unit * fine_per_unit * squared_length

  require dot(spot, to, across, up) <= past, dot(spot, from, -across, -up) <= past, past >= 0
  require dot(spot, from, -up, across) <= aside, dot(spot, from, up, -across) <= aside
  require squared_length > 0, past * past + aside * aside <= limit

  claim is_on(spot, from, to, distance)

  // The nearest place on the line is `part / whole` of the way along it, or else at an end.
  (part, whole) = (dot(spot, from, across, up), squared_length * fine_per_unit)
  side = dot(spot, from, -up, across)
  square_grows(side, aside)
  ends_are_on_line(spot, from, to, distance)
  if part < 0 {
    square_grows(part, past)
    end_is_near(spot, from, across, up, distance)
  } else if part > whole {
    square_grows(dot(spot, to, across, up), past)
    end_is_near(spot, to, across, up, distance)
  } else {
    foot_is_near(
      spot.x - from.x * fine_per_unit,
      spot.y - from.y * fine_per_unit,
      across,
      up,
      distance,
    )
    prove is_at_share(spot, from, to, Share { part, whole }, distance)
  }
}

proof fn square_grows(small: Int, large: Int) {
  require -large <= small <= large
  claim small * small <= large * large
}

proof fn end_is_near(spot: Spot, end: Point, across: Int, up: Int, distance: Int) {
  spec squared_length = across * across + up * up
  spec past = dot(spot, end, across, up)
  spec aside = dot(spot, end, -up, across)

  require squared_length > 0
  require past * past + aside * aside
    <= distance * distance * fine_per_unit * fine_per_unit * squared_length

  claim is_at(spot, end, distance)

  (x, y) = (spot.x - end.x * fine_per_unit, spot.y - end.y * fine_per_unit)

  // This is Pythagoras, with each side multiplied by the line's length.
  prove past * past + aside * aside == (x * x + y * y) * squared_length
}

proof fn ends_are_on_line(spot: Spot, from: Point, to: Point, distance: Int) {
  claim if is_at(spot, from, distance) or is_at(spot, to, distance) {
    is_on(spot, from, to, distance)
  }

  prove is_at(spot, from, distance)
    == is_at_share(spot, from, to, Share { part: 0, whole: 1 }, distance)
  prove is_at(spot, to, distance)
    == is_at_share(spot, from, to, Share { part: 1, whole: 1 }, distance)
}

// The cross product measures the way from (x, y) to the foot of its perpendicular.
proof fn foot_is_near(x: Int, y: Int, across: Int, up: Int, distance: Int) {
  spec squared_length = across * across + up * up
  spec part = x * across + y * up
  spec whole = squared_length * fine_per_unit
  spec aside = y * across - x * up
  spec limit = distance * distance * fine_per_unit * fine_per_unit * squared_length
  claim if aside * aside <= limit {
    is_no_longer(
      x * whole - across * fine_per_unit * part,
      y * whole - up * fine_per_unit * part,
      distance * whole,
    )
  }
}

pub proof fn either_end_may_be_first(from: Point, to: Point, distance: Int) {
  claim every spot: Spot {
    if is_on(spot, from, to, distance) { is_on(spot, to, from, distance) }
  }

  prove every spot: Spot {
    every share: Share {
      rest = Share { part: share.whole - share.part, whole: share.whole }
      if is_at_share(spot, from, to, share, distance) {
        is_at_share(spot, to, from, rest, distance)
      }
    }
  }
}
