import ./field { Coordinate }

fn bounds(left: Coordinate, bottom: Coordinate, right: Coordinate, top: Coordinate) -> Bounds {
  Bounds.between(Point(left, bottom).spot(), Point(right, top).spot())
}

test "a rectangle includes its border, whichever corners name it" {
  (from, to) = each((Point(0, 0), Point(10, 20)), (Point(10, 0), Point(0, 20)))
  area = Area.rectangle(Rectangle { from, to })
  expect not area.is_clear_of(bounds(10, 20, 15, 25))
  expect not area.is_clear_of(bounds(-5, 5, 15, 5))
  expect area.is_clear_of(bounds(11, 0, 15, 25))
  expect area.is_clear_of(bounds(0, -9, 10, -1))
}

test "a circle includes its border, and not the corners of its square" {
  area = Area.circle(Circle { center: Point(100, 0), radius: 5 })
  expect not area.is_clear_of(bounds(103, 4, 110, 10))
  expect not area.is_clear_of(bounds(0, -50, 200, 50))
  expect area.is_clear_of(bounds(104, 4, 110, 10))
  expect area.is_clear_of(bounds(0, -9, 96, -4))
}

test "a polygon includes its border, whichever way it runs" {
  corners: List<Point> = [Point(0, 0), Point(10, 0), Point(0, 10)]
  area = Area.polygon(each(corners, corners.reversed()))
  expect not area.is_clear_of(bounds(5, 5, 9, 9))
  expect not area.is_clear_of(bounds(1, 1, 2, 2))
  expect not area.is_clear_of(bounds(-50, -50, 50, 50))
  expect area.is_clear_of(bounds(6, 5, 9, 9))
  expect area.is_clear_of(bounds(11, -50, 50, 50))
}

test "a flat polygon is a line with ends" {
  area = Area.polygon([Point(0, 0), Point(5, 5), Point(10, 10)])
  expect not area.is_clear_of(bounds(7, 7, 7, 7))
  expect area.is_clear_of(bounds(7, 6, 7, 6))
  expect area.is_clear_of(bounds(11, 11, 11, 11))
}

test "a dent, a bow tie, a star and too few corners aren't convex" {
  expect not is_convex([Point(0, 0), Point(10, 0), Point(2, 2), Point(0, 10)])
  expect not is_convex([Point(0, 0), Point(10, 10), Point(10, 0), Point(0, 10)])
  expect not is_convex([Point(0, 10), Point(6, -8), Point(-10, 3), Point(10, 3), Point(-6, -8)])
  expect not is_convex([Point(0, 0), Point(10, 0)])
  expect not is_convex([])
}

test "a polygon may end by repeating its first corner" {
  expect is_convex([Point(0, 0), Point(10, 0), Point(0, 10), Point(0, 0)])
}
