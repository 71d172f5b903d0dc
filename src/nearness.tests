test "a point's surroundings are round, and include their border" {
  expect is_near_point(Point(112, 16).spot(), Point(100, 0), 20)
  expect not is_near_point(Point(113, 16).spot(), Point(100, 0), 20)
}

fn is_near_slope(x: field.Coordinate, y: field.Coordinate) -> Bool {
  spot = Point(x, y).spot()
  is_near_line(Bounds.between(spot, spot), field.center, Point(300, 400), 20)
}

test is_near_slope {
  166, 188 => true
  167, 188 => false
  134, 212 => true
  134, 213 => false
  -12, -16 => true
  -15, -20 => false
  312, 416 => true
  315, 420 => false
}
