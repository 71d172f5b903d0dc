// The square that the projector can reach. Its center is (0, 0), and y points up.
//
// Drawings and point streams use whole units. The simulated beam uses fixed point, with 16 bits of
// fraction, and those numbers are called fine.

pub const fine_per_unit = 65_536
pub const min_fine = -32_768 * fine_per_unit
pub const max_fine = 32_767 * fine_per_unit

pub type Coordinate = Int where -32_768 <= it <= 32_767
pub type Fine = Int where min_fine <= it <= max_fine

// A place that's drawn or aimed at.
pub data Point { x: Coordinate, y: Coordinate }

// A place where the beam really is.
pub data Spot { x: Fine, y: Fine }

// An upright rectangle of spots, which includes its border.
pub data Bounds { low: Spot, high: Spot }

pub const center = Point { x: 0, y: 0 }

// A show writes a point as [x, y].
pub Point is StandIn {
  fn stand_in(self) -> (Coordinate, Coordinate) { (@x, @y) }

  fn from_stand_in(take pair: (Coordinate, Coordinate)) -> Point? { Point(pair.0, pair.1) }
}

pub fn Point.new(x: Coordinate, y: Coordinate) -> Point { Point { x, y } }

pub fn Point.spot(self) -> Spot { Spot { x: @x * fine_per_unit, y: @y * fine_per_unit } }

// The two mirrors move at once, so a jump takes as long as the longer of their two moves.
pub fn Point.jump_to(self, other: Point) -> Int { max((other.x - @x).abs(), (other.y - @y).abs()) }

// The point that's `part / whole` of the way to another.
pub fn Point.toward(self, other: Point, part: Int, whole: Int) -> Point {
  require 0 <= part <= whole, 0 < whole <= 2 * (max_fine - min_fine)

  Point(@x + (other.x - @x) * part / whole, @y + (other.y - @y) * part / whole)
}

pub fn Bounds.between(a: Spot, b: Spot) -> Bounds { Bounds { low: a, high: a }.including(b) }

pub fn Bounds.including(self, spot: Spot) -> Bounds {
  Bounds {
    low: Spot { x: min(@low.x, spot.x), y: min(@low.y, spot.y) },
    high: Spot { x: max(@high.x, spot.x), y: max(@high.y, spot.y) },
  }
}

pub fn Bounds.has(self, spot: Spot) -> Bool {
  @low.x <= spot.x <= @high.x and @low.y <= spot.y <= @high.y
}

expect Point(1, 2).jump_to(Point(-4, 5)) == 5
expect Bounds.between(Point(3, -1).spot(), Point(0, 1).spot()).has(center.spot())
expect not Bounds.between(Point(3, -1).spot(), Point(1, 1).spot()).has(center.spot())
