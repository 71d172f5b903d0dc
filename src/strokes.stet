// The artist's outlines, and the straight edges that they're made of.
import json { Json }
import ./field { Point, Spot }
import ./samples { Color }

pub type Outline = List<Point> where it.size >= 2, "must have 2 points or more"
pub type Colors = List<Color> where it.size >= 1, "must have a color"

// The edges take the colors in turn, and start again when those run out.
pub data Stroke {
  name: Text? = none,
  importance: Int = 0,
  colors: Colors,
  closed: Bool = false,
  points: Outline,
}

pub Stroke is Json

// `length` is in fine units.
pub data Edge { from: Point, to: Point, color: Color, length: Int } where length > 0

// The indexes of the points where the beam may begin: either end, or anywhere on a loop.
pub fn Stroke.entries(self) -> List<Int> {
  if @closed { List.filled_by(@points.size, entry => entry) } else { [0, @points.size - 1] }
}

pub fn Stroke.exit_from(self, entry: Int) -> Int {
  if @closed { entry } else { @points.size - 1 - entry }
}

// The whole stroke, in the order that it's drawn from one of its entries. A repeated point takes
// its turn at a color, but makes no edge.
pub fn Stroke.edges_from(self, entry: Int) -> List<Edge> {
  size = @points.size
  is_backward = not @closed and entry > 0
  var edges = List<Edge>()
  for step in 0..if @closed { size } else { size - 1 } {
    at = if is_backward { entry - 1 - step } else { (entry + step) % size }
    (start, end) = (@points[at], @points[(at + 1) % size])
    if start == end { continue }
    color = @colors[at % @colors.size]
    edges.push(if is_backward { Edge(end, start, color) } else { Edge(start, end, color) })
  }

  edges
}

// Where one of a chain of edges starts, or for `edges.size`, where the last one ends.
pub fn corner(edges: [Edge], at: Int) -> Point {
  if at == 0 { edges[0].from } else { edges[at - 1].to }
}

pub fn Edge.new(from: Point, to: Point, color: Color) -> Edge {
  require from != to

  // The square of a fine length wouldn't fit in an Int, so the root has only 8 bits of fraction.
  squared = (to.x - from.x) * (to.x - from.x) + (to.y - from.y) * (to.y - from.y)
  Edge { from, to, color, length: (squared << 16).isqrt() << 8 }
}

// The point that's this many fine units along the edge.
pub fn Edge.point_at(self, distance: Int) -> Point { @from.toward(@to, distance, @length) }

// How many units a spot is past the edge's start, in the edge's direction.
pub fn Edge.progress(self, spot: Spot) -> Int {
  start = @from.spot()
  ((@to.x - @from.x) * (spot.x - start.x) + (@to.y - @from.y) * (spot.y - start.y)).floor_div(
    @length
  )
}

// How many units a spot is to either side of the edge's line.
pub fn Edge.offset(self, spot: Spot) -> Int {
  start = @from.spot()
  ((@to.x - @from.x) * (spot.y - start.y) - (@to.y - @from.y) * (spot.x - start.x)).abs() / @length
}
