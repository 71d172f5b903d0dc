// The artist's strokes, their pieces, and the straight edges that those are made of.
import ./field { Coordinate, Point, Spot, fine_per_unit, max_fine, min_fine }
import ./samples { Color }

pub type Points = List<Point> where it.size >= 2, "must have 2 points or more"
pub type Colors = List<Color> where it.size >= 1, "must have a color"

// What a frame keeps or drops whole, and the report names.
pub data Stroke { name: Text? = none, importance: Int = 0, pieces: List<Piece> }

// One unbroken part of a stroke. The edges take the colors in turn, and start again when those run
// out.
pub data Piece { colors: Colors, closed: Bool = false, points: Points }

// `length` is in fine units.
pub data Edge { from: Point, to: Point, color: Color, length: Int }
  where length > 0 and spans(length, from, to)

// Whether a length is at least each mirror's move from one point to another.
fn spans(length: Int, from: Point, to: Point) -> Bool { length >= from.jump_to(to) * fine_per_unit }

// One end of a line of some color, whose far end is at `other`.
pub data End { point: Point, other: Point, color: Color }

// What the artist drew, for claims. Line number `at` goes from that point to the next.
pub spec fn Piece.line_count(self) -> Int {
  if @closed { @points.size } else { @points.size - 1 }
}

pub spec fn Piece.point(self, at: Int) -> Point { @points.get(at) else @points[0] }
pub spec fn Piece.color(self, at: Int) -> Color { @colors[at.floor_mod(@colors.size)] }

// Whether an edge is one of the piece's lines, in either direction, and has its color.
pub spec fn Piece.has_edge_at(self, at: Int, edge: Edge) -> Bool {
  (start, end) = (@point(at), @point(at + 1))
  edge.color == @color(at)
    and ((edge.from == start and edge.to == end) or (edge.from == end and edge.to == start))
}

// Whether these are all of the piece's lines that have a length, and no others.
pub spec fn Piece.is_made_of(self, edges: [Edge]) -> Bool {
  (every edge in edges {
    any at in 0..@line_count() { @has_edge_at(at, edge) }
  })
    and every at in 0..@line_count() {
      @point(at) == @point(at + 1) or any edge in edges { @has_edge_at(at, edge) }
    }
}

pub spec fn is_chain(edges: [Edge]) -> Bool {
  every at in 1..edges.size { edges[at].from == edges[at - 1].to }
}

// The indexes of the points where the beam may begin: either end, or anywhere on a loop.
pub fn Piece.entries(self) -> List<Int> {
  if @closed { List.filled_by(@points.size, entry => entry) } else { [0, @points.size - 1] }
}

pub fn Piece.exit_from(self, entry: Int) -> Int {
  if @closed { entry } else { @points.size - 1 - entry }
}

// The whole piece, in the order that it's drawn from one of its entries. A repeated point takes
// its turn at a color, but makes no edge.
pub fn Piece.edges_from(self, entry: Int) -> List<Edge> {
  require 0 <= entry < @points.size, @closed or entry == 0 or entry == @points.size - 1
  claim @is_made_of(result) and is_chain(result)
  claim if result.first() is some(first) { first.from == @points[entry] }

  size = @points.size
  is_backward = not @closed and entry > 0
  var edges = List<Edge>()
  for step in 0..if @closed { size } else { size - 1 } {
    invariant (edges.last()?.to else @points[entry])
      == @points[
        if is_backward {
          entry - step
        } else if entry + step < size {
          entry + step
        } else {
          entry + step - size
        }
      ]

    invariant every line in 0..@line_count() {
      is_done = if is_backward {
        line >= entry - step
      } else {
        entry <= line < entry + step or line < entry + step - size
      }

      if is_done {
        @point(line) == @point(line + 1) or any edge in edges { @has_edge_at(line, edge) }
      }
    }

    at = if is_backward { entry - 1 - step } else { (entry + step) % size }
    (start, end) = (@points[at], @points[(at + 1) % size])
    prove is_backward or at == if entry + step < size { entry + step } else { entry + step - size }
    prove 0 <= at < @line_count() and start == @point(at) and end == @point(at + 1)
    if start == end { continue }
    color = @colors[at % @colors.size]
    edges.push(if is_backward { Edge(end, start, color) } else { Edge(start, end, color) })
    prove @has_edge_at(at, edges[edges.size - 1])
  }

  edges
}

pub fn Edge.first_end(self) -> End { End { point: @from, other: @to, color: @color } }
pub fn Edge.last_end(self) -> End { End { point: @to, other: @from, color: @color } }

// The ends are numbered in the order that they're drawn, two to an edge.
pub fn end_at(edges: [Edge], at: Size) -> End {
  if at % 2 == 0 { edges[at / 2].first_end() } else { edges[at / 2].last_end() }
}

pub fn Edge.new(from: Point, to: Point, color: Color) -> Edge {
  require from != to

  // The square of a fine length wouldn't fit in an Int, so the root has only 8 bits of fraction.
  squared = (to.x - from.x) * (to.x - from.x) + (to.y - from.y) * (to.y - from.y)
  Edge { from, to, color, length: (squared << 16).isqrt() << 8 }
}

// The point that's this many fine units along the edge's line. That may be before or after the edge
// itself, but no further than the border of the field.
pub fn Edge.point_at(self, distance: Int) -> Point {
  if distance < 0 { return point_past(@to, @from, @length, -distance) }
  if distance > @length { return point_past(@from, @to, @length, distance - @length) }
  @from.toward(@to, distance, @length)
}

fn point_past(from: Point, to: Point, length: Int, distance: Size) -> Point {
  require length > 0, spans(length, from, to)
  claim result.jump_to(to) * fine_per_unit <= distance

  room = limit_to_field(from.x, to.x, length, limit_to_field(from.y, to.y, length, distance))
  Point(to.x + share_of(to.x - from.x, length, room), to.y + share_of(to.y - from.y, length, room))
}

// How much of a distance past a line's end keeps one of its coordinates in the field.
fn limit_to_field(from: Coordinate, to: Coordinate, length: Int, distance: Size) -> Size {
  if to == from { return distance }
  border = (if to > from { max_fine } else { min_fine }) / fine_per_unit
  min(distance, (border - to) * length / (to - from))
}

// How far a coordinate moves in some distance, if it moves by `change` in the whole length.
fn share_of(change: Int, length: Int, distance: Size) -> Int {
  require length > 0, -length <= change * fine_per_unit <= length
  claim result.abs() * fine_per_unit <= distance

  change * distance / length
}

// How many units a spot is past the edge's start, in the edge's direction.
pub fn Edge.progress(self, spot: Spot) -> Int {
  start = @from.spot()
  ((@to.x - @from.x) * (spot.x - start.x) + (@to.y - @from.y) * (spot.y - start.y)).floor_div(
    @length
  )
}

// How many units a spot is to either side of the edge's line.
pub fn Edge.offset(self, spot: Spot) -> Int {
  start = @from.spot()
  ((@to.x - @from.x) * (spot.y - start.y) - (@to.y - @from.y) * (spot.x - start.x)).abs() / @length
}

// The line from the start of a chain of edges to its end, which has to be somewhere else.
pub fn chord(edges: [Edge]) -> Edge {
  Edge(edges[0].from, edges[edges.size - 1].to, edges[0].color)
}

// How many of the leading edges run along their chord, within a margin. It may not be the most.
pub fn straight_count(edges: [Edge], margin: Int) -> Size {
  var count = 1
  while count < edges.size {
    more = min(count + 1 + count / 4, edges.size)
    if not is_straight(edges[..more], margin) { break }
    count = more
  }

  count
}

fn is_straight(edges: [Edge], margin: Int) -> Bool {
  if edges[0].from == edges[edges.size - 1].to { return false }
  line = chord(edges)
  edges.all(edge => {
    line.from.jump_to(edge.to) <= margin
      or (line.offset(edge.to.spot()) <= margin and line.runs_with(edge))
  })
}

// Whether two edges' directions are within 45 degrees of each other.
fn Edge.runs_with(self, other: Edge) -> Bool {
  (across, up) = (other.to.x - other.from.x, other.to.y - other.from.y)
  (@to.x - @from.x) * across + (@to.y - @from.y) * up
    >= ((@to.x - @from.x) * up - (@to.y - @from.y) * across).abs()
}
