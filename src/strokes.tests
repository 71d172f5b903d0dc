import ./fixtures { blue, green, polyline, red }

const a = Point(0, 0)
const b = Point(30, 40)
const c = Point(30, 0)

test "each edge keeps its color when a piece is drawn backward" {
  piece = Piece { colors: [red, green], points: [a, b, c] }
  expect piece.entries() == [0, 2]
  expect piece.edges_from(0) == [Edge(a, b, red), Edge(b, c, green)]
  expect piece.edges_from(2) == [Edge(c, b, green), Edge(b, a, red)]
  expect piece.exit_from(0) == 2 and piece.exit_from(2) == 0
}

test "a loop can begin at any point, and ends there" {
  piece = Piece { colors: [red, green], closed: true, points: [a, b, c] }
  expect piece.entries() == [0, 1, 2]
  expect piece.edges_from(1) == [Edge(b, c, green), Edge(c, a, red), Edge(a, b, red)]
  expect piece.exit_from(1) == 1
}

test "a repeated point makes no edge" {
  piece = Piece { colors: [red, green, blue], points: [a, b, b, c] }
  expect piece.edges_from(0) == [Edge(a, b, red), Edge(b, c, blue)]
}

test "measuring along and across an edge" {
  edge = Edge(a, b, red)
  expect edge.length == 50 * fine_per_unit
  expect edge.point_at(10 * fine_per_unit) == Point(6, 8)
  expect edge.progress(c.spot()) == 18 and edge.offset(c.spot()) == 24
  expect edge.progress(Point(-3, -4).spot()) == -5
  expect Edge(Point(-32_768, -32_768), Point(32_767, 32_767), red).length / fine_per_unit == 92_680
}

test "an edge's line goes on both ways, as far as the border" {
  edge = Edge(a, b, red)
  expect edge.point_at(-10 * fine_per_unit) == Point(-6, -8)
  expect edge.point_at(60 * fine_per_unit) == Point(36, 48)
  expect edge.point_at(-90_000 * fine_per_unit) == Point(-24_576, -32_768)
  expect edge.point_at(90_000 * fine_per_unit) == Point(24_575, 32_767)
}

test "edges are straight until they bend out of the margin, or turn back" {
  last = each(Point(400, 90), Point(250, 0), a)
  edges = polyline([a, Point(100, 5), Point(200, -5), Point(300, 0), last]).edges_from(0)
  expect straight_count(edges, 10) == 3
  expect straight_count(edges, 4) == 1
}
