import ./field { Coordinate }
import ./fixtures { red, scattered_pieces }

fn dash(from: Coordinate, to: Coordinate) -> Piece {
  Piece { colors: [red], points: [Point(from, 0), Point(to, 0)] }
}

fn total_travel(visits: [Visit]) -> Int {
  var total = 0, at = field.center
  for visit in visits {
    total += at.jump_to(visit.from)
    at = visit.to
  }

  total + at.jump_to(field.center)
}

test "dashes in a row are drawn in order, and turned around if need be" {
  visits = order([dash(500, 600), dash(200, 100), dash(300, 400)])
  expect visits.map(visit => (visit.piece, visit.entry)) == [(1, 1), (2, 0), (0, 0)]
}

test "a loop is entered at its nearest point" {
  triangle = Piece {
    colors: [red],
    closed: true,
    points: [Point(90, 0), Point(10, 0), Point(50, 50)],
  }

  expect order([triangle]).map(visit => visit.entry) == [1]
}

test "swaps mend a greedy order that doubles back" {
  pieces = [dash(10, 11), dash(-15, -16), dash(50, 51), dash(-100, -101)]
  expect total_travel(greedy_order(pieces)) == 354
  expect total_travel(order(pieces)) == 300
}

test "each piece is visited once, by one of its entries" (seed: u32, count: u8) {
  pieces = scattered_pieces(seed, count)
  visits = order(pieces)
  expect visits.map(visit => visit.piece).sorted() == List.filled_by(count, piece => piece)
  expect total_travel(visits) <= total_travel(greedy_order(pieces))
  for visit in visits {
    expect pieces[visit.piece].entries().has(visit.entry)
    expect visit == Visit(pieces, visit.piece, visit.entry)
  }
}

test "no reversal shortens a finished tour" (seed: u32) {
  visits = order(scattered_pieces(seed, 12))
  for start in 0..visits.size {
    for end in start + 1..=visits.size {
      turned = visits[start..end].reversed().map(visit => visit.reversed())
      expect total_travel(visits[..start] + turned + visits[end..]) >= total_travel(visits)
    }
  }
}
