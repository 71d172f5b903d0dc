// Orders a frame's pieces to shorten the dark travel. A tour begins and ends in the center.
import ./field { Point }
import ./nearest { Door, Doors }
import ./strokes { Piece }

// A swap only involves pieces that are this close in the order, so a pass takes linear time.
const swap_reach = 24

// `piece` is an index into the pieces, and `entry` and `exit` are indexes into its points.
pub data Visit { piece: Int, entry: Int, exit: Int, from: Point, to: Point }

// With as many visits as pieces, this means that each piece has exactly one.
pub spec fn are_distinct(visits: [Visit]) -> Bool {
  every at in 0..visits.size {
    0 <= visits[at].piece < visits.size
      and every other in 0..visits.size { other == at or visits[other].piece != visits[at].piece }
  }
}

pub fn order(pieces: [Piece]) -> List<Visit> {
  claim result.size == pieces.size and are_distinct(result)
  claim every piece in 0..pieces.size {
    any visit in result { visit.piece == piece }
  }

  var visits = greedy_order(pieces)

  // Every change shortens the travel by a whole unit or more, so this ends.
  while improve(edit visits, pieces) {}

  proof pigeonhole_in_range(visits, visit => visit.piece, 0, pieces.size)
  visits
}

fn Visit.new(pieces: [Piece], piece: Int, entry: Int) -> Visit {
  points = pieces[piece].points
  exit = pieces[piece].exit_from(entry)
  Visit { piece, entry, exit, from: points[entry], to: points[exit] }
}

fn Visit.reversed(self) -> Visit {
  Visit { piece: @piece, entry: @exit, exit: @entry, from: @to, to: @from }
}

// The travel that it takes to make this visit on the way from one point to another.
fn Visit.travel(self, before: Point, after: Point) -> Int {
  before.jump_to(@from) + @to.jump_to(after)
}

fn greedy_order(pieces: [Piece]) -> List<Visit> {
  claim result.size == pieces.size and are_distinct(result)

  var all_doors = List<Door>()
  for index, piece in pieces {
    for entry in piece.entries() {
      all_doors.push(Door { piece: index, entry, point: piece.points[entry] })
    }
  }

  var doors = Doors(all_doors, pieces.size), visits = List<Visit>()
  for at in 0..pieces.size {
    invariant every visit in visits { doors.is_visited.get(visit.piece) == true }
    invariant visits.all_distinct(visit => visit.piece)

    door = doors.visit_nearest(point_before(visits, at)) else panic("every piece has a door")
    visits.push(Visit(pieces, door.piece, door.entry))
  }

  visits
}

// Makes one pass of local changes, and returns whether there were any.
fn improve(edit visits: [Visit], pieces: [Piece]) -> Bool {
  claim if are_distinct(old visits) { are_distinct(visits) }

  var is_shorter = false
  for first in 0..visits.size {
    if try_entries(edit visits, first, pieces) { is_shorter = true }
    for last in first + 1..min(first + swap_reach, visits.size) {
      if try_reversal(edit visits, first, last) { is_shorter = true }
    }
  }

  is_shorter
}

// Enters a piece at whichever point suits its two neighbors best.
fn try_entries(edit visits: [Visit], at: Int, pieces: [Piece]) -> Bool {
  claim if are_distinct(old visits) { are_distinct(visits) }

  (before, after) = (point_before(visits, at), point_after(visits, at))
  original = visits[at]
  for entry in pieces[original.piece].entries() {
    other = Visit(pieces, original.piece, entry)
    if other.travel(before, after) < visits[at].travel(before, after) { visits[at] = other }
  }

  visits[at] != original
}

// Swaps two pieces, and reverses all that's between them (2-opt). Only two jumps change.
fn try_reversal(edit visits: [Visit], first: Int, last: Int) -> Bool {
  claim if are_distinct(old visits) { are_distinct(visits) }

  (before, after) = (point_before(visits, first), point_after(visits, last))
  (start, end) = (visits[first].from, visits[last].to)
  if before.jump_to(end) + start.jump_to(after) >= before.jump_to(start) + end.jump_to(after) {
    return false
  }

  visits[first..last + 1].reverse()
  for edit visit in visits[first..last + 1] { visit = visit.reversed() }
  true
}

fn point_before(visits: [Visit], at: Int) -> Point {
  if at == 0 { field.center } else { visits[at - 1].to }
}

fn point_after(visits: [Visit], at: Int) -> Point {
  if at == visits.size - 1 { field.center } else { visits[at + 1].from }
}
