// Orders a frame's strokes to shorten the dark travel. A tour begins and ends in the center.
import ./field { Point }
import ./nearest { Door, Doors }
import ./strokes { Stroke }

// A swap only involves strokes that are this close in the order, so a pass takes linear time.
const swap_reach = 24

// `stroke` is an index into the strokes, and `entry` and `exit` are indexes into its points.
pub data Visit { stroke: Int, entry: Int, exit: Int, from: Point, to: Point }

// With as many visits as strokes, this means that each stroke has exactly one.
pub spec fn are_distinct(visits: [Visit]) -> Bool {
  every at in 0..visits.size {
    0 <= visits[at].stroke < visits.size
      and every other in 0..visits.size { other == at or visits[other].stroke != visits[at].stroke }
  }
}

pub fn order(drawing: [Stroke]) -> List<Visit> {
  claim result.size == drawing.size and are_distinct(result)
  claim every stroke in 0..drawing.size {
    any visit in result { visit.stroke == stroke }
  }

  var visits = greedy_order(drawing)

  // Every change shortens the travel by a whole unit or more, so this ends.
  while improve(edit visits, drawing) {}

  proof pigeonhole_in_range(visits, visit => visit.stroke, 0, drawing.size)
  visits
}

fn Visit.new(drawing: [Stroke], stroke: Int, entry: Int) -> Visit {
  points = drawing[stroke].points
  exit = drawing[stroke].exit_from(entry)
  Visit { stroke, entry, exit, from: points[entry], to: points[exit] }
}

fn Visit.reversed(self) -> Visit {
  Visit { stroke: @stroke, entry: @exit, exit: @entry, from: @to, to: @from }
}

// The travel that it takes to make this visit on the way from one point to another.
fn Visit.travel(self, before: Point, after: Point) -> Int {
  before.jump_to(@from) + @to.jump_to(after)
}

fn greedy_order(drawing: [Stroke]) -> List<Visit> {
  claim result.size == drawing.size and are_distinct(result)

  var all_doors = List<Door>()
  for index, stroke in drawing {
    for entry in stroke.entries() {
      all_doors.push(Door { stroke: index, entry, point: stroke.points[entry] })
    }
  }

  var doors = Doors(all_doors, drawing.size), visits = List<Visit>()
  for at in 0..drawing.size {
    invariant every visit in visits { doors.is_visited.get(visit.stroke) == true }
    invariant visits.all_distinct(visit => visit.stroke)

    door = doors.visit_nearest(point_before(visits, at)) else panic("every stroke has a door")
    visits.push(Visit(drawing, door.stroke, door.entry))
  }

  visits
}

// Makes one pass of local changes, and returns whether there were any.
fn improve(edit visits: [Visit], drawing: [Stroke]) -> Bool {
  claim if are_distinct(old visits) { are_distinct(visits) }

  var is_shorter = false
  for first in 0..visits.size {
    if try_entries(edit visits, first, drawing) { is_shorter = true }
    for last in first + 1..min(first + swap_reach, visits.size) {
      if try_reversal(edit visits, first, last) { is_shorter = true }
    }
  }

  is_shorter
}

// Enters a stroke at whichever point suits its two neighbors best.
fn try_entries(edit visits: [Visit], at: Int, drawing: [Stroke]) -> Bool {
  claim if are_distinct(old visits) { are_distinct(visits) }

  (before, after) = (point_before(visits, at), point_after(visits, at))
  original = visits[at]
  for entry in drawing[original.stroke].entries() {
    other = Visit(drawing, original.stroke, entry)
    if other.travel(before, after) < visits[at].travel(before, after) { visits[at] = other }
  }

  visits[at] != original
}

// Swaps two strokes, and reverses all that's between them (2-opt). Only two jumps change.
fn try_reversal(edit visits: [Visit], first: Int, last: Int) -> Bool {
  claim if are_distinct(old visits) { are_distinct(visits) }

  (before, after) = (point_before(visits, first), point_after(visits, last))
  (start, end) = (visits[first].from, visits[last].to)
  if before.jump_to(end) + start.jump_to(after) >= before.jump_to(start) + end.jump_to(after) {
    return false
  }

  visits[first..last + 1].reverse()
  for edit visit in visits[first..last + 1] { visit = visit.reversed() }
  true
}

fn point_before(visits: [Visit], at: Int) -> Point {
  if at == 0 { field.center } else { visits[at - 1].to }
}

fn point_after(visits: [Visit], at: Int) -> Point {
  if at == visits.size - 1 { field.center } else { visits[at + 1].from }
}
