// Finds the nearest way into a piece that hasn't been visited yet, with a k-d tree.
import ./field { Point }

// One of a piece's entries, and where it is.
pub data Door { piece: Int, entry: Int, point: Point }

// The tree has no pointers: the root of a slice is its middle node, and its halves are the
// branches. `is_spent` is set when a search finds that every piece in that slice has been visited.
type Node { door: Door, splits_x: Bool = true, is_spent: Bool = false }

pub type Doors { nodes: List<Node>, pub readonly is_visited: List<Bool> }

type Nearest { door: Door? = none, jump: Int = Int.max_value() }

pub fn Doors.new(doors: [Door], piece_count: Size) -> Doors {
  var nodes = doors.map(door => Node { door })
  build(edit nodes)
  Doors { nodes, is_visited: List.filled(piece_count, false) }
}

// Returns the nearest door, and closes all of its piece's doors.
pub fn Doors.visit_nearest(edit self, from: Point) -> Door? {
  claim if result is some(door) {
    (old @is_visited).get(door.piece) == false
      and @is_visited == (old @is_visited).with_item_at(door.piece, true)
  }

  var nearest = Nearest {}
  search(edit @nodes, @is_visited, from, 0, edit nearest)
  door = try nearest.door
  @is_visited[door.piece] = true
  door
}

fn build(edit nodes: [Node]) {
  if nodes.size < 2 { return }
  splits_x = spread(nodes, true) >= spread(nodes, false)
  nodes.sort_by_int(node => coordinate(node.door.point, splits_x))
  middle = nodes.size / 2
  nodes[middle].splits_x = splits_x
  build(edit nodes[..middle])
  build(edit nodes[middle + 1..])
}

fn coordinate(point: Point, is_x: Bool) -> Int {
  if is_x { point.x } else { point.y }
}

fn spread(nodes: [Node], is_x: Bool) -> Int {
  var low = Int.max_value(), high = Int.min_value()
  for node in nodes {
    low = min(low, coordinate(node.door.point, is_x))
    high = max(high, coordinate(node.door.point, is_x))
  }

  high - low
}

// None of the nodes is nearer than `least_jump`.
fn search(
  edit nodes: [Node],
  is_visited: [Bool],
  from: Point,
  least_jump: Int,
  edit nearest: Nearest,
) {
  claim nearest.door == old nearest.door
    or (nearest.door is some(door) and is_visited.get(door.piece) == false)

  if least_jump >= nearest.jump or is_spent(nodes) { return }
  middle = nodes.size / 2
  root = nodes[middle]
  is_open = not is_visited[root.door.piece]
  jump = from.jump_to(root.door.point)
  if is_open and jump < nearest.jump { nearest = Nearest { door: root.door, jump } }

  past_split = coordinate(from, root.splits_x) - coordinate(root.door.point, root.splits_x)
  far_jump = max(least_jump, past_split.abs())
  if past_split < 0 {
    search(edit nodes[..middle], is_visited, from, least_jump, edit nearest)
    search(edit nodes[middle + 1..], is_visited, from, far_jump, edit nearest)
  } else {
    search(edit nodes[middle + 1..], is_visited, from, least_jump, edit nearest)
    search(edit nodes[..middle], is_visited, from, far_jump, edit nearest)
  }

  nodes[middle].is_spent =
    not is_open and is_spent(nodes[..middle]) and is_spent(nodes[middle + 1..])
}

fn is_spent(nodes: [Node]) -> Bool { nodes.is_empty() or nodes[nodes.size / 2].is_spent }
