import random

test "each door is as near as a plain search's" (seed: u32, piece_count: u8, is_cramped: Bool) {
  // A cramped field has many ties.
  reach = if is_cramped { 3 } else { 32_767 }
  var rng = random.new(seed), open = List<Door>()
  for piece in 0..Int(piece_count) {
    for entry in 0..rng.between(1, 4) {
      point = Point(rng.between(-reach, reach), rng.between(-reach, reach))
      open.push(Door { piece, entry, point })
    }
  }

  var doors = Doors(open, piece_count)
  for _ in 0..piece_count {
    from = Point(rng.between(-reach, reach), rng.between(-reach, reach))
    door = doors.visit_nearest(from) else panic("a piece was missed")
    expect open.has(door)
    expect open.map(other => from.jump_to(other.point)).min() == from.jump_to(door.point)
    open.retain(other => other.piece != door.piece)
  }

  expect doors.visit_nearest(field.center) is none
}
