import random

test "each door is as near as a plain search's" (seed: u32, stroke_count: u8, is_cramped: Bool) {
  // A cramped field has many ties.
  reach = if is_cramped { 3 } else { 32_767 }
  var rng = random.new(seed), open = List<Door>()
  for stroke in 0..Int(stroke_count) {
    for entry in 0..rng.between(1, 4) {
      point = Point(rng.between(-reach, reach), rng.between(-reach, reach))
      open.push(Door { stroke, entry, point })
    }
  }

  var doors = Doors(open, stroke_count)
  for _ in 0..stroke_count {
    from = Point(rng.between(-reach, reach), rng.between(-reach, reach))
    door = doors.visit_nearest(from) else panic("a stroke was missed")
    expect open.has(door)
    expect open.map(other => from.jump_to(other.point)).min() == from.jump_to(door.point)
    open.retain(other => other.stroke != door.stroke)
  }

  expect doors.visit_nearest(field.center) is none
}
