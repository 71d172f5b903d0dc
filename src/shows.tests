import ./field { Point }
import ./fixtures { mirror, red, small_show }

test "reading a show" {
  show = parse(small_show)
  expect show.tolerance == 256 and show.min_speed == 4 and show.forbidden.size == 3
  expect show.planner().projector.mirrors == Mirrors { x: mirror(2000, 65), y: mirror(1900, 60) }

  box = show.frames[0].strokes[0]
  expect box.closed and box.colors[0] == red and box.points[1] == Point(10_000, -10_000)

  plain = show.frames[1].strokes[0]
  expect plain.name is none and plain.importance == 0 and not plain.closed
}

// Why the small show is refused once this change is made to it.
fn refusal(good: Str, bad: Str) -> Text {
  _ = parse(small_show.replace(good, bad)) catch e { return "{e}" }
  "accepted"
}

test "a mistake is refused, with its place" {
  expect refusal(": 500", ": 65536") == `"points_per_frame": must be 1 to 65535`
  expect refusal(": 65}", ": 0}") == `"mirrors.x.damping_percent": must be 10 to 200`
  expect refusal("1900", "149") == `points_per_second must be 4 to 200 times each mirror's hertz`
  expect refusal("2000, \"", "7501, \"")
    == `points_per_second must be 4 to 200 times each mirror's hertz`
  expect refusal("forbidden", "forbiden")
    == `line 8: forbiden isn't allowed here. Did you mean forbidden?`
  expect refusal("[-9000, 8000]", "[-9000, 8000], [0, 0]")
    == `"forbidden[2].polygon": must be convex, with 3 corners or more`
  expect refusal("[10000, 0]", "[32768, 0]")
    == `"forbidden[1].circle.center[0]": must be -32768 to 32767`
  expect refusal("#0000ff", "blue")
    == `"frames[1].strokes[0].colors[0]": must be a color such as #ff8000`
  expect refusal(`"#0000ff"`, "") == `"frames[1].strokes[0].colors": must have a color`
  expect refusal("[0, -30000], ", "") == `"frames[1].strokes[1].points": must have 2 points or more`
}

test "a long show's frames are each handled once, in order" {
  frames = List.filled_by(130, count => Drawing { strokes: fixtures.scattered_strokes(1, count) })
  var stroke_counts = List<(Int, Int)>()
  map_frames(
    frames,
    drawing => drawing.strokes.size,
    (index, count) => stroke_counts.push((index, count)),
  )
  expect stroke_counts == List.filled_by(130, index => (index, index))
}
