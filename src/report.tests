import ./field { Coordinate, Point }
import ./fixtures { matched_mirrors, planner_for, polyline }

fn dashes(ends: [Coordinate]) -> Stroke {
  Stroke { pieces: ends.map(x => polyline([Point(x / 8 * 7, 0), Point(x, 0)])) }
}

test "a stroke is named once if any of its pieces have gaps" {
  // These mirrors have to fly, and there's no room for that on the border.
  bench = planner_for(20_000, matched_mirrors(400, 150), 64)
  drawing = [
    dashes([9000, 12_000]),
    dashes([32_767, -32_768]),
    dashes([20_000]),
    dashes([5000, 32_767]),
  ]
  expect describe(0, drawing, bench.plan(drawing)).lines()[1..] == [
    "  gaps in stroke 1, where the beam is too slow or strays",
    "  gaps in stroke 3, where the beam is too slow or strays",
  ]
}
