import ./areas { Rectangle }
import ./field { Coordinate, Point }
import ./fixtures { matched_mirrors, red }

fn ringing_projector(take forbidden: List<Area>) -> Projector {
  Projector { mirrors: matched_mirrors(2000, 30), forbidden, min_speed: 4 }
}

fn upright_band(left: Coordinate, right: Coordinate) -> Area {
  :rectangle(Rectangle { from: Point(left, -100), to: Point(right, 100) })
}

// A careless plan, which jumps to x = 10,000 with the light on, stays there, and then parks.
fn lit_jump() -> List<Sample> {
  List.filled(200, Sample { aim: Point(10_000, 0), color: red })
    + List.filled(200, Sample { aim: field.center, color: dark })
}

// The first ten samples, with a # for each that's lit.
fn opening(frame: Frame) -> Text {
  frame.samples[..10].map(sample => if sample.is_lit() { "#" } else { "." }).join("")
}

fn safe_jump(take forbidden: List<Area>) -> Frame {
  ringing_projector(forbidden).make_safe(lit_jump()) else panic("the plan parks")
}

test "a beam is lit while it moves, and goes dark when it settles" {
  frame = safe_jump([])
  expect opening(frame) == "##########"
  expect not frame.samples[80..].any(sample => sample.is_lit())
  expect frame.forbidden_count == 0
  expect frame.stopped_count == 200 - frame.samples.count(sample => sample.is_lit())
}

test "an overshoot into an area is dark, though nothing was aimed there" {
  frame = safe_jump([upright_band(13_000, 20_000)])
  expect opening(frame) == "######...."
  expect frame.forbidden_count == 4
}

test "a beam can't step over an area with no width" {
  frame = safe_jump([upright_band(4000, 4000)])
  expect opening(frame) == "##.#######"
  expect frame.forbidden_count == 1
}

test "a beam that's aimed into an area is lit until it gets there" {
  expect opening(safe_jump([upright_band(9000, 20_000)])) == "####......"
}

test "a plan that leaves the mirrors moving makes no frame" {
  expect ringing_projector([]).make_safe(lit_jump()[..210]) is none
}
