import ./fixtures { green, red }
import ./mirrors { Beam, Motion }

// The beam goes along two edges in a row, and is lit at each #. The places are 10 units apart, and
// the tolerance is 25.
fn is_covered(pattern: Str) -> Bool {
  edges = [Edge(field.center, Point(70, 0), red), Edge(Point(70, 0), Point(140, 0), red)]
  var coverage = Coverage(field.center, 25)
  for at, mark in pattern.bytes {
    end = Beam { x: Motion { position: 10 * at * fine_per_unit }, y: Motion {} }
    sweep = Sweep { path: [end.spot(); 9], end }
    if mark == '#' {
      coverage.add_light(sweep, edges, at / 8)
    } else {
      coverage.add_darkness(sweep, edges)
    }
  }

  coverage.is_whole(edges)
}

test is_covered {
  "###############" => true
  "..####..#####.." => true
  "...############" => false
  "############..." => false
  "######...######" => false
  "..............." => false
  "########"        => false
}

// Whether light of one color will do for the start of an edge, at a tolerance of 25.
fn will_do(light: Color, color: Color, length: field.Coordinate) -> Bool {
  sweep = Sweep { path: [field.center.spot(); 9], end: mirrors.parked }
  reveals(sweep, light, End { point: field.center, other: Point(length, 0), color }, 25)
}

test "an edge needs its own color, unless it's black or short" {
  expect will_do(red, red, 26) and will_do(green, red, 25) and will_do(red, dark, 26)
  expect not will_do(green, red, 26) and not will_do(dark, red, 1)
}
