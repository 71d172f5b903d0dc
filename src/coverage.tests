import ./fixtures { red }
import ./mirrors { Beam, Motion }

// The beam goes along two edges in a row, and is lit at each #. The places are 10 units apart, and
// the tolerance is 25.
fn is_covered(pattern: Str) -> Bool {
  edges = [Edge(field.center, Point(70, 0), red), Edge(Point(70, 0), Point(140, 0), red)]
  var coverage = Coverage(field.center, 25)
  for at, mark in pattern.bytes {
    end = Beam { x: Motion { position: 10 * at * fine_per_unit }, y: Motion {} }
    sweep = Sweep { path: [end.spot(); 9], end }
    if mark == '#' {
      coverage.add_light(sweep, edges, at / 8)
    } else {
      coverage.add_darkness(sweep, edges)
    }
  }

  coverage.is_whole(edges)
}

test is_covered {
  "###############" => true
  "..####..#####.." => true
  "...############" => false
  "############..." => false
  "######...######" => false
  "..............." => false
  "########"        => false
}
