import ./areas { Rectangle }
import ./field { Point }
import ./fixtures { green, matched_mirrors, red }
import ./planner { Planner }
import ./strokes { Piece }
import ./tuning

// A picture of 64 pixels a side. It has a line along row 15, which is red on the left and green on
// the right, and which ends in a forbidden area that fills the top right corner.
fn picture(has_overlay: Bool) -> List<u8> {
  corner = Area.rectangle(Rectangle { from: Point(16_384, 0), to: Point(32_767, 32_767) })
  projector = Projector { mirrors: matched_mirrors(2000, 70), forbidden: [corner], min_speed: 4 }
  bench = Planner { projector, tuning: tuning.tune(projector.mirrors, 256), frame_size: 500 }
  line = Piece { colors: [red, green], points: [-30_000, 0, 30_000].map(x => Point(x, 16_896)) }
  Camera(projector, bench.tuning.spacing, 64, has_overlay)
    .photograph(bench.plan(fixtures.strokes_of([line])).frame)
}

fn pixel(pixels: [u8], column: Int, row: Int) -> Color {
  at = 3 * (64 * row + column)
  Color { red: pixels[at], green: pixels[at + 1], blue: pixels[at + 2] }
}

test "light appears where it was drawn, with a glow" {
  pixels = picture(false)
  expect pixel(pixels, 10, 15).red > 200 and pixel(pixels, 10, 15).green < 40
  expect pixel(pixels, 40, 15).green > 200 and pixel(pixels, 40, 15).red < 40
  expect 0 < pixel(pixels, 10, 18).red < 100
  expect pixel(pixels, 58, 15) == dark
  expect pixels[3 * 64 * 23..].all(value => value == 0)
}

test "the overlay shows forbidden areas and dark travel" {
  pixels = picture(true)
  expect pixel(pixels, 48, 0) == forbidden_tint and pixel(pixels, 63, 31) == forbidden_tint
  expect pixel(pixels, 47, 0) == dark and pixel(pixels, 63, 32) == dark
  expect pixel(pixels, 58, 15) == travel_tint and pixel(pixels, 32, 31) == travel_tint
}

test "the overlay shows a cable that's narrower than a pixel" {
  cable = Area.rectangle(Rectangle { from: Point(10_190, -30_000), to: Point(10_280, 30_000) })
  row = tint_areas([cable], 640)[640 * each(27, 320, 612)..].first_items(640)
  expect row[419..421] == [forbidden_tint, forbidden_tint]
  expect row.count(color => color != dark) == 2
}

test "a bright orange doesn't turn yellow" {
  orange = develop([200_000, 100_000, 0], dark)
  expect orange.red > 230 and 115 <= orange.green <= 128
}
