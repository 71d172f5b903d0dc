import random
import ./areas { Area, Circle }
import ./field { Point }
import ./fixtures {
  dashed_line, green, log_between, matched_mirrors, mirror, planner_for, polyline, random_mirrors,
  red, scattered_pieces, scattered_strokes, scribble, strokes_of,
}
import ./glows { expect_faithful, play, stray_glow, unlit_place }
import ./mirrors { Mirrors }
import ./samples { Color }

type SmallFrame = Int where 1 <= it <= 1200

fn line(importance: Int) -> Stroke {
  piece = Piece { colors: [red], points: [Point(-20_000, 0), Point(20_000, 0)] }
  Stroke { importance, pieces: [piece] }
}

fn on_circle(radius: F64, angle: F64) -> Point {
  (x, y) = (radius * angle.cos(), radius * angle.sin())
  Point(x.to_int_clamped(-32_768, 32_767), y.to_int_clamped(-32_768, 32_767))
}

// Points on a circle that are one degree apart.
fn round_by_degrees(radius: F64, count: Size) -> List<Point> {
  List.filled_by(count, degrees => on_circle(radius, F64(degrees).to_radians()))
}

test "the least important go first, and the later of two equals" {
  drawing = [line(0), line(Int.min_value()), line(0), line(Int.max_value())]
  expect planner_for(1000).plan(drawing).kept == [3, 0, 2, 1]
  expect planner_for(320).plan(drawing).kept == [3, 0]
  expect planner_for(320).plan(drawing).dropped == [2, 1]
}

test "a frame that's one point short loses a whole stroke" {
  drawing = [line(2), line(1)]
  needed = planner_for(1000).plan(drawing).needed
  expect planner_for(needed).plan(drawing).dropped.is_empty()
  expect planner_for(needed - 1).plan(drawing).frame.samples
    == planner_for(needed - 1).plan([line(2)]).frame.samples
}

const speck = Stroke { pieces: [polyline([Point(0, 0), Point(500, 0)])] }

test "a stroke that can never fit takes the less important ones with it" {
  expect planner_for(60).plan([speck]).kept == [0]
  expect planner_for(60).plan([line(1), speck]).kept.is_empty()
}

test "an oversize stroke spares those that matter as much as it does, and no others" {
  drawing = [line(0), Stroke { ..speck, importance: -1 }, speck, line(-2), speck]
  plan = planner_for(120).plan(drawing)
  expect plan.kept == [2, 4] and plan.dropped == [0, 1, 3]
  expect plan.frame.samples == planner_for(120).plan([speck, speck]).frame.samples
  expect planner_for(120).plan(drawing[1..]).kept == [1, 3, 0]
}

// A stroke through some points, which are given in thousands of units.
fn sketch(points: [(Int, Int)], importance: Int = 0, closed: Bool = false) -> Stroke {
  piece = polyline(points.map(((x, y)) => Point(1000 * x, 1000 * y)))
  Stroke { importance, pieces: [Piece { ..piece, closed }] }
}

// It takes no points, but can change the order of the other strokes.
fn dot(x: Int, y: Int, importance: Int = 0) -> Stroke { sketch([(x, y), (x, y)], importance) }

test "an oversize stroke that fits in company is kept, unless the frame is crowded" {
  (bench, lucky) = (planner_for(70), sketch([(-15, -11), (-16, -11)]))
  expect bench.plan([lucky]).dropped == [0]
  expect bench.plan([dot(-5, 7), lucky]).kept == [0, 1]
  expect bench.plan([dot(-5, 7), lucky, line(0)]).kept == [0]
}

fn is_dropped_alone(bench: Planner, stroke: Stroke) -> Bool { bench.plan([stroke]).kept.is_empty() }

// The plain way to plan a crowded frame: take out the oversize strokes, and plan what's left.
fn expect_plain_fit(bench: Planner, drawing: [Stroke]) -> Plan {
  plan = bench.plan(drawing)
  all = List.filled_by(drawing.size, index => index)
  oversize = all.filter(index => is_dropped_alone(bench, drawing[index]))
  is_outranked =
    drawing.map(stroke => oversize.any(index => drawing[index].importance > stroke.importance))

  var others = all.filter(index => not oversize.has(index))
  var plain = bench.plan(others.map(index => drawing[index]))
  if plain.kept.any(at => is_outranked[others[at]]) {
    others.retain(index => not is_outranked[index])
    plain = bench.plan(others.map(index => drawing[index]))
  }

  expect plan.kept == plain.kept.map(at => others[at])
  expect plan.frame.samples == plain.frame.samples and plan.legs == plain.legs
  expect plan.needed == plain.needed
  expect plan.dropped == all
    .filter(index => not plan.kept.has(index))
    .sorted_by(index => (-drawing[index].importance, index))
  plan
}

test "a crowded frame is fitted as though it had no oversize strokes" (seed: u32) {
  var rng = random.new(seed), drawing = scattered_strokes(seed, rng.below(12))
  if rng.chance(0.5) {
    for edit stroke in drawing { stroke.importance = 0 }
  }

  // Each of its pieces fits alone in the larger frames, but all of them never do.
  for _ in 0..rng.between(1, 3) {
    pieces = List.filled(4, line(0).pieces[0])
    drawing.insert(rng.below(drawing.size + 1), Stroke { importance: rng.between(-2, 2), pieces })
  }

  _ = expect_plain_fit(planner_for(log_between(edit rng, 50, 600)), drawing)
}

test "an oversize stroke that comes after the fitting ends doesn't steer the bisection" {
  drawing = [
    sketch([(-12, -6), (-11, -6), (-11, -7)], closed: true),
    sketch([(-7, 16), (-5, 17), (-3, 14)]),
    dot(4, 3),
    sketch([(-6, -2), (-17, 2), (-8, -2)]),
    sketch([(12, 0), (10, -1), (11, -2)], closed: true),
    sketch([(2, 11), (-5, 20)]),
    line(0),
    line(0),
  ]

  // The first three fit only by a lucky order, since the first two don't.
  expect planner_for(130).plan(drawing[..2]).kept == [0]
  expect expect_plain_fit(planner_for(130), drawing).kept == [0, 1, 2]
}

test "a fit stands if it keeps nothing that an oversize stroke outranks" {
  drawing = [
    sketch([(0, -5), (-1, -3), (-2, -7)]),
    sketch([(14, -7), (13, -6)]),
    line(0),
    dot(-14, 12),
    sketch([(-7, 8), (-7, 7)]),
    sketch([(-3, -2), (-2, -3), (-2, -2)], -1, closed: true),
    sketch([(-2, 13), (-2, 15), (-1, 13)], -2, closed: true),
  ]

  // Without the last two, the bisection would miss the lucky order.
  expect planner_for(110).plan(drawing[..5]).kept == [0]
  expect expect_plain_fit(planner_for(110), drawing).kept == [0, 1, 3]
}

test "an oversize stroke that takes a lesser one can also cost one that fitted by a lucky order" {
  pair = Mirrors { x: mirror(2000, 65), y: mirror(1900, 60) }
  drawing = [
    sketch([(24, 14), (21, 19)], 1),
    sketch([(-18, 18), (-15, 18)], 1),
    sketch([(21, -7), (20, -4)], 1),
    sketch([(-7, -3), (-4, 1)], 1),
    sketch([(5, -1), (8, -4)], 1),
    sketch([(-1, 0), (0, 0)], -1),
    sketch([(-32, -32), (32, -32), (32, 32), (-32, 32)], closed: true),
  ]

  expect planner_for(287, pair).plan(drawing[..6]).dropped.is_empty()
  expect expect_plain_fit(planner_for(287, pair), drawing).kept == [0, 1, 2, 3]
}

test "a dot can change the order of the other strokes, and so cost one" {
  bench = planner_for(104, Mirrors { x: mirror(2000, 65), y: mirror(1900, 60) })
  drawing = [dot(-5, -30), sketch([(-2, 4), (0, 3)]), sketch([(9, -6), (11, -3)])]
  expect bench.plan(drawing[1..]).dropped.is_empty()
  expect bench.plan(drawing).dropped == [2]
}

test "oversize strokes are found on both sides of the count that's tried at first" {
  dots = List.filled(first_try + each(-2, -1, 0, 1), dot(0, 0))
  lead = List.filled(each(0, 1), line(0))
  plan = planner_for(60).plan(lead + dots + [line(0), speck, line(0)])
  start = lead.size + dots.size
  expect plan.dropped[lead.size..] == [start, start + 2]
  expect plan.kept.size == dots.size + 1 and plan.kept.last() == start + 1
}

// The stroke that ended the fitting, if one did, is the first that nothing oversize accounts for.
fn first_crowded_out(bench: Planner, drawing: [Stroke], plan: Plan) -> Int? {
  next = try plan.dropped.first_where(index => not is_dropped_alone(bench, drawing[index]))
  if drawing[next].importance < drawing[plan.dropped[0]].importance { none } else { next }
}

test "a large frame keeps as many as it does without oversize strokes, but for luck" (seed: u32) {
  var rng = random.new(seed)
  bench = planner_for(log_between(edit rng, 300, 2000))
  others = scattered_strokes(seed, rng.between(min_sifted, 100))
    .map(stroke => Stroke { pieces: stroke.pieces })

  var drawing = copy others
  for _ in 0..rng.between(1, 5) {
    drawing.insert(rng.below(drawing.size + 1), Stroke {
      pieces: List.filled(16, line(0).pieces[0]),
    })
  }

  plan = bench.plan(drawing)
  count = plan.kept.size
  expect plan.kept.map(index => drawing[index]) == others[..count]
  expect plan.frame.samples == bench.plan(others[..count]).frame.samples
  expect count == others.size or not bench.plan(others[..count + 1]).dropped.is_empty()

  // Luck only comes into it if an oversize stroke comes after the end of the fitting.
  if drawing.last_items(others.size - count).all(stroke => stroke.pieces.size == 1) {
    expect count == bench.plan(others).kept.size
  }
}

test "an empty drawing is a dark frame" {
  expect planner_for(3).plan([]).frame.samples == [Sample { aim: field.center, color: dark }; 3]
}

test "just the kept strokes are lit, one after another" (seed: u32, frame_size: SmallFrame) {
  // Each stroke has its index in its color.
  var drawing = scattered_strokes(seed, 20)
  for index, edit stroke in drawing {
    stroke.pieces[0].colors = [Color { red: 255, green: 0, blue: u8(index) }]
  }

  plan = planner_for(frame_size).plan(drawing)
  var lit =
    plan.frame.samples.filter(sample => sample.is_lit()).map(sample => Int(sample.color.blue))
  lit.dedup()
  expect lit.sorted() == plan.kept.sorted()

  if first_crowded_out(planner_for(frame_size), drawing, plan) is some(next) {
    one_more = (plan.kept + [next]).map(index => drawing[index])
    expect planner_for(2000).plan(one_more).needed > frame_size
  }
}

test "a line through a forbidden circle is dark only near it" {
  disc = Area.circle(Circle { center: field.center, radius: 5000 })
  guarded = planner_for(400, forbidden: [disc])
  var beam = parked, lit = List<Int>()
  for sample in guarded.plan([line(0)]).frame.samples {
    sweep = guarded.projector.mirrors.sweep(beam, sample.aim)
    if sample.is_lit() { lit.extend(sweep.path.map(spot => spot.x / 65_536)) }
    beam = sweep.end
  }

  expect lit.all(x => x.abs() >= 5000)
  expect lit.any(x => 5000 <= x < 5400) and lit.any(x => -5400 < x <= -5000)
}

test "a frame can keep more strokes than are tried at first" {
  dots = List.filled(first_try + 100, Stroke { pieces: [polyline([field.center, field.center])] })
  expect planner_for(10).plan(dots).dropped.is_empty()
  expect planner_for(10).plan(dots + [line(0)]).dropped == [dots.size]
}

test "a loop that's shorter than the spacing is still lit" {
  ring = Piece {
    colors: [red],
    closed: true,
    points: each([Point(26_699, -4950), Point(26_665, -4763)], [field.center, Point(100, 0)]),
  }

  plan = planner_for(200).plan(strokes_of([ring]))
  expect plan.frame.samples.count(sample => sample.is_lit()) >= 3
}

// Plans a frame, and expects it to light all of each kept stroke and nothing else.
fn plan_faithfully(bench: Planner, drawing: [Stroke]) -> Plan {
  plan = bench.plan(drawing)
  kept = plan.kept.flat_map(index => drawing[index].pieces)
  expect_faithful(bench.projector.mirrors, plan.frame.samples, kept, bench.tuning.tolerance)
  plan
}

fn has_room_to_fly(bench: Planner, piece: Piece) -> Bool {
  Projector { mirrors: pair, min_speed, .. } = bench.projector
  room = 32_767 - bench.tuning.tolerance - 4 * min_speed * pair.response_time()
  piece.points.all(point => point.jump_to(field.center) <= room)
}

test "a crowded frame draws its kept strokes whole" (seed: u32, frame_size: SmallFrame) {
  _ = plan_faithfully(planner_for(frame_size), scattered_strokes(seed, 20))
}

test "a stroke's pieces are all drawn or all dropped" (seed: u32, frame_size: SmallFrame) {
  drawing = List.filled_by(6, at => {
    Stroke { importance: at % 2, pieces: scattered_pieces(Int(seed) + at, 1 + at % 4) }
  })

  plan = plan_faithfully(planner_for(frame_size), drawing)
  if first_crowded_out(planner_for(frame_size), drawing, plan) is some(next) {
    one_more = (plan.kept + [next]).map(index => drawing[index])
    expect planner_for(3000).plan(one_more).needed > frame_size
  }
}

test "a frame that's one point short loses every piece of a stroke" {
  rails = Stroke { pieces: [0, 2000].map(y => polyline([Point(0, y), Point(5000, y)])) }
  whole = plan_faithfully(planner_for(1000), [rails])
  expect whole.kept == [0] and whole.legs.size == 2

  short = planner_for(whole.needed - 1).plan([rails])
  expect short.dropped == [0] and not short.frame.samples.any(sample => sample.is_lit())
}

test "a piece of thousands of edges is drawn whole, or not at all" {
  var spiral = polyline(List.filled_by(5000, at => on_circle(F64(2000 + 6 * at), F64(at) / 200.0)))
  spiral.closed = each(false, true)
  if each(false, true) { spiral.points.reverse() }
  plan = plan_faithfully(planner_for(5000), strokes_of([spiral]))
  expect plan.kept == [0]
  expect not planner_for(plan.needed - 1)
    .plan(strokes_of([spiral])).frame.samples
    .any(sample => sample.is_lit())
}

test "a shallow line stays within the finest tolerance" {
  bench = planner_for(2000, matched_mirrors(400, 100), 16)
  pieces = [polyline([field.center, Point(10_000, 590)])]
  light = play(bench.projector.mirrors, bench.plan(strokes_of(pieces)).frame.samples)
  expect not light.is_empty()
  expect stray_glow(light, pieces, 16) == none
}

test "no light strays and no gap goes unreported, at any tolerance and on any mirrors" (seed: u32) {
  var rng = random.new(seed)
  (pair, tolerance) = (random_mirrors(edit rng), log_between(edit rng, 16, 32_767))
  pieces = [scribble(edit rng, tolerance), scribble(edit rng, tolerance)]
  plan = planner_for(65_535, pair, tolerance, log_between(edit rng, 1, 64)).plan(strokes_of(pieces))
  kept = plan.kept.map(index => pieces[index])
  light = play(pair, plan.frame.samples)
  expect stray_glow(light, kept, tolerance) == none
  for at, leg in plan.legs {
    if leg.outcome is not :broken { expect unlit_place(light, [kept[at]], tolerance) == none }
  }
}

test "dashes that are in step with the spacing are lit all along the line" {
  // The spacing is 381, so every point could land on the second color.
  pair = matched_mirrors(2000, 100)
  (dash, other) = each((191, dark), (191, green), (300, green), (20, dark))
  points = List.filled_by(200, at => Point(at / 2 * 381 + at % 2 * dash - 20_000, 0))
  plan = planner_for(2000, pair).plan(strokes_of([Piece { colors: [red, other], points }]))

  // A pause ends the light 64 units early, so only a flight can reach a last dash of 20.
  expect plan.legs.map(leg => leg.outcome) == [if dash == 20 { :flown } else { :paused }]

  light = play(pair, plan.frame.samples)
  for turn, color in [red, other] {
    dashes = points[turn..points.size - turn].chunks(2)
      .map(ends => Piece { colors: [color], points: ends })
    expect unlit_place(light.filter(glow => glow.color == color), dashes, 256) == none
  }
}

fn expect_pattern_is_lit(seed: u32) {
  var rng = random.new(seed)
  var bench = planner_for(65_535, random_mirrors(edit rng), log_between(edit rng, 16, 100))
  if bench.tuning.spacing < 4 { return }
  bench.projector.min_speed = log_between(edit rng, 1, bench.tuning.spacing / 4)
  piece = dashed_line(edit rng, bench.tuning.spacing)
  if has_room_to_fly(bench, piece) {
    plan = plan_faithfully(bench, strokes_of([piece]))
    expect plan.kept == [0] and plan.legs[0].outcome is not :broken
  }
}

test "any pattern of colors is lit all along its line" (seed: u32) { expect_pattern_is_lit(seed) }
test "a pattern whose flights take 21,891 points is lit" { expect_pattern_is_lit(1_062_731_590) }

test "mirrors that are too unlike to keep to a line go dark where they leave it" {
  // Even at one unit a point, one is 127 units behind the other.
  pair = Mirrors { x: mirror(150, 200), y: mirror(2000, 20) }
  pieces = [polyline([field.center, Point(1000, 3000)])]
  light = play(pair, planner_for(9000, pair, 16, 1).plan(strokes_of(pieces)).frame.samples)
  expect not light.is_empty()
  expect stray_glow(light, pieces, 16) == none
}

test "the light reaches the ends and the corners, though the mirrors creep into a pause" {
  (hertz, percent, tolerance) = each((400, 150, 64), (400, 100, 16), (150, 200, 16), (150, 70, 64))
  points: List<Point> = each(
    [field.center, Point(5000, 0)],
    [field.center, Point(10_000, 590)],
    [field.center, Point(3, 1)],
    [field.center, Point(2000, 0), Point(2000, 2000), Point(2000, 500), Point(0, 1500)],
  )

  bench = planner_for(20_000, matched_mirrors(hertz, percent), tolerance)
  plan =
    plan_faithfully(bench, strokes_of([Piece { ..polyline(points), closed: each(false, true) }]))
  expect plan.legs.map(leg => leg.outcome) == [:flown]
}

test "a piece is lit whole if the spacing and the border leave room" (seed: u32) {
  var rng = random.new(seed)
  (pair, tolerance) = (random_mirrors(edit rng), log_between(edit rng, 16, 2000))
  var bench = planner_for(65_535, pair, tolerance)
  min_speed = log_between(edit rng, 1, max(bench.tuning.spacing / 4, 1))
  bench.projector.min_speed = min_speed
  piece = scribble(edit rng, tolerance)
  if bench.tuning.spacing >= 4 and has_room_to_fly(bench, piece) {
    plan = plan_faithfully(bench, strokes_of([piece]))
    expect plan.legs.all(leg => leg.outcome is not :broken)

    // Tries that were given up take no room.
    bench.frame_size = max(plan.needed, 1)
    expect bench.plan(strokes_of([piece])).legs == plan.legs
  }
}

test "a frame with no room to fly a piece drops its stroke, and doesn't draw it with gaps" {
  zigzag = polyline(List.filled_by(8, at => Point(1000 * at, 1000 * (at % 2))))
  var bench = planner_for(9000, matched_mirrors(400, 150), 64)
  plan = bench.plan(strokes_of([zigzag]))
  expect plan.kept == [0]
  bench.frame_size = plan.needed - each(1, 300, 500)
  expect bench.plan(strokes_of([zigzag])).dropped == [0]
}

test "a stroke is kept if its piece's flight fits, though its pauses wouldn't" {
  ripple = polyline(List.filled_by(500, at => Point(10 * at, 8 * (at % 2))))
  plan = plan_faithfully(planner_for(1000, matched_mirrors(150, 100)), strokes_of([ripple]))
  expect plan.legs.map(leg => leg.outcome) == [:flown]
}

test "the largest frame doesn't leave gaps in one stroke to make room for a lesser one" {
  // The coil comes first in the tour, and takes most of the frame.
  coil = polyline(round_by_degrees(10_000.0, 5820))
  points = List.filled_by(30, at => Point(1000 * at - 15_000, 20_000 + 1000 * (at % 2)))
  zigzag = Stroke { importance: 1, pieces: [polyline(points)] }
  plan =
    planner_for(65_535, matched_mirrors(400, 150), 64).plan([zigzag, Stroke { pieces: [coil] }])
  expect plan.legs.map(leg => leg.outcome) == [:flown]
}

test "a piece that ends on the border can't be flown, so it's lit as far as it can be" {
  pair = matched_mirrors(400, 150)
  plan = planner_for(2000, pair, 64).plan(strokes_of([polyline([field.center, Point(32_767, 0)])]))
  expect plan.legs.map(leg => leg.outcome) == [:broken]
  expect play(pair, plan.frame.samples).any(glow => glow.x > 32_600.0)
}

test "a finely divided circle is lit whole on sluggish mirrors" {
  radius = each(100.0, 400.0, 3000.0)
  points = round_by_degrees(radius, 360)
  circle = Piece { colors: [red], closed: true, points }
  bench = planner_for(4000, matched_mirrors(400, 150), 64)
  expect plan_faithfully(bench, strokes_of([circle])).kept == [0]
}

test "a piece with gaps is still traced from end to end" {
  // It's on the border, so it can't be flown.
  zigzag = polyline(List.filled_by(150, at => Point(32_767 - 1000 * (at % 2), 200 * at)))
  pair = matched_mirrors(400, 150)
  plan = planner_for(30_000, pair, 64).plan(strokes_of([zigzag]))
  expect plan.legs.map(leg => leg.outcome) == [:broken]

  // These mirrors creep for the last 130 units or so before a pause.
  expect unlit_place(play(pair, plan.frame.samples), [zigzag], 150) == none
}

test "a flight keeps out of a forbidden area, and lights all of the rest" {
  pair = matched_mirrors(400, 150)
  disc = Area.circle(Circle { center: field.center, radius: 1000 })
  guarded = planner_for(3000, pair, 64, forbidden: [disc])
  plan = guarded.plan(strokes_of([polyline([Point(5000, 0), field.center, Point(0, 5000)])]))
  expect plan.legs.map(leg => leg.outcome) == [:flown]

  light = play(pair, plan.frame.samples)
  expect light.all(glow => glow.x * glow.x + glow.y * glow.y > 1_000_000.0)
  outside = [
    polyline([Point(5000, 0), Point(1100, 0)]),
    Piece { colors: [green], points: [Point(0, 1100), Point(0, 5000)] },
  ]
  expect unlit_place(light, outside, 64) == none
}
