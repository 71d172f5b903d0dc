// The two mirrors, simulated in fixed point. Each is a damped spring that's pulled toward its aim,
// so it lags behind a moving aim, and overshoots one that stops suddenly.
must not panic

import json { Json }
import ./field { Bounds, Fine, Point, Spot, fine_per_unit, max_fine, min_fine }

// The aim is held for the whole of a point, while the simulation takes this many steps.
pub const ticks_per_point = 8

// The range of points for each of a mirror's swings. A quicker mirror would need more ticks, and a
// slower one more bits.
const min_points_per_swing = 4
const max_points_per_swing = 200

const gain_bits = 28
const gain_of_one = 1 << gain_bits
const tau_as_gain = 1_686_629_713

// A mirror that's aimed at the center sticks there once it's this near and this slow. That brings
// it exactly to rest, so that every frame can start from the same state. It mustn't stick to any
// other aim, or it would follow a creeping one with no lag, and run ahead of the other mirror.
const sticking_distance = 2 * fine_per_unit
const sticking_velocity = fine_per_unit / 16

pub type Hertz = Int where 1 <= it <= 1_000_000
pub type DampingPercent = Int where 10 <= it <= 200
type Gain = Int where 0 <= it <= gain_of_one

// In fine units for each tick.
pub type Velocity = Int where min_fine - max_fine <= it <= max_fine - min_fine

// A mirror as the artist describes it: its natural frequency, and its share of critical damping.
pub data Response { hertz: Hertz, damping_percent: DampingPercent }

pub Response is Json

// `response_time` is about how many points it takes to get up to a new speed.
pub type Mirror { radians_per_tick: Gain, stiffness: Gain, drag: Gain, response_time: u16 }
pub data Mirrors { x: Mirror, y: Mirror }

pub data Motion { position: Fine = 0, velocity: Velocity = 0 }
pub data Beam { x: Motion, y: Motion }

// The beam's course during one point: where it began, and where it was after each tick.
pub data Sweep { path: [Spot; ticks_per_point + 1], end: Beam }

// At rest in the center of the field.
pub const parked = Beam { x: Motion {}, y: Motion {} }

pub fn Response.can_run_at(self, points_per_second: Hertz) -> Bool {
  min_points_per_swing * @hertz <= points_per_second <= max_points_per_swing * @hertz
}

pub fn Mirror.new(response: Response, points_per_second: Hertz) -> Mirror {
  require response.can_run_at(points_per_second)

  radians_per_tick = tau_as_gain * response.hertz / (points_per_second * ticks_per_point)
  Mirror {
    radians_per_tick,
    stiffness: radians_per_tick * radians_per_tick / gain_of_one,
    drag: 2 * radians_per_tick * response.damping_percent / 100,
    response_time: response_time(response, points_per_second),
  }
}

// With damping d, a mirror lags by 2d radians of its swing, and its ringing fades in 1/d.
fn response_time(response: Response, points_per_second: Hertz) -> u16 {
  require response.can_run_at(points_per_second)

  percent = response.damping_percent
  hundredths = 2 * percent + 10_000 / percent
  u16((hundredths * points_per_second * gain_of_one).ceil_div(100 * tau_as_gain * response.hertz))
}

pub fn Mirrors.response_time(self) -> Int { max(@x.response_time, @y.response_time) }

// One step of semi-implicit Euler integration. It fails if the mirror hits an end stop.
inline fn Mirror.tick(self, motion: Motion, aim: Fine) -> Motion fails EndStop {
  error = aim - motion.position
  if aim == 0 and error.abs() < sticking_distance and motion.velocity.abs() < sticking_velocity {
    return Motion {}
  }

  force = @stiffness * error - @drag * motion.velocity
  velocity = motion.velocity + ((force + gain_of_one / 2) >> gain_bits)
  position = motion.position + velocity
  if position < min_fine { fail EndStop { position: min_fine } }
  if position > max_fine { fail EndStop { position: max_fine } }
  Motion { position, velocity }
}

// A mirror has an end stop at each edge of the field. If it could overshoot the edge, the beam
// could get around a forbidden area that ends there.
data EndStop { position: Fine }

// Runs the mirrors for one point. End stops are rare, and handling them in this loop would make the
// whole program a quarter slower.
pub fn Mirrors.sweep(self, start: Beam, aim: Point) -> Sweep {
  target = aim.spot()
  var beam = start, path = [start.spot(); ticks_per_point + 1]
  for tick in 0..ticks_per_point {
    x = @x.tick(beam.x, target.x) catch _ { return @sweep_with_stops(start, aim) }
    y = @y.tick(beam.y, target.y) catch _ { return @sweep_with_stops(start, aim) }
    beam = Beam { x, y }
    path[tick + 1] = beam.spot()
  }

  Sweep { path, end: beam }
}

fn Mirrors.sweep_with_stops(self, start: Beam, aim: Point) -> Sweep {
  target = aim.spot()
  var beam = start, path = [start.spot(); ticks_per_point + 1]
  for tick in 0..ticks_per_point {
    x = @x.tick(beam.x, target.x) catch stop { Motion { position: stop.position } }
    y = @y.tick(beam.y, target.y) catch stop { Motion { position: stop.position } }
    beam = Beam { x, y }
    path[tick + 1] = beam.spot()
  }

  Sweep { path, end: beam }
}

pub fn Sweep.bounds(self) -> Bounds {
  claim every tick in 0..=ticks_per_point { result.has(@path[tick]) }

  var bounds = Bounds { low: @path[0], high: @path[0] }
  for spot in @path { bounds = bounds.including(spot) }
  bounds
}

// Whether each mirror is within a margin of its aim, and too slow to swing out of it again.
pub fn Mirrors.have_settled(self, beam: Beam, aim: Point, margin: Fine) -> Bool {
  @x.has_settled(beam.x, aim.spot().x, margin) and @y.has_settled(beam.y, aim.spot().y, margin)
}

fn Mirror.has_settled(self, motion: Motion, aim: Fine, margin: Fine) -> Bool {
  room = margin - (aim - motion.position).abs()
  motion.velocity.abs() * gain_of_one <= room * @radians_per_tick and room >= 0
}

pub fn Beam.spot(self) -> Spot { Spot { x: @x.position, y: @y.position } }
