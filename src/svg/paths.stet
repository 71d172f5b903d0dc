// Reads path data, such as `M0 0h10a5 5 0 0 1 0 10z`.
import scan { Scanner }
import vectors { vec2 }
import ./elements { spaces }
import ./faults { Fault }
import ./numbers
import ./segments { ArcOptions, Segment, Subpath }
import ./transforms { Vector }

const origin = vec2(0.0, 0.0)

// A relative step rounds a coordinate by less than this share of its size before and after.
const rounding_share = 1e-15

// The last command's last control point, which a smooth curve of the same kind reflects.
type Handle = missing | cubic(Vector) | quadratic(Vector)

// `drift` is a bound on how far rounding has moved `place`.
type Reader {
  input: Scanner,
  place: Vector = origin,
  drift: F64 = 0.0,
  handle: Handle = :missing,
  current: List<Segment> = [],
  finished: List<Subpath> = [],
}

pub fn parse(text: Str) -> List<Subpath> fails Fault {
  if text.trim() == "none" { return [] }
  if text.trim().get(0) is some(first) and first is not 'M' | 'm' {
    fail Fault.malformed_path(text)
  }

  var reader = Reader { input: scan.new(text.trim()) }
  while not reader.input.is_at_end() { reader.read_command() }
  reader.finish_subpath(closed: false)
  take reader.finished
}

// Reads a letter, and each set of arguments that follows it.
fn Reader.read_command(edit self) {
  var start = @input.offset(), letter = @input.rest[0]
  _ = @input.next()
  @input.skip_while(spaces)
  if letter is 'Z' | 'z' { return @close() }
  loop {
    arguments = @read_arguments(letter) else fail Fault.malformed_path(@input.text[start..])
    @draw(letter, arguments)
    has_comma = numbers.skip_separator(edit @input)
    if not has_comma and (@input.peek_byte()?.is_letter() else true) { return }

    // More points after a move are lines.
    start = @input.offset()
    if letter == 'M' { letter = 'L' }
    if letter == 'm' { letter = 'l' }
  }
}

table argument_count(command: u8) -> Size? {
  'h' or 'v'        => 1
  'm' or 'l' or 't' => 2
  's' or 'q'        => 4
  'c'               => 6
  'a'               => 7
  else              => none
}

fn Reader.read_arguments(edit self, letter: u8) -> List<F64>? {
  var arguments = List<F64>()
  for at in 0..try argument_count(letter.lower_ascii()) {
    if at > 0 { _ = numbers.skip_separator(edit @input) }
    is_flag = letter is 'A' | 'a' and at is 3 | 4
    arguments.push(try if is_flag { @read_flag() } else { numbers.read(edit @input) })
  }

  arguments
}

// A flag is one digit, so it needs no separator after it.
fn Reader.read_flag(edit self) -> F64? {
  if @input.eat("0") { 0.0 } else if @input.eat("1") { 1.0 } else { none }
}

fn Reader.draw(edit self, letter: u8, arguments: [F64]) {
  (from, handle) = (@place, replace(edit @handle, :missing))
  base = if letter is 'a'..='z' { from } else { origin }
  command = letter.lower_ascii()
  var to = match command {
    'h' => vec2(base.x + arguments[0], from.y)
    'v' => vec2(from.x, base.y + arguments[0])
    else => base + pair_at(arguments, arguments.size - 2)
  }

  if letter == 'M' { @drift = 0.0 }
  @drift += rounding_share * to.x.abs() + rounding_share * to.y.abs()

  // An arc with the least gap is a whole circle, so rounding mustn't open one.
  if command == 'a' and (to.x - from.x).hypot(to.y - from.y) < @drift { to = from }
  @place = to
  match command {
    'm' => @finish_subpath(closed: false)
    'c' => @add_cubic(from, base + pair_at(arguments, 0), base + pair_at(arguments, 2))
    's' => {
      first = if handle is :cubic(control) { from + (from - control) } else { from }
      @add_cubic(from, first, base + pair_at(arguments, 0))
    }
    'q' => @add_quadratic(from, base + pair_at(arguments, 0))
    't' => @add_quadratic(
      from,
      if handle is :quadratic(control) { from + (from - control) } else { from },
    )
    'a' => @current.push(segments.arc(from, to, ArcOptions {
      radii: pair_at(arguments, 0),
      tilt: arguments[2],
      is_large: arguments[3] == 1.0,
      is_clockwise: arguments[4] == 1.0,
    }))
    else => @current.push(Segment { from, to })
  }
}

fn pair_at(arguments: [F64], at: Int) -> Vector { vec2(arguments[at], arguments[at + 1]) }

fn Reader.add_cubic(edit self, from: Vector, first: Vector, second: Vector) {
  @current.push(Segment { from, to: @place, bend: :cubic(first, second) })
  @handle = :cubic(second)
}

fn Reader.add_quadratic(edit self, from: Vector, control: Vector) {
  @current.push(segments.quadratic(from, control, @place))
  @handle = :quadratic(control)
}

fn Reader.close(edit self) {
  start = @current.first()?.from else return
  @current.push(Segment { from: @place, to: start })
  @finish_subpath(closed: true)
  @place = start
  @handle = :missing
}

fn Reader.finish_subpath(edit self, closed: Bool) {
  if not @current.is_empty() {
    @finished.push(Subpath { segments: replace(edit @current, []), closed })
  }
}
