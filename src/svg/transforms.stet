// The transforms that SVG can apply to a shape or a group.
import vectors { Vec2, vec2 }
import ./numbers

pub type Vector = Vec2<F64>

// `across` and `down` are what become of a step along each axis. A flat transform squeezes the
// plane onto a line. That's remembered, since rounding could hide it in a product.
pub type Transform { across: Vector, down: Vector, shift: Vector, pub readonly is_flat: Bool }

pub const identity = matrix(1.0, 0.0, 0.0, 1.0, 0.0, 0.0)

fn matrix(a: F64, b: F64, c: F64, d: F64, e: F64, f: F64) -> Transform {
  Transform {
    across: vec2(a, b),
    down: vec2(c, d),
    shift: vec2(e, f),
    is_flat: a * d - b * c == 0.0,
  }
}

pub fn translate(x: F64, y: F64) -> Transform { matrix(1.0, 0.0, 0.0, 1.0, x, y) }
pub fn scale(x: F64, y: F64) -> Transform { matrix(x, 0.0, 0.0, y, 0.0, 0.0) }

pub fn rotate(degrees: F64) -> Transform {
  angle = radians(degrees)
  matrix(angle.cos(), angle.sin(), -angle.sin(), angle.cos(), 0.0, 0.0)
}

fn radians(degrees: F64) -> F64 { degrees.floor_mod(360.0).to_radians() }

pub fn Transform.apply(self, place: Vector) -> Vector { @apply_to_step(place) + @shift }

// A step is the difference between two places, so it isn't shifted.
pub fn Transform.apply_to_step(self, step: Vector) -> Vector { @across * step.x + @down * step.y }

pub fn Transform.after(self, first: Transform) -> Transform {
  Transform {
    across: @apply_to_step(first.across),
    down: @apply_to_step(first.down),
    shift: @apply(first.shift),
    is_flat: @is_flat or first.is_flat,
  }
}

// Reads a list such as `translate(5) scale(2)`, whose last is applied first. Only CSS has units.
pub fn parse(text: Str, is_css: Bool = false) -> Transform? {
  var whole = identity, rest = text.trim()
  if rest == "none" { return whole }
  while not rest.is_empty() {
    (call, some(after)) = rest.cut(')') else return none
    (name, some(arguments)) = call.cut('(') else return none
    unit = if is_css { css_unit(name.trim()) } else { "" }
    whole = whole.after(try named(name.trim(), try numbers.parse_list(arguments, unit)))
    rest = after.trim_start()
    if rest == "," { return none }
    rest = rest.trim_prefix(",")
  }

  whole
}

table css_unit(name: Str) -> Str {
  "translate"                    => "px"
  "rotate" or "skewX" or "skewY" => "deg"
  else                           => ""
}

fn named(name: Str, arguments: [F64]) -> Transform? {
  match (name, arguments) {
    ("matrix", [a, b, c, d, e, f]) => matrix(a, b, c, d, e, f)
    ("translate", [x]) => translate(x, 0.0)
    ("translate", [x, y]) => translate(x, y)
    ("scale", [both]) => scale(both, both)
    ("scale", [x, y]) => scale(x, y)
    ("rotate", [degrees]) => rotate(degrees)
    ("rotate", [degrees, x, y]) => translate(x, y).after(rotate(degrees)).after(translate(-x, -y))
    ("skewX", [degrees]) => matrix(1.0, 0.0, radians(degrees).tan(), 1.0, 0.0, 0.0)
    ("skewY", [degrees]) => matrix(1.0, radians(degrees).tan(), 0.0, 1.0, 0.0, 0.0)
    else => none
  }
}
