// The colors that artwork may use, and which of a shape's two the beam takes.
import ../samples { Color, dark }
import ./faults { Fault }

table BasicColor | hex: Str {
  black          | "#000000"
  silver         | "#c0c0c0"
  gray           | "#808080"
  white          | "#ffffff"
  maroon         | "#800000"
  red            | "#ff0000"
  purple         | "#800080"
  fuchsia        | "#ff00ff"
  green          | "#008000"
  lime           | "#00ff00"
  olive          | "#808000"
  yellow         | "#ffff00"
  navy           | "#000080"
  blue           | "#0000ff"
  teal           | "#008080"
  aqua           | "#00ffff"
}

// To a laser, `none` is black. A paint that can't be read is only a fault if it's needed.
pub type Paint = color(Color) | unknown(Fault)

pub fn Paint.new(property: Str, value: Str) -> Paint {
  :color(read_color(value.lower_ascii()) else return :unknown(:unknown_color(property, value)))
}

pub fn choose(stroke: Paint, fill: Paint) -> Paint {
  if stroke == :color(dark) { fill } else { stroke }
}

fn read_color(text: Str) -> Color? {
  if text == "none" { return dark }
  if BasicColor.from_name(text) is some(basic) { return Color.read(basic.hex) }
  if text.strip_prefix("rgb(")?.strip_suffix(")") is some(inside) {
    levels = inside.split(',').map(level => u8.of(try level.trim().to_int()))
    [some(red), some(green), some(blue)] = levels else return none
    return Color { red, green, blue }
  }

  if text.bytes is ['#', red, green, blue] {
    return Color { red: try doubled(red), green: try doubled(green), blue: try doubled(blue) }
  }

  Color.read(text)
}

fn doubled(hex_digit: u8) -> u8? { u8(0x11 * try hex_digit.to_digit(16)) }

expect ["#F80", "#ff8800", "RGB( 255 , 136,0 )"].all(
  text => Paint("fill", text) == :color(Color { red: 255, green: 136, blue: 0 })
)

expect read_color("green") == Color { red: 0, green: 128, blue: 0 }

expect [
  "", "orange", "currentcolor", "url(#a)", "#ff80", "#ggg", "rgb(256,0,0)", "rgb(1,2)",
  "rgb(1%,2%,3%)",
].all(text => read_color(text) is none)
