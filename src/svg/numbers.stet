// Numbers as SVG writes them. They need no separator where one can't go on, as in `1.5.5-2`.
import scan { Scanner }
import ./elements { spaces }

const digits = ascii_set("0123456789")

// Reads the number that comes next. If there's none, the input stays where it was.
pub fn read(edit input: Scanner) -> F64? {
  text = input.rest
  var end = text.skip(skip_sign(text, 0), digits)
  if text.get(end) == '.' { end = text.skip(end + 1, digits) }
  if text.get(end) is some('e' | 'E') {
    exponent = skip_sign(text, end + 1)
    if text.skip(exponent, digits) > exponent { end = text.skip(exponent, digits) }
  }

  number = try text[..end].to_float()
  _ = input.eat(text[..end])
  number
}

fn skip_sign(text: Str, at: Size) -> Size {
  if text.get(at) is some('+' | '-') { at + 1 } else { at }
}

// Returns whether the separator had a comma, which can't come last.
pub fn skip_separator(edit input: Scanner) -> Bool {
  has_comma = input.eat_token(",")
  input.skip_while(spaces)
  has_comma
}

// Each number may be followed by the unit.
pub fn parse_list(text: Str, unit: Str = "") -> List<F64>? {
  var input = scan.new(text.trim()), list = List<F64>(), needs_more = false
  while needs_more or not input.is_at_end() {
    list.push(try read(edit input))
    _ = input.eat(unit)
    needs_more = skip_separator(edit input)
  }

  list
}

expect parse_list(" 1.5.5-2 , +3.E1\n4e-1 ") == [1.5, 0.5, -2.0, 30.0, 0.4]
expect parse_list("1px,2", "px") == [1.0, 2.0]

expect [",1", "1,", "1,,2", "-", ".", "1e", "1e+", "1px", "1e999", "NaN", "inf", "0x10"].all(
  text => parse_list(text) is none
)
