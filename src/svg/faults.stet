// Why an element is refused.
import json
import ./effects { Effect }

const max_shown_bytes = 60

// Where there are two texts, they're an attribute's name and value.
pub type Fault =
  | malformed_path(rest: Text)
  | malformed(Text, Text)
  | unknown_unit(Text, Text)
  | negative(Text, Text)
  | unknown_color(Text, Text)
  | unsupported_effect(Effect)
  | unsupported
  | misplaced
  | wrong_root
  | no_view_box
  | too_large

pub fn Fault.message(self) -> Text {
  match self {
    :malformed_path(rest) => "malformed path data at {excerpt(rest)}"
    :malformed(name, value) => "malformed {name} {excerpt(value)}"
    :unknown_unit(name, value) => "{name} {excerpt(value)} must be a plain number or px"
    :negative(name, value) => "{name} {excerpt(value)} can't be negative"
    :unknown_color(name, value) => "can't read the {name} color {excerpt(value)}"
    :unsupported_effect(effect) => "{effect.description} on a shape or its group isn't supported"
    :unsupported => "only paths, basic shapes and groups can be drawn"
    :misplaced => "it can only be drawn inside groups"
    :wrong_root => "the root element must be <svg>"
    :no_view_box => "the viewBox is missing or empty"
    :too_large => "its numbers are too large to place it accurately"
  }
}

fn excerpt(value: Str) -> Text {
  json.quote(value.first_bytes(max_shown_bytes))
    + if value.size > max_shown_bytes { "..." } else { "" }
}
