test "each kind of transform moves a point as SVG says" {
  (text, x, y) = each(
    ("", 2.0, 3.0),
    ("none", 2.0, 3.0),
    ("matrix(1 2 3 4 5 6)", 16.0, 22.0),
    ("translate(5)", 7.0, 3.0),
    (" translate ( 5-1 ) ", 7.0, 2.0),
    ("scale(2)", 4.0, 6.0),
    ("scale(2,-1)", 4.0, -3.0),
    ("rotate(90)", -3.0, 2.0),
    ("rotate(-450 2 1)", 4.0, 1.0),
    ("skewX(45)", 5.0, 3.0),
    ("skewY(-45)", 2.0, 1.0),
    ("translate(5)scale(2)", 9.0, 6.0),
    ("scale(2) , translate(5)", 14.0, 6.0),
  )

  expect parse(text) is some(moves) and (moves.apply(vec2(2.0, 3.0)) - vec2(x, y)).length() < 1e-9
}

test "a malformed transform isn't read" {
  text = each(
    "scale",
    "scale()",
    "scale(2",
    "scale(2,)",
    "scale(2),",
    ",scale(2)",
    "scale(2),,scale(2)",
    "rotate(1 2)",
    "spin(1)",
    "rotate(9deg)",
  )
  expect parse(text) is none
}

expect parse("translate(5px, 0) rotate(9deg)", is_css: true) == parse("translate(5) rotate(9)")
expect parse("rotate(1turn)", is_css: true) is none
expect parse("rotate(17) scale(1 0) rotate(31)")?.is_flat == true
expect parse("rotate(17) scale(1e-9)")?.is_flat == false
