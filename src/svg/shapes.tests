fn outline_of(tag: Str) -> List<Subpath> {
  all = elements.parse("<{tag}/>")
  outline(Kind.from_name(all[0].name) else panic("not a shape"), all[0])
}

test "each shape is the path that SVG says it is" {
  (tag, same, closed) = each(
    ("line x1='1px' y2=' 4 '", "M1 0L0 4", false),
    ("polyline points='1,2 3,4 1,2'", "M1 2 3 4 1 2", false),
    ("polygon points='1,2 3,4 5-6'", "M1 2 3 4 5-6 1 2", true),
    ("rect x='1' y='2' width='3' height='4' rx='1' ry='0'", "M1 2h3v4h-3v-4", true),
    (
      "rect width='8' height='4' rx='3' ry='auto'",
      "M3 0h2a3 2 0 0 1 3 2v0a3 2 0 0 1-3 2h-2a3 2 0 0 1-3-2v0a3 2 0 0 1 3-2",
      true,
    ),
    (
      "circle cx='1' cy='2' r='3'",
      "M4 2a3 3 0 0 1-3 3 3 3 0 0 1-3-3 3 3 0 0 1 3-3 3 3 0 0 1 3 3",
      true,
    ),
    ("ellipse rx='3' ry='2'", "M3 0a3 2 0 0 1-3 2 3 2 0 0 1-3-2 3 2 0 0 1 3-2 3 2 0 0 1 3 2", true),
  )

  expect outline_of(tag) == [Subpath { segments: paths.parse(same)[0].segments, closed }]
}

expect outline_of("ellipse ry='3'") == outline_of("circle r='3'")

test "a shape with no size has no outline" {
  tag = each(
    "path",
    "polygon",
    "polygon points='1 2'",
    "rect width='5'",
    "circle",
    "ellipse rx='5' ry='0'",
  )
  expect outline_of(tag).is_empty()
}

test "a bad length or list of points is refused" {
  expect outline_of("circle r='5mm'") fails Fault.unknown_unit("r", "5mm")
  expect outline_of("circle r='-5'") fails Fault.negative("r", "-5")
  expect outline_of("line x1='1.2.3'") fails Fault.malformed("x1", "1.2.3")
  expect outline_of("line x1=''") fails Fault.malformed("x1", "")
  expect outline_of("polyline points='1 2 3'") fails Fault.malformed("points", "1 2 3")
}
