import ../fixtures { blue, red }

// The style of a shape in a group, given the attributes of each.
fn style_of(group: Str, shape: Str) -> Style? {
  all = elements.parse("<g {group}><path {shape}/></g>")
  (try Style {}.of_child(all[0])).of_child(all[1])
}

test "a property comes from style, or else the attribute, or else the group" {
  (own, color) = each(
    ("", blue),
    ("stroke=' red '", red),
    ("stroke='red' style='stroke:inherit'", blue),
    ("style='stroke:lime; STROKE : Red ;' stroke='lime'", red),
    ("style='stroke:red !important;stroke:lime'", red),
    ("style='font:\"a;stroke:red\";/*stroke:red;*/stroke-width:0;stroke:'", blue),
  )

  expect style_of("stroke='blue'", own)?.stroke == Paint.color(color)
}

test "only visibility can be undone inside a group" {
  shown = "display='inline' opacity='1' visibility='visible'"
  hiding = each("display='none'", "style='opacity:0.0'", "opacity='0%'", "transform='scale(0)'")
  expect style_of(hiding, shown) is none and style_of("", hiding) is none
  expect style_of("visibility='hidden'", shown)?.is_visible == true
  expect style_of("visibility='collapse'", "")?.is_visible == false
  expect style_of("opacity='.01'", "display='none' style='display:inline'")?.is_visible == true
}

test "a color whose opacity is 0 counts as none, unless a child overrides that" {
  (group, own, color) = each(
    ("", "stroke-opacity='0'", blue),
    ("", "fill-opacity='0'", red),
    ("", "stroke-opacity='.01' fill-opacity='0'", red),
    ("", "stroke-opacity='1' style='stroke-opacity: 0% '", blue),
    ("stroke-opacity='-1'", "stroke='url(#a)'", blue),
    ("stroke-opacity='0'", "stroke-opacity='inherit'", blue),
    ("stroke-opacity='0'", "stroke-opacity='50%'", red),
    ("stroke-opacity='0'", "style='fill-opacity:0.0'", dark),
    ("stroke-opacity='0' fill-opacity='0'", "fill='red' opacity='1'", dark),
    ("stroke-opacity='0' fill-opacity='0'", "fill-opacity='0.5'", blue),
  )

  expect style_of("stroke='red' fill='blue' {group}", own)?.paint() == Paint.color(color)
}

expect style_of("data-importance='5'", "")?.importance == 5
expect style_of("data-importance='5'", "data-importance='-1'")?.importance == -1

expect style_of(
  "transform='scale(2)'",
  "transform='scale(9)' style='transform:translate(5px)'",
)?.transform == transforms.parse("scale(2) translate(5)")

test "an origin is the effect that counts, or else the innermost one" {
  (origin, clip, mask) =
    ("transform='scale(2)' transform-origin='0 0'", "clip-path='url(#a)'", "mask='url(#a)'")

  expect style_of(mask, "mask='none'")?.effect == Effect.mask
  expect style_of("clip-path='none'", "")?.effect is none
  expect style_of(clip, mask)?.effect == Effect.mask
  expect style_of(mask, clip)?.effect == Effect.clip_path
  expect style_of("", "{mask} {clip}")?.effect == Effect.clip_path
  for (group, own) in [(origin, clip), (mask, origin), ("", "{clip} {origin}")] {
    expect style_of(group, own)?.effect == Effect.origin
  }
}

test "a malformed property is refused" {
  (name, value) = each(
    ("opacity", "half"),
    ("stroke-opacity", "half"),
    ("fill-opacity", "0px"),
    ("data-importance", "1.5"),
    ("transform", "scale("),
  )

  expect style_of("{name}='{value}'", "") fails Fault.malformed(name, value)
}
