import random

fn svg(body: Str) -> Text {
  "<svg viewBox='0 0 640 640' xmlns:s='{svg_namespace}'>{body}</svg>"
}

// Each stroke's name, importance, color and count of pieces, or else why the file is refused.
fn outcome_of_file(source: Str) -> Text {
  drawing = parse(source, 256) catch e { return "line {e.line}: {e.message}" }
  drawing
    .map(
      each => "{each.name else "-"} {each.importance} {each.pieces[0].colors[0]} {each.pieces.size}"
    )
    .join("; ")
}

fn outcome(body: Str) -> Text { outcome_of_file(svg(body)).trim_prefix("line 1: ") }

test "a shape is one stroke" {
  (body, expected) = each(
    ("<g id='g' stroke='red' data-importance='2'><circle r='9' fill='blue'/></g>", "- 2 #ff0000 1"),
    ("<g fill='red'><g fill='blue'/><line id='a' x2='9' stroke='#000'/></g>", "a 0 #ff0000 1"),
    ("<path d='M0 0h9m1 1h9m1 1' stroke='none' fill='navy'><title/></path>", "- 0 #000080 2"),
    ("<circle cx='320' cy='320' r='400' stroke='red' fill='url(#a)'/>", "- 0 #ff0000 4"),
    (
      "<s:g visibility='hidden'><s:line x2='9' fill='red' visibility='visible'/></s:g>",
      "- 0 #ff0000 1",
    ),
  )

  expect outcome(body) == expected
}

test "what's black, empty, hidden or not for drawing is left out" {
  body = each(
    "<rect width='100%' height='100%'/>",
    "<line x2='9' fill='none' mask='url(#a)'/>",
    "<rect width='100%' height='100%' fill='url(#a)' fill-opacity='0' mask='url(#b)'/>",
    "<line stroke='red'/>",
    "<g clip-path='url(#a)'><line x2='-9' stroke='url(#b)'/></g>",
    "<g display='none'><text/><path d='?' fill='red'/></g>",
    "<image opacity='0'/><text visibility='hidden'><tspan/></text>",
    "<defs><use/><circle r='9' fill='red'/></defs><desc/><metadata><x/></metadata>",
    "<editor:style><circle r='9' fill='red'/></editor:style>",
  )

  expect outcome(body) == ""
}

test "other elements are refused" {
  (body, name) = each(
    ("<use/>", "use"),
    ("<s:text/>", "s:text"),
    ("<svg/>", "svg"),
    ("<line><animate/></line>", "animate"),
    ("<text visibility='hidden'><tspan visibility='visible'/></text>", "tspan"),
    ("<defs><g><style/></g></defs>", "style"),
    ("<g display='none'><style/></g>", "style"),
  )

  expect outcome(body) == "<{name}>: only paths, basic shapes and groups can be drawn"
}

test outcome {
  "<g style='mask:url(#a)'><line x2='9' fill='red'/></g>" => "<line>: a mask on a shape or its group isn't supported"
  "<line x2='9' stroke='url(#a)' fill='red'/>"            => `<line>: can't read the stroke color "url(#a)"`
  "<rect><g><line x2='9' fill='red'/></g></rect>"         => "<line>: it can only be drawn inside groups"
  "<rect width='100%' fill='red'/>"                       => `<rect>: width "100%" must be a plain number or px`
  "<path d='M0 0L1'/>"                                    => `<path>: malformed path data at "L1"`
}

test "a clip-path is refused on what's visible, has a color and is in view" {
  clip = "transform='scale(2)' clip-path='url(#a)'"
  refused = "<line>: a clip-path on a shape or its group isn't supported"
  (body, expected) = each(
    ("<line x2='9' stroke='red' {clip}/>", refused),
    ("<g {clip}><g transform='scale(3)'><line x2='9' stroke='red'/></g></g>", refused),
    ("<line x2='-9' stroke='red' {clip}/>", ""),
    ("<g {clip}/><line x2='9' stroke='red'/>", "- 0 #ff0000 1"),
    ("<line x2='9' {clip}/>", ""),
    ("<g {clip}><line x2='9' stroke='red' visibility='hidden'/></g>", ""),
    ("<defs><line x2='9' stroke='red' {clip}/></defs>", ""),
  )

  expect outcome(body) == expected
}

test "a transform with a transform-origin is refused on what's visible and has a color" {
  both = each(
    "transform='scale(2)' transform-origin='center'",
    "transform='scale(2)' style='Transform-Origin:0 0'",
    "style='transform:scale(2)' transform-origin='5 5'",
    "style='transform:scale(2);transform-origin:50% 50%'",
  )

  refused = "<line>: a transform with a transform-origin on a shape or its group isn't supported"
  (body, expected) = each(
    ("<line x2='9' stroke='red' {both}/>", refused),
    ("<g {both}><g transform='scale(3)'><line x2='9' stroke='red'/></g></g>", refused),
    ("<line x2='-9' stroke='red' {both}/>", refused),
    ("<g {both}/><line x2='9' stroke='red'/>", "- 0 #ff0000 1"),
    ("<line x2='9' {both}/>", ""),
    ("<g {both}><line x2='9' stroke='red' visibility='hidden'/></g>", ""),
    ("<defs><line x2='9' stroke='red' {both}/></defs>", ""),
  )

  expect outcome(body) == expected
}

fn pick(edit rng: random.Rng, choices: [Str]) -> Text { choices[rng.below(choices.size)] }

// A shape near the center of the viewBox, which may be black, hidden or have no length.
fn random_shape(edit rng: random.Rng) -> Text {
  outline = pick(edit rng, [
    "rect x='300' y='300' width='9' height='9'",
    "circle cx='300' cy='300' r='9'",
    "path d='M300 300h0m1 1v9'",
    "path d='M300 300c9 0 0 9 0 0'",
    "rect x='300' y='300' width='9'",
    "line x1='300' y1='300' x2='300' y2='300'",
    "path d='M300.1 300m.1 0 .1 0A9 9 0 1 0 300.3 300'",
  ])

  look = pick(edit rng, [
    "stroke='red'",
    "fill='red'",
    "fill='url(#a)'",
    "fill='black'",
    "fill='red' fill-opacity='0'",
    "fill='red' visibility='hidden'",
  ])

  "{outline} {look}"
}

test "a shape that would show isn't lost to a transform-origin, wherever it lands" (seed: u32) {
  var rng = random.new(seed)
  shape = random_shape(edit rng)
  moves = pick(edit rng, [
    "scale(-1,1)",
    "rotate({rng.below(360)})",
    "scale({rng.between(1, 9)})",
    "matrix(1,0,{rng.between(-9, 9)},1,0,0)",
  ])

  both = "transform='{moves}' transform-origin='center'"
  other = pick(edit rng, ["", "clip-path='url(#a)'", "mask='url(#a)'", "transform-origin='0 0'"])
  effect = pick(edit rng, ["", "clip-path='url(#a)'", "mask='url(#a)'"])
  for body in [
    "<{shape} {both} {effect}/>",
    "<g {other}><{shape} {both}/></g>",
    "<g {both}><g {other}><{shape} {effect}/></g></g>",
    "<g transform-origin='center'><{shape} transform='{moves}' transform-origin='inherit'/></g>",
  ] {
    if outcome("<{shape}/>") == "" {
      expect outcome(body) == ""
    } else {
      expect outcome(body).contains("a transform with a transform-origin on a shape")
    }
  }
}

test "a transform-origin does nothing without a transform on the same element" {
  (group, own) = each(
    ("", "transform-origin='center'"),
    ("", "transform-origin='center' transform='scale(2)' style='transform:none'"),
    ("transform-origin='center'", "transform='scale(2)'"),
    ("transform='scale(2)'", "transform-origin='center'"),
    ("", "transform='scale(2)' transform-origin='inherit'"),
  )

  expect outcome("<g {group}><line x2='9' stroke='red' {own}/></g>") == "- 0 #ff0000 1"
}

test outcome_of_file {
  "\n<svg width='9' height='9'/>" => "line 2: <svg>: the viewBox is missing or empty"
  "<g viewBox='0 0 9 9'/>"        => "line 1: <g>: the root element must be <svg>"
  "<svg>\n<g>\n</svg>"            => "line 3: malformed XML: </svg> can't close <g>"
}

test "groups may be nested to any depth" {
  depth = 1000
  expect outcome("<g fill='red'>".repeat(depth) + "<line x2='9'/>" + "</g>".repeat(depth))
    == "- 0 #ff0000 1"
}
