// How SVG files become frames, and why they're refused.
import server/scenarios { read_file_bytes, run_command, write_file }
import ../main { refused, reported, stem_with, with_tool, write_hall }

test "each SVG file adds a frame after the show's own" with scenarios {
  with_tool(() => {
    write_hall(1000, `{"strokes": [{"colors": ["#ff0000"], "points": [[0, 0], [5000, 0]]}]}`)
    write_file(
      "a.svg",
      """
        <?xml version="1.0" encoding="UTF-8"?>
        <!-- a boat -->
        <svg xmlns="http://www.w3.org/2000/svg" viewBox="0 0 640 640" xmlns:editor="urn:editor"
          width="210mm" height="210mm">
        <title>Boat &amp; anchor</title><defs><circle id="unused" r="50" fill="red"/></defs>
          <editor:view zoom="2"/>
        <g editor:label="Layer 1" transform="translate(320,320)"
          style="fill:none;stroke:#f80;stroke-width:2">
        <path id="hull" d="m-100,50h200l-40,5e1-120,0z"/>
        <g transform="scale(2)"><polygon id="sail" points="0,20 0,-60 40,20" stroke="black"
          fill="white"/></g>
        <line id="anchor" x1="80" y1="100" x2="80px" y2="260" stroke="none"
          style="stroke:rgb(0,128,255)"/>
        </g>
        </svg>
        """,
    )
    write_file(
      "b.svg",
      """
        <svg xmlns="http://www.w3.org/2000/svg" viewBox="100 50 200 100">
        <rect x="10" y="-5" width="20" height="10" fill="lime"
          transform="translate(200 100) rotate(90)"/>
        </svg>
        """,
    )
    expect run_command("pack hall.json a.svg b.svg -o out.ild") == reported("""
      frame 0: 1 of 1 strokes in 55 of 1000 points; darkened 0 as forbidden, 0 as stopped
      frame 1: 3 of 3 strokes in 574 of 1000 points; darkened 29 as forbidden, 0 as stopped
      frame 2: 1 of 1 strokes in 144 of 1000 points; darkened 0 as forbidden, 1 as stopped
      """)
  })
}

test "straight shapes give the same report and bytes as strokes in the show" with scenarios {
  with_tool(() => {
    size = each(200, 1000)
    write_hall(size, """
      \{"strokes": [
        \{"name": "stem", "importance": 1, "colors": ["#008000"], "points": [[0, 0], [0, -4000]]},
        \{"colors": ["#ff0000"], "closed": true,
         "points": [[-2000, 2000], [2000, 2000], [2000, -2000], [-2000, -2000]]},
        \{"name": "loop", "colors": ["#0000ff"],
         "points": [[0, 0], [8000, 0], [8000, 0], [0, 9000], [0, 0]]}]}
      """)
    written = run_command("pack hall.json -o written.ild")

    write_hall(size)
    write_file("a.svg", stem_with("""
      <rect x="300" y="300" width="40" height="40" fill="red"/>
      <polyline id="loop" points="320,320 400,320 400,320 320,230 320,320" stroke="blue"/>
      """))
    expect written.exit_code == 0 and run_command("pack hall.json a.svg -o drawn.ild") == written
    expect read_file_bytes("drawn.ild") == read_file_bytes("written.ild")
  })
}

test "only shapes that are drawn are numbered" with scenarios {
  with_tool(() => {
    write_hall(250)
    write_file(
      "a.svg",
      """
        <svg viewBox="0 0 640 640">
        <rect id="backdrop" width="640" height="640"/>
        <g display="none"><text>draft</text><line x2="100" stroke="red"/></g>
        <g opacity="0"><line x2="100" stroke="red"/></g>
        <line x2="100" stroke="red" style="visibility:hidden"/>
        <g id="layer" stroke="aqua" data-importance="5">
        <line id="sea" x1="20" y1="400" x2="620" y2="400" data-importance="-1"/>
        <polyline id="gull" points="280,200 320,240 360,200"/>
        <line x1="20" y1="100" x2="620" y2="100"/>
        </g>
        </svg>
        """,
    )
    expect run_command("check hall.json a.svg") == reported("""
      frame 0: 1 of 3 strokes in 124 of 250 points; darkened 0 as forbidden, 0 as stopped
        dropped stroke 0 "sea" (importance -1)
        dropped stroke 2 (importance 5)
      """)
  })
}

test "what's outside the viewBox is cut off" with scenarios {
  with_tool(() => {
    write_hall(1000)
    write_file(
      "a.svg",
      """
        <svg xmlns="http://www.w3.org/2000/svg" viewBox="0 0 640 320">
        <circle id="offstage" cx="320" cy="-60" r="40" stroke="red"/>
        <line id="ray" x1="-680" y1="-840" x2="1320" y2="1160" stroke="yellow"/>
        </svg>
        """,
    )
    write_file(
      "b.svg",
      """
        <svg xmlns="http://www.w3.org/2000/svg" viewBox="0 0 640 320">
        <rect id="door" x="300" y="280" width="40" height="500" stroke="blue"/>
        </svg>
        """,
    )
    expect run_command("check hall.json a.svg b.svg") == reported("""
      frame 0: 1 of 1 strokes in 271 of 1000 points; darkened 0 as forbidden, 0 as stopped
      frame 1: 1 of 1 strokes in 134 of 1000 points; darkened 0 as forbidden, 1 as stopped
      """)
  })
}

test "a curve takes room for its whole length" with scenarios {
  with_tool(() => {
    write_hall(200)
    write_file(
      "a.svg",
      """
        <svg viewBox="0 0 640 640">
        <line id="stem" x1="320" y1="320" x2="320" y2="360" stroke="green" data-importance="1"/>
        <path id="moon" d="M315 320a100 100 0 1110 0" stroke="white"/>
        </svg>
        """,
    )
    write_file(
      "b.svg",
      """
        <svg viewBox="0 0 640 640">
        <line id="stem" x1="320" y1="320" x2="320" y2="360" stroke="green" data-importance="1"/>
        <path id="petal" d="M315 320C0 0 640 0 325 320" stroke="fuchsia"/>
        </svg>
        """,
    )
    expect run_command("check hall.json a.svg b.svg") == reported("""
      frame 0: 1 of 2 strokes in 56 of 200 points; darkened 0 as forbidden, 0 as stopped
        dropped stroke 1 "moon" (importance 0)
      frame 1: 1 of 2 strokes in 56 of 200 points; darkened 0 as forbidden, 0 as stopped
        dropped stroke 1 "petal" (importance 0)
      """)
  })
}

test "an arc that ends where it begins draws nothing, but one with a tiny gap does" with scenarios {
  with_tool(() => {
    write_hall(1000)
    for (name, path) in [
      ("a.svg", "M30.1 30.1l.1 .1 .1 .1A10 10 0 1 0 30.3 30.3"),
      ("b.svg", "M30 30a10 10 0 1 0 .00001 0"),
      ("c.svg", "M20.1 30h.1h.1h.1h.1h.1h.1h.1A8 8 0 1 1 20.8 30V34"),
    ] {
      write_file(name, `<svg viewBox="0 0 64 64">` + "<path stroke='red' d='{path}'/></svg>")
    }

    expect run_command("check hall.json a.svg b.svg c.svg") == reported("""
      frame 0: 1 of 1 strokes in 53 of 1000 points; darkened 0 as forbidden, 1 as stopped
      frame 1: 1 of 1 strokes in 319 of 1000 points; darkened 0 as forbidden, 0 as stopped
      frame 2: 1 of 1 strokes in 83 of 1000 points; darkened 0 as forbidden, 0 as stopped
      """)
  })
}

test "a stroke or a fill whose opacity is 0 isn't drawn" with scenarios {
  with_tool(() => {
    write_hall(1000)
    write_file(
      "a.svg",
      """
        <svg xmlns="http://www.w3.org/2000/svg" viewBox="0 0 640 640">
        <rect id="handle" x="100" y="100" width="100" height="100"
          style="fill:#fff;fill-opacity:0"/>
        <g stroke="red" stroke-opacity="0">
        <line id="guide" x1="100" y1="300" x2="500" y2="300"/>
        <line id="stem" x1="320" y1="320" x2="320" y2="360" stroke-opacity="0.5"/>
        <polygon id="leaf" points="320,320 380,280 360,330" fill="green"/>
        </g>
        </svg>
        """,
    )
    expect run_command("check hall.json a.svg") == reported("""
      frame 0: 2 of 2 strokes in 140 of 1000 points; darkened 0 as forbidden, 0 as stopped
      """)
  })
}

test "an undeclared prefix is skipped, and a width of 0 and a translate are ignored"
    with scenarios {
  with_tool(() => {
    write_hall(1000, forbidden: "")
    write_file(
      "a.svg",
      """
        <svg xmlns="http://www.w3.org/2000/svg" viewBox="0 0 640 640">
        <rect id="backdrop" width="100%" height="100%"/>
        <rect id="flat" width="90" height="90" fill="red" transform="scale(1,0)"/>
        <other:rect id="pasted" width="90" height="90" fill="red"/>
        <line id="stem" x1="320" y1="320" x2="320" y2="360" stroke="green" stroke-width="0"
          style="translate:900px"/>
        </svg>
        """,
    )
    expect run_command("check hall.json a.svg") == reported("""
      frame 0: 1 of 1 strokes in 56 of 1000 points; darkened 0 as forbidden, 0 as stopped
      """)
  })
}

test "refused artwork is named, and nothing is written" with scenarios {
  with_tool(() => {
    write_hall(1000)
    write_file("a.svg", stem_with(""))
    write_file("b.svg", stem_with(`<text x="10" y="50" fill="red">Hello</text>`))
    write_file("torn.svg", stem_with(`<path d="M10 10L200 200 300" stroke="red"/>`))
    expect run_command("pack hall.json a.svg b.svg -o out.ild")
      == refused(1, "b.svg: line 3: <text>: only paths, basic shapes and groups can be drawn")
    expect run_command("pack hall.json a.svg torn.svg -o out.ild")
      == refused(1, `torn.svg: line 3: <path>: malformed path data at "300"`)
    expect run_command("pack hall.json a.svg c.svg -o out.ild")
      == refused(2, `"c.svg": no such file or folder`)
    expect read_file_bytes("out.ild") is none
  })
}

const origin_message = "a transform with a transform-origin on a shape or its group isn't supported"

test "a shape that's turned around a transform-origin is refused" with scenarios {
  with_tool(() => {
    write_hall(1000)
    write_file(
      "a.svg",
      """
        <svg xmlns="http://www.w3.org/2000/svg" viewBox="0 0 640 640">
        <g transform="rotate(90)" style="transform-origin:320px 320px">
        <line id="hand" x1="320" y1="320" x2="320" y2="200" stroke="red"/>
        <line id="pin" x1="100" y1="-100" x2="200" y2="-100" stroke="red"/>
        </g>
        </svg>
        """,
    )
    expect run_command("pack hall.json a.svg -o out.ild")
      == refused(1, "a.svg: line 3: <line>: {origin_message}")
    expect read_file_bytes("out.ild") is none
  })
}

test "a mirrored shape is refused, though its transform alone puts it outside" with scenarios {
  with_tool(() => {
    write_hall(1000)
    both = `transform="scale(-1,1)" transform-origin="center"`
    rect = `<rect x="20" y="20" width="10" height="10" fill="red"`
    body = each("{rect} {both}/>", "<g {both}><g>{rect}/></g></g>")
    write_file("a.svg", "<svg viewBox='0 0 100 100'>{body}</svg>")
    expect run_command("pack hall.json a.svg -o out.ild")
      == refused(1, "a.svg: line 1: <rect>: {origin_message}")
    expect read_file_bytes("out.ild") is none
  })
}

test "an inherited transform-origin is named before a clip-path or a gradient" with scenarios {
  with_tool(() => {
    write_hall(1000, forbidden: "")
    write_file(
      "a.svg",
      """
        <svg xmlns="http://www.w3.org/2000/svg" viewBox="0 0 640 640">
        <g transform-origin="center" clip-path="url(#wing)">
        <line x1="320" y1="320" x2="320" y2="360" stroke="url(#dawn)" transform="rotate(5)"
          transform-origin="inherit"/>
        </g>
        </svg>
        """,
    )
    expect run_command("check hall.json a.svg")
      == refused(1, "a.svg: line 3: <line>: {origin_message}")
  })
}

test "an origin on what's black or hidden refuses nothing, nor a clip-path offstage"
    with scenarios {
  with_tool(() => {
    write_hall(1000)
    write_file(
      "a.svg",
      """
        <svg xmlns="http://www.w3.org/2000/svg" viewBox="0 0 640 640">
        <g transform="scale(-1,1)" transform-origin="center">
        <rect id="shadow" x="100" y="100" width="50" height="50"/>
        <line id="guide" x1="100" y1="300" x2="500" y2="300" stroke="red" display="none"/>
        </g>
        <circle id="offstage" cx="-100" cy="320" r="40" stroke="red" clip-path="url(#wing)"/>
        <g transform-origin="center">
        <line id="stem" x1="320" y1="320" x2="320" y2="360" stroke="green"/>
        </g>
        </svg>
        """,
    )
    expect run_command("pack hall.json a.svg -o a.svg.ild") == reported("""
      frame 0: 1 of 1 strokes in 56 of 1000 points; darkened 0 as forbidden, 0 as stopped
      """)
  })
}
