// These tests run the real main on a simulated machine.
import server/scenarios {
  CommandResult, check_all_or_nothing, read_file, read_file_bytes, run_command, write_file,
}
import ./fixtures { small_show }

fn with_tool(scene: fn()) {
  files = [("show.json", small_show.bytes), ("empty.json", "\{}".bytes)]
  scenarios.run(main, autostart: false, files: files, scene)
}

fn refused(exit_code: u8, message: Str) -> CommandResult {
  CommandResult { exit_code, stderr: "mirror-bench: {message}\n" }
}

const small_report = """
  points are 233 units apart
  frame 0: 1 of 1 strokes in 424 of 500 points; darkened 44 as forbidden, 0 as stopped
  frame 1: 1 of 3 strokes in 348 of 500 points; darkened 44 as forbidden, 1 as stopped
    dropped stroke 0 (importance 0)
    dropped stroke 2 "rope" (importance 1)

  """

test "check reports on each frame" with scenarios {
  with_tool(() => {
    expect run_command("check show.json") == CommandResult { stdout: small_report }
  })
}

test "check names a kept stroke that can't be lit from end to end" with scenarios {
  with_tool(() => {
    write_file("slow.json", small_show.replace(`"forbidden"`, `"min_speed": 300, "forbidden"`))
    expect run_command("check slow.json").stdout.lines().filter(line => line.contains("gaps")) == [
      `  gaps in stroke 0 "box", where the beam is too slow or strays`,
      `  gaps in stroke 1 "mast", where the beam is too slow or strays`,
    ]
  })
}

test "a stroke's name can't send commands to the terminal" with scenarios {
  with_tool(() => {
    write_file("odd.json", small_show.replace("rope", `é\u001b[2J\u009b2J\u007f\u202e\n`))
    expect run_command("check odd.json").stdout
      == small_report.replace("rope", "é\\u001b[2J\u{fffd}2J\u{fffd}\u{fffd}\\n")
  })
}

test "a bad show exits with 1, and a bad command with 2" with scenarios {
  with_tool(() => {
    expect run_command("check empty.json")
      == refused(1, `empty.json: "points_per_second": is needed`)
    expect run_command("check missing") == refused(2, `"missing": no such file or folder`)
    expect run_command("check").exit_code == 2
  })
}

test "pack writes each frame at its full size, and reports too" with scenarios {
  with_tool(() => {
    expect run_command("pack show.json -o show.ild") == CommandResult { stdout: small_report }
    stream = read_file_bytes("show.ild") else panic("nothing was written")
    expect stream.size == 2 * (32 + 500 * 8) + 32
    expect stream[4032..].starts_with("ILDA") and stream.be16(4032 + 26) == 1
  })
}

test "pack leaves the show alone, and says when it can't write" with scenarios {
  with_tool(() => {
    expect run_command("pack show.json -o ./show.json")
      == refused(2, "the output would overwrite the show")
    expect read_file("show.json") == small_show
    expect run_command("pack show.json -o no/show.ild")
      == refused(3, `"no/show.ild": no such file or folder`)
  })
}

test "whatever fails, the stream is the old one or the new one" with scenarios {
  with_tool(() => {
    write_file("show.ild", "old")
    check_all_or_nothing("pack show.json -o show.ild")
  })
}

test "preview animates the whole show, or draws one frame" with scenarios {
  with_tool(() => {
    expect run_command("preview show.json -o all.png --size 32") == CommandResult {}
    animated = read_file_bytes("all.png") else panic("nothing was written")
    expect animated.be32(16) == 32 and animated.contains("fdAT")

    expect run_command("preview show.json -o one.png --size 16 --frame 1 --overlay")
      == CommandResult {}
    still = read_file_bytes("one.png") else panic("nothing was written")
    expect still.be32(16) == 16 and not still.contains("acTL")

    expect run_command("preview show.json -o one.png --frame 2")
      == refused(2, "--frame must be 0 to 1 for this show")
  })
}

const audience = `{"rectangle": {"from": [-32768, -32768], "to": [32767, -20000]}}`

fn write_hall(points_per_frame: Int, frames: Str = "", forbidden: Str = audience) {
  write_file(
    "hall.json",
    """
      \{"points_per_second": 30000, "points_per_frame": {points_per_frame},
       "mirrors": \{"x": \{"hertz": 2000, "damping_percent": 65},
                   "y": \{"hertz": 1900, "damping_percent": 60}},
       "forbidden": [{forbidden}],
       "frames": [{frames}]}
      """,
  )
}

fn reported(frames: Str) -> CommandResult {
  CommandResult { stdout: "points are 233 units apart\n{frames}\n" }
}

test "each SVG file adds a frame after the show's own" with scenarios {
  with_tool(() => {
    write_hall(1000, `{"strokes": [{"colors": ["#ff0000"], "points": [[0, 0], [5000, 0]]}]}`)
    write_file(
      "a.svg",
      """
        <?xml version="1.0" encoding="UTF-8"?>
        <!-- a boat -->
        <svg xmlns="http://www.w3.org/2000/svg" viewBox="0 0 640 640" xmlns:editor="urn:editor"
          width="210mm" height="210mm">
        <title>Boat &amp; anchor</title><defs><circle id="unused" r="50" fill="red"/></defs>
          <editor:view zoom="2"/>
        <g editor:label="Layer 1" transform="translate(320,320)"
          style="fill:none;stroke:#f80;stroke-width:2">
        <path id="hull" d="m-100,50h200l-40,5e1-120,0z"/>
        <g transform="scale(2)"><polygon id="sail" points="0,20 0,-60 40,20" stroke="black"
          fill="white"/></g>
        <line id="anchor" x1="80" y1="100" x2="80px" y2="260" stroke="none"
          style="stroke:rgb(0,128,255)"/>
        </g>
        </svg>
        """,
    )
    write_file(
      "b.svg",
      """
        <svg xmlns="http://www.w3.org/2000/svg" viewBox="100 50 200 100">
        <rect x="10" y="-5" width="20" height="10" fill="lime"
          transform="translate(200 100) rotate(90)"/>
        </svg>
        """,
    )
    expect run_command("pack hall.json a.svg b.svg -o out.ild") == reported("""
      frame 0: 1 of 1 strokes in 55 of 1000 points; darkened 0 as forbidden, 0 as stopped
      frame 1: 3 of 3 strokes in 574 of 1000 points; darkened 29 as forbidden, 0 as stopped
      frame 2: 1 of 1 strokes in 144 of 1000 points; darkened 0 as forbidden, 1 as stopped
      """)
  })
}

test "only shapes that are drawn are numbered" with scenarios {
  with_tool(() => {
    write_hall(250)
    write_file(
      "a.svg",
      """
        <svg viewBox="0 0 640 640">
        <rect id="backdrop" width="640" height="640"/>
        <g display="none"><text>draft</text><line x2="100" stroke="red"/></g>
        <g opacity="0"><line x2="100" stroke="red"/></g>
        <line x2="100" stroke="red" style="visibility:hidden"/>
        <g id="layer" stroke="aqua" data-importance="5">
        <line id="sea" x1="20" y1="400" x2="620" y2="400" data-importance="-1"/>
        <polyline id="gull" points="280,200 320,240 360,200"/>
        <line x1="20" y1="100" x2="620" y2="100"/>
        </g>
        </svg>
        """,
    )
    expect run_command("check hall.json a.svg") == reported("""
      frame 0: 1 of 3 strokes in 124 of 250 points; darkened 0 as forbidden, 0 as stopped
        dropped stroke 0 "sea" (importance -1)
        dropped stroke 2 (importance 5)
      """)
  })
}

test "a shape with two pieces is dropped whole, and named once" with scenarios {
  with_tool(() => {
    write_hall(320)
    write_file(
      "a.svg",
      """
        <svg viewBox="0 0 640 640">
        <path id="I" d="M240 280V360" stroke="red" data-importance="1"/>
        <path id="O" d="M280 280h80v80h-80z m10 10h60v60h-60z" fill="red"/>
        </svg>
        """,
    )
    expect run_command("check hall.json a.svg") == reported("""
      frame 0: 1 of 2 strokes in 92 of 320 points; darkened 0 as forbidden, 0 as stopped
        dropped stroke 1 "O" (importance 0)
      """)
  })
}

test "what's outside the viewBox is cut off" with scenarios {
  with_tool(() => {
    write_hall(1000)
    write_file(
      "a.svg",
      """
        <svg xmlns="http://www.w3.org/2000/svg" viewBox="0 0 640 320">
        <circle id="offstage" cx="320" cy="-60" r="40" stroke="red"/>
        <line id="ray" x1="-680" y1="-840" x2="1320" y2="1160" stroke="yellow"/>
        </svg>
        """,
    )
    write_file(
      "b.svg",
      """
        <svg xmlns="http://www.w3.org/2000/svg" viewBox="0 0 640 320">
        <rect id="door" x="300" y="280" width="40" height="500" stroke="blue"/>
        </svg>
        """,
    )
    expect run_command("check hall.json a.svg b.svg") == reported("""
      frame 0: 1 of 1 strokes in 271 of 1000 points; darkened 0 as forbidden, 0 as stopped
      frame 1: 1 of 1 strokes in 134 of 1000 points; darkened 0 as forbidden, 1 as stopped
      """)
  })
}

test "a curve takes room for its whole length" with scenarios {
  with_tool(() => {
    write_hall(200)
    write_file(
      "a.svg",
      """
        <svg viewBox="0 0 640 640">
        <line id="stem" x1="320" y1="320" x2="320" y2="360" stroke="green" data-importance="1"/>
        <path id="moon" d="M315 320a100 100 0 1110 0" stroke="white"/>
        </svg>
        """,
    )
    write_file(
      "b.svg",
      """
        <svg viewBox="0 0 640 640">
        <line id="stem" x1="320" y1="320" x2="320" y2="360" stroke="green" data-importance="1"/>
        <path id="petal" d="M315 320C0 0 640 0 325 320" stroke="fuchsia"/>
        </svg>
        """,
    )
    expect run_command("check hall.json a.svg b.svg") == reported("""
      frame 0: 1 of 2 strokes in 56 of 200 points; darkened 0 as forbidden, 0 as stopped
        dropped stroke 1 "moon" (importance 0)
      frame 1: 1 of 2 strokes in 56 of 200 points; darkened 0 as forbidden, 0 as stopped
        dropped stroke 1 "petal" (importance 0)
      """)
  })
}

test "an arc that ends where it begins draws nothing, but one with a tiny gap does" with scenarios {
  with_tool(() => {
    write_hall(1000)
    for (name, path) in [
      ("a.svg", "M30.1 30.1l.1 .1 .1 .1A10 10 0 1 0 30.3 30.3"),
      ("b.svg", "M30 30a10 10 0 1 0 .00001 0"),
      ("c.svg", "M20.1 30h.1h.1h.1h.1h.1h.1h.1A8 8 0 1 1 20.8 30V34"),
    ] {
      write_file(name, `<svg viewBox="0 0 64 64">` + "<path stroke='red' d='{path}'/></svg>")
    }

    expect run_command("check hall.json a.svg b.svg c.svg") == reported("""
      frame 0: 1 of 1 strokes in 53 of 1000 points; darkened 0 as forbidden, 1 as stopped
      frame 1: 1 of 1 strokes in 319 of 1000 points; darkened 0 as forbidden, 0 as stopped
      frame 2: 1 of 1 strokes in 83 of 1000 points; darkened 0 as forbidden, 0 as stopped
      """)
  })
}

fn stem_with(more: Str) -> Text {
  """
    <svg viewBox="0 0 640 640">
    <line id="stem" x1="320" y1="320" x2="320" y2="360" stroke="green" data-importance="1"/>
    {more}
    </svg>
    """
}

test "refused artwork is named, and nothing is written" with scenarios {
  with_tool(() => {
    write_hall(1000)
    write_file("a.svg", stem_with(""))
    write_file("b.svg", stem_with(`<text x="10" y="50" fill="red">Hello</text>`))
    write_file("torn.svg", stem_with(`<path d="M10 10L200 200 300" stroke="red"/>`))
    expect run_command("pack hall.json a.svg b.svg -o out.ild")
      == refused(1, "b.svg: line 3: <text>: only paths, basic shapes and groups can be drawn")
    expect run_command("pack hall.json a.svg torn.svg -o out.ild")
      == refused(1, `torn.svg: line 3: <path>: malformed path data at "300"`)
    expect run_command("pack hall.json a.svg c.svg -o out.ild")
      == refused(2, `"c.svg": no such file or folder`)
    expect read_file_bytes("out.ild") is none

    expect run_command("preview hall.json a.svg -o ./a.svg") == svg_refusal("./a.svg")
    expect read_file("a.svg") == stem_with("")

    write_file("a.xml", stem_with(""))
    expect run_command("preview hall.json a.xml -o ./a.xml")
      == refused(2, "the output would overwrite a.xml")
    expect read_file("a.xml") == stem_with("")
  })
}

fn svg_refusal(out: Str) -> CommandResult { refused(2, "the output can't be an SVG file: {out}") }

test "a drawing isn't replaced when the output's name is forgotten" with scenarios {
  with_tool(() => {
    write_hall(1000)
    for name in ["01.svg", "02.svg"] { write_file(name, stem_with("")) }

    // With only one drawing, the show is also left with no frames.
    (command, rest) = (each("pack", "preview"), each("02.svg", ""))
    expect run_command("{command} hall.json -o 01.svg {rest}") == svg_refusal("01.svg")
    expect read_file("01.svg") == stem_with("")
  })
}

test "just the names that end in .svg are refused, in any case, and new or not" with scenarios {
  with_tool(() => {
    command = each("pack show.json", "preview show.json --size 16")
    (out, is_svg) = each(
      ("New.SVG", true),
      ("./a.ild.sVg", true),
      (".svg", true),
      ("a.svg.ild", false),
      ("svg", false),
    )

    if each(false, true) { write_file(out, "old") }
    before = read_file_bytes(out)
    ran = run_command("{command} -o {out}")
    expect if is_svg { ran == svg_refusal(out) } else { ran.exit_code == 0 }
    expect (read_file_bytes(out) == before) == is_svg
  })
}

test "a show needs a frame, which may be artwork" with scenarios {
  with_tool(() => {
    write_hall(1000)
    write_file("a.svg", stem_with(""))
    expect run_command("check hall.json")
      == refused(1, `hall.json: "frames": must have 1 to 65535 frames`)
    expect run_command("preview hall.json a.svg a.svg -o a.png --size 16 --frame 1")
      == CommandResult {}
    expect run_command("preview hall.json a.svg a.svg -o a.png --frame 2")
      == refused(2, "--frame must be 0 to 1 for this show")
  })
}

test "straight shapes give the same report and bytes as strokes in the show" with scenarios {
  with_tool(() => {
    size = each(200, 1000)
    write_hall(size, """
      \{"strokes": [
        \{"name": "stem", "importance": 1, "colors": ["#008000"], "points": [[0, 0], [0, -4000]]},
        \{"colors": ["#ff0000"], "closed": true,
         "points": [[-2000, 2000], [2000, 2000], [2000, -2000], [-2000, -2000]]},
        \{"name": "loop", "colors": ["#0000ff"],
         "points": [[0, 0], [8000, 0], [8000, 0], [0, 9000], [0, 0]]}]}
      """)
    written = run_command("pack hall.json -o written.ild")

    write_hall(size)
    write_file("a.svg", stem_with("""
      <rect x="300" y="300" width="40" height="40" fill="red"/>
      <polyline id="loop" points="320,320 400,320 400,320 320,230 320,320" stroke="blue"/>
      """))
    expect written.exit_code == 0 and run_command("pack hall.json a.svg -o drawn.ild") == written
    expect read_file_bytes("drawn.ild") == read_file_bytes("written.ild")
  })
}

test "a stroke or a fill whose opacity is 0 isn't drawn" with scenarios {
  with_tool(() => {
    write_hall(1000)
    write_file(
      "a.svg",
      """
        <svg xmlns="http://www.w3.org/2000/svg" viewBox="0 0 640 640">
        <rect id="handle" x="100" y="100" width="100" height="100"
          style="fill:#fff;fill-opacity:0"/>
        <g stroke="red" stroke-opacity="0">
        <line id="guide" x1="100" y1="300" x2="500" y2="300"/>
        <line id="stem" x1="320" y1="320" x2="320" y2="360" stroke-opacity="0.5"/>
        <polygon id="leaf" points="320,320 380,280 360,330" fill="green"/>
        </g>
        </svg>
        """,
    )
    expect run_command("check hall.json a.svg") == reported("""
      frame 0: 2 of 2 strokes in 140 of 1000 points; darkened 0 as forbidden, 0 as stopped
      """)
  })
}

const origin_message = "a transform with a transform-origin on a shape or its group isn't supported"

test "a shape that's turned around a transform-origin is refused" with scenarios {
  with_tool(() => {
    write_hall(1000)
    write_file(
      "a.svg",
      """
        <svg xmlns="http://www.w3.org/2000/svg" viewBox="0 0 640 640">
        <g transform="rotate(90)" style="transform-origin:320px 320px">
        <line id="hand" x1="320" y1="320" x2="320" y2="200" stroke="red"/>
        <line id="pin" x1="100" y1="-100" x2="200" y2="-100" stroke="red"/>
        </g>
        </svg>
        """,
    )
    expect run_command("pack hall.json a.svg -o out.ild")
      == refused(1, "a.svg: line 3: <line>: {origin_message}")
    expect read_file_bytes("out.ild") is none
  })
}

test "a mirrored shape is refused, though its transform alone puts it outside" with scenarios {
  with_tool(() => {
    write_hall(1000)
    both = `transform="scale(-1,1)" transform-origin="center"`
    rect = `<rect x="20" y="20" width="10" height="10" fill="red"`
    body = each("{rect} {both}/>", "<g {both}><g>{rect}/></g></g>")
    write_file("a.svg", "<svg viewBox='0 0 100 100'>{body}</svg>")
    expect run_command("pack hall.json a.svg -o out.ild")
      == refused(1, "a.svg: line 1: <rect>: {origin_message}")
    expect read_file_bytes("out.ild") is none
  })
}

test "an origin on what's black or hidden refuses nothing, nor a clip-path offstage"
    with scenarios {
  with_tool(() => {
    write_hall(1000)
    write_file(
      "a.svg",
      """
        <svg xmlns="http://www.w3.org/2000/svg" viewBox="0 0 640 640">
        <g transform="scale(-1,1)" transform-origin="center">
        <rect id="shadow" x="100" y="100" width="50" height="50"/>
        <line id="guide" x1="100" y1="300" x2="500" y2="300" stroke="red" display="none"/>
        </g>
        <circle id="offstage" cx="-100" cy="320" r="40" stroke="red" clip-path="url(#wing)"/>
        <g transform-origin="center">
        <line id="stem" x1="320" y1="320" x2="320" y2="360" stroke="green"/>
        </g>
        </svg>
        """,
    )
    expect run_command("pack hall.json a.svg -o a.svg.ild") == reported("""
      frame 0: 1 of 1 strokes in 56 of 1000 points; darkened 0 as forbidden, 0 as stopped
      """)
  })
}

const boat = """
  <polygon id="hull" points="220,360 420,360 380,420 260,420" stroke="#f80"/>
  <polygon id="sail" points="320,340 320,160 410,340" stroke="white"/>
  """

test "an oversize backdrop is dropped, and the rest is drawn as it is without it" with scenarios {
  with_tool(() => {
    write_hall(1000)
    start = `<svg xmlns="http://www.w3.org/2000/svg" viewBox="0 0 640 640">`
    sky = `<rect id="sky" width="640" height="640" fill="navy"/>`
    write_file("a.svg", "{start}{sky}{boat}</svg>")
    write_file("b.svg", "{start}{boat}</svg>")
    expect run_command("pack hall.json a.svg -o out.ild") == reported("""
      frame 0: 2 of 3 strokes in 502 of 1000 points; darkened 0 as forbidden, 1 as stopped
        dropped stroke 0 "sky" (importance 0)
      """)

    command = each("pack hall.json", "preview --size 32 hall.json")
    for name in ["a", "b"] {
      expect run_command("{command} {name}.svg -o {name}").exit_code == 0
    }

    expect read_file_bytes("a") == read_file_bytes("b")
  })
}

const border = `"name": "border", "colors": ["#00ff00"], "closed": true, `
  + `"points": [[-18000, -18000], [18000, -18000], [18000, 18000], [-18000, 18000]]`

const flag = `"name": "flag", "colors": ["#ff0000"], "points": [[0, 8000], [4000, 7000], [0, 6000]]`
const mast = `"name": "mast", "colors": ["#00ff00"], "points": [[0, 0], [0, 8000]]`

test "oversize strokes are reported in the usual order, and may be all there is" with scenarios {
  with_tool(() => {
    sea = `"name": "sea", "colors": ["#0000ff"], `
      + `"points": [[-30000, -5000], [30000, -5000], [-30000, -9000]]`
    write_hall(400, """
      \{"strokes": [\{"importance": 1, {border}}, \{"importance": 1, {flag}},
                   \{"importance": 1, {sea}}, \{"importance": 2, {mast}}]},
      \{"strokes": [\{"importance": 1, {border}}, \{"importance": 1, {sea}}]}
      """)
    expect run_command("check hall.json") == reported("""
      frame 0: 2 of 4 strokes in 125 of 400 points; darkened 0 as forbidden, 0 as stopped
        dropped stroke 2 "sea" (importance 1)
        dropped stroke 0 "border" (importance 1)
      frame 1: 0 of 2 strokes in 0 of 400 points; darkened 0 as forbidden, 0 as stopped
        dropped stroke 1 "sea" (importance 1)
        dropped stroke 0 "border" (importance 1)
      """)
  })
}

test "a stroke that fits only by itself still ends the fitting" with scenarios {
  with_tool(() => {
    write_hall(400, """
      \{"strokes": [\{{mast}}, \{{border}}, \{{flag}},
        \{"name": "cloud", "colors": ["#00ff00"], "closed": true,
         "points": [[-14000, 12000], [14000, 12000], [14000, 16000], [-14000, 16000]]},
        \{"name": "spark", "colors": ["#00ff00"], "points": [[1000, 1000], [2000, 1000]]}]}
      """)
    expect run_command("check hall.json") == reported("""
      frame 0: 2 of 5 strokes in 125 of 400 points; darkened 0 as forbidden, 0 as stopped
        dropped stroke 4 "spark" (importance 0)
        dropped stroke 3 "cloud" (importance 0)
        dropped stroke 1 "border" (importance 0)
      """)
  })
}

test "a stroke that exactly fills the frame isn't oversize" with scenarios {
  with_tool(() => {
    (size, needed, lost) = each((191, 191, `1 "spark"`), (190, 56, `0 "ray"`))
    write_hall(size, """
      \{"strokes": [
        \{"name": "ray", "colors": ["#00ff00"], "points": [[-15000, 3000], [15000, 3000]]},
        \{"name": "spark", "colors": ["#00ff00"], "points": [[1000, 1000], [3000, 1000]]}]}
      """)
    expect run_command("check hall.json") == reported("""
      frame 0: 1 of 2 strokes in {needed} of {size} points; darkened 0 as forbidden, 0 as stopped
        dropped stroke {lost} (importance 0)
      """)
  })
}

test "a shape is oversize if its pieces don't fit together" with scenarios {
  with_tool(() => {
    write_hall(320)
    write_file(
      "a.svg",
      """
        <svg xmlns="http://www.w3.org/2000/svg" viewBox="0 0 640 640">
        <path id="O" d="M270 270h100v100h-100z m10 10h80v80h-80z" fill="red"/>
        <path id="I" d="M240 280V360" stroke="red"/>
        </svg>
        """,
    )
    expect run_command("check hall.json a.svg") == reported("""
      frame 0: 1 of 2 strokes in 92 of 320 points; darkened 0 as forbidden, 0 as stopped
        dropped stroke 0 "O" (importance 0)
      """)
  })
}

fn tick(x: Int, importance: Int = 0) -> Text {
  """
    \{"importance": {importance}, "colors": ["#00ff00"], "points": [[{x}, 0], [{x}, 800]]}
    """
}

// It's oversize in all of these frames.
fn waves(name: Str, importance: Int = 0) -> Text {
  """
    \{"name": "{name}", "importance": {importance}, "colors": ["#0000ff"],
     "points": [[-30000, -9000], [30000, -9000], [-30000, -12000], [30000, -15000]]}
    """
}

fn frames_of(drawings: [List<Text>]) -> Text {
  drawings.map(drawing => "\{\"strokes\": [{drawing.join(", ")}]}").join(", ")
}

test "an oversize stroke is found behind the strokes that are tried alone at first" with scenarios {
  with_tool(() => {
    ticks = List.filled_by(26, at => tick(1000 * at - 12_000))
    mixed = ticks[..18] + [waves("sea")] + ticks[18..] + [waves("deep")]
    write_hall(520, frames_of([mixed, ticks]), forbidden: "")
    expect run_command("check hall.json") == reported("""
      frame 0: 21 of 28 strokes in 510 of 520 points; darkened 0 as forbidden, 1 as stopped
        dropped stroke 27 "deep" (importance 0)
        dropped stroke 26 (importance 0)
        dropped stroke 25 (importance 0)
        dropped stroke 24 (importance 0)
        dropped stroke 23 (importance 0)
        dropped stroke 22 (importance 0)
        dropped stroke 18 "sea" (importance 0)
      frame 1: 21 of 26 strokes in 510 of 520 points; darkened 0 as forbidden, 1 as stopped
        dropped stroke 25 (importance 0)
        dropped stroke 24 (importance 0)
        dropped stroke 23 (importance 0)
        dropped stroke 22 (importance 0)
        dropped stroke 21 (importance 0)
      """)
  })
}

test "an oversize stroke takes a lesser one with it, though that empties the frame" with scenarios {
  with_tool(() => {
    pair = [tick(-12_000), waves("sea", 1)]
    write_hall(400, frames_of([pair + [tick(-2000, 1), tick(8000, 2)], pair]), forbidden: "")
    expect run_command("check hall.json") == reported("""
      frame 0: 2 of 4 strokes in 88 of 400 points; darkened 0 as forbidden, 0 as stopped
        dropped stroke 0 (importance 0)
        dropped stroke 1 "sea" (importance 1)
      frame 1: 0 of 2 strokes in 0 of 400 points; darkened 0 as forbidden, 0 as stopped
        dropped stroke 0 (importance 0)
        dropped stroke 1 "sea" (importance 1)
      """)
  })
}

const sluggish_show = """
  \{"points_per_second": 30000, "points_per_frame": 2000, "tolerance": 64, "forbidden": [],
   "mirrors": \{"x": \{"hertz": 400, "damping_percent": 150},
               "y": \{"hertz": 400, "damping_percent": 150}},
   "frames": [
    \{"strokes": [\{"name": "hook", "colors": ["#ff0000", "#00ff00"],
                  "points": [[0, 0], [5000, 0], [5000, 4000]]}]},
    \{"strokes": [\{"name": "rim", "colors": ["#00ff00"], "points": [[20000, 0], [32767, 0]]}]},
    \{"strokes": [
      \{"name": "tick", "importance": 1, "colors": ["#00ff00"], "points": [[0, 0], [2000, 0]]},
      \{"name": "zigzag", "colors": ["#00ff00"], "points": [
        [0, 0], [1000, 1000], [2000, 0], [3000, 1000], [4000, 0], [5000, 1000], [6000, 0],
        [7000, 1000], [8000, 0], [9000, 1000], [10000, 0], [11000, 1000], [12000, 0],
        [13000, 1000], [14000, 0], [15000, 1000]]}]}]}
  """

test "on sluggish mirrors a stroke is flown, named for its gaps, or dropped" with scenarios {
  with_tool(() => {
    write_file("slow.json", sluggish_show)
    expect run_command("pack slow.json -o out.ild") == CommandResult {
      stdout: """
        points are 95 units apart
        frame 0: 1 of 1 strokes in 709 of 2000 points; darkened 0 as forbidden, 0 as stopped
        frame 1: 1 of 1 strokes in 888 of 2000 points; darkened 0 as forbidden, 69 as stopped
          gaps in stroke 0 "rim", where the beam is too slow or strays
        frame 2: 1 of 2 strokes in 429 of 2000 points; darkened 0 as forbidden, 0 as stopped
          dropped stroke 1 "zigzag" (importance 0)

        """,
    }
  })
}

fn write_ray(forbidden: Str) {
  ray = `{"name": "ray", "colors": ["#ff0000", "#0000ff"], `
    + `"points": [[-20000, 0], [0, 0], [20000, 0]]}`
  write_hall(1000, frames_of([[ray]]), forbidden)
}

const disc_and_wedge = `{"circle": {"center": [10000, 0], "radius": 3000}}, `
  + `{"polygon": [[-14000, -2000], [-6000, -4000], [-9000, 8000]]}`

test "the report counts the points that a circle and a polygon darken" with scenarios {
  with_tool(() => {
    write_ray(disc_and_wedge)
    expect run_command("pack hall.json -o out.ild") == reported("""
      frame 0: 1 of 1 strokes in 240 of 1000 points; darkened 54 as forbidden, 0 as stopped
      """)
  })
}

test "a mistake in the show is reported before an output that would overwrite it" with scenarios {
  with_tool(() => {
    (forbidden, exit_code, word) = each(
      (disc_and_wedge, 2, "overwrite"),
      (`{"polygon": [[0, 0], [10000, 0], [2000, 2000], [0, 10000]]}`, 1, "convex"),
    )

    write_ray(forbidden)
    before = read_file("hall.json")
    ran = run_command("pack hall.json -o ./hall.json")
    expect ran.exit_code == exit_code and ran.stdout == "" and ran.stderr.contains(word)
    expect read_file("hall.json") == before
  })
}

test "an undeclared prefix is skipped, and a width of 0 and a translate are ignored"
    with scenarios {
  with_tool(() => {
    write_hall(1000, forbidden: "")
    write_file(
      "a.svg",
      """
        <svg xmlns="http://www.w3.org/2000/svg" viewBox="0 0 640 640">
        <rect id="backdrop" width="100%" height="100%"/>
        <rect id="flat" width="90" height="90" fill="red" transform="scale(1,0)"/>
        <other:rect id="pasted" width="90" height="90" fill="red"/>
        <line id="stem" x1="320" y1="320" x2="320" y2="360" stroke="green" stroke-width="0"
          style="translate:900px"/>
        </svg>
        """,
    )
    expect run_command("check hall.json a.svg") == reported("""
      frame 0: 1 of 1 strokes in 56 of 1000 points; darkened 0 as forbidden, 0 as stopped
      """)
  })
}

test "an inherited transform-origin is named before a clip-path or a gradient" with scenarios {
  with_tool(() => {
    write_hall(1000, forbidden: "")
    write_file(
      "a.svg",
      """
        <svg xmlns="http://www.w3.org/2000/svg" viewBox="0 0 640 640">
        <g transform-origin="center" clip-path="url(#wing)">
        <line x1="320" y1="320" x2="320" y2="360" stroke="url(#dawn)" transform="rotate(5)"
          transform-origin="inherit"/>
        </g>
        </svg>
        """,
    )
    expect run_command("check hall.json a.svg")
      == refused(1, "a.svg: line 3: <line>: {origin_message}")
  })
}
