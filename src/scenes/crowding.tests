// Which strokes a crowded frame keeps, and how it reports the others.
import server/scenarios { read_file_bytes, run_command, write_file }
import ../main { frames_of, reported, with_tool, write_hall }

test "a shape with two pieces is dropped whole, and named once" with scenarios {
  with_tool(() => {
    write_hall(320)
    write_file(
      "a.svg",
      """
        <svg viewBox="0 0 640 640">
        <path id="I" d="M240 280V360" stroke="red" data-importance="1"/>
        <path id="O" d="M280 280h80v80h-80z m10 10h60v60h-60z" fill="red"/>
        </svg>
        """,
    )
    expect run_command("check hall.json a.svg") == reported("""
      frame 0: 1 of 2 strokes in 92 of 320 points; darkened 0 as forbidden, 0 as stopped
        dropped stroke 1 "O" (importance 0)
      """)
  })
}

test "a shape is oversize if its pieces don't fit together" with scenarios {
  with_tool(() => {
    write_hall(320)
    write_file(
      "a.svg",
      """
        <svg xmlns="http://www.w3.org/2000/svg" viewBox="0 0 640 640">
        <path id="O" d="M270 270h100v100h-100z m10 10h80v80h-80z" fill="red"/>
        <path id="I" d="M240 280V360" stroke="red"/>
        </svg>
        """,
    )
    expect run_command("check hall.json a.svg") == reported("""
      frame 0: 1 of 2 strokes in 92 of 320 points; darkened 0 as forbidden, 0 as stopped
        dropped stroke 0 "O" (importance 0)
      """)
  })
}

test "a stroke that exactly fills the frame isn't oversize" with scenarios {
  with_tool(() => {
    (size, needed, lost) = each((191, 191, `1 "spark"`), (190, 56, `0 "ray"`))
    write_hall(size, """
      \{"strokes": [
        \{"name": "ray", "colors": ["#00ff00"], "points": [[-15000, 3000], [15000, 3000]]},
        \{"name": "spark", "colors": ["#00ff00"], "points": [[1000, 1000], [3000, 1000]]}]}
      """)
    expect run_command("check hall.json") == reported("""
      frame 0: 1 of 2 strokes in {needed} of {size} points; darkened 0 as forbidden, 0 as stopped
        dropped stroke {lost} (importance 0)
      """)
  })
}

const boat = """
  <polygon id="hull" points="220,360 420,360 380,420 260,420" stroke="#f80"/>
  <polygon id="sail" points="320,340 320,160 410,340" stroke="white"/>
  """

test "an oversize backdrop is dropped, and the rest is drawn as it is without it" with scenarios {
  with_tool(() => {
    write_hall(1000)
    start = `<svg xmlns="http://www.w3.org/2000/svg" viewBox="0 0 640 640">`
    sky = `<rect id="sky" width="640" height="640" fill="navy"/>`
    write_file("a.svg", "{start}{sky}{boat}</svg>")
    write_file("b.svg", "{start}{boat}</svg>")
    expect run_command("pack hall.json a.svg -o out.ild") == reported("""
      frame 0: 2 of 3 strokes in 502 of 1000 points; darkened 0 as forbidden, 1 as stopped
        dropped stroke 0 "sky" (importance 0)
      """)

    command = each("pack hall.json", "preview --size 32 hall.json")
    for name in ["a", "b"] {
      expect run_command("{command} {name}.svg -o {name}").exit_code == 0
    }

    expect read_file_bytes("a") == read_file_bytes("b")
  })
}

const border = `"name": "border", "colors": ["#00ff00"], "closed": true, `
  + `"points": [[-18000, -18000], [18000, -18000], [18000, 18000], [-18000, 18000]]`

const flag = `"name": "flag", "colors": ["#ff0000"], "points": [[0, 8000], [4000, 7000], [0, 6000]]`
const mast = `"name": "mast", "colors": ["#00ff00"], "points": [[0, 0], [0, 8000]]`

test "oversize strokes are reported in the usual order, and may be all there is" with scenarios {
  with_tool(() => {
    sea = `"name": "sea", "colors": ["#0000ff"], `
      + `"points": [[-30000, -5000], [30000, -5000], [-30000, -9000]]`
    write_hall(400, """
      \{"strokes": [\{"importance": 1, {border}}, \{"importance": 1, {flag}},
                   \{"importance": 1, {sea}}, \{"importance": 2, {mast}}]},
      \{"strokes": [\{"importance": 1, {border}}, \{"importance": 1, {sea}}]}
      """)
    expect run_command("check hall.json") == reported("""
      frame 0: 2 of 4 strokes in 125 of 400 points; darkened 0 as forbidden, 0 as stopped
        dropped stroke 2 "sea" (importance 1)
        dropped stroke 0 "border" (importance 1)
      frame 1: 0 of 2 strokes in 0 of 400 points; darkened 0 as forbidden, 0 as stopped
        dropped stroke 1 "sea" (importance 1)
        dropped stroke 0 "border" (importance 1)
      """)
  })
}

test "a stroke that fits only by itself still ends the fitting" with scenarios {
  with_tool(() => {
    write_hall(400, """
      \{"strokes": [\{{mast}}, \{{border}}, \{{flag}},
        \{"name": "cloud", "colors": ["#00ff00"], "closed": true,
         "points": [[-14000, 12000], [14000, 12000], [14000, 16000], [-14000, 16000]]},
        \{"name": "spark", "colors": ["#00ff00"], "points": [[1000, 1000], [2000, 1000]]}]}
      """)
    expect run_command("check hall.json") == reported("""
      frame 0: 2 of 5 strokes in 125 of 400 points; darkened 0 as forbidden, 0 as stopped
        dropped stroke 4 "spark" (importance 0)
        dropped stroke 3 "cloud" (importance 0)
        dropped stroke 1 "border" (importance 0)
      """)
  })
}

fn tick(x: Int, importance: Int = 0) -> Text {
  """
    \{"importance": {importance}, "colors": ["#00ff00"], "points": [[{x}, 0], [{x}, 800]]}
    """
}

// It's oversize in all of these frames.
fn waves(name: Str, importance: Int = 0) -> Text {
  """
    \{"name": "{name}", "importance": {importance}, "colors": ["#0000ff"],
     "points": [[-30000, -9000], [30000, -9000], [-30000, -12000], [30000, -15000]]}
    """
}

test "an oversize stroke is found behind the strokes that are tried alone at first" with scenarios {
  with_tool(() => {
    ticks = List.filled_by(26, at => tick(1000 * at - 12_000))
    mixed = ticks[..18] + [waves("sea")] + ticks[18..] + [waves("deep")]
    write_hall(520, frames_of([mixed, ticks]), forbidden: "")
    expect run_command("check hall.json") == reported("""
      frame 0: 21 of 28 strokes in 510 of 520 points; darkened 0 as forbidden, 1 as stopped
        dropped stroke 27 "deep" (importance 0)
        dropped stroke 26 (importance 0)
        dropped stroke 25 (importance 0)
        dropped stroke 24 (importance 0)
        dropped stroke 23 (importance 0)
        dropped stroke 22 (importance 0)
        dropped stroke 18 "sea" (importance 0)
      frame 1: 21 of 26 strokes in 510 of 520 points; darkened 0 as forbidden, 1 as stopped
        dropped stroke 25 (importance 0)
        dropped stroke 24 (importance 0)
        dropped stroke 23 (importance 0)
        dropped stroke 22 (importance 0)
        dropped stroke 21 (importance 0)
      """)
  })
}

test "an oversize stroke takes a lesser one with it, though that empties the frame" with scenarios {
  with_tool(() => {
    pair = [tick(-12_000), waves("sea", 1)]
    write_hall(400, frames_of([pair + [tick(-2000, 1), tick(8000, 2)], pair]), forbidden: "")
    expect run_command("check hall.json") == reported("""
      frame 0: 2 of 4 strokes in 88 of 400 points; darkened 0 as forbidden, 0 as stopped
        dropped stroke 0 (importance 0)
        dropped stroke 1 "sea" (importance 1)
      frame 1: 0 of 2 strokes in 0 of 400 points; darkened 0 as forbidden, 0 as stopped
        dropped stroke 0 (importance 0)
        dropped stroke 1 "sea" (importance 1)
      """)
  })
}
