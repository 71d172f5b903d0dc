// These tests run the real main on a simulated machine, and are about the report and the exit
// codes. Artwork, crowding and outputs each have a file in scenes/, which uses the helpers here.
import server/scenarios { CommandResult, read_file, run_command, write_file }
import ./fixtures { small_show }

// Runs a scene on a machine that has the small show as show.json.
pub fn with_tool(scene: fn()) {
  files = [("show.json", small_show.bytes), ("empty.json", "\{}".bytes)]
  scenarios.run(main, autostart: false, files: files, scene)
}

pub fn refused(exit_code: u8, message: Str) -> CommandResult {
  CommandResult { exit_code, stderr: "mirror-bench: {message}\n" }
}

pub fn reported(frames: Str) -> CommandResult {
  CommandResult { stdout: "points are 233 units apart\n{frames}\n" }
}

pub const small_report = """
  points are 233 units apart
  frame 0: 1 of 1 strokes in 424 of 500 points; darkened 44 as forbidden, 0 as stopped
  frame 1: 1 of 3 strokes in 348 of 500 points; darkened 44 as forbidden, 1 as stopped
    dropped stroke 0 (importance 0)
    dropped stroke 2 "rope" (importance 1)

  """

const audience = `{"rectangle": {"from": [-32768, -32768], "to": [32767, -20000]}}`

// `frames` and `forbidden` are the items of those lists in hall.json.
pub fn write_hall(points_per_frame: Int, frames: Str = "", forbidden: Str = audience) {
  write_file(
    "hall.json",
    """
      \{"points_per_second": 30000, "points_per_frame": {points_per_frame},
       "mirrors": \{"x": \{"hertz": 2000, "damping_percent": 65},
                   "y": \{"hertz": 1900, "damping_percent": 60}},
       "forbidden": [{forbidden}],
       "frames": [{frames}]}
      """,
  )
}

pub fn frames_of(drawings: [List<Text>]) -> Text {
  drawings.map(drawing => "\{\"strokes\": [{drawing.join(", ")}]}").join(", ")
}

// An SVG file with one short, important line, and then `more` on line 3.
pub fn stem_with(more: Str) -> Text {
  """
    <svg viewBox="0 0 640 640">
    <line id="stem" x1="320" y1="320" x2="320" y2="360" stroke="green" data-importance="1"/>
    {more}
    </svg>
    """
}

test "check reports on each frame" with scenarios {
  with_tool(() => {
    expect run_command("check show.json") == CommandResult { stdout: small_report }
  })
}

test "check names a kept stroke that can't be lit from end to end" with scenarios {
  with_tool(() => {
    write_file("slow.json", small_show.replace(`"forbidden"`, `"min_speed": 300, "forbidden"`))
    expect run_command("check slow.json").stdout.lines().filter(line => line.contains("gaps")) == [
      `  gaps in stroke 0 "box", where the beam is too slow or strays`,
      `  gaps in stroke 1 "mast", where the beam is too slow or strays`,
    ]
  })
}

const sluggish_show = """
  \{"points_per_second": 30000, "points_per_frame": 2000, "tolerance": 64, "forbidden": [],
   "mirrors": \{"x": \{"hertz": 400, "damping_percent": 150},
               "y": \{"hertz": 400, "damping_percent": 150}},
   "frames": [
    \{"strokes": [\{"name": "hook", "colors": ["#ff0000", "#00ff00"],
                  "points": [[0, 0], [5000, 0], [5000, 4000]]}]},
    \{"strokes": [\{"name": "rim", "colors": ["#00ff00"], "points": [[20000, 0], [32767, 0]]}]},
    \{"strokes": [
      \{"name": "tick", "importance": 1, "colors": ["#00ff00"], "points": [[0, 0], [2000, 0]]},
      \{"name": "zigzag", "colors": ["#00ff00"], "points": [
        [0, 0], [1000, 1000], [2000, 0], [3000, 1000], [4000, 0], [5000, 1000], [6000, 0],
        [7000, 1000], [8000, 0], [9000, 1000], [10000, 0], [11000, 1000], [12000, 0],
        [13000, 1000], [14000, 0], [15000, 1000]]}]}]}
  """

test "on sluggish mirrors a stroke is flown, named for its gaps, or dropped" with scenarios {
  with_tool(() => {
    write_file("slow.json", sluggish_show)
    expect run_command("pack slow.json -o out.ild") == CommandResult {
      stdout: """
        points are 95 units apart
        frame 0: 1 of 1 strokes in 709 of 2000 points; darkened 0 as forbidden, 0 as stopped
        frame 1: 1 of 1 strokes in 888 of 2000 points; darkened 0 as forbidden, 69 as stopped
          gaps in stroke 0 "rim", where the beam is too slow or strays
        frame 2: 1 of 2 strokes in 429 of 2000 points; darkened 0 as forbidden, 0 as stopped
          dropped stroke 1 "zigzag" (importance 0)

        """,
    }
  })
}

test "a stroke's name can't send commands to the terminal" with scenarios {
  with_tool(() => {
    write_file("odd.json", small_show.replace("rope", `é\u001b[2J\u009b2J\u007f\u202e\n`))
    expect run_command("check odd.json").stdout
      == small_report.replace("rope", "é\\u001b[2J\u{fffd}2J\u{fffd}\u{fffd}\\n")
  })
}

fn write_ray(forbidden: Str) {
  ray = `{"name": "ray", "colors": ["#ff0000", "#0000ff"], `
    + `"points": [[-20000, 0], [0, 0], [20000, 0]]}`
  write_hall(1000, frames_of([[ray]]), forbidden)
}

const disc_and_wedge = `{"circle": {"center": [10000, 0], "radius": 3000}}, `
  + `{"polygon": [[-14000, -2000], [-6000, -4000], [-9000, 8000]]}`

test "the report counts the points that a circle and a polygon darken" with scenarios {
  with_tool(() => {
    write_ray(disc_and_wedge)
    expect run_command("pack hall.json -o out.ild") == reported("""
      frame 0: 1 of 1 strokes in 240 of 1000 points; darkened 54 as forbidden, 0 as stopped
      """)
  })
}

test "a bad show exits with 1, and a bad command with 2" with scenarios {
  with_tool(() => {
    expect run_command("check empty.json")
      == refused(1, `empty.json: "points_per_second": is needed`)
    expect run_command("check missing") == refused(2, `"missing": no such file or folder`)
    expect run_command("check").exit_code == 2
  })
}

test "a mistake in the show is reported before an output that would overwrite it" with scenarios {
  with_tool(() => {
    (forbidden, exit_code, word) = each(
      (disc_and_wedge, 2, "overwrite"),
      (`{"polygon": [[0, 0], [10000, 0], [2000, 2000], [0, 10000]]}`, 1, "convex"),
    )

    write_ray(forbidden)
    before = read_file("hall.json")
    ran = run_command("pack hall.json -o ./hall.json")
    expect ran.exit_code == exit_code and ran.stdout == "" and ran.stderr.contains(word)
    expect read_file("hall.json") == before
  })
}

test "a show needs a frame, which may be artwork" with scenarios {
  with_tool(() => {
    write_hall(1000)
    write_file("a.svg", stem_with(""))
    expect run_command("check hall.json")
      == refused(1, `hall.json: "frames": must have 1 to 65535 frames`)
    expect run_command("preview hall.json a.svg a.svg -o a.png --size 16 --frame 1")
      == CommandResult {}
    expect run_command("preview hall.json a.svg a.svg -o a.png --frame 2")
      == refused(2, "--frame must be 0 to 1 for this show")
  })
}
