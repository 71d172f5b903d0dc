// These tests run the real main on a simulated machine.
import server/scenarios {
  CommandResult, check_all_or_nothing, read_file, read_file_bytes, run_command, write_file,
}
import ./fixtures { small_show }

fn with_tool(scene: fn()) {
  files = [("show.json", small_show.bytes), ("empty.json", "\{}".bytes)]
  scenarios.run(main, autostart: false, files: files, scene)
}

fn refused(exit_code: u8, message: Str) -> CommandResult {
  CommandResult { exit_code, stderr: "mirror-bench: {message}\n" }
}

const small_report = """
  points are 233 units apart
  frame 0: 1 of 1 strokes in 424 of 500 points; darkened 44 as forbidden, 0 as stopped
  frame 1: 1 of 3 strokes in 348 of 500 points; darkened 44 as forbidden, 1 as stopped
    dropped stroke 0 (importance 0)
    dropped stroke 2 "rope" (importance 1)

  """

test "check reports on each frame" with scenarios {
  with_tool(() => {
    expect run_command("check show.json") == CommandResult { stdout: small_report }
  })
}

test "check names a kept stroke that can't be lit from end to end" with scenarios {
  with_tool(() => {
    write_file("slow.json", small_show.replace(`"forbidden"`, `"min_speed": 300, "forbidden"`))
    expect run_command("check slow.json").stdout.lines().filter(line => line.contains("gaps")) == [
      `  gaps in stroke 0 "box", where the beam is too slow or strays`,
      `  gaps in stroke 1 "mast", where the beam is too slow or strays`,
    ]
  })
}

test "a stroke's name can't send commands to the terminal" with scenarios {
  with_tool(() => {
    write_file("odd.json", small_show.replace("rope", `é\u001b[2J\u009b2J\u007f\u202e\n`))
    expect run_command("check odd.json").stdout
      == small_report.replace("rope", "é\\u001b[2J\u{fffd}2J\u{fffd}\u{fffd}\\n")
  })
}

test "a bad show exits with 1, and a bad command with 2" with scenarios {
  with_tool(() => {
    expect run_command("check empty.json")
      == refused(1, `empty.json: "points_per_second": is needed`)
    expect run_command("check missing") == refused(2, `"missing": no such file or folder`)
    expect run_command("check").exit_code == 2
  })
}

test "pack writes each frame at its full size, and reports too" with scenarios {
  with_tool(() => {
    expect run_command("pack show.json -o show.ild") == CommandResult { stdout: small_report }
    stream = read_file_bytes("show.ild") else panic("nothing was written")
    expect stream.size == 2 * (32 + 500 * 8) + 32
    expect stream[4032..].starts_with("ILDA") and stream.be16(4032 + 26) == 1
  })
}

test "pack leaves the show alone, and says when it can't write" with scenarios {
  with_tool(() => {
    expect run_command("pack show.json -o ./show.json")
      == refused(2, "the output would overwrite the show")
    expect read_file("show.json") == small_show
    expect run_command("pack show.json -o no/show.ild")
      == refused(3, `"no/show.ild": no such file or folder`)
  })
}

test "whatever fails, the stream is the old one or the new one" with scenarios {
  with_tool(() => {
    write_file("show.ild", "old")
    check_all_or_nothing("pack show.json -o show.ild")
  })
}

test "preview animates the whole show, or draws one frame" with scenarios {
  with_tool(() => {
    expect run_command("preview show.json -o all.png --size 32") == CommandResult {}
    animated = read_file_bytes("all.png") else panic("nothing was written")
    expect animated.be32(16) == 32 and animated.contains("fdAT")

    expect run_command("preview show.json -o one.png --size 16 --frame 1 --overlay")
      == CommandResult {}
    still = read_file_bytes("one.png") else panic("nothing was written")
    expect still.be32(16) == 16 and not still.contains("acTL")

    expect run_command("preview show.json -o one.png --frame 2")
      == refused(2, "--frame must be 0 to 1 for this show")
  })
}
