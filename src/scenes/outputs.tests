// What `pack` and `preview` write, and which files they leave alone.
import server/scenarios {
  CommandResult, check_all_or_nothing, read_file, read_file_bytes, run_command, write_file,
}
import ../fixtures { small_show }
import ../main { refused, small_report, stem_with, with_tool, write_hall }

test "pack writes each frame at its full size, and reports too" with scenarios {
  with_tool(() => {
    expect run_command("pack show.json -o show.ild") == CommandResult { stdout: small_report }
    stream = read_file_bytes("show.ild") else panic("nothing was written")
    expect stream.size == 2 * (32 + 500 * 8) + 32
    expect stream[4032..].starts_with("ILDA") and stream.be16(4032 + 26) == 1
  })
}

test "preview animates the whole show, or draws one frame" with scenarios {
  with_tool(() => {
    expect run_command("preview show.json -o all.png --size 32") == CommandResult {}
    animated = read_file_bytes("all.png") else panic("nothing was written")
    expect animated.be32(16) == 32 and animated.contains("fdAT")

    expect run_command("preview show.json -o one.png --size 16 --frame 1 --overlay")
      == CommandResult {}
    still = read_file_bytes("one.png") else panic("nothing was written")
    expect still.be32(16) == 16 and not still.contains("acTL")

    expect run_command("preview show.json -o one.png --frame 2")
      == refused(2, "--frame must be 0 to 1 for this show")
  })
}

test "whatever fails, the stream is the old one or the new one" with scenarios {
  with_tool(() => {
    write_file("show.ild", "old")
    check_all_or_nothing("pack show.json -o show.ild")
  })
}

test "pack leaves the show alone, and says when it can't write" with scenarios {
  with_tool(() => {
    expect run_command("pack show.json -o ./show.json")
      == refused(2, "the output would overwrite the show")
    expect read_file("show.json") == small_show
    expect run_command("pack show.json -o no/show.ild")
      == refused(3, `"no/show.ild": no such file or folder`)
  })
}

fn svg_refusal(out: Str) -> CommandResult { refused(2, "the output can't be an SVG file: {out}") }

test "artwork that's being read isn't replaced, whatever its name" with scenarios {
  with_tool(() => {
    write_hall(1000)
    write_file("a.svg", stem_with(""))
    expect run_command("preview hall.json a.svg -o ./a.svg") == svg_refusal("./a.svg")
    expect read_file("a.svg") == stem_with("")

    write_file("a.xml", stem_with(""))
    expect run_command("preview hall.json a.xml -o ./a.xml")
      == refused(2, "the output would overwrite a.xml")
    expect read_file("a.xml") == stem_with("")
  })
}

test "a drawing isn't replaced when the output's name is forgotten" with scenarios {
  with_tool(() => {
    write_hall(1000)
    for name in ["01.svg", "02.svg"] { write_file(name, stem_with("")) }

    // With only one drawing, the show is also left with no frames.
    (command, rest) = (each("pack", "preview"), each("02.svg", ""))
    expect run_command("{command} hall.json -o 01.svg {rest}") == svg_refusal("01.svg")
    expect read_file("01.svg") == stem_with("")
  })
}

test "just the names that end in .svg are refused, in any case, and new or not" with scenarios {
  with_tool(() => {
    command = each("pack show.json", "preview show.json --size 16")
    (out, is_svg) = each(
      ("New.SVG", true),
      ("./a.ild.sVg", true),
      (".svg", true),
      ("a.svg.ild", false),
      ("svg", false),
    )

    if each(false, true) { write_file(out, "old") }
    before = read_file_bytes(out)
    ran = run_command("{command} -o {out}")
    expect if is_svg { ran == svg_refusal(out) } else { ran.exit_code == 0 }
    expect (read_file_bytes(out) == before) == is_svg
  })
}
