// The command line, and all of the reading and writing of files.
import cli
import io
import system
import ./artwork
import ./camera { PictureSize }
import ./ilda
import ./planner { Plan }
import ./preview
import ./report
import ./shows { Drawing, Show }

// No command writes to a name that could be a drawing's.
claim before io.save_with(path, _, _) { not path.display().lower_ascii().ends_with(".svg") }
claim never uses files except [files.read, io.save_with]

// Plans laser shows for a pair of sluggish mirrors.
type Command =
  | check(show: cli.File, svg: List<cli.File>)       // report how each frame fits
  | pack(show: cli.File, svg: List<cli.File>, Pack)  // write the point stream, as an ILDA file
  // draw what the beam would, as an animated PNG
  | preview(show: cli.File, svg: List<cli.File>, Preview)

data Pack {
  out: cli.File,  // where to write it
}

data Preview {
  out: cli.File,            // where to write it
  frame: Size?,             // draw only this frame, counting from 0
  size: PictureSize = 640,  // the width and height in pixels
  overlay: Bool,            // also show the forbidden areas and the dark beam
}

Command is cli.Cli
Pack is cli.Cli { out as "-o --out" }
Preview is cli.Cli { out as "-o --out" }

type Failure = bad_show(Text) | bad_arguments(Text) | write_failed(Text) | closed_pipe

data Inputs { show: cli.File, svg: List<cli.File> }

fn read_input(file: cli.File) -> List<u8> {
  io.read(file.path()) catch e { fail Failure.bad_arguments("{e}") }
}

fn load(inputs: Inputs) -> Show {
  source = read_input(inputs.show)
  written = shows.parse(source) catch e { fail Failure.bad_show("{inputs.show.text()}: {e}") }
  added = inputs.svg.map(file => {
    svg = read_input(file)
    Drawing {
      strokes: artwork.parse(svg, written.tolerance) catch e {
        fail Failure.bad_show("{file.text()}: line {e.line}: {e.message}")
      },
    }
  })

  written.into_show(added) else {
    counting = if inputs.svg.is_empty() { "" } else { ", counting the SVG files" }
    fail Failure.bad_show("{inputs.show.text()}: \"frames\": must have 1 to 65535 frames{counting}")
  }
}

// If the name is left out of `-o NAME frames/*.svg`, the first drawing takes its place.
fn output_path(out: cli.File) -> Path {
  path = out.path()
  if path.display().lower_ascii().ends_with(".svg") {
    fail Failure.bad_arguments("the output can't be an SVG file: {out.text()}")
  }

  path
}

// A file is replaced whole or not at all, so a projector never gets part of a show.
fn save(out: Path, inputs: Inputs, fill: fn(fn([u8]) fails io.Error) fails io.Error) {
  {
    if io.is_same_file(out, inputs.show.path()) {
      fail Failure.bad_arguments("the output would overwrite the show")
    }

    for file in inputs.svg {
      if io.is_same_file(out, file.path()) {
        fail Failure.bad_arguments("the output would overwrite {file.text()}")
      }
    }

    io.save_with(out, fill)
  } catch io.Error(e) {
    fail Failure.write_failed("{e}")
  }
}

fn print(text: Str) {
  io.write_stdout("{text}\n") catch e {
    fail if e.reason is :closed { Failure.closed_pipe } else { Failure.write_failed("{e}") }
  }
}

// Passes each frame's plan to `handle`, and returns the report on all of them.
fn plan_show<E>(show: Show, handle: fn(Int, Plan) fails E) -> Text {
  bench = show.planner
  var text = "points are {bench.tuning.spacing} units apart"
  shows.map_frames(
    show.frames,
    drawing => bench.plan(drawing.strokes),
    (index, plan) => {
      text.add("\n{report.describe(index, show.frames[index].strokes, plan)}")
      handle(index, plan)
    },
  )

  text
}

fn pack_show(inputs: Inputs, options: Pack) {
  out = output_path(options.out)
  show = load(inputs)
  frame_count = u16(show.frames.size)
  var text = ""
  save(out, inputs, add => {
    text = plan_show(show, (index, plan) => add(ilda.pack(plan.frame, u16(index), frame_count)))
    add(ilda.ending(frame_count))
  })

  // This comes last, because a closed pipe ends the program.
  print(text)
}

fn preview_show(inputs: Inputs, options: Preview) {
  out = output_path(options.out)
  show = load(inputs)
  last = show.frames.size - 1
  (start, end) = (options.frame else 0, options.frame else last)
  if end > last {
    fail Failure.bad_arguments("--frame must be 0 to {last} for this show")
  }

  save(out, inputs, add => {
    preview.write(show, show.frames[start..end + 1], options.size, options.overlay, add)
  })
}

fn run(command: Command) {
  match command {
    :check(show, svg) => print(plan_show(load(Inputs { show, svg }), (_, _) => {}))
    :pack(show, svg, options) => pack_show(Inputs { show, svg }, options)
    :preview(show, svg, options) => preview_show(Inputs { show, svg }, options)
  }
}

fn report_error(exit_code: u8, message: Str) -> u8 {
  io.report(exit_code, "mirror-bench: {system.unquoted_line(message)}")
}

fn report_failure(failure: Failure) -> u8 {
  match failure {
    :bad_show(message) => report_error(1, message)
    :bad_arguments(message) => report_error(2, message)
    :write_failed(message) => report_error(3, message)
    :closed_pipe => 141  // Like any other command, it ends quietly after `| head`.
  }
}

fn main() -> u8 {
  {
    command = cli.read<Command>("mirror-bench", prints_help: false) catch e {
      if e.reason is not :help { return cli.report(e) }
      print(e.help.map(line => "{line}").join("\n"))
      return 0
    }

    run(command)
  } catch failure {
    return report_failure(failure)
  }

  0
}
