// The command line, and all of the reading and writing of files.
import cli
import io
import system
import ./report
import ./shows { Show }

// Plans laser shows for a pair of sluggish mirrors.
type Command =
  | check(show: cli.File)  // report how each frame fits

Command is cli.Cli

type Failure = bad_show(Text) | bad_arguments(Text)

fn load(file: cli.File) -> Show {
  source = io.read(file.path()) catch e { fail Failure.bad_arguments("{e}") }
  shows.parse(source) catch e { fail Failure.bad_show("{file.text()}: {e}") }
}

fn check_show(show: Show) {
  Console.print("points are {show.planner().tuning.spacing} units apart")
  show.each_plan(
    (index, plan) => Console.print(report.describe(index, show.frames[index].strokes, plan))
  )
}

fn run(command: Command) {
  match command {
    :check(file) => check_show(load(file))
  }
}

fn report_error(exit_code: u8, message: Str) -> u8 {
  io.report(exit_code, "mirror-bench: {system.unquoted_line(message)}")
}

fn main() -> u8 {
  command = cli.read<Command>("mirror-bench") catch e { return cli.report(e) }
  run(command) catch failure {
    return match failure {
      :bad_show(message) => report_error(1, message)
      :bad_arguments(message) => report_error(2, message)
    }
  }

  0
}
