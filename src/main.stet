// dictpass compile FILE
// dictpass run FILE
import cli
import io
import system
import ./compiler
import ./machine
import ./problems { Problem }
import ./source

// Compiles interfaces away, by passing their operations as ordinary records.
type Command =
  | compile(file: cli.FileOrDash)  // print the program without overloading
  | run(file: cli.FileOrDash)      // compile the program, and print what its main returns

Command is cli.Cli

const exit_rejected: u8 = 1
const exit_unreadable: u8 = 2
const exit_output_lost: u8 = 3
const exit_run_failed: u8 = 4

const max_errors_shown = 10

fn main() -> u8 {
  command = cli.read<Command>("dictpass") catch e { return cli.report(e) }
  file = match command {
    :compile(named) | :run(named) => named
  }

  bytes = io.reader_or_stdin(file.path()).read_all() catch e {
    return io.report(exit_unreadable, "dictpass: {e}")
  }

  text = bytes.utf8() else return io.report(exit_unreadable, "dictpass: {file} isn't UTF-8")
  compiled = compiler.compile_file(text) catch rejection {
    return report(exit_rejected, file.text(), text, rejection.errors(text))
  }

  output = match command {
    :compile(_) => compiled.text
    :run(_) => "{machine.run(compiled.program)}\n" catch problem {
      return report(exit_run_failed, file.text(), text, [problem])
    }
  }

  io.with_stdout(print => print(output)) catch e {
    return io.report(exit_output_lost, "dictpass: the output is incomplete: {e}")
  }

  0
}

fn report(exit_code: u8, file_name: Str, text: Str, errors: [Problem]) -> u8 {
  shown = errors.first_items(max_errors_shown)
  for problem in shown { print_error(file_name, text, problem) }
  if errors.size > shown.size { io.print_error("and {errors.size - shown.size} more") }
  exit_code
}

fn print_error(file_name: Str, text: Str, problem: Problem) {
  var location = "{system.unquoted_line(file_name)}"
  if problem.place is some(place) {
    position = source.locate(text, place)
    location.add(":{position.line}:{position.column}")
  }

  details = problem.details.map(detail => "\n  {detail}").join("")
  io.print_error("{location}: error: {problem.message}{details}")
}
