// What becomes of a program. It's given as parts of a file, with a line break between each two.
import scan
import tasks
import ../compiler { Compiled }
import ../machine
import ../source

// An error as the program's author is told of it.
pub data Reported { position: scan.Position?, message: Text, details: List<Text> }

pub data Rejected { errors: List<Reported> }

// Such as `4:21: missing requirement Show[Int]`.
pub fn Reported.headline(self) -> Text {
  position = @position else return @message
  "{position.line}:{position.column}: {@message}"
}

// Such as `4:21: missing requirement Show[Int]; show needs Show[Int]`.
pub fn Reported.text(self) -> Text { ([@headline()] + @details).join("; ") }

pub fn compiled_from(parts: [Text]) -> Compiled {
  file = parts.join("\n")
  compiler.compile_file(file) catch rejection {
    fail Rejected {
      errors: rejection.errors(file).map(problem => Reported {
        position: problem.place.map(place => source.locate(file, place)),
        message: problem.message,
        details: problem.details,
      }),
    }
  }
}

// It's empty if the program compiles.
pub fn errors_of(parts: [Text]) -> List<Reported> {
  _ = compiled_from(parts) catch rejected { return rejected.errors }
  []
}

// For a test of which errors there are and where, whatever their details.
pub fn headlines_of(parts: [Text]) -> List<Text> { errors_of(parts).map(error => error.headline()) }

// What main returns, or "error: " and why its run ends. The compiled text has to do the same.
pub fn output_of(compiled: Compiled) -> Text {
  output = run(compiled)
  expect run(compiler.compile_file(compiled.text)) == output
  output
}

fn run(compiled: Compiled) -> Text {
  machine.run(compiled.program) catch problem { "error: {problem.message}" }
}

// The program's output, or a line for each error that it's rejected with.
pub fn outcome(parts: [Text]) -> Text {
  compiled = compiled_from(parts) catch rejected {
    return rejected.errors.map(error => error.text()).join("\n")
  }

  output_of(compiled)
}

// The output of one run, with a small stack. The test fails if it holds more than this many bytes.
pub fn output_within(memory: Int, parts: [Text]) -> Text {
  program = compiled_from(parts).program
  tasks.isolated(limits: tasks.Limits { memory }, () => {
    machine.run(program, stack_limit: 20_000) catch problem { "error: {problem.message}" }
  })
}
