// A compiled program computes what its source means.
import ./testing/author
import ./compiler
import ./machine
import ./testing/interpreter
import ./source
import ./syntax { Program }

const digits = ascii_set("0123456789")

// Runs a function in place of main, and words a failure as `meaning.outcome` does.
fn result_of(program: Program, declarations: [Text], name: Str) -> Text {
  var changed = copy program
  body = (program.functions.first_where(each => each.signature.name == name)
    else panic("it's there")).body
  for edit function in changed.functions {
    if function.signature.name == "main" { function.body = body }
  }

  machine.run(changed) catch problem {
    place = problem.place else panic("a run fails at a place")
    before = declarations.sorted()[place.declaration][..place.offset - 1]
    dividend = before[before.trim_end_chars(digits).size..]
    "error: {problem.message}"
      + if problem.message == "division by zero" { ", of {dividend}" } else { "" }
  }
}

test "a compiled program computes what its source means, and so does its text" (seed: u64) {
  set_time_limit(120s)
  sample = author.write(seed)
  declarations = sample.declarations()
  compiled = compiler.compile(declarations)
  printed = source.split(compiled.text).map(piece => piece.text)
  read_back = compiler.compile(printed).program
  for name in author.case_names {
    meant = interpreter.outcome(sample, name)
    expect result_of(compiled.program, declarations, name) == meant
    expect result_of(read_back, printed, name) == meant
  }
}
