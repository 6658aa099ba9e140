// A compiled program computes what its source means.
import ./compiler
import ./machine
import ./source
import ./syntax { Program }
import ./testing/author
import ./testing/interpreter
import ./testing/snippets { library }

const digits = ascii_set("0123456789")

// Runs a function in place of main, and words a failure as `meaning.outcome` does.
fn result_of(program: Program, declarations: [Text], name: Str) -> Text {
  var changed = copy program
  body = (program.functions.first_where(each => each.signature.name == name)
    else panic("it's there")).body
  for edit function in changed.functions {
    if function.signature.name == "main" { function.body = body }
  }

  machine.run(changed) catch problem {
    place = problem.place else panic("a run fails at a place")
    before = declarations.sorted()[place.declaration][..place.offset - 1]
    dividend = before[before.trim_end_chars(digits).size..]
    "error: {problem.message}"
      + if problem.message == "division by zero" { ", of {dividend}" } else { "" }
  }
}

test "a compiled program computes what its source means, and so does its text" (seed: u64) {
  set_time_limit(120s)
  sample = author.write(seed)
  declarations = sample.declarations()
  compiled = compiler.compile(declarations)
  printed = source.split(compiled.text).map(piece => piece.text)
  read_back = compiler.compile(printed).program
  for name in author.case_names {
    meant = interpreter.outcome(sample, name)
    expect result_of(compiled.program, declarations, name) == meant
    expect result_of(read_back, printed, name) == meant
  }
}

// Each @ is an Int that's evaluated, in the order that they're written. No ~ is evaluated.
const evaluation_orders: List<Text> = [
  "[@, @, @]",
  `Three { second: @, first: @, third: @ }.third`,
  "Cons(@, Cons(@, Nil))",
  "@ - -@ * (@: Int)",
  "let x = @ in let unused = fn() => ~ in let y = @ in @",
  "if @ == @ then @ else ~",
  "if !(@ == @) then ~ else @",
  "(@ < 0 || @ > 0 || ~ > 0) && @ < 0 && ~ < 0",
  `match [@] { Nil => ~, Cons(_, _) => @ }`,
  "(let x = @ in fn(y, z) => y)(@, @)",
  "both(@, @)",
  "(let x = @ in both)(@, @)",
  "add(@, @)",
]

// Returns the number that was being divided by zero when the file's run stopped, if it did.
fn dividend_at_stop(file: Str) -> Text? {
  compiled = compiler.compile_file(file)
  _ = machine.run(compiled.program) catch problem {
    position = source.locate(file, try problem.place)
    return file.lines()[position.line - 1][..position.column - 2].last_bytes(1)
  }

  none
}

// Only a failure shows the order. So the first few operands succeed, and the next has to be the
// one that stops the run.
test "a compiled program evaluates the operands that its source does, from left to right" {
  template = evaluation_orders[each(0..evaluation_orders.size)]
  operand_count = template.count("@")
  passing = each(0..=operand_count)
  var body = ""
  for at, text in template.replace("~", "(9 / 0)").split('@').list() {
    body.add(text)
    if at < operand_count {
      body.add(if at < passing { "1" } else { "({at} / 0)" })
    }
  }

  file = library
    + `
      record Three { first: Int, second: Int, third: Int }
      interface Add[a] { fn add(x: a, y: a) -> a }
      impl Add[Int] { fn add(x: Int, y: Int) -> Int = x + y }
      fn both(x: a, y: a) -> Text where Show[a] = show(x) ++ show(y)
      `
    + " fn main() -> Text = let _ = {body} in \"\""
  expected: Text? = if passing < operand_count { "{passing}" } else { none }
  expect dividend_at_stop(file) == expected
    and dividend_at_stop(compiler.compile_file(file).text) == expected
}
