// How much memory a running program keeps.
import tasks
import ./compiler
import ./machine

// What the program prints, or its error. The test fails if the run holds more than this many bytes.
fn outcome_within(memory: Int, file: Str) -> Text {
  program = compiler.compile_file(file).program
  tasks.isolated(limits: tasks.Limits { memory }, () => {
    machine.run(program) catch problem { "error: {problem.message}" }
  })
}

test "a loop that passes an overloaded function keeps no earlier round's text" {
  file = `
    interface Show[a] { fn show(x: a) -> Text }
    impl Show[Int] { fn show(x: Int) -> Text = int_to_text(x) }
    fn line(x: a) -> Text where Show[a] = show(x) ++ "\n"
    fn report(n: Int, text: Text, format: fn(Int) -> Text) -> Text =
      if n == 0 then text else report(n - 1, text ++ format(n), line)
    fn plain(n: Int, text: Text) -> Text =
      if n == 0 then text else plain(n - 1, text ++ int_to_text(n) ++ "\n")
    fn main() -> Text =
      report(3, "", line) ++ (if text_equal(report(5000, "", line), plain(5000, "")) then "same" else "different")
    `
  expect outcome_within(256 << 10, file) == "3\n2\n1\nsame"
}

test "a loop that passes a written function keeps no earlier round's" {
  file = `
    fn go(n: Int, f: fn(Int) -> Int) -> Int = if n == 0 then f(6) else go(n - 1, fn(x) => x + n)
    fn main() -> Text = int_to_text(go(10000, fn(x) => x))
    `
  expect outcome_within(256 << 10, file) == "7"
}
