// How much memory a running program keeps, and how much it copies.
import sim
import tasks
import ./compiler
import ./machine
import ./testing/snippets { show_int, show_interface }

// What the program prints, or its error. The test fails if the run holds more than this many bytes.
fn outcome_within(memory: Int, file: Str) -> Text {
  program = compiler.compile_file(file).program
  tasks.isolated(limits: tasks.Limits { memory }, () => {
    machine.run(program, stack_limit: 20_000) catch problem { "error: {problem.message}" }
  })
}

test "a loop that passes an overloaded function keeps no earlier round's text" {
  file = "{show_interface()}\n{show_int}\n" + `
    fn line(x: a) -> Text where Show[a] = show(x) ++ "\n"
    fn report(n: Int, text: Text, format: fn(Int) -> Text) -> Text =
      if n == 0 then text else report(n - 1, text ++ format(n), line)
    fn plain(n: Int, text: Text) -> Text =
      if n == 0 then text else plain(n - 1, text ++ int_to_text(n) ++ "\n")
    fn main() -> Text =
      report(3, "", line) ++ (if text_equal(report(5000, "", line), plain(5000, "")) then "same" else "different")
    `
  expect outcome_within(256 << 10, file) == "3\n2\n1\nsame"
}

test "a loop that passes a written function keeps no earlier round's" {
  file = `
    fn go(n: Int, f: fn(Int) -> Int) -> Int = if n == 0 then f(6) else go(n - 1, fn(x) => x + n)
    fn main() -> Text = int_to_text(go(10000, fn(x) => x))
    `
  expect outcome_within(256 << 10, file) == "7"
}

// Each has the value of the Int at @. Some have an `f` of their own, or a field of that name.
table Body    | template: Str {
  item        | `match [0, @] { Nil => 0, Cons(_, r) => match r { Cons(i, _) => i, _ => 0 } }`
  field       | `Box { f: @ }.f`
  argument    | `same(@)`
  callee      | `(fn() => @)()`
  parameter   | `(fn(f: Int) => f)(@)`
  bound       | `let f = @ in f`
  bound_twice | `let f = 0 in let f = f + @ in f`
  rebound     | `let n = @ in n`
  let_body    | `let f = 0 in @`
  after_let   | `(let n = 0 in n) + @`
  condition   | `if !(@ != 1) then 1 else 0`
  if_true     | `if True then @ else 0`
  if_false    | `if False then 0 else @`
  arm         | `match [0] { Cons(f, _) => f + @, _ => 0 }`
  after_arm   | `match Nil { Cons(n, _) => n, Nil => @ }`
  annotated   | `(@: Int)`
  negated     | `-(-@) * 1`
}

// Each is a function that does what the one at @ does. The last round's, `f`, is in scope where
// it's made, sometimes by another name, and is never called.
table Maker | template: Str {
  renamed   | `let other = f in @`
  unnamed   | `let _ = f in @`
  hidden    | `let m = f in let m = @ in fn(x) => m(x)`
  matched   | `match [f] { Cons(other, _) => @, Nil => same }`
  curried   | `(fn(other) => @)(f)`
  inner     | `(fn() => let other = f in @)()`
  stored    | `Box { f: @ }.f`
  wrapped   | `let m = @ in let pass = apply in fn(x) => pass(m, x)`
  method    | `let m = @ in let pass = itself in fn(x) => m(pass(x))`
}

type Bodies = List<Body> where it.size <= 3
type Makers = List<Maker> where it.size <= 3

test "a function value keeps the locals that it can use, and no earlier round" (
  bodies: Bodies,
  makers: Makers,
) {
  set_time_limit(120s)
  var function = "n"
  for body in bodies { function = body.template.replace("@", "({function})") }
  function = "fn(x: Int) => {function}"
  for maker in makers { function = maker.template.replace("@", "({function})") }
  file = `
    record Box[a] { f: a }
    interface Itself[a] { fn itself(x: a) -> a }
    impl Itself[Int] { fn itself(x: Int) -> Int = x }
    fn same(x: a) -> a = x
    fn apply(f: fn(a) -> a, x: a) -> a where Itself[a] = f(itself(x))
    fn go(n: Int, f: fn(Int) -> Int) -> Int = if n == 0 then f(0) else go(n - 1, @)
    fn main() -> Text = int_to_text(go(1000, same))
    `
  expect outcome_within(64 << 10, file.replace("@", function)) == "1"
}

test "an endless recursion whose text grows reaches the limit on recursion" {
  file = `
    fn steps(n: Int, indent: Text) -> Text =
      if n == 0 then "" else indent ++ steps(n - 1, indent ++ "  ")
    fn main() -> Text = steps(-1, "")
    `
  expect outcome_within(20 << 20, file) == "error: the recursion is too deep"
}

// Every byte that's copied is first allocated, so this bounds the time that copying takes.
fn expect_output(file: Str, output: Str, max_allocated: Int) {
  program = compiler.compile_file(file).program
  var printed = ""
  expect sim.bytes_allocated(() => printed = machine.run(program)) <= max_allocated
  expect printed == output
}

test "showing a long list doesn't copy its text for each item" {
  set_time_limit(120s)
  file = "{show_interface()}\n{show_int}\n" + `
    type L = E | C(Int, L) derives Show
    fn upto(n: Int, rest: L) -> L = if n == 0 then rest else upto(n - 1, C(n, rest))
    fn main() -> Text = show(upto(10000, E))
    `
  opens = List.filled_by(10_000, at => "C({at + 1}, ").join("")
  expect_output(file, opens + "E" + ")".repeat(10_000), max_allocated: 100 << 20)
}

type Side = front | back
type Step { side: Side, size: u8, is_long: Bool }
type Steps = List<Step> where 1 <= it.size <= 3

// This also bounds the memory of a recursion that keeps every version of the text.
test "building a text from either end allocates in proportion to its length" (steps: Steps) {
  set_time_limit(120s)
  var grown = "t", before = "", after = ""
  for at, Step { side, size, is_long } in steps {
    piece = "{at}".repeat(Int(size) * if is_long { 20 } else { 1 })
    match side {
      :front => (grown, before) = ("(\"{piece}\" ++ {grown})", piece + before)
      :back => (grown, after) = ("({grown} ++ \"{piece}\")", after + piece)
    }
  }

  start = "-".repeat(50_000)
  file = """
    fn grow(n: Int, t: Text) -> Text = if n == 0 then t else grow(n - 1, {grown})
    fn main() -> Text = grow(500, "{start}")
    """
  output = before.repeat(500) + start + after.repeat(500)
  expect_output(file, output, max_allocated: 500 * 4000 + 8 * output.size)
}
