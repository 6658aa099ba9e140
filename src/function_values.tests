// A function value keeps the locals that it names, and nothing else.
import ./testing/outcomes { outcome, output_within }
import ./testing/snippets { show_int, show_interface }

test "a function value has each local as it was where the function was made" {
  declarations = `
    fn both(x: a, y: a) -> Text where Show[a] = show(x) ++ "," ++ show(y)
    fn make(x: Int, y: Int) -> fn(Int) -> fn(Int) -> Text =
      let pair = both in
      let x = x * 10 in
      fn(z) => let y = y + z in fn(show) => match [x] { Cons(z, _) => pair(z + show, y), Nil => "" }
    fn main() -> Text = let f = make(1, 2) in let x = 99 in f(3)(4) ++ " " ++ f(30)(x)
    `
  expect outcome([show_interface(), show_int, declarations]) == "14,5 109,32"
}

test "a loop that passes an overloaded function keeps no earlier round's text" {
  declarations = `
    fn line(x: a) -> Text where Show[a] = show(x) ++ "\n"
    fn report(n: Int, text: Text, format: fn(Int) -> Text) -> Text =
      if n == 0 then text else report(n - 1, text ++ format(n), line)
    fn plain(n: Int, text: Text) -> Text =
      if n == 0 then text else plain(n - 1, text ++ int_to_text(n) ++ "\n")
    fn main() -> Text =
      report(3, "", line) ++ (if text_equal(report(5000, "", line), plain(5000, "")) then "same" else "different")
    `
  expect output_within(256 << 10, [show_interface(), show_int, declarations]) == "3\n2\n1\nsame"
}

test "a loop that passes a written function keeps no earlier round's" {
  file = `
    fn go(n: Int, f: fn(Int) -> Int) -> Int = if n == 0 then f(6) else go(n - 1, fn(x) => x + n)
    fn main() -> Text = int_to_text(go(10000, fn(x) => x))
    `
  expect output_within(256 << 10, [file]) == "7"
}

// Each has the value of the Int at @. Some have an `f` of their own, or a field of that name.
table Body    | template: Str {
  item        | `match [0, @] { Nil => 0, Cons(_, r) => match r { Cons(i, _) => i, _ => 0 } }`
  field       | `Box { f: @ }.f`
  argument    | `same(@)`
  callee      | `(fn() => @)()`
  parameter   | `(fn(f: Int) => f)(@)`
  bound       | `let f = @ in f`
  bound_twice | `let f = 0 in let f = f + @ in f`
  rebound     | `let n = @ in n`
  let_body    | `let f = 0 in @`
  after_let   | `(let n = 0 in n) + @`
  condition   | `if !(@ != 1) then 1 else 0`
  if_true     | `if True then @ else 0`
  if_false    | `if False then 0 else @`
  arm         | `match [0] { Cons(f, _) => f + @, _ => 0 }`
  after_arm   | `match Nil { Cons(n, _) => n, Nil => @ }`
  annotated   | `(@: Int)`
  negated     | `-(-@) * 1`
}

// Each is a function that does what the one at @ does. The last round's, `f`, is in scope where
// it's made, sometimes by another name, and is never called.
table Maker | template: Str {
  renamed   | `let other = f in @`
  unnamed   | `let _ = f in @`
  hidden    | `let m = f in let m = @ in fn(x) => m(x)`
  matched   | `match [f] { Cons(other, _) => @, Nil => same }`
  curried   | `(fn(other) => @)(f)`
  inner     | `(fn() => let other = f in @)()`
  stored    | `Box { f: @ }.f`
  wrapped   | `let m = @ in let pass = apply in fn(x) => pass(m, x)`
  method    | `let m = @ in let pass = itself in fn(x) => m(pass(x))`
}

type Bodies = List<Body> where it.size <= 3
type Makers = List<Maker> where it.size <= 3

test "a function value keeps the locals that it can use, and no earlier round" (
  bodies: Bodies,
  makers: Makers,
) {
  set_time_limit(120s)
  var function = "n"
  for body in bodies { function = body.template.replace("@", "({function})") }
  function = "fn(x: Int) => {function}"
  for maker in makers { function = maker.template.replace("@", "({function})") }
  file = `
    record Box[a] { f: a }
    interface Itself[a] { fn itself(x: a) -> a }
    impl Itself[Int] { fn itself(x: Int) -> Int = x }
    fn same(x: a) -> a = x
    fn apply(f: fn(a) -> a, x: a) -> a where Itself[a] = f(itself(x))
    fn go(n: Int, f: fn(Int) -> Int) -> Int = if n == 0 then f(0) else go(n - 1, @)
    fn main() -> Text = int_to_text(go(1000, same))
    `
  expect output_within(64 << 10, [file.replace("@", function)]) == "1"
}
