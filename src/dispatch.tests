// Each overloaded call gets the impl for its type, or the record that its caller was given.
import ./testing/outcomes { outcome }
import ./testing/snippets { show_int, show_interface, with_library }

test "a call gets the impl for its type, built from those for its parts" {
  expect outcome(with_library("show(1) ++ show([[2, 3], []]) ++ twice([4])")) == "123...4.4."
}

test "a record's parents come from the caller's record, or from their own impls" {
  expect outcome(with_library("f(1)", "fn f(x: a) -> Text where Loud[a] = twice([x]) ++ shout(x)"))
    == "1.1.1!"
  loud_list = `impl Loud[List[b]] where Loud[b] { fn shout(x: List[b]) -> Text = "!" }`
  expect outcome(with_library("f([7])", loud_list + " fn f(x: a) -> Text where Loud[a] = show(x)"))
    == "7."
}

test "a record holds each of several parents, and an impl needs them all" {
  several = `
    interface A[a] { fn from_a(x: a) -> Text }
    interface B[a] { fn from_b(x: a) -> Text }
    interface All[a] extends A[a], Loud[a], B[a] {}
    impl A[Int] { fn from_a(x: Int) -> Text = "a" }
    impl All[Int] {}
    fn f(x: a) -> Text where All[a] = from_a(x) ++ show(x) ++ from_b(x)
    `
  expect outcome(with_library("f(1)", several + ` impl B[Int] { fn from_b(x: Int) -> Text = "b" }`))
    == "a1b"
  expect outcome(with_library("f(1)", several))
    == "6:6: missing requirement B[Int]; impl All[Int] needs B[Int]"
}

test "records are passed in the order of the where clause" {
  expect outcome(
    with_library(
      "f(1, [2])",
      "fn f(x: a, y: b) -> Text where Show[b], Show[a] = show(x) ++ show(y)",
    )
  ) == "12."
}

test "methods and overloaded functions are values" {
  expect outcome(with_library("apply(1, show) ++ apply([2], twice) ++ (let f = twice in f(3))"))
    == "12.2.33"
}

test "an overloaded function that's used as a value takes its arguments in order" {
  both = "fn both(x: a, y: a) -> Text where Show[a] = show(x) ++ show(y)"
  expect outcome(with_library("let f = both in f(1, 2)", both)) == "12"
}

test "an impl can be chosen by the result's type" {
  defaults = `
    interface Default[a] { fn default() -> a }
    impl Default[Int] { fn default() -> Int = 5 }
    impl Default[Text] { fn default() -> Text = "none" }
    impl Default[fn(a) -> b] where Default[b] { fn default() -> fn(a) -> b = fn(_) => default() }
    `
  expect outcome(
    with_library("default() ++ show(default() + 1) ++ apply(True, default())", defaults)
  ) == "none6none"
}

test "a recursion can build records for ever larger types" {
  nest =
    "fn nest(n: Int, x: a) -> Text where Show[a] = if n == 0 then show(x) else nest(n - 1, [x])"
  expect outcome(with_library("nest(3, 0)", nest)) == "0..."
}

test "overloaded calls are found in every kind of expression" {
  helpers = `record Box { item: Text } fn size(x: a) -> Int where Show[a] = 1`
  body = `
    let a = [show(1)] in
    match [size(1)] {
      Cons(n, _) => if !(-size(2) > size(3)) then (Box { item: show(n) }.item: Text) else show(0),
      Nil => show(9),
    } ++ (fn() => show(4))()
    `
  expect outcome(with_library(body, helpers)) == "14"
}

test "a diamond of parents supplies a recursion, and a method that's chosen by its result" {
  declarations = `
    interface Zero[a] extends Show[a] { fn zero() -> a }
    interface Next[a] extends Show[a] { fn next(x: a) -> a }
    interface Count[a] extends Zero[a], Next[a] {}
    impl Zero[Int] { fn zero() -> Int = 0 }
    impl Next[Int] { fn next(x: Int) -> Int = x + 1 }
    impl Count[Int] {}
    impl Show[List[a]] where Show[a] { fn show(xs: List[a]) -> Text = match xs { Nil => "-", Cons(x, _) => "<" ++ show(x) ++ ">" } }
    fn nest(n: Int, x: a) -> Text where Show[a] = if n == 0 then show(x) else nest(n - 1, [x])
    fn tell(x: a) -> Text where Count[a] = nest(3, next(x)) ++ show((next(next(zero())): a))
    fn main() -> Text = tell(6)
    `
  expect outcome([show_interface(), show_int, declarations]) == "<<<7>>>2"
}
