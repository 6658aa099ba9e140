import ./parser
import ./testing/snippets { show_interface }

fn definitions_of(declarations: [Text]) -> Definitions { Definitions(parser.parse(declarations)) }

fn complaint(declarations: [Text]) -> Text {
  _ = definitions_of(declarations) catch problem { return problem.message }
  "accepted"
}

test "constructors and functions get their types, and may use a type that comes later" {
  globals = definitions_of([
    "type Tree[a] = Node(a, Forest[a])",
    "type Forest[a] = Bare",
    "fn f(x: a) -> Int = 1",
  ]).globals
  expect globals["Node"].term.text() == "fn(a, Forest[a]) -> Tree[a]"
  expect globals["Bare"].term.text() == "Forest[a]"
  expect globals["f"].term.text() == "fn(a) -> Int"
  expect globals["Cons"].role == :constructor("List")
}

test "a name is declared once" {
  expect complaint(["type A = X", `record A {}`]) == "the name A is already taken"
  expect complaint(["type Int = X"]) == "the name Int is already taken"
  expect complaint(["type A = Nil"]) == "the name Nil is already taken"
  expect complaint(["fn f() -> Int = 1", "fn f() -> Int = 2"]) == "the name f is already taken"
  expect complaint(["type A[a, a] = X"]) == "the type variable a appears twice"
  expect complaint([`record A { x: Int, x: Int }`]) == "the field x appears twice"
  expect complaint(["fn f(x: a, x: a) -> a = x"]) == "the parameter x appears twice"
  expect complaint(["fn f(_: a, _: a) -> Int = 1"]) == "accepted"
}

test "types have to be well formed" {
  expect complaint(["type A = X(b)"]) == "the type variable b isn't in scope"
  expect complaint([`record A[a] { x: b }`]) == "the type variable b isn't in scope"
  expect complaint([`record A { x: List[B] }`]) == "there's no type named B"
  expect complaint(["fn f() -> List = Nil"]) == "List takes 1 type, but is given 0"
  expect complaint(["fn f(g: fn(Int[a]) -> a) -> a = 1"]) == "Int takes 0 types, but is given 1"
}

test "a method is a function that assumes its interface" {
  method = definitions_of([show_interface()]).globals["show"]
  expect method.role == :method and method.term.text() == "fn(a) -> Text"
  expect method.assumptions == [Assumption { interface: "Show", variable: "a" }]
}

test "mistakes in interfaces and where clauses" {
  for (declaration, message) in [
    ("type Show = X", "the name Show is already taken"),
    (`interface Show[b] {}`, "the name Show is already taken"),
    ("fn show() -> Int = 1", "the name show is already taken"),
    ("fn f(x: Show[a]) -> Int = 1", "Show is an interface, and not a type"),
    ("fn f(x: a) -> a where Eq[a] = x", "there's no interface named Eq"),
    ("fn f(x: a) -> a where Show[b] = x", "Show[b] is about a variable that isn't in fn(a) -> a"),
    ("fn f(x: a) -> a where Show[a], Show[a] = x", "the assumption Show[a] appears twice"),
    (`interface A[a] extends B[a] {}`, "there's no interface named B"),
    (`interface A[a] extends Show[a], Show[a] {}`, "the parent Show appears twice"),
    (`interface A[a] extends A[a] {}`, "an interface can't be its own ancestor: A extends A"),
    (`interface A[a] { fn f(x: a) -> b }`, "the type variable b isn't in scope"),
    (`interface A[a] { fn f() -> Int }`, "f doesn't mention a, so no call could choose an impl"),
    (
      `interface A[a] { fn f() -> a where Show[a] }`,
      "a method can't have a `where` clause of its own",
    ),
  ] {
    expect complaint([show_interface(), declaration]) == message
  }
}

test "a cycle of parents is named in order" {
  expect complaint([
    `interface A[a] extends C[a] {}`,
    `interface B[a] extends A[a] {}`,
    `interface C[a] extends B[a] {}`,
  ]) == "an interface can't be its own ancestor: A extends C extends B extends A"
}

test "mistakes in impls" {
  method = `fn show(x: Int) -> Text = ""`
  for (declaration, message) in [
    ("Show[Int] \{ {method} }", "accepted"),
    (`Eq[Int] {}`, "there's no interface named Eq"),
    (`Show[List] {}`, "List takes 1 type, but is given 0"),
    (`Show[fn(a) -> a] {}`, "the type variable a appears twice"),
    (`Show[List[a]] where Show[b] {}`, "Show[b] is about a variable that isn't in List[a]"),
    (`Show[Int] {}`, "impl Show[Int] lacks the method show"),
    ("Show[Int] \{ {method} {method} }", "the method show appears twice"),
    (`Show[Int] { fn hide() -> Int = 1 }`, "Show has no method hide"),
    (`Show[Int] { fn show(x: Int, x: Int) -> Text = "" }`, "the parameter x appears twice"),
    ("Show[Bool] \{ {method} }", "show has to be fn(Bool) -> Text here, but is fn(Int) -> Text"),
    (
      `Show[List[a]] { fn show(x: List[a]) -> Text where Show[a] = "" }`,
      "a method can't have a `where` clause of its own",
    ),
  ] {
    expect complaint([show_interface(), "impl {declaration}"]) == message
  }
}
