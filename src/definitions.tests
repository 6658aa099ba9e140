import ./parser

fn definitions_of(declarations: [Text]) -> Definitions { Definitions(parser.parse(declarations)) }

fn complaint(declarations: [Text]) -> Text {
  _ = definitions_of(declarations) catch problem { return problem.message }
  "accepted"
}

test "constructors and functions get their types, and may use a type that comes later" {
  globals = definitions_of([
    "type Tree[a] = Node(a, Forest[a])",
    "type Forest[a] = Bare",
    "fn f(x: a) -> Int = 1",
  ]).globals
  expect globals["Node"].term.text() == "fn(a, Forest[a]) -> Tree[a]"
  expect globals["Bare"].term.text() == "Forest[a]"
  expect globals["f"].term.text() == "fn(a) -> Int"
  expect globals["Cons"].role == :constructor("List")
}

test "a name is declared once" {
  expect complaint(["type A = X", `record A {}`]) == "the name A is already taken"
  expect complaint(["type Int = X"]) == "the name Int is already taken"
  expect complaint(["type A = Nil"]) == "the name Nil is already taken"
  expect complaint(["fn f() -> Int = 1", "fn f() -> Int = 2"]) == "the name f is already taken"
  expect complaint(["type A[a, a] = X"]) == "the type variable a appears twice"
  expect complaint([`record A { x: Int, x: Int }`]) == "the field x appears twice"
  expect complaint(["fn f(x: a, x: a) -> a = x"]) == "the parameter x appears twice"
  expect complaint(["fn f(_: a, _: a) -> Int = 1"]) == "accepted"
}

test "types have to be well formed" {
  expect complaint(["type A = X(b)"]) == "the type variable b isn't in scope"
  expect complaint([`record A { x: List[B] }`]) == "there's no type named B"
  expect complaint(["fn f() -> List = Nil"]) == "List takes 1 type, but is given 0"
  expect complaint(["fn f(g: fn(Int[a]) -> a) -> a = 1"]) == "Int takes 0 types, but is given 1"
}
