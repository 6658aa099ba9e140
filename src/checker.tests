import ./parser
import ./testing/author

// Checks the body of `fn f(x: a, p: Pair[Int, a]) -> Int`.
fn verdict(body: Str) -> Text {
  program = parser.parse([
    "fn f(x: a, p: Pair[Int, a]) -> Int = {body}",
    "fn apply(x: a, g: fn(a) -> b) -> b = g(x)",
    `record Pair[a, b] { left: a, right: b }`,
    "type Color = Red | Green | Blue",
  ])

  _ = check_function(Definitions(program), program.functions[0]) catch problem {
    return problem.message
  }

  "accepted"
}

test "well typed bodies" {
  for body in [
    `if !(1 < -2) && text_less("a", "b" ++ "c") then 1 else 2`,
    "f(1, Pair \{ right: 2, left: 3 }) + f(x, p)",
    "apply(p, fn(q) => q.left)",
    "let x = 1 in let g = fn(y) => y + x in g(x)",
    `match [(x: a)] { Cons(_, rest) => match Red { Red => 1, _ => 2 }, Nil => 0 }`,
    `match apply([], fn(rest) => Cons(1, rest)) { _ => 0 }`,
  ] {
    expect verdict(body) == "accepted"
  }
}

test "mistakes in types and names" {
  for (body, message) in [
    ("x", "expected Int, but found a"),
    ("p.right", "expected Int, but found a"),
    (`if "a" == "a" then 1 else 0`, "expected Int, but found Text"),
    ("let _ = [1, True] in 0", "expected Int, but found Bool"),
    ("(let y = 1 in y) + y", "y isn't defined"),
    ("let _ = (x: b) in 0", "the type variable b isn't in scope"),
    ("let _ = fn(y: Nope) => y in 0", "there's no type named Nope"),
    ("let _ = fn(y, y) => y in 0", "the parameter y appears twice"),
    ("1(2)", "a value of type Int can't be called with 1 argument"),
    ("int_to_text()", "a value of type fn(Int) -> Text can't be called with 0 arguments"),
    ("let _ = fn(g) => g(g) in 0", "expected ?, but found fn(?) -> ?"),
  ] {
    expect verdict(body) == message
  }
}

// The check of the compiled program uses this checker too, so it wouldn't notice such a slip.
test "every part of every form has to have its type" {
  for body in [
    "if 1 then 2 else 3",
    `if True then "" else 3`,
    `if True then 2 else ""`,
    `-""`,
    "if !1 then 2 else 3",
    `"" + 1`,
    `1 + ""`,
    "1 < 2",
    "int_to_text(1)",
    `f(x, "")`,
    "[1]",
    "fn() => 1",
    `(fn() => "")()`,
    `apply(1, fn(y: Text) => 1)`,
    `("": Int)`,
    `("": Text)`,
    `let y = 1 in ""`,
    "Pair \{ left: 1, right: 1 }",
    `f(x, Pair { left: "", right: x })`,
    `match Red { Red => "", _ => 1 }`,
    `match Red { Red => 1, _ => "" }`,
    `match [""] { Cons(y, _) => y, Nil => 1 }`,
  ] {
    expect verdict(body).starts_with("expected ")
  }
}

test "a generated program is refused for one term of the wrong type" (seed: u64) {
  set_time_limit(120s)
  program = parser.parse(author.write_ill_typed(seed).declarations())
  definitions = Definitions(program)
  last = program.functions.size - 1
  for function in program.functions[..last] {
    expect check_function(definitions, function) succeeds
  }

  expect check_function(definitions, program.functions[last]) fails problems.Problem {
    is_too_deep: false,
    ..,
  }
}

test "mistakes in records" {
  for (body, message) in [
    ("p.middle", "Pair[Int, a] has no field middle"),
    (`Pair { left: 1 }.left`, "this Pair lacks the field right"),
    (`Pair { left: 1, right: 2, left: 3 }.left`, "the field left appears twice"),
    (`Pair { left: 1, right: 2, up: 3 }.left`, "Pair[Int, Int] has no field up"),
    (`Color {}.left`, "Color isn't a record"),
    ("(fn(q) => q.left)(p)", "the type of the record before .left isn't known yet, so annotate it"),
  ] {
    expect verdict(body) == message
  }
}

test "mistakes in matches" {
  for (body, message) in [
    (`match Red { Green => 1 }`, "this match has no arm for Red, Blue"),
    (`match Red { Red => 1, Red => 2, _ => 3 }`, "the arms above leave nothing for this one"),
    (`match Red { _ => 1, Red => 2 }`, "the arms above leave nothing for this one"),
    (`match Red { Red => 1, Nil => 2 }`, "expected Color, but found List[?]"),
    (`match [1] { Cons(y) => 1, _ => 2 }`, "Cons has 2 fields, but this pattern names 1"),
    (`match [1] { Cons(y, y) => 1, _ => 2 }`, "the name y appears twice"),
    (`match 1 { Pink => 1 }`, "there's no constructor named Pink"),
  ] {
    expect verdict(body) == message
  }
}

test "a chain of operators or a type that's too deep is refused" {
  too_deep = "an expression or a type here nests more than 1000 levels deep"
  expect verdict("1" + " + 1".repeat(999)) == "accepted"
  expect verdict("1" + " + 1".repeat(1000)) == too_deep
  expect verdict("let x = [x] in ".repeat(990) + "0") == "accepted"
  expect verdict("let x = [x] in ".repeat(1001) + "0") == too_deep
}

fn requirements_in(body: Str) -> List<Text> {
  program = parser.parse([
    "fn f(x: t) -> Text = {body}",
    `interface Show[a] { fn show(x: a) -> Text fn blank() -> a }`,
    `fn both(x: a, y: b) -> Text where Show[b], Show[a] = ""`,
  ])

  check_function(Definitions(program), program.functions[0]).flat_map(use => {
    use.requirements.map(requirement => "{use.name}: {requirement.text()}")
  })
}

test "each overloaded use is reported, with the types that the whole body settles on" {
  expect requirements_in("both([x], 1)") == ["both: Show[Int]", "both: Show[List[t]]"]
  expect requirements_in("let g = show in g([1])") == ["show: Show[List[Int]]"]
  expect requirements_in("blank()") == ["blank: Show[Text]"]
  expect requirements_in("show([])") == ["show: Show[List[?]]"]
  expect requirements_in("let show = int_to_text in show(1)").is_empty()
}
