import ./parser

// Runs the body without compiling it, and with a small stack.
fn evaluated(body: Str) -> Text {
  program = parser.parse([
    "fn main() -> Text = {body}",
    `fn yes_no(b: Bool) -> Text = match b { True => "yes", _ => "no" }`,
    `fn sum(xs: List[Int]) -> Int = match xs { Nil => 0, Cons(x, rest) => x + sum(rest) }`,
    "fn up_to(n: Int, xs: List[Int]) -> List[Int] = if n == 0 then xs else up_to(n - 1, Cons(n, xs))",
    `record Pair[a] { left: a, right: a }`,
  ])

  run(program, stack_limit: 100) catch problem { "error: {problem.message}" }
}

fn number(body: Str) -> Text { evaluated("int_to_text({body})") }

test "arithmetic rounds toward zero, and never wraps" {
  expect number("1 + 2 * 3 - -4") == "11" and number("-7 / 2") == "-3" and number("-7 % 2") == "-1"
  expect number("1 / 0") == "error: division by zero"
    and number("1 % 0") == "error: division by zero"
  least = "(-9223372036854775807 - 1)"
  expect number("{least} % -1") == "0"
  for body in ["{least} - 1", "{least} / -1", "-{least}", "{least} * 2", "{least} + -1"] {
    expect number(body) == "error: the result doesn't fit in an Int"
  }
}

test "comparisons" {
  left = each(0..3)
  for (symbol, holds) in [
    ("==", left == 1),
    ("!=", left != 1),
    ("<", left < 1),
    ("<=", left <= 1),
    (">", left > 1),
    (">=", left >= 1),
  ] {
    expect evaluated("yes_no({left} {symbol} 1)") == if holds { "yes" } else { "no" }
  }

  expect evaluated(
    `yes_no(text_less("a", "b") && !text_less("a", "a") && text_equal("ab", "a" ++ "b"))`
  ) == "yes"
}

test "only the branch that's needed is evaluated" {
  expect evaluated("yes_no(False && 1 / 0 == 0) ++ yes_no(True || 1 / 0 == 0)") == "noyes"
  expect number("if 1 < 2 then 3 else 1 / 0") == "3"
}

test "a function keeps the scope that it was made in" {
  expect number("let x = 1 in let f = fn(y) => x + y in let x = 10 in f(x)") == "11"
  expect number("let x = 1 in (let x = x + 1 in x) * 10 + x") == "21"
  expect number("let sum = Cons in match sum(1, Nil) \{ Cons(x, _) => x, _ => 0 }") == "1"
}

test "lists and records" {
  expect number("match [1, 2, 3] \{ Cons(x, rest) => x * 10 + sum(rest), Nil => 0 }") == "15"
  expect number("let p = Pair \{ right: 1, left: 5 } in p.left - (p.right: Int)") == "4"
}

test "a tail call takes no stack, and other recursion is limited" {
  expect number("match up_to(10000, []) \{ Cons(x, _) => x, Nil => 0 }") == "1"
  expect number("sum(up_to(90, []))") == "4095"
  expect number("sum(up_to(100, []))") == "error: the recursion is too deep"
}

test "a run may have just as many unfinished expressions as the limit" {
  expect number("-".repeat(98) + "1") == "1"
  expect number("-".repeat(99) + "1") == "error: the recursion is too deep"
}

test "a text may have 1,000,000,000 bytes, and no more" {
  // Each é is two bytes.
  most = `
    let ten = fn(t) => t ++ t ++ t ++ t ++ t ++ t ++ t ++ t ++ t ++ t in
    let most = ten(ten(ten(ten(ten(ten(ten(ten("ééééé")))))))) in
    `
  expect evaluated(most + ` yes_no(text_less("" ++ most ++ "", "z"))`) == "no"
  for joined in [`most ++ "x"`, `"x" ++ most`, "most ++ most"] {
    expect evaluated("{most} let _ = {joined} in \"\"") == "error: the text is too long"
  }
}
