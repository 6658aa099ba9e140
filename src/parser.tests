import ./problems { Problem }

fn form_of(text: Str) -> Form { Parser(0, text).expression().form.value }

fn complaint(text: Str) -> Text {
  _ = form_of(text) catch Problem(problem) {
    return "{problem.place?.offset else -1}: {problem.message}"
  }

  "accepted"
}

test "operators group by precedence, and then from the left" {
  expect form_of("1 + 2 * 3") is :binary(:add, _, Expr { form: :binary(:multiply, _, _), .. })
  expect form_of("1 - 2 - 3") is :binary(:subtract, Expr { form: :binary(:subtract, _, _), .. }, _)
  expect form_of("!a && b") is :binary(:both, _, _)
  expect form_of("-a.b(c)") is :negated(Expr { form: :call(_, [_]), .. })
}

test "a brace after a capitalized name opens a record or a match's arms" {
  expect form_of("P \{ x: 1, }") is :record("P", [_])
  expect form_of("match Nil \{ Cons(x, _) => 1, _ => 2 }") is :matching(_, [_, _])
}

test "a run of lets is flat" {
  expect form_of("let a = 1 in let b = 2 in a") is :let_in([_, _], _)
}

test "types read back as they were written" {
  for text in ["Int", "a", "Pair[a, List[Int]]", "fn() -> a", "fn(fn(a) -> b, a) -> fn(b) -> c"] {
    expect Parser(0, text).type_term().text() == text
  }
}

test "syntax errors say what was expected, and where" {
  expect complaint("1 +") == "3: expected an expression, but the declaration ends here"
  expect complaint("f(1 2)") == "4: expected `,` or `)`, but found `2`"
  expect complaint("match x \{}") == "9: expected a pattern, but found `}`"
  expect complaint("1 + \"a") == "4: this text has no closing quote on its line"
  expect complaint("9223372036854775807") == "accepted"
  expect complaint("9223372036854775808") == "0: this number is too large for an Int"
}

test "deep nesting is refused" {
  expect form_of("(".repeat(999) + "1" + ")".repeat(999)) is :number(1)
  expect form_of("(".repeat(1001)) fails TooDeep {}
  expect Parser(0, "List[".repeat(1001)).type_term() fails TooDeep {}
}
