// A reserved word that's used as a name is reported at that word, even one that can begin a
// declaration.
import server/scenarios
import ./main { expect_errors }
import ./testing/outcomes { headlines_of }
import ./testing/snippets { idle_main, show_interface }

test "a reserved word that's used as a name is reported at that word" with scenarios {
  expect_errors(
    [`record Token { type: Int, text: Text }`, idle_main],
    "main.dp:1:16: error: expected a field, in lower case, but found `type`",
  )
}

test "a reserved word in an impl isn't taken for its open brace" with scenarios {
  declarations = `
    record Row { id: Int }
    impl Show[Row] {
      fn show(record: Row) -> Text = int_to_text(record.id)
    }
    fn main() -> Text = "ok"
    `
  expect_errors(
    [show_interface(), declarations],
    "main.dp:4:11: error: expected a name, in lower case, but found `record`",
  )
}

test "a brace that's left open before a type is still reported" with scenarios {
  file = `
    record Token { kind: Int,
    type Kind = Word | Number
    fn main() -> Text = "ok"
    `
  expect_errors([file], "main.dp:1:14: error: this `\{` isn't closed")
}

test "after a finished declaration, such a word begins another, even with no name" with scenarios {
  expect_errors(
    [idle_main, `record { x: Int }`],
    "main.dp:2:8: error: expected a record's name, with a capital, but found `\{`",
  )
}

const declaring_words: List<Text> = ["type", "record", "interface", "impl"]

// Each @ is a name.
const places_for_names: List<Text> = [
  `record R { @: Int, @: @ }`,
  "type T[@] = T(@, List[@])",
  `interface I[@] { fn @(@: a, @: a) -> @ fn g(x: a) -> @ }`,
  `impl I[List[@]] where I[@] { fn f(@: Int) -> Int = @ fn g() -> Int = r.@ }`,
  "fn @(@: Int, @: Int) -> Int = @",
  "fn f() -> Int = let @ = @ in let @ = fn(@, @: Int) => @ in @.@(@, [@, @], (@: Int)).@",
  "fn f() -> Int = if @ then @ < @ || !@ else -@ * @ ++ @",
  `fn f() -> Int = match @ { Cons(@, @) => R { @: @, @: @ }, _ => @ }`,

  // These lack a comma too.
  `record R { x: Int @: Int }`,
  "fn f(x: Int @: Int) -> Int = 1",
  "fn f() -> Int = [g(1) @]",
]

test "a word that begins declarations gets the error that `where` does, in any place for a name" {
  set_time_limit(120s)
  template = places_for_names[each(0..places_for_names.size)]
  parts = template.split('@').list()
  for at in 1..parts.size {
    // The word is the first mistake, and may be used again after that.
    (before, after) = (parts[..at].join("x"), parts[at..].join("@"))
    for next in ["", "type A = B", `fn main() -> Text = ""`] {
      [expected] = headlines_of(["type Z = Z", "{before}where{after.replace("@", "x")}", next])
        else panic("it has one error")
      expect expected.starts_with("2:")
      for word in declaring_words {
        for later in ["x", word] {
          line = "{before}{word}{after.replace("@", later)}"
          expect headlines_of(["type Z = Z", line, next])
            == [expected.replace("`where`", "`{word}`")]
        }
      }
    }
  }
}
