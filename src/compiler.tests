// The compiled program as a whole: its order, the check of it, and that damage causes no crash.
import random
import sim
import tasks
import ./lexer
import ./testing/outcomes { errors_of, outcome }
import ./testing/snippets { library, with_library }

test "the output has data types, then interfaces' records, then builders, then functions" {
  compiled = compile_file(`fn main() -> Text = "" impl A[Z] {} interface A[a] {} type Z = Z`)
  expect declarations_of(compiled.text)
    == ["type Z = Z", `record A[a] {}`, `fn a_Z() -> A[Z] = A {}`, `fn main() -> Text = ""`]
}

test "the check of the output notices a record of the wrong type" {
  compiled = compile_file("{library} fn main() -> Text = show([1])").text
  wrong = compiled.replace("show_List(show_Int()).show", "show_Int().show")
  expect check_types(parser.parse(source.split(wrong).map(piece => piece.text))) fails Problem {
    message: "expected Int, but found List[?]",
    ..,
  }

  sim.allow_panics(1)
  expect tasks.isolated(
    () => check_output(Program {}, declarations_of(wrong))
  ) fails tasks.StopReport { .. }
}

test "a program is refused if it's only too deep once its records are passed" {
  nested = "[".repeat(30) + "1" + "]".repeat(30)
  body = "show({nested})" + ` ++ ""`.repeat(967)
  expect outcome(with_library(body))
    == "1:4: an expression or a type here nests more than 1000 levels deep"
  expect outcome(with_library(body.replace("show", "ignore"), `fn ignore(_: a) -> Text = "fits"`))
    == "fits"
}

// A compilation that got past the checks with a mistake in it would panic in `check_output`.
fn expect_real_places(file: Str) {
  for position in errors_of([file]).filter_map(error => error.position) {
    expect position.column <= file.size + 1
  }
}

const shapes: [u8] = embed "../examples/shapes.dp"

test "a damaged program is compiled or rejected at a real place" (victim: u16, replacement: u16?) {
  var words = lexer.tokenize(shapes.utf8_lossy()).map(token => token.spelling)
  at = Int(victim) % words.size
  words[at] = if replacement is some(other) { words[Int(other) % words.size] } else { "" }
  expect_real_places(words.join(" "))
}

const tree: [u8] = embed "../examples/tree.dp"

test "a program that derives, with one name changed, is compiled or rejected" (seed: u64) {
  var rng = random.new(seed)
  tokens = lexer.tokenize(tree.utf8_lossy())
  names =
    List.filled_by(tokens.size, at => at).filter(at => tokens[at].kind is :lower_name | :upper_name)
  var words = tokens.map(token => token.spelling)
  words[names[rng.below(names.size)]] = tokens[names[rng.below(names.size)]].spelling
  expect_real_places(words.join(" "))
}
