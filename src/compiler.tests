import random
import sim
import tasks
import ./lexer
import ./testing/outcomes { errors_of, headlines_of, outcome }
import ./testing/snippets { library, with_library }

test "shuffling a file changes neither what it compiles to nor why it's rejected" (seed: u64) {
  ending = each(`show([1])`, `show(True) ++ shout("")`, `"" fn f() -> A = 1 fn g() -> B = 1`)
  var declarations = source.split("{library} fn main() -> Text = {ending}").map(piece => piece.text)
  before = listing(declarations.join("\n"))
  var rng = random.new(seed)
  rng.shuffle(edit declarations)
  expect listing(declarations.join(" # moved\n\n")) == before
  expect listing(declarations.join(" ")) == before
}

fn listing(file: Str) -> Text {
  compile_file(file).text catch rejection { "{rejection}" }
}

test "the check of the output notices a record of the wrong type" {
  compiled = compile_file("{library} fn main() -> Text = show([1])").text
  wrong = compiled.replace("show_List(show_Int()).show", "show_Int().show")
  expect check_types(parser.parse(source.split(wrong).map(piece => piece.text))) fails Problem {
    message: "expected Int, but found List[?]",
    ..,
  }

  sim.allow_panics(1)
  expect tasks.isolated(
    () => check_output(Program {}, declarations_of(wrong))
  ) fails tasks.StopReport { .. }
}

test "a program is refused if it's only too deep once its records are passed" {
  nested = "[".repeat(30) + "1" + "]".repeat(30)
  body = "show({nested})" + ` ++ ""`.repeat(967)
  expect outcome(with_library(body))
    == "1:4: an expression or a type here nests more than 1000 levels deep"
  expect outcome(with_library(body.replace("show", "ignore"), `fn ignore(_: a) -> Text = "fits"`))
    == "fits"
}

const shapes: [u8] = embed "../examples/shapes.dp"

// A compilation that got past the checks with a mistake in it would panic in `check_output`.
test "a damaged program is compiled or rejected at a real place" (victim: u16, replacement: u16?) {
  var words = lexer.tokenize(shapes.utf8_lossy()).map(token => token.spelling)
  at = Int(victim) % words.size
  words[at] = if replacement is some(other) { words[Int(other) % words.size] } else { "" }
  file = words.join(" ")
  _ = compile_file(file) catch rejection {
    for place in rejection.errors(file).filter_map(problem => problem.place) {
      expect source.locate(file, place).column <= file.size + 1
    }
  }
}

test "the output has data types, then interfaces' records, then builders, then functions" {
  compiled = compile_file(`fn main() -> Text = "" impl A[Z] {} interface A[a] {} type Z = Z`)
  expect declarations_of(compiled.text)
    == ["type Z = Z", `record A[a] {}`, `fn a_Z() -> A[Z] = A {}`, `fn main() -> Text = ""`]
}

// Each error, with its line's text in place of that line's number.
fn blamed(lines: [Text]) -> List<(Text, Text?, Int?)> {
  errors_of(lines).map(error => {
    (error.message, error.position.map(at => lines[at.line - 1]), error.position?.column)
  })
}

fn lacks_of(lines: [Text]) -> List<rejections.Lack>? {
  _ = compile_file(lines.join("\n")) catch rejection {
    if rejection is :missing(lacks) { return lacks }
  }

  none
}

// Cuts the words short, or drops, adds or replaces one. The first two are kept, so that they still
// begin a declaration.
fn damaged(edit rng: random.Rng, words: [Text]) -> List<Text> {
  at = 2 + rng.below(words.size - 2)
  other = copy (words + ["\{", "}", "\""])[rng.below(words.size + 3)]
  words[..at] + match rng.below(4) {
    0 => List<Text>()
    1 => copy words[at + 1..]
    2 => [other] + words[at..]
    else => [other] + words[at + 1..]
  }
}

// The proof about reordering leaves out a declaration that doesn't close its braces.
test "a damaged declaration gets the same error at the same word, wherever it is" (seed: u64) {
  set_time_limit(120s)
  var rng = random.new(seed)
  declarations = declarations_of(shapes.utf8_lossy())
    .map(text => { lexer.tokenize(text).map(token => token.spelling) })

  for _ in 0..10 {
    var lines = declarations.map(words => words.join(" "))
    victim = rng.below(lines.size)
    _ = lines.remove(victim)
    lines.push(damaged(edit rng, declarations[victim]).join(" "))
    moved = rng.sample(lines, lines.size)

    // A list of missing requirements follows the file, but what it's made from doesn't.
    if lacks_of(lines) is some(lacks) {
      expect lacks_of(moved) == lacks
    } else {
      expect blamed(moved) == blamed(lines)
    }
  }
}

const declaring_words: List<Text> = ["type", "record", "interface", "impl"]

// Each @ is a name.
const places_for_names: List<Text> = [
  `record R { @: Int, @: @ }`,
  "type T[@] = T(@, List[@])",
  `interface I[@] { fn @(@: a, @: a) -> @ fn g(x: a) -> @ }`,
  `impl I[List[@]] where I[@] { fn f(@: Int) -> Int = @ fn g() -> Int = r.@ }`,
  "fn @(@: Int, @: Int) -> Int = @",
  "fn f() -> Int = let @ = @ in let @ = fn(@, @: Int) => @ in @.@(@, [@, @], (@: Int)).@",
  "fn f() -> Int = if @ then @ < @ || !@ else -@ * @ ++ @",
  `fn f() -> Int = match @ { Cons(@, @) => R { @: @, @: @ }, _ => @ }`,

  // These lack a comma too.
  `record R { x: Int @: Int }`,
  "fn f(x: Int @: Int) -> Int = 1",
  "fn f() -> Int = [g(1) @]",
]

test "a word that begins declarations gets the error that `where` does, in any place for a name" {
  set_time_limit(120s)
  template = places_for_names[each(0..places_for_names.size)]
  parts = template.split('@').list()
  for at in 1..parts.size {
    // The word is the first mistake, and may be used again after that.
    (before, after) = (parts[..at].join("x"), parts[at..].join("@"))
    for next in ["", "type A = B", `fn main() -> Text = ""`] {
      [expected] = headlines_of(["type Z = Z", "{before}where{after.replace("@", "x")}", next])
        else panic("it has one error")
      expect expected.starts_with("2:")
      for word in declaring_words {
        for later in ["x", word] {
          line = "{before}{word}{after.replace("@", later)}"
          expect headlines_of(["type Z = Z", line, next])
            == [expected.replace("`where`", "`{word}`")]
        }
      }
    }
  }
}

test "a declaration with a wrong name, or none, is told so wherever it is" {
  for (broken, wanted, found, column) in [
    ("type shape = A | B", "a type's name", "found `shape`", 6),
    ("type = A | B", "a type's name", "found `=`", 6),
    ("type match = A", "a type's name", "found `match`", 6),
    (`record { x: Int }`, "a record's name", "found `\{`", 8),
    ("interface", "an interface's name", "the declaration ends here", 10),
    (`impl[a] Show[a] {}`, "an interface's name", "found `[`", 5),
  ] {
    error = "{column}: expected {wanted}, with a capital, but {found}"
    for other in [
      "type A = B",
      "type A = B(Int)",
      `record R {}`,
      "fn f() -> Int = x",
      "fn f() -> Int = 1",
      `fn f() -> Text = "("`,
      "fn f() -> Int = [1]",
    ] {
      expect outcome([other, broken]) == "2:{error}" and outcome([broken, other]) == "1:{error}"
    }
  }
}
