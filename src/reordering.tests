// Reordering declarations changes neither what a program compiles to nor why it's rejected.
import random
import server/scenarios
import ./compiler
import ./lexer
import ./main { expect_errors }
import ./missing { Lack }
import ./source
import ./testing/author
import ./testing/outcomes { errors_of, outcome }
import ./testing/snippets { idle_main, library, with_library }

test "shuffling a file changes neither what it compiles to nor why it's rejected" (seed: u64) {
  ending = each(`show([1])`, `show(True) ++ shout("")`, `"" fn f() -> A = 1 fn g() -> B = 1`)
  var declarations = source.split("{library} fn main() -> Text = {ending}").map(piece => piece.text)
  before = listing(declarations.join("\n"))
  var rng = random.new(seed)
  rng.shuffle(edit declarations)
  expect listing(declarations.join(" # moved\n\n")) == before
  expect listing(declarations.join(" ")) == before
}

fn listing(file: Str) -> Text {
  compiler.compile_file(file).text catch rejection { "{rejection}" }
}

test "an error is reported at the same word, wherever its declaration is moved" with scenarios {
  (first, second) = (each(0..3), each(0..4))
  var lines: List<Text> = ["type A = B", "fn z() -> A = 1"]
  lines.insert(first, "fn a() -> A = B")
  lines.insert(second, "  fn main() -> Text = B")
  expect_errors(lines, "main.dp:{second + 1}:23: error: expected Text, but found A")
}

test "a brace that's left open is reported there, wherever its declaration is moved"
    with scenarios {
  others = "{idle_main}\nfn greet(who: Text) -> Text = \"hello, \" ++ who"
  for (broken, column) in [
    (`record R { x: Int`, 10),
    (`record R { x:`, 10),
    (`fn f() -> Int = match True { _ => 1`, 28),
    (`interface A[a] { fn f(x: a) -> Int`, 16),
    (`impl A[Int] { fn f(x: Int) -> Int = x`, 13),
    (`impl A[Int] { fn f() -> Int = match True { _ => 1 fn g() -> Int = 2 }`, 42),
  ] {
    error = "{column}: error: this `\{` isn't closed"
    expect_errors([broken, others], "main.dp:1:{error}")
    expect_errors([others, broken], "main.dp:3:{error}")
  }
}

const shapes: [u8] = embed "../examples/shapes.dp"

// Each error, with its line's text in place of that line's number.
fn blamed(lines: [Text]) -> List<(Text, Text?, Int?)> {
  errors_of(lines).map(error => {
    (error.message, error.position.map(at => lines[at.line - 1]), error.position?.column)
  })
}

fn lacks_of(lines: [Text]) -> List<Lack>? {
  _ = compiler.compile_file(lines.join("\n")) catch rejection {
    if rejection is :missing(lacks) { return lacks }
  }

  none
}

fn expect_same_errors(lines: [Text], moved: [Text]) {
  // A list of missing requirements follows the file, but what it's made from doesn't.
  if lacks_of(lines) is some(lacks) {
    expect lacks_of(moved) == lacks
  } else {
    expect blamed(moved) == blamed(lines)
  }
}

// The damage below seldom leads to this.
test "a program lacks the same requirements when it's reversed" {
  lines = with_library("show(True)", `fn f() -> Text = show("") ++ show(False)`)
  expect lacks_of(lines)?.size == 3
  expect_same_errors(lines, lines.reversed())
}

// Cuts the words short, or drops, adds or replaces one. The first two are kept, so that they still
// begin a declaration.
fn damaged(edit rng: random.Rng, words: [Text]) -> List<Text> {
  at = 2 + rng.below(words.size - 2)
  other = copy (words + ["\{", "}", "\""])[rng.below(words.size + 3)]
  words[..at] + match rng.below(4) {
    0 => List<Text>()
    1 => copy words[at + 1..]
    2 => [other] + words[at..]
    else => [other] + words[at + 1..]
  }
}

// The proof leaves out a declaration that doesn't close its braces.
test "a damaged declaration gets the same error at the same word, wherever it is" (seed: u64) {
  set_time_limit(120s)
  var rng = random.new(seed)
  declarations = source.split(shapes.utf8_lossy())
    .map(piece => lexer.tokenize(piece.text).map(token => token.spelling))

  for _ in 0..10 {
    var lines = declarations.map(words => words.join(" "))
    victim = rng.below(lines.size)
    _ = lines.remove(victim)
    lines.push(damaged(edit rng, declarations[victim]).join(" "))
    expect_same_errors(lines, rng.sample(lines, lines.size))
  }
}

// The proof also leaves out a declaration that has no name.
test "a declaration with a wrong name, or none, is told so wherever it is" {
  for (broken, wanted, found, column) in [
    ("type shape = A | B", "a type's name", "found `shape`", 6),
    ("type = A | B", "a type's name", "found `=`", 6),
    ("type match = A", "a type's name", "found `match`", 6),
    (`record { x: Int }`, "a record's name", "found `\{`", 8),
    ("interface", "an interface's name", "the declaration ends here", 10),
    (`impl[a] Show[a] {}`, "an interface's name", "found `[`", 5),
  ] {
    error = "{column}: expected {wanted}, with a capital, but {found}"
    for other in [
      "type A = B",
      "type A = B(Int)",
      `record R {}`,
      "fn f() -> Int = x",
      "fn f() -> Int = 1",
      `fn f() -> Text = "("`,
      "fn f() -> Int = [1]",
    ] {
      expect outcome([other, broken]) == "2:{error}" and outcome([broken, other]) == "1:{error}"
    }
  }
}

// The proof is only about whole blocks, so it would say little if ordinary declarations weren't.
test "a valid program's declarations are whole, with or without comments around them" {
  for declaration in author.write(each(1, 2)).declarations() {
    commented = "# type \{\r\n  {declaration} # fn \"\r"
    claim is_whole(declaration) and is_whole(commented)
  }
}

test "a file may have a byte order mark, blank lines, and several declarations on a line" {
  blocks: List<Text> = ["type A = B fn f() -> A = B", "", "# a comment", "impl C[A] \{\n}"]
  file = "\u{feff}" + blocks.join("\n")
  claim is_made_of(file, blocks)
}

test "a part of a declaration isn't whole" {
  claim not is_whole("impl C[A] \{") and not is_whole("fn(x) => x") and not is_whole("}")
}

test "a declaration is whole with a reserved word for a field, but not without its own name" {
  claim is_whole(`record R { type: Int }`) and is_whole("fn f() -> A = r.type")
  claim is_whole("type shape = A") and not is_whole("type = A")
}
