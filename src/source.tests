fn texts(file: Str) -> List<Text> { split(file).map(piece => piece.text) }

test "a declaration ends where the next begins, and comments between them are dropped" {
  expect texts("# one\ntype A = B # two\nfn f() -> A = B record R \{}\n")
    == ["type A = B", "fn f() -> A = B", "record R \{}"]
  expect texts(" # nothing\n").is_empty()
}

test "a byte order mark is only skipped at the start" {
  expect texts("\u{feff}x\u{feff}") == ["x\u{feff}"]
}

test "methods, function values and words in texts don't start a declaration" {
  for file in ["impl A[B] \{ fn f fn g }", "fn f() -> fn() -> A = fn() => B", `fn f "type"`] {
    expect texts(file) == [file]
  }
}

test "a brace that's left open only spoils its own declaration" {
  expect texts("impl A \{ type B fn f") == ["impl A \{", "type B", "fn f"]
  expect texts("fn f } fn g") == ["fn f }", "fn g"]
}

test "a place is found wherever its declaration is" {
  place = Place { declaration: 0, offset: 3 }
  expect locate("fn a\nfn b", place) == scan.Position { line: 1, column: 4 }
  expect locate("fn b\n  fn a", place) == scan.Position { line: 2, column: 6 }
}

// The parser reads each declaration's text again, and its places are found in the file again.
test "a declaration has the file's own tokens, each at the line and column that an editor shows" (
  words: List<Word>,
  has_mark: Bool,
) {
  // Without this space, a first word that's a mark would be the file's own.
  var file: Text = if has_mark { "\u{feff} " } else { " " }
  var written = List<(Text, scan.Position)>(), line = 1, column = 2
  for word in words {
    written.push((word.spelling, scan.Position { line, column }))
    file.add("{word.spelling}{word.gap}")
    (line, column) = if word.gap == " " {
      (line, column + word.spelling.char_count() + 1)
    } else {
      (line + 1, 1)
    }
  }

  var found = List<(Text, scan.Position)>()
  for declaration, text in texts(file).sorted() {
    for token in lexer.tokenize(text) {
      found.push((token.spelling, locate(file, Place { declaration, offset: token.offset })))
    }
  }

  expect found.sorted_by(((_, at)) => (at.line, at.column)) == written
}

table Word | spelling: Str | gap: Str {
  keyword  | "type"        | " "
  function | "fn"          | " "
  name     | "x"           | "\n"
  brace    | "\{"          | " # é\r\n"
  string   | `"é"`         | " "
  mark     | "\u{feff}"    | " "
}
