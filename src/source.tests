fn texts(file: Str) -> List<Text> { split(file).map(piece => piece.text) }

test "a declaration ends where the next begins, and comments between them are dropped" {
  expect texts("# one\ntype A = B # two\nfn f() -> A = B record R \{}\n")
    == ["type A = B", "fn f() -> A = B", "record R \{}"]
  expect texts(" # nothing\n").is_empty()
}

test "methods, function values and words in texts don't start a declaration" {
  for file in ["impl A[B] \{ fn f fn g }", "fn f() -> fn() -> A = fn() => B", `fn f "type"`] {
    expect texts(file) == [file]
  }
}

test "a brace that's left open only spoils its own declaration" {
  expect texts("impl A \{ type B fn f") == ["impl A \{", "type B", "fn f"]
  expect texts("fn f } fn g") == ["fn f }", "fn g"]
}

test "a place is found wherever its declaration is" {
  place = Place { declaration: 0, offset: 3 }
  expect locate("fn a\nfn b", place) == scan.Position { line: 1, column: 4 }
  expect locate("fn b\n  fn a", place) == scan.Position { line: 2, column: 6 }
}
