fn kinds(text: Str) -> List<Kind> { tokenize(text).map(token => token.kind) }

test "each kind of token" {
  expect kinds(`fn show Int 42 -> "a\n" # a comment`)
    == [:keyword, :lower_name, :upper_name, :number, :symbol, :string("a\n")]
}

test "the longest symbol is taken" {
  expect tokenize("a+++b=>=").map(token => token.spelling) == ["a", "++", "+", "b", "=>", "="]
}

test "a mistake is one token, and those after it are still read" {
  for mistake in ["é", "\u{feff}", "@", "&", "1x", `"\q"`, "\"\u{1b}\"", "\"open\n"] {
    expect kinds("{mistake} x") is [:invalid(_), :lower_name]
  }
}

test "a quoted text reads back" (value: Text) {
  is_writable = value.char_list().all(c => c == '\n' or c == '\t' or not c.is_unsafe_to_print())
  if is_writable {
    expect kinds(quote(value)) == [:string(value)]
  } else {
    expect kinds(quote(value)) is [:invalid(_), ..]
  }
}

test "each token is spelled as the text has it" (text: Text) {
  for token in tokenize(text) { expect text[token.offset..].starts_with(token.spelling) }
}

test "braces and commas are symbols" {
  expect kinds(`{a, }`) == [:symbol, :lower_name, :symbol, :symbol]
}

test "a text ends at a quote that isn't escaped, or else with its line" {
  expect tokenize(`"\\" "\"#" "\` + "\r\n\"é").map(token => token.spelling)
    == [`"\\"`, `"\"#"`, `"\`, `"é`]
}
