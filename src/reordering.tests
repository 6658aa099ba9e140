import ./testing/author

// The proof is only about whole blocks, so it would say little if ordinary declarations weren't.
test "a valid program's declarations are whole, with or without comments around them" {
  for declaration in author.write(each(1, 2)).declarations() {
    commented = "# type \{\r\n  {declaration} # fn \"\r"
    claim is_whole(declaration) and is_whole(commented)
  }
}

test "a file may have a byte order mark, blank lines, and several declarations on a line" {
  blocks: List<Text> = ["type A = B fn f() -> A = B", "", "# a comment", "impl C[A] \{\n}"]
  file = "\u{feff}" + blocks.join("\n")
  claim is_made_of(file, blocks)
}

test "a part of a declaration isn't whole" {
  claim not is_whole("impl C[A] \{") and not is_whole("fn(x) => x") and not is_whole("}")
}

test "a declaration is whole with a reserved word for a field, but not without its own name" {
  claim is_whole(`record R { type: Int }`) and is_whole("fn f() -> A = r.type")
  claim is_whole("type shape = A") and not is_whole("type = A")
}
