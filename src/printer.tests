import ./parser

test "tidy declarations print as they were written" {
  for text in ["type Maybe[a] = None | Some(a)", "record Unit \{}", "record P \{\n  x: Int,\n}"] {
    expect data_type(parser.parse([text]).data_types[0]) == text
  }

  text = """
    fn total(xs: List[Int], _: fn() -> a) -> Int = match xs \{
      Nil => (1 + 2) * -(3 - (4 - 5)),
      Cons(x, rest) =>
        let point = P \{ x: (x: Int) } in
        if point.x > 0 then total(rest, fn() => forever("a\\n"))
        else 0,
    }
    """
  expect function(parser.parse([text]).functions[0]) == text
}

test "a long list has a line for each item" {
  item = "x".repeat(30)
  text = "fn f() -> a =\n  [\n    {item},\n    {item},\n  ]"
  expect function(parser.parse([text]).functions[0]) == text
}
