import ./testing/snippets { header_of, type_of }

fn shared_by(first: Str, second: Str) -> Text {
  var impls = ImplTable()
  expect impls.add(header_of(first)) is none
  impls.add(header_of(second)).map(overlap => overlap.shared.text()) else "nothing"
}

test "impls overlap when some type fits both, whichever comes first" {
  for (first, second, shared) in [
    ("Eq[Int]", "Eq[Int]", "Eq[Int]"),
    ("Eq[List[a]] where Eq[a]", "Eq[List[Int]]", "Eq[List[Int]]"),
    ("Eq[Pair[a, Int]]", "Eq[Pair[Bool, a]]", "Eq[Pair[Bool, Int]]"),
    ("Eq[fn(a) -> b]", "Eq[fn(Int) -> Int]", "Eq[fn(Int) -> Int]"),
    ("Eq[Int]", "Show[Int]", "nothing"),
    ("Eq[List[Int]]", "Eq[List[Bool]]", "nothing"),
    ("Eq[Pair[a, Int]]", "Eq[Pair[a, List[b]]]", "nothing"),
    ("Eq[fn(a) -> b]", "Eq[fn(a, b) -> c]", "nothing"),
  ] {
    expect shared_by(first, second) == shared and shared_by(second, first) == shared
  }
}

test "an impl is found for the types that fit it, but not for a variable that only might" {
  var impls = ImplTable()
  headers = ["Eq[List[Int]]", "Eq[List[List[a]]]", "Show[List[a]]"].map(text => header_of(text))
  for header in headers { expect impls.add(header) is none }
  expect impls.find(Requirement { interface: "Eq", subject: type_of("List[List[Int]]") })
    == headers[1]
  expect impls.find(Requirement { interface: "Show", subject: type_of("List[b]") }) == headers[2]
  expect impls.find(Requirement { interface: "Eq", subject: type_of("List[b]") }) is none
}
