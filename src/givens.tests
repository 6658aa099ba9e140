const family: Parents =
  Map.of_pairs([("Eq", List<Text>()), ("Hash", ["Eq"]), ("Ord", ["Eq"]), ("Key", ["Hash", "Ord"])])

fn of(interface: Str, variable: Str = "a") -> Assumption { Assumption { interface, variable } }

fn route_text(assumptions: [Assumption], wanted: Assumption) -> Text {
  givens = gather(assumptions, family)
  if not givens.has(wanted) { return "none" }
  route(givens, wanted).map(step => step.interface).join(" ")
}

test "a record brings its ancestors, for its own variable only" {
  expect route_text([of("Ord")], of("Eq")) == "Ord Eq"
  expect route_text([of("Eq")], of("Ord")) == "none"
  expect route_text([of("Ord")], of("Eq", "b")) == "none"
}

test "the shortest route is taken, and of those the one that's written first" {
  expect route_text([of("Key")], of("Eq")) == "Key Hash Eq"
  expect route_text([of("Key"), of("Ord")], of("Eq")) == "Ord Eq"
  expect route_text([of("Key"), of("Eq")], of("Eq")) == "Eq"
  expect route_text([of("Ord"), of("Hash")], of("Eq")) == "Ord Eq"
}
