import ./testing/snippets { header_of, type_of }

fn Derivation.outline(self) -> Text {
  match @source {
    :given(assumption) => "given {assumption.text()}"
    :built(header, parts) => "{header.head.text()}({parts.map(part => part.outline()).join(", ")})"
  }
}

fn Gap.outline(self) -> Text {
  cause = @cause else return "no {@requirement.text()}"
  "{cause.header.head.text()}: {cause.unmet.outline()}"
}

// Resolves Show for a type, in a function that assumes Show[t].
fn show_for(subject: Str) -> Text {
  var impls = ImplTable()
  for text in [
    "Show[Int]",
    "Eq[Int]",
    "Show[List[a]] where Show[a]",
    "Show[Pair[a, b]] where Show[b], Eq[a]",
    "Show[Tag[a]]",
    "Show[Grid[List[a], Int]] where Show[a]",
  ] {
    expect impls.add(header_of(text)) is none
  }

  givens: Givens = Map.of_pairs([(Assumption { interface: "Show", variable: "t" }, none)])
  match resolve(impls, givens, Requirement { interface: "Show", subject: type_of(subject) }) {
    :found(derivation) => derivation.outline()
    :missing(gap) => gap.outline()
  }
}

test "a record is built from the records for its type's parts" {
  expect show_for("List[List[Int]]") == "List[a](List[a](Int()))"
  expect show_for("Pair[Int, List[t]]") == "Pair[a, b](List[a](given Show[t]), Int())"
  expect show_for("Grid[List[t], Int]") == "Grid[List[a], Int](given Show[t])"
  expect show_for("Tag[Bool]") == "Tag[a]()"
}

test "a gap leads to the requirement that's missing" {
  expect show_for("List[Pair[t, Int]]") == "List[a]: Pair[a, b]: no Eq[t]"
  expect show_for("List[a]") == "List[a]: no Show[a]"
  expect show_for("Grid[t, Int]") == "no Show[Grid[t, Int]]"
}
