import ./testing/snippets { header_of, type_of }

fn clause_text(clause: [Assumption]) -> Text { clause.map(each => each.text()).join(", ") }

// Each impl is given with its needs, such as `Eq[List[a]]`.
fn clauses_of(impls: [(Text, List<Text>)]) -> List<Text> {
  var table = ImplTable(), needs = List<Need>()
  for impl, (header, wanted) in impls {
    expect table.add(header_of(header)) is none
    for text in wanted {
      :named(interface, [subject]) = type_of(text) else panic("a need is about one type")
      needs.push(Need { impl, requirement: Requirement { interface, subject } })
    }
  }

  smallest(table, needs).map(clause => clause_text(clause.sorted_by(each => each.text())))
}

test "a need comes down to what the impls that meet it assume" {
  expect clauses_of([
    ("Eq[T[a, b, unused]]", ["Eq[Set[List[a]]]", "Eq[b]", "Eq[b]"]),
    ("Eq[Set[x]] where Ord[x]", []),
    ("Ord[List[x]] where Hash[x]", []),
  ]) == ["Eq[b], Hash[a]", "Ord[x]", "Hash[x]"]
}

test "a recursion asks for nothing by itself, even if its type grows" {
  expect clauses_of([("Eq[T[a]]", ["Eq[T[a]]", "Eq[T[T[a]]]"])]) == [""]
  expect clauses_of([("Eq[T[a]]", ["Eq[a]", "Eq[T[List[a]]]"]), ("Eq[List[x]] where Ord[x]", [])])
    == ["Eq[a], Ord[a]", "Ord[x]"]
}

test "an assumption reaches the impls that were looked at before it was found" {
  var needs: List<Text> = ["Eq[T[b, c, a, d]]"]
  needs.insert(each(0, 1), "Eq[a]")
  var impls: List<(Text, List<Text>)> = [("Eq[T[a, b, c, d]]", needs)]
  at = each(0, 1)
  impls.insert(at, ("Eq[U[x, y]]", ["Eq[T[Int, Int, y, x]]"]))
  clauses = clauses_of(impls)
  expect clauses[at] == "Eq[y]" and clauses[1 - at] == "Eq[a], Eq[b], Eq[c]"
}

test "a need that can't be met doesn't hide the others" {
  expect clauses_of([
    ("Eq[T[a, b]]", ["Eq[Pair[fn(a) -> a, b]]"]),
    ("Eq[Pair[x, y]] where Eq[x], Eq[y]", []),
  ])[0] == "Eq[b]"
}

test "a clause is listed by variable and then by interface, without what parents give" {
  parents: Parents = Map.of_pairs([("Eq", []), ("Ord", ["Eq"]), ("Top", ["Ord"]), ("Show", [])])
  clause = header_of("A[B] where Top[a], Show[z], Eq[a], Show[a], Eq[z]").assumptions
  expect clause_text(tidied(clause, ["z", "unused", "a"], parents))
    == "Eq[z], Show[z], Show[a], Top[a]"
}
