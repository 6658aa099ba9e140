import ./helpers { header_of, type_of }
import ./impl_table { ImplTable, Requirement }
import ./types { Type }

fn complaint(subject: Type) -> List<Text> {
  var impls = ImplTable()
  expect impls.add(header_of("Show[List[a]] where Show[a]")) is none
  :missing(gap) =
    resolver.resolve(impls, Map(), Requirement { interface: "Show", subject }) else return []
  problem = rejection(Place { declaration: 0, offset: 0 }, "show", gap)
  [problem.message] + problem.details
}

test "a rejection names the missing requirement, and how the call came to need it" {
  expect complaint(type_of("List[List[Bool]]")) == [
    "missing requirement Show[Bool]",
    "show needs Show[List[List[Bool]]]",
    "impl Show[List[a]] applies, but needs Show[List[Bool]]",
    "impl Show[List[a]] applies, but needs Show[Bool]",
  ]
}

test "it says what to do about a variable, or a type that isn't settled" {
  expect complaint(:variable("t")).last() == "add Show[t] to this declaration's `where` clause"
  expect complaint(:unknown(0)).last()
    == "nothing says what type ? is, so add an annotation such as ([]: List[Int])"
}
