import ./compiler
import ./testing/snippets { header_of, idle_main, show_interface, stub_impl, type_of }
import ./impl_table { ImplTable, Requirement }
import ./types { Type }

fn complaint(subject: Type) -> List<Text> {
  var impls = ImplTable()
  for header in [
    "Show[List[a]] where Show[a]",
    "Show[Maybe[List[a]]] where Never[a]",
    "Show[Three[Pair[Int, a], Pair[b, Int], Pair[Bool, c]]]",
  ] {
    expect impls.add(header_of(header)) is none
  }

  :missing(gap) =
    resolver.resolve(impls, Map(), Requirement { interface: "Show", subject }) else return []
  problem = lack(Place { declaration: 0, offset: 0 }, "show", gap, impls, Map()).problem()
  [problem.message] + problem.details
}

test "it says what to do about a variable, or a type that isn't settled" {
  expect complaint(:variable("t")).last() == "add Show[t] to this declaration's `where` clause"
  for unsettled in [Type.unknown(0), :named("Maybe", [:unknown(0)])] {
    expect complaint(unsettled).last()
      == "nothing says what type ? is, so add an annotation such as ([]: List[Int])"
  }
}

test "an annotation is only suggested if one type for each unknown could fit" {
  (u, v) = (Type.unknown(0), Type.unknown(1))
  expect complaint(:named("Three", [u, u, v])).last()?.starts_with("nothing says") == true
  expect complaint(:named("Three", [u, v, v])).last()?.starts_with("nothing says") == true
  for hopeless in [Type.named("Three", [u, u, u]), :named("Set", [u])] {
    requirement = "Show[{hopeless.text()}]"
    expect complaint(hopeless) == ["missing requirement {requirement}", "show needs {requirement}"]
  }

  expect complaint(types.list_of(:named("Set", [u]))).last()
    == "impl Show[List[a]] applies, but needs Show[Set[?]]"
}

test "a derivation has a step for each of an impl's parts, and for each parent on a route" {
  compiled = compiler.compile([
    show_interface(),
    `interface B[a] extends Show[a] {}`,
    `interface C[a] extends B[a] {}`,
    "type Pair[a, b] = Pair(a, b)",
    stub_impl("Show", "Int"),
    stub_impl("Show", "Pair[a, b]", ["Show[a]", "Show[b]"]),
    "fn f(x: a) -> Text where C[a] = show(Pair(x, 1))",
    idle_main,
  ])

  expect compiled.program.functions[2].comments == [
    `
      show needs Show[Pair[a, Int]], and gets show_Pair(c_a.parent_B.parent_Show, show_Int())
        Show[Pair[a, Int]] is built by impl Show[Pair[a, b]]
          Show[a] is a parent of B[a]
            B[a] is a parent of C[a]
              C[a] is assumed, so the caller passes it
          Show[Int] is built by impl Show[Int]
      `,
  ]
}
