import ./compiler
import ./testing/snippets { idle_main, show_interface, stub_impl }

test "a derivation has a step for each of an impl's parts, and for each parent on a route" {
  compiled = compiler.compile([
    show_interface(),
    `interface B[a] extends Show[a] {}`,
    `interface C[a] extends B[a] {}`,
    "type Pair[a, b] = Pair(a, b)",
    stub_impl("Show", "Int"),
    stub_impl("Show", "Pair[a, b]", ["Show[a]", "Show[b]"]),
    "fn f(x: a) -> Text where C[a] = show(Pair(x, 1))",
    idle_main,
  ])

  expect compiled.program.functions[2].comments == [
    `
      show needs Show[Pair[a, Int]], and gets show_Pair(c_a.parent_B.parent_Show, show_Int())
        Show[Pair[a, Int]] is built by impl Show[Pair[a, b]]
          Show[a] is a parent of B[a]
            B[a] is a parent of C[a]
              C[a] is assumed, so the caller passes it
          Show[Int] is built by impl Show[Int]
      `,
  ]
}
