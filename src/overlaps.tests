// Two impls that could apply to one type are refused. impl_table.tests has more pairs of types.
import server/scenarios
import ./main { expect_errors }
import ./testing/outcomes { Reported, errors_of, headlines_of }
import ./testing/snippets { idle_main }

const tag = `interface Tag[a] {}`

test "overlapping impls are refused, though nothing uses them" {
  expect headlines_of([tag, `impl Tag[List[a]] {}`, `impl Tag[List[Int]] {}`, idle_main])
    == ["2:6: impl Tag[List[a]] overlaps impl Tag[List[Int]]"]
}

test "an overlap names a type that both impls apply to" {
  expect errors_of([tag, `impl Tag[fn(a) -> Int] {}`, `impl Tag[fn(Bool) -> b] {}`, idle_main])
    is [Reported { details: ["both would apply to fn(Bool) -> Int"], .. }]
}

test "the impl whose text comes later is blamed, wherever it is" with scenarios {
  declarations = `
    type Pair[a, b] = Pair(a, b)
    impl Tag[Pair[a, Int]] {}
    impl Tag[Pair[Bool, b]] {}
    `
  expect_errors([tag, declarations, idle_main], `
    main.dp:3:6: error: impl Tag[Pair[a, Int]] overlaps impl Tag[Pair[Bool, b]]
      both would apply to Pair[Bool, Int]
    `)
}
