// Which missing requirements are reported, where, and in what order.
import server/scenarios
import ./main { expect_errors }
import ./testing/outcomes { errors_of, headlines_of, outcome }
import ./testing/snippets {
  derivable_interfaces, eq_interface, idle_main, ord_interface, show_interface, with_library,
}

test "a call is rejected with the missing requirement" {
  expect outcome(with_library("twice([True])"))
    == "1:21: missing requirement Show[Bool]; twice needs Show[List[Bool]]; impl Show[List[a]] applies, but needs Show[Bool]"
  expect outcome(with_library(`""`, "fn f(x: a) -> Text where Show[a] = shout(x)"))
    == "2:36: missing requirement Loud[a]; shout needs Loud[a]; add Loud[a] to this declaration's `where` clause"
  expect outcome(with_library("show([])")).starts_with("1:21: missing requirement Show[?]; ")
  expect outcome(with_library("show(([]: List[Int]))")) == "."
}

test "one function's assumptions aren't another's" {
  expect outcome(with_library(`""`, "fn u(x: a) -> Text = show(x)"))
    .starts_with("2:22: missing requirement Show[a]; ")
}

test "an impl is rejected without its parents' impls" {
  expect outcome(with_library(`""`, `impl Loud[Bool] { fn shout(x: Bool) -> Text = "" }`))
    == "2:6: missing requirement Show[Bool]; impl Loud[Bool] needs Show[Bool]"
  expect outcome(with_library(`""`, `impl Loud[List[a]] { fn shout(x: List[a]) -> Text = "" }`))
    .starts_with("2:6: missing requirement Show[a]; ")
}

test "a rejection names the missing requirement, and how the call came to need it" {
  [error] = errors_of(with_library("show([[True]])")) else panic("it has one error")
  expect error.message == "missing requirement Show[Bool]"
  expect error.details == [
    "show needs Show[List[List[Bool]]]",
    "impl Show[List[a]] applies, but needs Show[List[Bool]]",
    "impl Show[List[a]] applies, but needs Show[Bool]",
  ]
}

test "every field's missing impls are listed together" with scenarios {
  declarations = `
    record Task { title: Text, days: Int, done: Bool } derives Eq, Ord, Show
    fn main() -> Text = "unused"
    `
  expect_errors(derivable_interfaces() + [declarations], `
    main.dp:4:60: error: missing requirement Eq[Text]
      the field title of Task needs Eq[Text]
    main.dp:4:60: error: missing requirement Eq[Int]
      the field days of Task needs Eq[Int]
    main.dp:4:60: error: missing requirement Eq[Bool]
      the field done of Task needs Eq[Bool]
    main.dp:4:64: error: missing requirement Ord[Text]
      the field title of Task needs Ord[Text]
    main.dp:4:64: error: missing requirement Ord[Int]
      the field days of Task needs Ord[Int]
    main.dp:4:64: error: missing requirement Ord[Bool]
      the field done of Task needs Ord[Bool]
    main.dp:4:69: error: missing requirement Show[Text]
      the field title of Task needs Show[Text]
    main.dp:4:69: error: missing requirement Show[Int]
      the field days of Task needs Show[Int]
    main.dp:4:69: error: missing requirement Show[Bool]
      the field done of Task needs Show[Bool]
    `)
}

test "a requirement is reported once, for a call or for a function that's used as a value"
    with scenarios {
  declarations = `
    impl Show[List[a]] where Show[a] { fn show(x: List[a]) -> Text = match x { Nil => "", Cons(h, t) => show(h) ++ show(t) } }
    fn main() -> Text =
      show([True]) ++ show(False)
      ++ (let held = show in held("a"))
    `
  expect_errors([show_interface(), declarations], `
    main.dp:4:3: error: missing requirement Show[Bool]
      show needs Show[List[Bool]]
      impl Show[List[a]] applies, but needs Show[Bool]
    main.dp:5:18: error: missing requirement Show[Text]
      show needs Show[Text]
    `)
}

test "a requirement of a type variable is reported once for each declaration" with scenarios {
  declarations = `
    fn first(x: a) -> Text = show(x) ++ show(x)
    fn last(x: a) -> Text = show(x)
    fn main() -> Text = "unused"
    `
  expect_errors([show_interface(), declarations], """
    main.dp:2:26: error: missing requirement Show[a]
      show needs Show[a]
      add Show[a] to this declaration's `where` clause
    main.dp:3:25: error: missing requirement Show[a]
      show needs Show[a]
      add Show[a] to this declaration's `where` clause
    """)
}

test "each of a call's records gives one error" with scenarios {
  declarations = `
    type Pair[a, b] = Pair(a, b) derives Show
    fn both(x: a, y: b) -> Text where Show[a], Show[b] = show(x) ++ show(y)
    fn main() -> Text = both(Pair(True, "a"), 1) ++ show([1])
    `
  expect_errors([show_interface(), declarations], `
    main.dp:4:21: error: missing requirement Show[Bool]
      both needs Show[Pair[Bool, Text]]
      impl Show[Pair[a, b]] applies, but needs Show[Bool]
    main.dp:4:21: error: missing requirement Show[Int]
      both needs Show[Int]
    main.dp:4:49: error: missing requirement Show[List[Int]]
      show needs Show[List[Int]]
    `)
}

test "an impl's missing parent is listed with what its methods lack" with scenarios {
  declarations = `
    impl Ord[List[Int]] {
      fn less(x: List[Int], y: List[Int]) -> Bool = !equal(x, y) && less(1, 2)
    }
    fn main() -> Text = "unused"
    `
  expect_errors([eq_interface(), ord_interface(), declarations], `
    main.dp:3:6: error: missing requirement Eq[List[Int]]
      impl Ord[List[Int]] needs Eq[List[Int]]
    main.dp:4:65: error: missing requirement Ord[Int]
      less needs Ord[Int]
    `)
}

test "a type error that comes first is the only error" with scenarios {
  declarations = `
    fn broken() -> Int = "a"
    fn main() -> Text = show(1) ++ show(True)
    `
  expect_errors([show_interface(), declarations], `
    main.dp:2:22: error: expected Int, but found Text
    `)
}

// Main shows a value of each of these types in turn, from line 15 on.
fn showing(names: Str) -> Text {
  types = "ABCDEFGHIJKL".chars.map(name => "type {name} = {name}\n").join("")
  calls = names.chars.map(name => "  ++ show({name})\n").join("")
  "{show_interface()}\n{types}fn main() -> Text = \"\"\n{calls}"
}

test "ten errors are shown, and any other requirements are counted once" with scenarios {
  (names, ending) = each(
    ("ABCDEFGHIJ", ""),
    ("ABCDEFGHIJA", ""),
    ("ABCDEFGHIJK", "\nand 1 more"),
    ("ABCDEFGHIJKLAL", "\nand 2 more"),
  )

  first_ten = List.filled_by(10, at => {
    requirement = "Show[{names[at..at + 1]}]"
    "main.dp:{15 + at}:6: error: missing requirement {requirement}\n  show needs {requirement}"
  })

  expect_errors([showing(names)], first_ten.join("\n") + ending)
}

// The lines come before the interfaces, so they begin at line 1.
fn with_interfaces(lines: [Text]) -> List<Text> { lines + derivable_interfaces() }

test "the list follows the file, and not the order that declarations are checked in" {
  lines: List<Text> = [
    "fn z() -> Text = show(1)",
    "type T = T(Bool, Int) derives Show",
    `impl Show[List[a]] { fn show(x: List[a]) -> Text = show("") ++ show(True) }`,
    idle_main,
  ]

  expect headlines_of(with_interfaces(lines)) == [
    "1:18: missing requirement Show[Int]",
    "2:31: missing requirement Show[Bool]",
    "3:52: missing requirement Show[Text]",
  ]
  expect headlines_of(with_interfaces(lines.reversed())) == [
    "2:52: missing requirement Show[Text]",
    "2:64: missing requirement Show[Bool]",
    "3:31: missing requirement Show[Int]",
  ]
  expect headlines_of(with_interfaces([
    `fn z() -> Text = show(1) fn main() -> Text = show("") ++ show(2)`,
  ])) == ["1:18: missing requirement Show[Int]", "1:46: missing requirement Show[Text]"]
}

test "errors at one place are in the order that they're needed" {
  expect headlines_of(with_interfaces([
    "fn f(x: a, y: b) -> Int where Show[b], Eq[a], Eq[b] = 0",
    `fn main() -> Text = let g = f in int_to_text(g(1, ""))`,
    "interface All[a] extends Show[a], Eq[a] \{} impl All[Bool] \{}",
    "type T = T(List[Int], List[Text]) derives Ord",
  ]))
    == [
      "2:29: missing requirement Show[Text]",
      "2:29: missing requirement Eq[Int]",
      "2:29: missing requirement Eq[Text]",
      "3:49: missing requirement Show[Bool]",
      "3:49: missing requirement Eq[Bool]",
      "4:43: missing requirement Eq[T]",
      "4:43: missing requirement Ord[List[Int]]",
      "4:43: missing requirement Eq[List[Int]]",
      "4:43: missing requirement Ord[List[Text]]",
    ]
}

test "a variable or a ? anywhere in the missing requirement counts once for each declaration" {
  expect headlines_of(with_interfaces([
    "fn f(x: a) -> Text = show([x]) ++ show([]) ++ show([]) ++ show([x])",
    "fn g(x: a) -> Text = show([x]) ++ show([])",
    idle_main,
  ]))
    == [
      "1:22: missing requirement Show[List[a]]",
      "1:35: missing requirement Show[List[?]]",
      "2:22: missing requirement Show[List[a]]",
      "2:35: missing requirement Show[List[?]]",
    ]

  // The records have a variable, but what they lack doesn't.
  expect headlines_of(with_interfaces([
    "fn f(x: a) -> Text = show(Pair(True, x))",
    "fn g(x: a) -> Text = show(Pair(True, x))",
    "type Pair[a, b] = Pair(a, b) derives Show",
    idle_main,
  ])) == ["1:22: missing requirement Show[Bool]"]
}

test "an impl's methods are one declaration, and so is all that a type derives" {
  expect headlines_of(with_interfaces([
    "impl Two[List[a]] \{",
    "fn second(x: List[a]) -> Text = show(x)",
    "fn first(x: List[a]) -> Text = show(x) }",
    `interface Two[a] { fn first(x: a) -> Text fn second(x: a) -> Text }`,
    "type T[a] = T(List[a], a) derives Ord, Eq",
    idle_main,
  ]))
    == [
      "2:33: missing requirement Show[List[a]]",
      "5:35: missing requirement Ord[List[a]]",
      "5:35: missing requirement Eq[List[a]]",
    ]
}

test "an impl that lacks something gives its users no error" {
  expect headlines_of(with_interfaces([
    "fn main() -> Text = show(T(1))",
    "type T = T(Int) derives Show",
  ])) == ["2:25: missing requirement Show[Int]"]
}

// The function b is checked before c, though it's further down.
const two_lacks: List<Text> = [
  "fn c() -> Text = show(1)",
  `fn b() -> Text = show(True) ++ show("")`,
]

test "if anything else is wrong, the first error is the only one, of whichever kind" {
  for wrong in ["", "fn main() -> Int = 1", "{idle_main} fn z() -> Int = True"] {
    expect headlines_of(with_interfaces(two_lacks + [wrong]))
      == ["2:18: missing requirement Show[Bool]"]
  }

  for (wrong, error) in [
    ("fn a() -> Text = show(1) ++ 1", "3:29: expected Text, but found Int"),
    ("fn z() -> Int = )", "3:17: expected an expression, but found `)`"),
    (
      `type T = T derives Show impl Show[T] { fn show(x: T) -> Text = "" }`,
      "3:20: impl Show[T] overlaps impl Show[T]",
    ),
  ] {
    expect headlines_of(with_interfaces(two_lacks + [wrong, idle_main])) == [error]
  }
}

test "nesting too deeply once records are passed is something else that's wrong" {
  nested = "Box(".repeat(30) + "Unit" + ")".repeat(30)
  lines = two_lacks + ["type Unit = Unit derives Show type Box[a] = Box(a) derives Show"]
  main = "fn main() -> Text = show({nested}) ++ show(1)"
  expect headlines_of(with_interfaces(lines + [main + ` ++ ""`.repeat(966)]))
    == ["2:18: missing requirement Show[Bool]"]
  expect headlines_of(with_interfaces(lines + [main + ` ++ ""`.repeat(965)])) == [
    "1:18: missing requirement Show[Int]",
    "2:18: missing requirement Show[Bool]",
    "2:32: missing requirement Show[Text]",
  ]
}

test "the program may use the name of a missing record's stand-in" {
  expect headlines_of(with_interfaces([
    "fn missing_Show() -> Text = show(1) ++ show(True)",
    idle_main,
  ])) == ["1:29: missing requirement Show[Int]", "1:40: missing requirement Show[Bool]"]
}
