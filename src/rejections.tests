import ./testing/outcomes { headlines_of }
import ./testing/snippets { derivable_interfaces, idle_main }

// The lines come before the interfaces, so they begin at line 1.
fn with_interfaces(lines: [Text]) -> List<Text> { lines + derivable_interfaces() }

test "the list follows the file, and not the order that declarations are checked in" {
  lines: List<Text> = [
    "fn z() -> Text = show(1)",
    "type T = T(Bool, Int) derives Show",
    `impl Show[List[a]] { fn show(x: List[a]) -> Text = show("") ++ show(True) }`,
    idle_main,
  ]

  expect headlines_of(with_interfaces(lines)) == [
    "1:18: missing requirement Show[Int]",
    "2:31: missing requirement Show[Bool]",
    "3:52: missing requirement Show[Text]",
  ]
  expect headlines_of(with_interfaces(lines.reversed())) == [
    "2:52: missing requirement Show[Text]",
    "2:64: missing requirement Show[Bool]",
    "3:31: missing requirement Show[Int]",
  ]
  expect headlines_of(with_interfaces([
    `fn z() -> Text = show(1) fn main() -> Text = show("") ++ show(2)`,
  ])) == ["1:18: missing requirement Show[Int]", "1:46: missing requirement Show[Text]"]
}

test "errors at one place are in the order that they're needed" {
  expect headlines_of(with_interfaces([
    "fn f(x: a, y: b) -> Int where Show[b], Eq[a], Eq[b] = 0",
    `fn main() -> Text = let g = f in int_to_text(g(1, ""))`,
    "interface All[a] extends Show[a], Eq[a] \{} impl All[Bool] \{}",
    "type T = T(List[Int], List[Text]) derives Ord",
  ]))
    == [
      "2:29: missing requirement Show[Text]",
      "2:29: missing requirement Eq[Int]",
      "2:29: missing requirement Eq[Text]",
      "3:49: missing requirement Show[Bool]",
      "3:49: missing requirement Eq[Bool]",
      "4:43: missing requirement Eq[T]",
      "4:43: missing requirement Ord[List[Int]]",
      "4:43: missing requirement Eq[List[Int]]",
      "4:43: missing requirement Ord[List[Text]]",
    ]
}

test "a variable or a ? anywhere in the missing requirement counts once for each declaration" {
  expect headlines_of(with_interfaces([
    "fn f(x: a) -> Text = show([x]) ++ show([]) ++ show([]) ++ show([x])",
    "fn g(x: a) -> Text = show([x]) ++ show([])",
    idle_main,
  ]))
    == [
      "1:22: missing requirement Show[List[a]]",
      "1:35: missing requirement Show[List[?]]",
      "2:22: missing requirement Show[List[a]]",
      "2:35: missing requirement Show[List[?]]",
    ]

  // The records have a variable, but what they lack doesn't.
  expect headlines_of(with_interfaces([
    "fn f(x: a) -> Text = show(Pair(True, x))",
    "fn g(x: a) -> Text = show(Pair(True, x))",
    "type Pair[a, b] = Pair(a, b) derives Show",
    idle_main,
  ])) == ["1:22: missing requirement Show[Bool]"]
}

test "an impl's methods are one declaration, and so is all that a type derives" {
  expect headlines_of(with_interfaces([
    "impl Two[List[a]] \{",
    "fn second(x: List[a]) -> Text = show(x)",
    "fn first(x: List[a]) -> Text = show(x) }",
    `interface Two[a] { fn first(x: a) -> Text fn second(x: a) -> Text }`,
    "type T[a] = T(List[a], a) derives Ord, Eq",
    idle_main,
  ]))
    == [
      "2:33: missing requirement Show[List[a]]",
      "5:35: missing requirement Ord[List[a]]",
      "5:35: missing requirement Eq[List[a]]",
    ]
}

test "an impl that lacks something gives its users no error" {
  expect headlines_of(with_interfaces([
    "fn main() -> Text = show(T(1))",
    "type T = T(Int) derives Show",
  ])) == ["2:25: missing requirement Show[Int]"]
}

// The function b is checked before c, though it's further down.
const two_lacks: List<Text> = [
  "fn c() -> Text = show(1)",
  `fn b() -> Text = show(True) ++ show("")`,
]

test "if anything else is wrong, the first error is the only one, of whichever kind" {
  for wrong in ["", "fn main() -> Int = 1", "{idle_main} fn z() -> Int = True"] {
    expect headlines_of(with_interfaces(two_lacks + [wrong]))
      == ["2:18: missing requirement Show[Bool]"]
  }

  for (wrong, error) in [
    ("fn a() -> Text = show(1) ++ 1", "3:29: expected Text, but found Int"),
    ("fn z() -> Int = )", "3:17: expected an expression, but found `)`"),
    (
      `type T = T derives Show impl Show[T] { fn show(x: T) -> Text = "" }`,
      "3:20: impl Show[T] overlaps impl Show[T]",
    ),
  ] {
    expect headlines_of(with_interfaces(two_lacks + [wrong, idle_main])) == [error]
  }
}

test "nesting too deeply once records are passed is something else that's wrong" {
  nested = "Box(".repeat(30) + "Unit" + ")".repeat(30)
  lines = two_lacks + ["type Unit = Unit derives Show type Box[a] = Box(a) derives Show"]
  main = "fn main() -> Text = show({nested}) ++ show(1)"
  expect headlines_of(with_interfaces(lines + [main + ` ++ ""`.repeat(966)]))
    == ["2:18: missing requirement Show[Bool]"]
  expect headlines_of(with_interfaces(lines + [main + ` ++ ""`.repeat(965)])) == [
    "1:18: missing requirement Show[Int]",
    "2:18: missing requirement Show[Bool]",
    "2:32: missing requirement Show[Text]",
  ]
}

test "the program may use the name of a missing record's stand-in" {
  expect headlines_of(with_interfaces([
    "fn missing_Show() -> Text = show(1) ++ show(True)",
    idle_main,
  ])) == ["1:29: missing requirement Show[Int]", "1:40: missing requirement Show[Bool]"]
}
