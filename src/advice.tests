// The advice that ends a missing requirement's error: to assume it, or to add an annotation.
import random
import server/scenarios
import ./compiler
import ./main { expect_errors }
import ./testing/outcomes { Reported, errors_of }
import ./testing/snippets { idle_main, show_int, show_interface, stub_impl }

test "no annotation is suggested if no impl could fit" with scenarios {
  expect_errors([show_interface(), show_int, "fn main() -> Text = show([]) ++ show(True)"], `
    main.dp:3:21: error: missing requirement Show[List[?]]
      show needs Show[List[?]]
    main.dp:3:33: error: missing requirement Show[Bool]
      show needs Show[Bool]
    `)
}

test "an annotation is suggested if an impl could fit" with scenarios {
  lists = `impl Show[List[Int]] { fn show(x: List[Int]) -> Text = "list" }`
  expect_errors([show_interface(), show_int, lists, "fn main() -> Text = show([])"], `
    main.dp:4:21: error: missing requirement Show[List[?]]
      show needs Show[List[?]]
      nothing says what type ? is, so add an annotation such as ([]: List[Int])
    `)
}

test "an annotation is suggested if a record that the declaration has through a parent could fit"
    with scenarios {
  declarations = `
    interface Loud[a] extends Show[a] {}
    fn any() -> a = any()
    fn with(x: a) -> Text where Loud[a] = show(any())
    fn bare(x: a) -> Text = show(any())
    fn main() -> Text = show(1)
    `
  expect_errors([show_interface(), declarations], `
    main.dp:4:39: error: missing requirement Show[?]
      show needs Show[?]
      nothing says what type ? is, so add an annotation such as ([]: List[Int])
    main.dp:5:25: error: missing requirement Show[?]
      show needs Show[?]
    main.dp:6:21: error: missing requirement Show[Int]
      show needs Show[Int]
    `)
}

const annotate = "nothing says what type ? is, so add an annotation such as ([]: List[Int])"

// The error for showing the subject, in which x has the type t. Nothing says what type u or v has.
fn error_for(subject: Str) -> Reported {
  [error] = errors_of([
    show_interface(),
    `interface Never[a] {}`,
    "type Maybe[a] = Some(a)",
    "type Set[a] = Set(a)",
    "type Pair[a, b] = Pair(a, b)",
    "type Three[a, b, c] = Three(a, b, c)",
    stub_impl("Show", "List[a]", ["Show[a]"]),
    stub_impl("Show", "Maybe[List[a]]", ["Never[a]"]),
    stub_impl("Show", "Three[Pair[Int, a], Pair[b, Int], Pair[Bool, c]]"),
    "fn any() -> a = any()",
    "fn f(x: t) -> Text = let u = any() in let v = any() in show({subject})",
    idle_main,
  ]) else panic("only the call is wrong")
  error
}

test "it says what to do about a variable, or a type that isn't settled" {
  expect error_for("x").details.last() == "add Show[t] to this declaration's `where` clause"
  for unsettled in ["u", "Some(u)"] { expect error_for(unsettled).details.last() == annotate }
}

test "an annotation is only suggested if one type for each unknown could fit" {
  expect error_for("Three(u, u, v)").details.last() == annotate
  expect error_for("Three(u, v, v)").details.last() == annotate
  for (hopeless, requirement) in [
    ("Three(u, u, u)", "Show[Three[?, ?, ?]]"),
    ("Set(u)", "Show[Set[?]]"),
  ] {
    error = error_for(hopeless)
    expect error.message == "missing requirement {requirement}"
    expect error.details == ["show needs {requirement}"]
  }

  expect error_for("[Set(u)]").details.last()
    == "impl Show[List[a]] applies, but needs Show[Set[?]]"
}

// The rest compares the advice with what annotations really do, on generated programs.

// If any type in place of an unknown one would fit a record or a part of a head, one of these does.
const annotations: List<Text> = ["Int", "Bool", "a", "b", "List[Int]", "List[Bool]"]

const heads: List<Text> = [
  "Int",
  "List[Int]",
  "List[List[a]]",
  "Pair[Int, Bool]",
  "Pair[Bool, Bool]",
  "Pair[List[a], List[Int]]",
  "Pair[List[Int], List[Bool]]",
  "Pair[a, Int]",
  "Pair[Int, List[a]]",
]

// Nothing says what type u or v has. Each is one type, however often it's used.
const subjects: List<Text> = [
  "u", "[u]", "Pair(u, u)", "Pair(u, v)", "Pair(u, [u])", "Pair([u], v)", "Pair(x, u)",
  "Pair(1, u)",
]

const clauses: List<Text> = ["", "where Show[a]", "where Loud[b]", "where Other[a]"]

// No impl has a `where` clause, so a call compiles if any impl or record fits it.
fn with_call(impls: [Text], clause: Str, subject: Str, u: Str, v: Str) -> List<Text> {
  impls + [
    show_interface("t"),
    `interface Loud[t] extends Show[t] {}`,
    `interface Other[t] {}`,
    "type Pair[a, b] = Pair(a, b)",
    "fn any() -> a = any()",
    idle_main,
    "fn f(x: a, y: b) -> Text {clause} = let u = {u} in let v = {v} in show({subject})",
  ]
}

fn compiles(declarations: [Text]) -> Bool {
  _ = compiler.compile(declarations) catch _ { return false }
  true
}

test "an annotation is suggested just when some annotation makes the call compile" (seed: u64) {
  set_time_limit(120s)
  var rng = random.new(seed), impls = List<Text>()
  for head in rng.sample(heads, rng.below(4)) {
    impl = if rng.chance(0.2) { "impl Other[{head}] \{}" } else { stub_impl("Show", head) }

    // One that overlaps another is left out.
    if compiles(with_call(impls + [impl], "where Show[a]", "x", "1", "1")) { impls.push(impl) }
  }

  clause = clauses[rng.below(clauses.size)]
  for subject in subjects {
    _ = compiler.compile(with_call(impls, clause, subject, "any()", "any()")) catch rejection {
      :missing([lack]) = rejection else panic("only the call is wrong")
      could_help = (if subject == "u" { annotations + heads } else { annotations }).any(u => {
        annotations.first_items(if subject.contains("v") { annotations.size } else { 1 }).any(v => {
          compiles(with_call(impls, clause, subject, "(any(): {u})", "(any(): {v})"))
        })
      })

      expect lack.details.any(line => line.contains("add an annotation")) == could_help
      continue
    }
  }
}
