// Compares the advice to add an annotation with what annotations really do, on generated programs.
import random
import ./compiler
import ./testing/snippets { idle_main, show_interface, stub_impl }

// If any type in place of an unknown one would fit a record or a part of a head, one of these does.
const annotations: List<Text> = ["Int", "Bool", "a", "b", "List[Int]", "List[Bool]"]

const heads: List<Text> = [
  "Int",
  "List[Int]",
  "List[List[a]]",
  "Pair[Int, Bool]",
  "Pair[Bool, Bool]",
  "Pair[List[a], List[Int]]",
  "Pair[List[Int], List[Bool]]",
  "Pair[a, Int]",
  "Pair[Int, List[a]]",
]

// Nothing says what type u or v has. Each is one type, however often it's used.
const subjects: List<Text> = [
  "u", "[u]", "Pair(u, u)", "Pair(u, v)", "Pair(u, [u])", "Pair([u], v)", "Pair(x, u)",
  "Pair(1, u)",
]

const clauses: List<Text> = ["", "where Show[a]", "where Loud[b]", "where Other[a]"]

// No impl has a `where` clause, so a call compiles if any impl or record fits it.
fn with_call(impls: [Text], clause: Str, subject: Str, u: Str, v: Str) -> List<Text> {
  impls + [
    show_interface("t"),
    `interface Loud[t] extends Show[t] {}`,
    `interface Other[t] {}`,
    "type Pair[a, b] = Pair(a, b)",
    "fn any() -> a = any()",
    idle_main,
    "fn f(x: a, y: b) -> Text {clause} = let u = {u} in let v = {v} in show({subject})",
  ]
}

fn compiles(declarations: [Text]) -> Bool {
  _ = compiler.compile(declarations) catch _ { return false }
  true
}

test "an annotation is suggested just when some annotation makes the call compile" (seed: u64) {
  set_time_limit(120s)
  var rng = random.new(seed), impls = List<Text>()
  for head in rng.sample(heads, rng.below(4)) {
    impl = if rng.chance(0.2) { "impl Other[{head}] \{}" } else { stub_impl("Show", head) }

    // One that overlaps another is left out.
    if compiles(with_call(impls + [impl], "where Show[a]", "x", "1", "1")) { impls.push(impl) }
  }

  clause = clauses[rng.below(clauses.size)]
  for subject in subjects {
    _ = compiler.compile(with_call(impls, clause, subject, "any()", "any()")) catch rejection {
      :missing([lack]) = rejection else panic("only the call is wrong")
      could_help = (if subject == "u" { annotations + heads } else { annotations }).any(u => {
        annotations.first_items(if subject.contains("v") { annotations.size } else { 1 }).any(v => {
          compiles(with_call(impls, clause, subject, "(any(): {u})", "(any(): {v})"))
        })
      })

      expect lack.details.any(line => line.contains("add an annotation")) == could_help
      continue
    }
  }
}
