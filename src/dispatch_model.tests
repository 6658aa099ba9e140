// Compares which impls are accepted, and which one each call gets, with a model, on generated
// programs. The model holds types as text, and matches them by trying every substitution.
//
// Each impl's method returns the impl's name, followed by what its assumptions' methods return. So
// what a program prints shows every record that was passed.
import random
import ./testing/outcomes { compiled_from, output_of }

table Kind | title: Str | parents: List<Text> {
  base     | "Base"     | []
  left     | "Left"     | ["base"]
  right    | "Right"    | ["base"]
  both     | "Both"     | ["left", "right"]
}

fn Kind.parent_kinds(self) -> List<Kind> { @parents.filter_map(name => Kind.from_name(name)) }

fn Kind.includes(self, other: Kind) -> Bool {
  self == other or @parent_kinds().any(parent => parent.includes(other))
}

// x and y are the only type variables, and no other name has those letters.
const heads: List<Text> = "Int; Bool; List[x]; List[Int]; List[List[x]]; Pair[x, y]; Pair[x, Int]; Pair[Bool, y]; Pair[List[x], y]".split_text(
  "; "
).map(head => copy head)

fn filled(head: Str, x: Str, y: Str) -> Text {
  head.replace("y", "@").replace("x", x).replace("@", y)
}

fn small_types(leaves: [Text]) -> List<Text> {
  leaves
    + leaves.map(leaf => "List[{leaf}]")
    + leaves.flat_map(x => leaves.map(y => "Pair[{x}, {y}]"))
}

// Every type that's written somewhere inside this one.
fn parts_of(subject: Str) -> List<Text> {
  var parts = List<Text>()
  for start in 0..subject.size {
    if start > 0 and subject[start - 1] is not '[' | ' ' { continue }
    var end = start, open = 0
    while end < subject.size and (open > 0 or subject[end] is not ',' | ']') {
      if subject[end] == '[' { open += 1 }
      if subject[end] == ']' { open -= 1 }
      end += 1
    }

    parts.push_unique(subject[start..end])
  }

  parts
}

// What x and y have to be for the head to become the subject, if anything would do.
fn filling(head: Str, subject: Str) -> (Text, Text)? {
  parts = parts_of(subject)
  for x in parts {
    for y in parts {
      if filled(head, x, y) == subject { return (x, y) }
    }
  }

  none
}

// The heads are shallow, so if two of them share any type, they share one that's made like this.
fn overlap(first: Str, second: Str) -> Bool {
  parts = small_types(["Int", "Bool"])
  parts.any(x => parts.any(y => filling(second, filled(first, x, y)) is not none))
}

const overlapping = Set.of(
  heads.flat_map(
    first => heads.filter(second => overlap(first, second)).map(second => (first, second))
  )
)

type Need = (Kind, Text)
type Rule { kind: Kind, head: Text, needs: List<Need> }
type Lacks { requirement: Text }

// What the method of `kind` returns for the type.
fn describe(rules: [Rule], assumed: [Need], kind: Kind, subject: Str) -> Text {
  if assumed.any(((given, variable)) => variable == subject and given.includes(kind)) {
    return "given"
  }

  applying = rules.filter(rule => rule.kind == kind and filling(rule.head, subject) is not none)
  expect applying.size <= 1
  [rule] = applying else fail Lacks { requirement: "{kind.title}[{subject}]" }
  (x, y) = filling(rule.head, subject) else panic("the rule applies")
  parts =
    rule.needs.map(((needed, variable)) => describe(rules, assumed, needed, filled(variable, x, y)))
  "{kind.title} {rule.head}({parts.join("")})"
}

// Why the rule can't be added to a valid program, if it can't.
fn objection(rules: [Rule], rule: Rule) -> Text? {
  if rules.any(other => other.kind == rule.kind and overlapping.has((rule.head, other.head))) {
    return "overlaps"
  }

  complaint(
    rule.kind.parent_kinds().filter_map(parent => lacking(rules, rule.needs, parent, rule.head))
  )
}

fn lacking(rules: [Rule], assumed: [Need], kind: Kind, subject: Str) -> Text? {
  _ = describe(rules, assumed, kind, subject) catch lacks { return lacks.requirement }
  none
}

// The declarations are shuffled, so errors are compared in alphabetical order.
fn complaint(missing: [Text]) -> Text? {
  if missing.is_empty() { return none }
  Set.of(missing).keys().sorted().map(each => "missing requirement {each}").join("; ")
}

fn call_text(kind: Kind, subject: Str) -> Text { "{kind.name}((Tag: Tag[{subject}]))" }

fn clause(keyword: Str, needs: [Need]) -> Text {
  if needs.is_empty() { return "" }
  "{keyword} " + needs.map(((kind, variable)) => "{kind.title}[{variable}]").join(", ")
}

fn Rule.declaration(self) -> Text {
  calls = @needs.map(((kind, variable)) => " ++ {call_text(kind, variable)}").join("")
  body = "\"{@kind.title} {@head}(\"{calls} ++ \")\""
  method = "fn {@kind.name}(_: Tag[{@head}]) -> Text = {body}"
  "impl {@kind.title}[{@head}] {clause("where", @needs)} \{ {method} }"
}

// What the rules and the functions come to in a random order, in the model's terms.
fn observed(edit rng: random.Rng, rules: [Rule], functions: [Text]) -> Text {
  var declarations = functions + rules.map(rule => rule.declaration())
  declarations.extend(["type Tag[a] = Tag", "type Pair[a, b] = Pair"])
  for kind in Kind.all {
    parents = clause("extends", kind.parent_kinds().map(parent => (parent, Text("x"))))
    declarations.push("interface {kind.title}[x] {parents} \{ fn {kind.name}(_: Tag[x]) -> Text }")
  }

  rng.shuffle(edit declarations)
  compiled = compiled_from(declarations) catch rejected {
    errors = rejected.errors.map(error => error.message)
    if errors is [only] and only.contains(" overlaps ") { return "overlaps" }
    return errors.sorted().join("; ")
  }

  output_of(compiled)
}

// Kinds that have fewer ancestors are likelier, so that many programs are valid.
fn random_kind(edit rng: random.Rng) -> Kind { Kind.all[min(rng.below(5), rng.below(4))] }

fn random_rule(edit rng: random.Rng) -> Rule {
  head = heads[rng.below(heads.size)]
  var needs = List<Need>()
  for variable in ["y", "x", "x"] {
    if head.contains(variable) and rng.below(3) > 0 {
      needs.push_unique((random_kind(edit rng), variable))
    }
  }

  Rule { kind: Kind.all[rng.below(4)], head, needs }
}

test "impls are accepted, and calls resolved or rejected, as the model says" (seed: u64) {
  set_time_limit(120s)
  var rng = random.new(seed), rules = List<Rule>()
  for head in ["Int", "Bool"] { rules.push(Rule { kind: :base, head, needs: [] }) }
  for _ in 0..40 {
    rule = random_rule(edit rng)
    refusal = objection(rules, rule)
    expect observed(edit rng, rules + [rule], [`fn main() -> Text = "valid"`])
      == (refusal else "valid")
    if refusal is none { rules.push(rule) }
  }

  // Each call is made in a generic function, so its records mix impls with the caller's.
  parts = small_types(["Int", "Bool"])
  for _ in 0..20 {
    (kind, assumed) = (random_kind(edit rng), random_kind(edit rng))
    subject = filled(one_of(edit rng, heads + ["x", "x", "x"]), "x", one_of(edit rng, parts))
    chosen = one_of(edit rng, parts + ["Int", "Bool", "Int", "Bool"])
    missing = [lacking(rules, [(assumed, "x")], kind, subject), lacking(rules, [], assumed, chosen)]
    expected = complaint(missing.filter_map(each => each))
      else describe(rules, [], kind, subject.replace("x", chosen))
    functions: List<Text> = [
      "fn generic(_: Tag[x]) -> Text where {assumed.title}[x] = {call_text(kind, subject)}",
      "fn main() -> Text = generic((Tag: Tag[{chosen}]))",
    ]

    expect observed(edit rng, rules, functions) == expected
  }
}

fn one_of(edit rng: random.Rng, choices: [Text]) -> Text { choices[rng.below(choices.size)] }
