// Generates a variant type and a record of the user's own, which are printed by a recursion through
// their impls. The variant may hold itself with its variables in another order, so each level of
// the recursion needs its records in another order too.
import random
import ./testing/outcomes { errors_of, outcome }
import ./testing/snippets { applied, idle_main, show_int, show_interface }

// Some names begin with others.
const constructor_names: List<Text> = ["N", "No", "Node", "Tree", "Show"]
const variable_names: List<Text> = ["a", "b", "c", "ab"]

// A variable is given by its position in the variant's declaration.
type Field = variable(Int) | tree(List<Int>) | box(List<Int>)
type Case { name: Text, fields: List<Field> }

// Tree has these cases, of which the first holds no Tree. Box has a field for each variable.
type Design { variable_count: Int, cases: List<Case> }

type Leaf = number | text

// An expression, and what showing its value has to give.
type Written { code: Text, shown: Text }

fn shuffled<T: Copy>(edit rng: random.Rng, items: [T]) -> List<T> { rng.sample(items, items.size) }

fn Design.new(edit rng: random.Rng) -> Design {
  positions = List.filled_by(rng.between(1, 3), at => at)
  var cases = List<Case>()
  for name in rng.sample(constructor_names, rng.between(2, 4)) {
    fields = List.filled_by(rng.below(5), _ => match rng.below(4) {
      0 => Field.box(shuffled(edit rng, positions))
      1 if not cases.is_empty() => Field.tree(shuffled(edit rng, positions))
      else => Field.variable(rng.below(positions.size))
    })

    cases.push(Case { name, fields })
  }

  Design { variable_count: positions.size, cases }
}

fn Field.text(self, variables: [Text]) -> Text {
  match self {
    :variable(at) => variables[at]
    :tree(order) => "Tree[{order.map(at => variables[at]).join(", ")}]"
    :box(order) => "Box[{order.map(at => variables[at]).join(", ")}]"
  }
}

// Code that shows each of the values, in parentheses after the label.
fn showing(label: Str, values: [Text]) -> Text {
  "\"{label}(\"{values.map(value => " ++ show({value}) ++ \" \"").join("")} ++ \")\""
}

fn shown(label: Str, values: [Written]) -> Text {
  "{label}({values.map(value => "{value.shown} ").join("")})"
}

fn Case.arm(self) -> Text {
  names = List.filled_by(@fields.size, at => "x{at}")
  "{applied(@name, names)} => {showing(@name, names)}"
}

// Each declaration names the variables in its own way. Only the `matched` cases get an arm.
fn Design.declarations(self, edit rng: random.Rng, matched: [Case]) -> List<Text> {
  in_tree = rng.sample(variable_names, @variable_count)
  in_box = rng.sample(variable_names, @variable_count)
  cases = @cases.map(case => applied(case.name, case.fields.map(field => field.text(in_tree))))
  fields = List.filled_by(@variable_count, at => "f{at}: {in_box[at]}")
  box_body = showing("Box", List.filled_by(@variable_count, at => "x.f{at}"))
  arms = shuffled(edit rng, matched).map(case => case.arm()).join(", ")
  generic: List<Text> = [
    "impl Show[Box[@]] ~ \{ fn show(x: Box[@]) -> Text = {box_body} }",
    `impl Show[Tree[@]] ~ { fn show(x: Tree[@]) -> Text = describe(x) }`,
    "fn describe(x: Tree[@]) -> Text ~ = match x \{ {arms} }",
  ]

  generic.map(template => {
    variables = rng.sample(variable_names, @variable_count)
    clause = shuffled(edit rng, variables).map(name => "Show[{name}]").join(", ")
    template.replace("@", variables.join(", ")).replace("~", "where {clause}")
  })
    + [
      "type Tree[{in_tree.join(", ")}] = {shuffled(edit rng, cases).join(" | ")}",
      "record Box[{in_box.join(", ")}] \{ {shuffled(edit rng, fields).join(", ")} }",
      show_interface(),
      show_int,
      `impl Show[Text] { fn show(x: Text) -> Text = "'" ++ x }`,
    ]
}

fn Leaf.value(self, edit rng: random.Rng) -> Written {
  digits = "{rng.below(1000)}"
  match self {
    :number => Written { code: digits, shown: digits }
    :text => Written { code: "\"{digits}\"", shown: "'{digits}" }
  }
}

fn box(edit rng: random.Rng, leaves: [Leaf]) -> Written {
  values = leaves.map(leaf => leaf.value(edit rng))
  fields = List.filled_by(values.size, at => "f{at}: {values[at].code}")
  Written { code: "Box \{ {shuffled(edit rng, fields).join(", ")} }", shown: shown("Box", values) }
}

// `leaves` are what the variables stand for.
fn Design.tree(self, edit rng: random.Rng, leaves: [Leaf], depth: Int) -> Written {
  case = @cases[if depth == 0 { 0 } else { rng.below(@cases.size) }]
  values = case.fields.map(field => match field {
    :variable(at) => leaves[at].value(edit rng)
    :tree(order) => @tree(edit rng, order.map(at => leaves[at]), depth - 1)
    :box(order) => box(edit rng, order.map(at => leaves[at]))
  })

  code = applied(case.name, values.map(value => value.code))
  Written { code, shown: shown(case.name, values) }
}

test "a value of your own types is shown as it was built, by the printed program too" (seed: u64) {
  set_time_limit(120s)
  var rng = random.new(seed)
  design = Design(edit rng)
  leaves = List.filled_by(design.variable_count, _ => Leaf.all[rng.below(2)])
  tree = design.tree(edit rng, leaves, 4)
  arguments = leaves.map(leaf => Text(if leaf == :number { "Int" } else { "Text" })).join(", ")
  main = "fn main() -> Text = show(({tree.code}: Tree[{arguments}]))"
  expect outcome(design.declarations(edit rng, design.cases) + [main]) == tree.shown
}

test "a match is refused if it leaves out any one case" (seed: u64) {
  var rng = random.new(seed)
  design = Design(edit rng)
  var matched = copy design.cases
  missing = matched.remove(rng.below(matched.size))
  declarations = design.declarations(edit rng, matched) + [idle_main]
  expect errors_of(declarations).map(error => error.message)
    == ["this match has no arm for {missing.name}"]
}
