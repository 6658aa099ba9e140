// Compares derived methods with a model of their meaning, on generated types and values. The
// programs use the names that the compiler might.
import random
import ./testing/outcomes { outcome }
import ./testing/snippets { applied, main_returning }

// The interfaces aren't the shared ones, since their variables and parameters have awkward names.
//
// A Key's `less` has nothing to do with its `equal`, so an answer shows which pair was asked. Using
// a Key with a number that's negative ends the run, which shows where a method stopped.
const library: List<Text> = [
  `interface Eq[x] { fn equal(y: x, x: x) -> Bool }`,
  `interface Ord[y] extends Eq[y] { fn less(_: y, _: y) -> Bool }`,
  `interface Show[show] { fn show(show: show) -> Text }`,
  `record Key { class: Int, weight: Int }`,
  "fn used(n: Int) -> Int = if n < 0 then n / 0 else n",
  `impl Eq[Key] { fn equal(p: Key, q: Key) -> Bool = used(p.class) == used(q.class) }`,
  `impl Ord[Key] { fn less(p: Key, q: Key) -> Bool = used(p.weight) < used(q.weight) }`,
  `impl Show[Key] { fn show(p: Key) -> Text = int_to_text(p.class) ++ "/" ++ int_to_text(p.weight) }`,
  `fn yes(b: Bool) -> Text = if b then "y" else "n"`,
]

const awkward_names: List<Text> =
  "x y x1 y1 x2 rank derives eq_x ord_y eq_Key ord_Tree show_Box parent_Eq".words()
    .map(word => copy word)

type Sort = key | variable | tree | box

// Tree has the cases, of which `base` holds no Tree or Box. Box is a record that holds no Box.
type Design { cases: List<(Text, List<Sort>)>, base: Int, fields: List<(Text, Sort)> }

type Value = key(Int, Int) | tree(Int, List<Value>) | box(List<Value>)

type Trapped {}

fn Design.new(edit rng: random.Rng) -> Design {
  names: List<Text> = rng.sample(["Tree", "Box", "Eq", "N", "No", "Key"], rng.between(1, 4))
  base = rng.below(names.size)
  cases = List.filled_by(names.size, at => {
    sort_count = if at == base { 2 } else { 4 }
    (names[at], List.filled_by(rng.below(4), _ => Sort.all[rng.below(sort_count)]))
  })

  field_names = rng.sample(awkward_names + ["equal", "less", "show"], rng.below(4))
  Design { cases, base, fields: field_names.map(name => (name, Sort.all[rng.below(3)])) }
}

fn Sort.text(self, variable: Str) -> Text {
  match self {
    :key => "Key"
    :variable => variable
    :tree => "Tree[{variable}]"
    :box => "Box[{variable}]"
  }
}

fn Design.declarations(self, edit rng: random.Rng) -> List<Text> {
  variable = awkward_names[rng.below(awkward_names.size)]
  cases = @cases.map(((name, sorts)) => applied(name, sorts.map(sort => sort.text(variable))))
  fields = @fields.map(((name, sort)) => "{name}: {sort.text(variable)}")
  interfaces: List<Text> = rng.sample(["Eq", "Ord", "Show"], 3)
  library + rng.sample(awkward_names, 4).map(name => "fn {name}() -> Int = 0") + [
    "type Tree[{variable}] = {cases.join(" | ")} derives {interfaces.join(", ")}",
    "record Box[{variable}] \{ {fields.join(", ")} } derives Eq, Ord, Show",
  ]
}

fn Design.value(self, edit rng: random.Rng, sort: Sort, depth: Int) -> Value {
  match sort {
    :key | :variable => :key(number(edit rng), number(edit rng))
    :box => :box(@fields.map(((_, inner)) => @value(edit rng, inner, depth - 1)))
    :tree => {
      at = if depth <= 0 { @base } else { rng.below(@cases.size) }
      :tree(at, @cases[at].1.map(inner => @value(edit rng, inner, depth - 1)))
    }
  }
}

fn number(edit rng: random.Rng) -> Int {
  if rng.below(12) == 0 { -1 } else { rng.below(3) }
}

// A value that's much the same, so that comparisons go deep.
fn Design.varied(self, edit rng: random.Rng, value: Value) -> Value {
  match value {
    :key(class, _) =>
      :key(if rng.below(4) == 0 { number(edit rng) } else { class }, number(edit rng))
    :tree(_, _) if rng.below(4) == 0 => @value(edit rng, :tree, 1)
    :tree(at, parts) => :tree(at, parts.map(part => @varied(edit rng, part)))
    :box(parts) => :box(parts.map(part => @varied(edit rng, part)))
  }
}

// What `show` gives. That's also the value's code, but for how a Key is written.
fn Design.text(self, value: Value, is_code: Bool) -> Text {
  match value {
    :key(class, weight) if is_code => "Key \{ class: {class}, weight: {weight} }"
    :key(class, weight) => "{class}/{weight}"
    :tree(at, parts) => applied(@cases[at].0, parts.map(part => @text(part, is_code)))
    :box([]) => `Box {}`
    :box(parts) => {
      fields = List.filled_by(parts.size, at => "{@fields[at].0}: {@text(parts[at], is_code)}")
      "Box \{ {fields.join(", ")} }"
    }
  }
}

fn used(n: Int) -> Int {
  if n < 0 { fail Trapped {} }
  n
}

fn are_equal(x: Value, y: Value) -> Bool {
  match (x, y) {
    (:key(left, _), :key(right, _)) => used(left) == used(right)
    (:tree(left, _), :tree(right, _)) if left != right => false
    (:tree(_, lefts), :tree(_, rights)) | (:box(lefts), :box(rights)) => {
      for at, left in lefts {
        if not are_equal(left, rights[at]) { return false }
      }

      true
    }
    else => panic("they have one type")
  }
}

fn is_less(x: Value, y: Value) -> Bool {
  match (x, y) {
    (:key(_, left), :key(_, right)) => used(left) < used(right)
    (:tree(left, _), :tree(right, _)) if left != right => left < right
    (:tree(_, lefts), :tree(_, rights)) | (:box(lefts), :box(rights)) => {
      for at, left in lefts {
        if at == lefts.size - 1 or not are_equal(left, rights[at]) {
          return is_less(left, rights[at])
        }
      }

      false
    }
    else => panic("they have one type")
  }
}

fn letter(answer: fn() -> Bool fails Trapped) -> Text {
  holds = answer() catch _ { return "error: division by zero" }
  if holds { "y" } else { "n" }
}

test "derived methods answer, and stop, as the model does" (seed: u64) {
  set_time_limit(120s)
  var rng = random.new(seed)
  design = Design(edit rng)
  declarations = design.declarations(edit rng)
  for sort in [Sort.tree, Sort.box] {
    x = design.value(edit rng, sort, 3)
    y = design.varied(edit rng, x)
    codes = [x, y].map(value => "({design.text(value, true)}: {sort.text("Key")})")
    pair = codes.join(", ")
    for (body, expected) in [
      ("show({codes[0]})", design.text(x, false)),
      ("yes(equal({pair}))", letter(() => are_equal(x, y))),
      ("yes(less({pair}))", letter(() => is_less(x, y))),
    ] {
      expect outcome(declarations + [main_returning(body)]) == expected
    }
  }
}

// Long chains are cut in halves, which the small types above never need. Here each field in turn
// decides, and every use of a Key that the meaning doesn't call for would end the run.
test "in a wide constructor, the first pair that isn't equal decides" {
  set_time_limit(120s)
  width = each(32, 33, 67)
  keys = List.filled_by(width, at => "key({at}, d, c, w)")
  declarations = library + [
    "type Wide = Wide({List.filled(width, Text("Key")).join(", ")}) derives Eq, Ord, Show",
    "fn wide(d: Int, c: Int, w: Int) -> Wide = {applied("Wide", keys)}",
    `
      fn key(at: Int, decider: Int, class: Int, weight: Int) -> Key = Key {
        class: if at < decider then 0 else if at == decider then class else -1,
        weight: if at == decider then weight else -1,
      }
      `,
    `
      fn tried(d: Int) -> Text = yes(equal(wide(d, 1, 0), wide(d, 2, 0)))
        ++ yes(less(wide(d, 2, 1), wide(d, 1, 2))) ++ yes(less(wide(d, 1, 2), wide(d, 2, 1)))
      `,
  ]

  each_in_turn = List.filled_by(width, at => "tried({at})").join(" ++ ")
  last = width - 1
  for (body, expected) in [
    (each_in_turn, "nyn".repeat(width)),
    ("yes(less(wide({last}, -1, 1), wide({last}, -1, 2)))", "y"),
    ("yes(equal(wide({last}, 1, 1), wide({last}, 1, 2)))", "y"),
    ("show(wide(9, 1, 2))", "Wide({"0/-1, ".repeat(9)}1/2{", -1/-1".repeat(width - 10)})"),
  ] {
    expect outcome(declarations + [main_returning(body)]) == expected
  }
}
