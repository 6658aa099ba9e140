// Compares derived `where` clauses with a model, on generated types that refer to each other. The
// model starts from empty clauses, and goes over every type again until nothing is added.
import random
import ./compiler
import ./testing/snippets { derivable_interfaces, idle_main, impl_header, stub_impl }
import ./types { Type }

// An interface, and the position of the variable that it's assumed of.
type Assumed = (Text, Int)

// The clause of each interface and type that have an impl.
type Impls = Map<(Text, Text), List<Assumed>>

// Every type has these variables, which aren't in alphabetical order.
const variables: List<Text> = ["b", "a"]

// A type that has one case is written as a record.
type Declared { name: Text, cases: List<List<Type>>, derives: List<Text> }

fn random_type(edit rng: random.Rng, names: [Text], depth: Int) -> Type {
  if depth == 0 or rng.below(3) == 0 { return :variable(variables[rng.below(2)]) }
  name = names[rng.below(names.size)]
  :named(name, variables.map(_ => random_type(edit rng, names, depth - 1)))
}

fn random_clause(edit rng: random.Rng) -> List<Assumed> {
  all: List<Assumed> = [("Eq", 0), ("Ord", 0), ("Show", 0), ("Eq", 1), ("Ord", 1), ("Show", 1)]
  rng.sample(all, rng.below(3))
}

fn written(clause: [Assumed]) -> List<Text> {
  clause.map(((assumed, at)) => "{assumed}[{variables[at]}]")
}

fn Declared.text(self) -> Text {
  ending = "derives {@derives.join(", ")}"
  if @cases is [only] {
    fields = List.filled_by(only.size, at => "f{at}: {only[at].text()}")
    return "record {@name}[b, a] \{ {fields.join(", ")} } {ending}"
  }

  cases = List.filled_by(@cases.size, at => "{@name}{at}({types.list_text(@cases[at])})")
  "type {@name}[b, a] = {cases.join(" | ")} {ending}"
}

// What has to be assumed for the type to have the interface. Adds to `lacking` what nothing gives.
fn assumed_for(impls: Impls, interface: Str, term: Type, edit lacking: Set<Text>) -> List<Assumed> {
  :named(name, arguments) = term else return [(interface, if term.text() == "b" { 0 } else { 1 })]
  clause = impls.get((Text(interface), name)) else {
    lacking.add("missing requirement {interface}[{term.text()}]")
    return []
  }

  clause.flat_map(((assumed, at)) => assumed_for(impls, assumed, arguments[at], edit lacking))
}

fn Declared.needs(self, interface: Str) -> List<(Text, Type)> {
  var needs = List<(Text, Type)>()
  if interface == "Ord" {
    needs.push(("Eq", :named(@name, variables.map(name => Type.variable(name)))))
  }

  for fields in @cases {
    for at, field in fields {
      needs.push((interface, field))
      if interface == "Ord" and at < fields.size - 1 { needs.push(("Eq", field)) }
    }
  }

  needs
}

// Fills in the derived impls' clauses, and returns each message that could reject the program.
fn settle(edit impls: Impls, own: [Declared]) -> Set<Text> {
  var lacking = Set<Text>()
  loop {
    before = copy impls
    for declared in own {
      for interface in declared.derives {
        found = declared.needs(interface)
          .flat_map(((needed, term)) => assumed_for(before, needed, term, edit lacking))
        for assumed in found { impls[(interface, declared.name)].push_unique(assumed) }
      }
    }

    if impls == before { return lacking }
  }
}

fn as_listed(clause: [Assumed]) -> List<Assumed> {
  clause
    .filter(((interface, at)) => interface != "Eq" or not clause.has(("Ord", at)))
    .sorted_by(((interface, at)) => (at, interface[..]))
}

test "clauses are worked out, or programs rejected, as the model says" (seed: u64) {
  set_time_limit(120s)
  var rng = random.new(seed), impls = Impls(), own = List<Declared>()
  var declarations = derivable_interfaces("t") + [idle_main, "type Given[b, a] = Given"]

  // Given's impls are written by hand. Its Ord has to assume whatever its Eq does.
  equality = random_clause(edit rng)
  impls[("Eq", "Given")] = equality
  impls[("Ord", "Given")] = Set.of(equality + random_clause(edit rng)).keys()
  impls[("Show", "Given")] = random_clause(edit rng)

  names: List<Text> = rng.sample(["P", "Q", "R", "S"], rng.between(1, 4))
  for name in names {
    derives: List<Text> = rng.sample(["Eq", "Ord", "Show"], if rng.below(4) == 0 { 2 } else { 3 })
    if not derives.has("Eq") { impls[("Eq", name)] = random_clause(edit rng) }
    cases = List.filled_by(rng.between(1, 2), _ => {
      List.filled_by(rng.below(3), _ => random_type(edit rng, names + ["Given"], 2))
    })

    own.push(Declared { name, cases, derives })
  }

  for (interface, name), clause in impls {
    declarations.push(stub_impl(interface, "{name}[b, a]", written(clause)))
  }

  for declared in own {
    declarations.push(declared.text())
    for interface in declared.derives { impls[(interface, declared.name)] = [] }
  }

  objections = settle(edit impls, own)
  rng.shuffle(edit declarations)
  compiled = compiler.compile(declarations) catch rejection {
    expect rejection is :missing(lacks)
      and lacks.all(lack => objections.has(lack.problem().message))
    return
  }

  expect objections.is_empty()
  expected = own.flat_map(declared => declared.derives.map(interface => {
    clause = written(as_listed(impls[(interface, declared.name)]))
    "# Derived: {impl_header(interface, "{declared.name}[b, a]", clause)}"
  }))

  expect compiled.text.lines()
      .filter(line => line.starts_with("# Derived"))
      .map(line => Text(line))
      .sorted()
    == expected.sorted()
}
