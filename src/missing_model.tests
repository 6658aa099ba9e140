// Compares the list of missing requirements with a model, on generated programs.
import random
import scan
import ./compiler
import ./testing/author
import ./testing/outcomes { Reported, errors_of }
import ./testing/snippets { derivable_interfaces, idle_main, stub_impl }
import ./types { Type }

// A record that a line needs. `user` is how the error's details name what needs it.
type Need { column: Int, user: Text, interface: Text, term: Type }

// One declaration, with its needs from left to right.
type Line { text: Text, needs: List<Need> = [] }

// The interface and the type's name of each impl. It assumes that interface of all its variables.
type Impls = Set<(Text, Text)>

const interfaces: List<Text> = ["Eq", "Ord", "Show"]
const variable_a = Type.variable("a")

const heads: List<Type> = [
  types.plain("Int"),
  types.plain("Bool"),
  types.plain("Text"),
  types.list_of(variable_a),
  :named("Pair", [variable_a, :variable("b")]),
]

const library: List<Text> = derivable_interfaces("t") + [
  "type Pair[a, b] = Pair(a, b)",
  "fn both(x: a, y: b) -> Int where Show[b], Eq[a] = 0",
  idle_main,
]

fn random_type(edit rng: random.Rng, depth: Int) -> Type {
  if rng.below(5) == 0 { return variable_a }
  :named(name, parts) = heads[rng.below(if depth == 0 { 3 } else { 5 })] else panic("it's a head")
  :named(name, parts.map(_ => random_type(edit rng, depth - 1)))
}

fn Line.need(edit self, user: Str, interface: Str, term: Type) {
  @needs.push(Need { column: @text.size + 1, user, interface, term })
}

fn impl_line(interface: Str, head: Type) -> Line {
  clause = head.variables().map(name => "{interface}[{name}]")
  var line = Line { text: stub_impl(interface, head.text(), clause) }
  if interface == "Ord" {
    user = "impl Ord[{head.text()}]"
    line.needs.push(Need { column: "impl ".size + 1, user, interface: "Eq", term: head })
  }

  line
}

// It has no `where` clause, so anything that it needs of a variable is missing.
fn function_line(edit rng: random.Rng, name: Str) -> Line {
  (x, y) = (random_type(edit rng, 2), random_type(edit rng, 2))
  var line = Line { text: "fn {name}(x: {x.text()}, y: {y.text()}) -> Int =" }
  for _ in 0..rng.below(4) {
    line.text.add(" let f = ")
    (callee, arguments, needs): (Text, Text, List<(Text, Type)>) = match rng.below(4) {
      0 => ("show", "(x)", [("Show", x)])
      1 => ("equal", "(y, y)", [("Eq", y)])
      2 => ("less", "(x, x)", [("Ord", x)])
      else => ("both", "(x, y)", [("Show", y), ("Eq", x)])
    }

    for (interface, term) in needs { line.need(callee, interface, term) }
    line.text.add("{callee}{if rng.chance(0.5) { "" } else { " in let _ = f" }}{arguments} in")
  }

  line.text.add(" 0")
  line
}

fn record_line(edit rng: random.Rng, name: Str) -> Line {
  fields = List.filled_by(rng.below(4), at => ("f{at}", random_type(edit rng, 2)))
  listed = fields.map(((field, term)) => "{field}: {term.text()}").join(", ")
  var line = Line { text: "record {name}[a] \{ {listed} } derives" }
  for position, interface in rng.sample(interfaces, 3) {
    line.text.add(if position == 0 { " " } else { ", " })
    for at, (field, term) in fields {
      user = "the field {field} of {name}"
      line.need(user, interface, term)
      if interface == "Ord" and at < fields.size - 1 { line.need(user, "Eq", term) }
    }

    line.text.add(interface)
  }

  line
}

// The types from this one to its first part that lacks the interface. An impl's clause, whether
// it's written or derived, gives whatever is needed of a variable.
fn lacking(impls: Impls, interface: Text, term: Type, has_clause: Bool) -> List<Type>? {
  :named(name, parts) = term else return if has_clause { none } else { [term] }
  if not impls.has((interface, name)) { return [term] }
  [term] + try parts.filter_map(part => lacking(impls, interface, part, has_clause)).first()
}

fn Need.details(self, chain: [Type]) -> List<Text> {
  var details: List<Text> = ["{@user} needs {@interface}[{@term.text()}]"]
  for at in 1..chain.size {
    head = impl_head(chain[at - 1]).text()
    details.push("impl {@interface}[{head}] applies, but needs {@interface}[{chain[at].text()}]")
  }

  if chain.last() is some(:variable(name)) {
    details.push("add {@interface}[{name}] to this declaration's `where` clause")
  }

  details
}

fn impl_head(term: Type) -> Type {
  :named(name, _) = term else panic("no impl is for a variable")
  heads.first_where(head => head is :named(other, _) and other == name) else panic("it has a head")
}

fn expected_errors(impls: Impls, lines: [Line]) -> List<Reported> {
  var errors = List<Reported>(), told = List<Text>()
  for at, line in lines {
    for need in line.needs {
      has_clause = not line.text.starts_with("fn")
      chain = lacking(impls, need.interface, need.term, has_clause) else continue
      missing = "{need.interface}[{chain[chain.size - 1].text()}]"
      if told.has(missing) { continue }
      told.push(missing)
      errors.push(Reported {
        position: scan.Position { line: at + 1, column: need.column },
        message: "missing requirement {missing}",
        details: need.details(chain),
      })
    }

    // Of the names here, only variables follow a bracket or a space with these letters.
    told.retain(missing => not ["[a", " a", "[b", " b"].any(mark => missing.contains(mark)))
  }

  errors
}

test "missing requirements are listed as the model says, in any order of the file" (seed: u64) {
  set_time_limit(120s)
  var rng = random.new(seed), impls = Impls(), lines = library.map(text => Line { text })
  for interface in interfaces {
    for head in heads {
      if head is :named(name, _) and rng.chance(0.6) {
        impls.add((interface, name))
        lines.push(impl_line(interface, head))
      }
    }
  }

  for at in 0..rng.below(6) { lines.push(function_line(edit rng, "g{at}")) }
  for at in 0..rng.below(3) { lines.push(record_line(edit rng, "R{at}")) }
  for _ in 0..2 {
    rng.shuffle(edit lines)
    expect errors_of(lines.map(line => line.text)) == expected_errors(impls, lines)
  }
}

// These programs have every form of expression, so a stand-in has to be well typed in each.
test "taking an impl away gives a lack in just the declarations that used it" (seed: u64) {
  set_time_limit(120s)
  var rng = random.new(seed)
  declarations = author.write(seed).declarations()
  impls = declarations.filter(text => text.starts_with("impl "))
  removed = impls[rng.below(impls.size)]
  header = removed[..removed.find('{') else panic("it has methods")].cut_text(" where ").0.trim()

  // The explanations of the whole program say which declarations use the impl.
  users = compiler.compile(declarations).program.functions
    .filter(function => function.comments.any(text => text.contains("is built by {header}")))
    .map(function => declarations.sorted()[function.signature.place.declaration])
    .filter(text => text != removed)

  rest = declarations.filter(text => text != removed).sorted()
  _ = compiler.compile(rest) catch rejection {
    :missing(lacks) = rejection else panic("nothing else is wrong")
    expect Set.of(lacks.map(lack => rest[lack.place.declaration])) == Set.of(users)
    expect lacks.all(lack => "impl {lack.requirement}".starts_with("{header.cut('[').0}["))
    return
  }

  expect users.is_empty()
}
