// Puts the resolver's answers into words.
import ./givens { Givens }
import ./heads
import ./impl_table { ImplTable, Requirement }
import ./problems { Place }
import ./rejections { Lack }
import ./resolver { Derivation, Gap, missing_in }
import ./syntax { Header }

// `user` is what needs the record, such as the function that's called, and `record` is its code.
pub fn derivation(user: Str, record: Str, derived: Derivation, at_hand: Givens) -> Text {
  var text = "{user} needs {derived.requirement.text()}, and gets {record}"
  add_steps(edit text, derived, at_hand, 1)
  text
}

// Each step is followed by those that it relies on, which are indented further.
fn add_steps(edit text: Text, derived: Derivation, at_hand: Givens, depth: Int) {
  match derived.source {
    :built(header, parts) => {
      add_step(edit text, depth, "{derived.requirement.text()} is built by {header.text()}")
      for part in parts { add_steps(edit text, part, at_hand, depth + 1) }
    }
    :given(assumption) => {
      route = givens.route(at_hand, assumption).reversed()
      for at, step in route {
        origin = if route.get(at + 1) is some(child) {
          "a parent of {child.text()}"
        } else {
          "assumed, so the caller passes it"
        }

        add_step(edit text, depth + at, "{step.text()} is {origin}")
      }
    }
  }
}

fn add_step(edit text: Text, depth: Int, step: Str) { text.add("\n{"  ".repeat(depth)}{step}") }

pub fn derived_impl(header: Header) -> Text {
  clause = header.assumptions.map(assumption => assumption.text()).join(", ")
  if clause.is_empty() {
    "Derived: {header.text()}"
  } else {
    "Derived: {header.text()} where {clause}"
  }
}

pub fn lack(place: Place, user: Str, gap: Gap, impls: ImplTable, at_hand: Givens) -> Lack {
  claim result.place == place and result.requirement == missing_in(gap).text()

  var details: List<Text> = ["{user} needs {gap.requirement.text()}"]
  var last: read Gap = gap
  while last.cause is some(cause) {
    details.push("{cause.header.text()} applies, but needs {cause.unmet.requirement.text()}")
    last = cause.unmet
  }

  missing = last.requirement
  if missing.subject is :variable(_) {
    details.push("add {missing.text()} to this declaration's `where` clause")
  } else if missing.subject.has_unknown() and could_be_met(missing, impls, at_hand) {
    details.push("nothing says what type ? is, so add an annotation such as ([]: List[Int])")
  }

  is_generic = missing.subject.has_unknown() or not missing.subject.variables().is_empty()
  Lack { place, requirement: missing.text(), is_generic, details }
}

// Whether an impl or a record at hand would fit, for some types in place of the unknowns. A record
// at hand is for a type variable, so it only fits an unknown by itself.
fn could_be_met(missing: Requirement, impls: ImplTable, at_hand: Givens) -> Bool {
  Requirement { interface, subject } = missing
  impls.headers.any(each => each.interface == interface and heads.could_match(each.head, subject))
    or (subject is :unknown(_) and at_hand.any((given, _) => given.interface == interface))
}
