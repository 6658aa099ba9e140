// Puts the resolver's answers into words.
import ./givens { Givens }
import ./resolver { Derivation, Gap }
import ./syntax { Header }

// `user` is what needs the record, such as the function that's called, and `record` is its code.
pub fn passed_record(user: Str, record: Str, derivation: Derivation, at_hand: Givens) -> Text {
  var text = "{user} needs {derivation.requirement.text()}, and gets {record}"
  add_steps(edit text, derivation, at_hand, 1)
  text
}

// Each step is followed by those that it relies on, which are indented further.
fn add_steps(edit text: Text, derivation: Derivation, at_hand: Givens, depth: Int) {
  match derivation.source {
    :built(header, parts) => {
      add_step(edit text, depth, "{derivation.requirement.text()} is built by {header.text()}")
      for part in parts { add_steps(edit text, part, at_hand, depth + 1) }
    }
    :given(assumption) => {
      route = givens.route(at_hand, assumption).reversed()
      for at, step in route {
        origin = if route.get(at + 1) is some(child) {
          "a parent of {child.text()}"
        } else {
          "assumed, so the caller passes it"
        }

        add_step(edit text, depth + at, "{step.text()} is {origin}")
      }
    }
  }
}

fn add_step(edit text: Text, depth: Int, step: Str) { text.add("\n{"  ".repeat(depth)}{step}") }

pub fn derived_impl(header: Header) -> Text {
  clause = header.assumptions.map(assumption => assumption.text()).join(", ")
  if clause.is_empty() {
    "Derived: {header.text()}"
  } else {
    "Derived: {header.text()} where {clause}"
  }
}

// What the program's author could do about a missing requirement.
pub type Advice = assume | annotate

// The lines below a missing requirement: how `user` came to need it, and any advice.
pub fn details(user: Str, gap: Gap, advice: Advice?) -> List<Text> {
  var lines: List<Text> = ["{user} needs {gap.requirement.text()}"]
  var last: read Gap = gap
  while last.cause is some(cause) {
    lines.push("{cause.header.text()} applies, but needs {cause.unmet.requirement.text()}")
    last = cause.unmet
  }

  match advice {
    some(:assume) =>
      lines.push("add {last.requirement.text()} to this declaration's `where` clause")
    some(:annotate) =>
      lines.push("nothing says what type ? is, so add an annotation such as ([]: List[Int])")
    none => {}
  }

  lines
}
