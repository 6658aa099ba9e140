// Names for what the compiler adds. They can't clash with the program's own, or with each other.
import ./builtins { Builtin }
import ./lexer
import ./syntax { Assumption, Header }
import ./types { Type }

pub type Purpose =
  | builder(Header)        // the function that builds an impl's record
  | parameter(Assumption)  // the record that a caller passes
  | parent_field(Text)     // the field that holds this parent interface's record
  | argument(Int)          // a parameter of the wrapper around a function that isn't called at once

pub type Names { taken: Set<Text>, chosen: Map<Purpose, Text> = Map() }

// Every word of the source is taken, whatever its scope, so no local can hide a name from here.
pub fn Names.new(declarations: [Text]) -> Names {
  var taken = Set<Text>()
  for builtin in Builtin.all { taken.add(builtin.name) }
  for text in declarations {
    for token in lexer.tokenize(text) { taken.add(token.spelling) }
  }

  Names { taken }
}

// Returns the same name each time for the same purpose.
pub fn Names.name_for(edit self, purpose: Purpose) -> Text {
  if @chosen.get(purpose) is some(name) { return name }
  stem = purpose.stem()
  var name = stem, attempt = 1
  while @taken.has(name) {
    attempt += 1
    name = "{stem}_{attempt}"
  }

  @taken.add(name)
  @chosen[purpose] = name
  name
}

// Each has an underscore, which no keyword does.
fn Purpose.stem(self) -> Text {
  match self {
    :builder(header) => "{uncapitalized(header.interface)}{type_names(header.head)}"
    :parameter(assumption) => "{uncapitalized(assumption.interface)}_{assumption.variable}"
    :parent_field(interface) => "parent_{interface}"
    :argument(position) => "argument_{position + 1}"
  }
}

fn uncapitalized(name: Str) -> Text { name[..1].lower_ascii() + name[1..] }

fn type_names(head: Type) -> Text {
  :named(name, arguments) = head else return ""
  "_{name}" + arguments.map(argument => type_names(argument)).join("")
}
