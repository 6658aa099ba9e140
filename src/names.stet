// Names for what the compiler adds. They can't clash with the program's own, or with each other.
import ./builtins { Builtin }
import ./lexer
import ./syntax { Assumption, Header }
import ./types { Type }

pub type Purpose =
  | builder(Header)        // the function that builds an impl's record
  | parameter(Assumption)  // the record that a caller passes
  | parent_field(Text)     // the field that holds this parent interface's record
  | argument(Int)          // a parameter of the wrapper around a function that isn't called at once
  | stand_in(Text)         // the function that's called for a missing record of this interface

pub type Names {
  pub readonly reserved: Set<Text>,
  pub readonly chosen: Map<Purpose, Text> = Map(),
  added: Set<Text> = Set(),  // The names in `chosen`.
}
  claim every _, name in @chosen { @added.has(name) and not @reserved.has(name) }
  claim every first, name in @chosen {
    every second, other in @chosen { first == second or name != other }
  }

// Every word of the source is reserved, whatever its scope, so no local can hide a name from here.
pub fn Names.new(declarations: [Text]) -> Names {
  claim every builtin: Builtin { result.reserved.has(builtin.name) }
  claim every text in declarations { has_words_of(result.reserved, text) }

  var reserved = Set<Text>()
  for builtin in Builtin.all { reserved.add(builtin.name) }
  for text in declarations { reserve_words(edit reserved, text) }
  Names { reserved }
}

fn reserve_words(edit reserved: Set<Text>, text: Str) {
  claim has_words_of(reserved, text)
  claim every word in old reserved { reserved.has(word) }

  for token in lexer.tokenize(text) { reserved.add(token.spelling) }
}

pub spec fn has_words_of(words: Set<Text>, text: Str) -> Bool {
  lexer.tokenize(text) returns _
    and every token in lexer.tokenize(text) { words.has(token.spelling) }
}

// Returns the same name each time for the same purpose.
pub fn Names.name_for(edit self, purpose: Purpose) -> Text {
  claim @chosen.get(purpose) == result and identical(@reserved, old @reserved)
  claim every earlier, name in old @chosen { @chosen.get(earlier) == name }

  if @chosen.get(purpose) is some(name) { return name }
  stem = purpose.stem()
  var name = stem, attempt = 1
  while @reserved.has(name) or @added.has(name) {
    attempt += 1
    name = "{stem}_{attempt}"
  }

  @added.add(name)
  @chosen[purpose] = name
  name
}

// Each has an underscore, which no keyword does.
fn Purpose.stem(self) -> Text {
  match self {
    :builder(header) => "{uncapitalized(header.interface)}{type_names(header.head)}"
    :parameter(assumption) => "{uncapitalized(assumption.interface)}_{assumption.variable}"
    :parent_field(interface) => "parent_{interface}"
    :argument(position) => "argument_{position + 1}"
    :stand_in(interface) => "missing_{interface}"
  }
}

fn uncapitalized(name: Str) -> Text { name[..1].lower_ascii() + name[1..] }

fn type_names(head: Type) -> Text {
  :named(name, arguments) = head else return ""
  "_{name}" + arguments.map(argument => type_names(argument)).join("")
}
