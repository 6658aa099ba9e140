// The types of the source language.

pub type Type =
  | named(Text, List<Type>)
  | variable(Text)  // A signature's own, which stands for whatever type the caller chooses.
  | unknown(Int)    // One that inference hasn't worked out.

// A function type is named by this keyword, and its arguments are its parameters and then its
// result.
pub const function_name = "fn"

pub fn plain(name: Str) -> Type { :named(name, []) }
pub fn list_of(item: Type) -> Type { :named("List", [item]) }

pub fn function(parameters: [Type], returns: Type) -> Type {
  :named(function_name, parameters + [returns])
}

// A constructor with no fields is a value, and not a function.
pub fn constructor(fields: [Type], built: Type) -> Type {
  if fields.is_empty() { built } else { function(fields, built) }
}

pub fn Type.text(self) -> Text {
  match self {
    :variable(name) => name
    :unknown(_) => "?"
    :named(name, arguments) if name == function_name and arguments.last() is some(returns) =>
      "fn({list_text(arguments[..arguments.size - 1])}) -> {returns.text()}"
    :named(name, []) => name
    :named(name, arguments) => "{name}[{list_text(arguments)}]"
  }
}

pub fn list_text(types: [Type]) -> Text { types.map(each => each.text()).join(", ") }

// From left to right, with any repeats.
pub fn Type.variables(self) -> List<Text> {
  match self {
    :named(_, arguments) => arguments.flat_map(argument => argument.variables())
    :variable(name) => [name]
    :unknown(_) => []
  }
}

pub fn Type.substituted(self, choices: Map<Text, Type>) -> Type {
  match self {
    :named(name, arguments) => :named(name, arguments.map(each => each.substituted(choices)))
    :variable(name) if choices.get(name) is some(chosen) => chosen
    else => self
  }
}

pub fn Type.has_unknown(self) -> Bool {
  match self {
    :named(_, arguments) => arguments.any(argument => argument.has_unknown())
    :variable(_) => false
    :unknown(_) => true
  }
}
