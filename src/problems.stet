// Why a program is rejected, and where.

// A position in the program. It's relative to one declaration, so that nothing in the compiler
// depends on where in the file that declaration was written. The calls in a derived impl are
// all at one word of the source, so `serial` tells them apart.
pub data Place { declaration: Int, offset: Int, serial: Int = 0 }

// The details are further lines, which explain the message.
pub data Problem {
  place: Place?,
  message: Text,
  details: List<Text> = [],
  is_too_deep: Bool = false,
}

pub fn Place.problem(self, message: Str, details: [Text] = []) -> Problem {
  Problem { place: self, message, details }
}

// How deeply an expression or a type may nest. The compiler recurses on both, so without a limit
// a long enough input would overflow its stack.
pub const nesting_limit = 1000

pub fn Place.too_deep(self) -> Problem {
  message = "an expression or a type here nests more than {nesting_limit} levels deep"
  Problem { place: self, message, is_too_deep: true }
}

// Fails if a name is in the list twice. `noun` says what the names are.
pub fn Place.refuse_repeats(self, noun: Str, names: [Text]) {
  var seen = Set<Text>()
  for name in names {
    if name != "_" and seen.has(name) { fail @problem("the {noun} {name} appears twice") }
    seen.add(name)
  }
}
