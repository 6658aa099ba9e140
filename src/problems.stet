// Why a program is rejected, and where.

// A position in the program. It's relative to one declaration, so that nothing in the compiler
// depends on where in the file that declaration was written.
pub data Place { declaration: Int, offset: Int }

// The details are further lines, which explain the message.
pub data Problem { place: Place?, message: Text, details: List<Text> = [] }

pub fn Place.problem(self, message: Str, details: [Text] = []) -> Problem {
  Problem { place: self, message, details }
}
