// Why a program is rejected, and which errors its author is told about.
import ./problems { Place, Problem }
import ./source

// Neither case depends on the order of the file's declarations.
pub type Rejection =
  | problem(Problem)
  | missing(List<Lack>)  // These are all that's wrong.

// A record that can't be built, and the requirement that's missing for it.
pub data Lack {
  place: Place,
  requirement: Text,
  is_generic: Bool,  // whether the requirement has a type variable or a `?` in it
  details: List<Text>,
}

pub fn Lack.problem(self) -> Problem {
  @place.problem("missing requirement {@requirement}", @details)
}

pub fn Rejection.errors(self, file: Str) -> List<Problem> {
  match self {
    :problem(problem) => [problem]
    :missing(lacks) => listed(lacks, source.declaration_starts(file)).map(lack => lack.problem())
  }
}

// The first lack of each requirement, from the top of the file down. The sort is stable, so those
// at one place stay in the order that they were found.
fn listed(lacks: [Lack], starts: [Size]) -> List<Lack> {
  var firsts = List<Lack>(), seen = Set<(Text, Int?)>()
  for lack in lacks.sorted_by(each => starts[each.place.declaration] + each.place.offset) {
    if not seen.has(lack.key()) { firsts.push(lack) }
    seen.add(lack.key())
  }

  firsts
}

// A type variable or a `?` means something else in each declaration.
fn Lack.key(self) -> (Text, Int?) {
  (@requirement, if @is_generic { @place.declaration } else { none })
}
