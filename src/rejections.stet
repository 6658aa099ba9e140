// Why a program is rejected, and which errors its author is told about.
import ./missing { Lack }
import ./problems { Problem }
import ./source

// Neither case depends on the order of the file's declarations.
pub type Rejection =
  | problem(Problem)
  | missing(List<Lack>)  // These are all that's wrong.

pub fn Rejection.errors(self, file: Str) -> List<Problem> {
  match self {
    :problem(problem) => [problem]
    :missing(lacks) =>
      missing.listed(lacks, source.declaration_starts(file)).map(lack => lack.problem())
  }
}
