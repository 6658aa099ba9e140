// Why a program is rejected, and which errors its author is told about.
import ./problems { Place, Problem }
import ./source

// Neither case depends on the order of the file's declarations.
pub type Rejection =
  | problem(Problem)
  | missing(List<Lack>)  // These are all that's wrong.

// A record that can't be built, and the requirement that's missing for it.
pub data Lack {
  place: Place,
  requirement: Text,
  is_generic: Bool,  // whether the requirement has a type variable or a `?` in it
  details: List<Text>,
}

pub fn Lack.problem(self) -> Problem {
  @place.problem("missing requirement {@requirement}", @details)
}

pub fn Rejection.errors(self, file: Str) -> List<Problem> {
  match self {
    :problem(problem) => [problem]
    :missing(lacks) => listed(lacks, source.declaration_starts(file)).map(lack => lack.problem())
  }
}

// The first lack of each requirement, from the top of the file down. The sort is stable, so those
// at one place stay in the order that they were found.
fn listed(lacks: [Lack], starts: [Size]) -> List<Lack> {
  claim every lack in result { lacks.has(lack) }
  claim every lack in lacks {
    any first in result {
      is_same(first, lack) and first.offset(starts) <= lack.offset(starts)
    }
  }

  claim every later in 0..result.size {
    every earlier in 0..later {
      not is_same(result[earlier], result[later])
        and result[earlier].offset(starts) <= result[later].offset(starts)
    }
  }

  var firsts = List<Lack>(), seen = Set<(Text, Int?)>()
  in_order = lacks.sorted_by(each => each.offset(starts))
  for at, lack in in_order {
    invariant every first in firsts { seen.has(first.key()) and in_order[..at].has(first) }
    invariant every key in seen {
      any first in firsts { first.key() == key }
    }

    invariant every done in in_order[..at] {
      any first in firsts {
        is_same(first, done) and first.offset(starts) <= done.offset(starts)
      }
    }

    invariant every later in 0..firsts.size {
      every earlier in 0..later {
        not is_same(firsts[earlier], firsts[later])
          and firsts[earlier].offset(starts) <= firsts[later].offset(starts)
      }
    }

    if not seen.has(lack.key()) { firsts.push(lack) }
    seen.add(lack.key())
  }

  firsts
}

spec fn is_same(first: Lack, second: Lack) -> Bool {
  first.requirement == second.requirement
    and first.is_generic == second.is_generic
    and (not first.is_generic or first.place.declaration == second.place.declaration)
}

fn Lack.offset(self, starts: [Size]) -> Int { starts[@place.declaration] + @place.offset }

// A type variable or a `?` means something else in each declaration.
fn Lack.key(self) -> (Text, Int?) {
  (@requirement, if @is_generic { @place.declaration } else { none })
}
