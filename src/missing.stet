// Decides what's reported about the records that can't be built: what each lacks, what advice it
// gets, and which are repeats.
//
// Repeats are dropped in two steps. Which of two declarations comes first depends on the file's
// order, which the translator mustn't know. So `note` only drops the repeats within a declaration,
// which keeps a long body from piling them up, and `listed` drops the rest once the order is known.
import ./explanations { Advice }
import ./givens { Givens }
import ./heads
import ./impl_table { ImplTable, Requirement }
import ./problems { Place, Problem }
import ./resolver { Gap, missing_in }

// A record that can't be built, and the requirement that's missing for it.
pub data Lack {
  place: Place,
  requirement: Text,
  is_generic: Bool,  // whether the requirement has a type variable or a `?` in it
  details: List<Text>,
}

// `user` is what needs the record, such as the function that's called.
pub fn Lack.new(place: Place, user: Str, gap: Gap, impls: ImplTable, at_hand: Givens) -> Lack {
  claim result.place == place and result.requirement == missing_in(gap).text()

  wanted = gap.missing()
  Lack {
    place,
    requirement: wanted.text(),
    is_generic: wanted.subject.has_unknown() or not wanted.subject.variables().is_empty(),
    details: explanations.details(user, gap, advice_for(wanted, impls, at_hand)),
  }
}

pub fn Lack.problem(self) -> Problem {
  @place.problem("missing requirement {@requirement}", @details)
}

fn advice_for(wanted: Requirement, impls: ImplTable, at_hand: Givens) -> Advice? {
  if wanted.subject is :variable(_) { return :assume }
  if wanted.subject.has_unknown() and could_be_met(wanted, impls, at_hand) { return :annotate }
  none
}

// Whether an impl or a record at hand would fit, for some types in place of the unknowns. A record
// at hand is for a type variable, so it only fits an unknown by itself.
fn could_be_met(wanted: Requirement, impls: ImplTable, at_hand: Givens) -> Bool {
  Requirement { interface, subject } = wanted
  impls.headers.any(each => each.interface == interface and heads.could_match(each.head, subject))
    or (subject is :unknown(_) and at_hand.any((given, _) => given.interface == interface))
}

// Each declaration's first lack of each requirement, by the declaration's number and the
// requirement, in the order that they were found.
pub type Lacks = Map<(Int, Text), Lack>

pub fn note(edit lacks: Lacks, take lack: Lack) {
  key = (lack.place.declaration, lack.requirement)
  if not lacks.has(key) { lacks[key] = lack }
}

// The first lack of each requirement, from the top of the file down. The sort is stable, so those
// at one place stay in the order that they were found. `starts` has each declaration's offset.
pub fn listed(lacks: [Lack], starts: [Size]) -> List<Lack> {
  claim every lack in result { lacks.has(lack) }
  claim every lack in lacks {
    any first in result {
      is_same(first, lack) and first.offset(starts) <= lack.offset(starts)
    }
  }

  claim every later in 0..result.size {
    every earlier in 0..later {
      not is_same(result[earlier], result[later])
        and result[earlier].offset(starts) <= result[later].offset(starts)
    }
  }

  var firsts = List<Lack>(), seen = Set<(Text, Int?)>()
  in_order = lacks.sorted_by(each => each.offset(starts))
  for at, lack in in_order {
    invariant every first in firsts { seen.has(first.key_in_file()) and in_order[..at].has(first) }
    invariant every key in seen {
      any first in firsts { first.key_in_file() == key }
    }

    invariant every done in in_order[..at] {
      any first in firsts {
        is_same(first, done) and first.offset(starts) <= done.offset(starts)
      }
    }

    invariant every later in 0..firsts.size {
      every earlier in 0..later {
        not is_same(firsts[earlier], firsts[later])
          and firsts[earlier].offset(starts) <= firsts[later].offset(starts)
      }
    }

    if not seen.has(lack.key_in_file()) { firsts.push(lack) }
    seen.add(lack.key_in_file())
  }

  firsts
}

spec fn is_same(first: Lack, second: Lack) -> Bool {
  first.requirement == second.requirement
    and first.is_generic == second.is_generic
    and (not first.is_generic or first.place.declaration == second.place.declaration)
}

fn Lack.offset(self, starts: [Size]) -> Int { starts[@place.declaration] + @place.offset }

// A type variable or a `?` means something else in each declaration.
fn Lack.key_in_file(self) -> (Text, Int?) {
  (@requirement, if @is_generic { @place.declaration } else { none })
}
