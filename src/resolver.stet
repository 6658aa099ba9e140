// Finds how to build the record that a requirement calls for, or why there's no way to.
import ./givens { Givens }
import ./heads { node_count, stands_for }
import ./impl_table { ImplTable, Requirement, applies }
import ./syntax { Assumption, Header }

pub data Derivation { requirement: Requirement, source: Source }

pub type Source =
  | given(Assumption)
  | built(Header, List<Derivation>)  // from a record for each of the impl's assumptions

// A requirement that can't be met. With no cause, nothing applies to it at all.
pub data Gap { requirement: Requirement, cause: Cause? }

// An impl applies, but one of its own assumptions can't be met.
pub data Cause { header: Header, unmet: Box<Gap> }

// The requirement at the end of the chain, which is the one that's reported.
pub fn Gap.missing(self) -> read Requirement {
  claim result == missing_in(self)

  var last: read Gap = self
  while last.cause is some(cause) { last = cause.unmet }
  last.requirement
}

pub type Resolution = found(Derivation) | missing(Gap)

pub fn resolve(impls: ImplTable, givens: Givens, requirement: Requirement) -> Resolution {
  claim match result {
    :found(derivation) =>
      derivation.requirement == requirement and is_sound(impls.headers, givens, derivation)
    :missing(gap) => gap.requirement == requirement and is_real(impls.headers, givens, gap)
  }

  claim terminates
  decreases node_count(requirement.subject)

  if requirement.subject is :variable(variable) {
    assumption = Assumption { interface: requirement.interface, variable }
    if givens.has(assumption) {
      return :found(Derivation { requirement, source: :given(assumption) })
    }
  }

  header = impls.find(requirement) else return :missing(Gap { requirement, cause: none })
  var parts = List<Derivation>()
  for at, assumption in header.assumptions {
    invariant parts.size == at

    subject = heads.part_for(header.head, requirement.subject, assumption.variable)
      else panic("an impl only assumes things of its head's variables")
    match resolve(impls, givens, Requirement { interface: assumption.interface, subject }) {
      :found(part) => parts.push(part)
      :missing(gap) =>
        return :missing(Gap { requirement, cause: Cause { header, unmet: Box.of(gap) } })
    }
  }

  :found(Derivation { requirement, source: :built(header, parts) })
}

// Each step uses a record that's at hand, or an impl that applies with all that the impl needs.
pub spec fn is_sound(headers: [Header], givens: Givens, derivation: Derivation) -> Bool {
  requirement = derivation.requirement
  match derivation.source {
    :given(assumption) => givens.has(assumption) and supplies(assumption, requirement)
    :built(header, parts) => headers.has(header)
      and applies(header, requirement)
      and parts.size == header.assumptions.size
      and every at in 0..parts.size {
        is_need(header, header.assumptions[at], requirement, parts[at].requirement)
          and is_sound(headers, givens, parts[at])
      }
  }
}

// Each step has no other way to be met than through the next, and the last has none.
pub spec fn is_real(headers: [Header], givens: Givens, gap: Gap) -> Bool {
  requirement = gap.requirement
  if any assumption, _ in givens { supplies(assumption, requirement) } { return false }
  cause = gap.cause else return not any header in headers { applies(header, requirement) }
  headers.has(cause.header)
    and (every header in headers { applies(header, requirement) == (header == cause.header) })
    and (any assumption in cause.header.assumptions {
      is_need(cause.header, assumption, requirement, cause.unmet.requirement)
    })
    and is_real(headers, givens, cause.unmet.value)
}

// The requirement at the end of the chain.
pub spec fn missing_in(gap: Gap) -> Requirement {
  cause = gap.cause else return gap.requirement
  missing_in(cause.unmet.value)
}

pub spec fn supplies(assumption: Assumption, requirement: Requirement) -> Bool {
  assumption.interface == requirement.interface
    and requirement.subject is :variable(name)
    and name == assumption.variable
}

// Whether `need` is what the impl's assumption comes to, when the impl is used for `requirement`.
pub spec fn is_need(
  header: Header,
  assumption: Assumption,
  requirement: Requirement,
  need: Requirement,
) -> Bool {
  need.interface == assumption.interface
    and stands_for(header.head, requirement.subject, assumption.variable, need.subject)
}
