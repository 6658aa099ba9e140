// What it means for clauses to be enough, and the proofs about the search for them.
part of clauses

// The clauses keep what's written, and cover every need.
pub spec fn are_enough(headers: [Header], clauses: [List<Assumption>], needs: [Need]) -> Bool {
  keep_written(headers, clauses) and every need in needs { is_covered(headers, clauses, need) }
}

spec fn keep_written(headers: [Header], clauses: [List<Assumption>]) -> Bool {
  clauses.size == headers.size and every at in 0..headers.size {
    every assumption in headers[at].assumptions { clauses[at].has(assumption) }
  }
}

// Whether following the impls from this need only leads to variables that its own impl assumes
// enough of, if the impls have these clauses.
pub spec fn is_covered(headers: [Header], clauses: [List<Assumption>], need: Need) -> Bool {
  require clauses.size == headers.size
  decreases node_count(need.requirement.subject)

  if need.requirement.subject is :variable(variable) {
    return need.impl < clauses.size
      and clauses[need.impl].has(Assumption { interface: need.requirement.interface, variable })
  }

  every at in 0..headers.size {
    if applies(headers[at], need.requirement) {
      every assumption in clauses[at] {
        if need.through(headers[at], assumption) returns next { is_covered(headers, clauses, next) }
      }
    }
  }
}

pub spec fn are_within(clauses: [List<Assumption>], larger: [List<Assumption>]) -> Bool {
  clauses.size == larger.size and every at in 0..clauses.size {
    every assumption in clauses[at] { larger[at].has(assumption) }
  }
}

// A need that's been seen is in its impl's clause, or is remembered by the impl that meets it.
spec fn is_noted(
  headers: [Header],
  clauses: [List<Assumption>],
  met_by: [List<Need>],
  need: Need,
) -> Bool {
  require clauses.size == headers.size and met_by.size == headers.size

  if need.requirement.subject is :variable(_) { return is_covered(headers, clauses, need) }
  every at in 0..headers.size {
    if applies(headers[at], need.requirement) { met_by[at].has(need) }
  }
}

proof fn all_are_covered(
  headers: [Header],
  clauses: [List<Assumption>],
  met_by: [List<Need>],
  seen: Set<Need>,
  need: Need,
) {
  require clauses.size == headers.size and met_by.size == headers.size and seen.has(need)
  require every each in seen { is_noted(headers, clauses, met_by, each) }
  require every at in 0..headers.size {
    every met in met_by[at] {
      every assumption in clauses[at] {
        if met.through(headers[at], assumption) returns next { seen.has(next) }
      }
    }
  }

  decreases node_count(need.requirement.subject)

  claim is_covered(headers, clauses, need)

  prove every next in seen {
    if node_count(next.requirement.subject) < node_count(need.requirement.subject) {
      is_covered(headers, clauses, next)
    }
  } by {
    if node_count(next.requirement.subject) < node_count(need.requirement.subject) {
      all_are_covered(headers, clauses, met_by, seen, next)
    }
  }
}
