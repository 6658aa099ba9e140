// What it means for clauses to be enough, and the proofs about the search for them.
part of clauses

// The clauses keep what's written, and cover every need.
pub spec fn are_enough(headers: [Header], clauses: [List<Assumption>], needs: [Need]) -> Bool {
  keep_written(headers, clauses) and every need in needs { is_covered(headers, clauses, need) }
}

spec fn keep_written(headers: [Header], clauses: [List<Assumption>]) -> Bool {
  clauses.size == headers.size and every at in 0..headers.size {
    every assumption in headers[at].assumptions { clauses[at].has(assumption) }
  }
}

// Whether following the impls from this need only leads to variables that its own impl assumes
// enough of, if the impls have these clauses.
pub spec fn is_covered(headers: [Header], clauses: [List<Assumption>], need: Need) -> Bool {
  require clauses.size == headers.size
  decreases node_count(need.requirement.subject)

  if need.requirement.subject is :variable(variable) {
    return need.impl < clauses.size
      and clauses[need.impl].has(Assumption { interface: need.requirement.interface, variable })
  }

  every at in 0..headers.size {
    if applies(headers[at], need.requirement) {
      every assumption in clauses[at] {
        if need.through(headers[at], assumption) returns next { is_covered(headers, clauses, next) }
      }
    }
  }
}

pub spec fn are_within(clauses: [List<Assumption>], larger: [List<Assumption>]) -> Bool {
  clauses.size == larger.size and every at in 0..clauses.size {
    every assumption in clauses[at] { larger[at].has(assumption) }
  }
}

// A need that's been seen is in its impl's clause, or is remembered by the impl that meets it.
spec fn is_noted(
  headers: [Header],
  clauses: [List<Assumption>],
  met_by: [List<Need>],
  need: Need,
) -> Bool {
  require clauses.size == headers.size and met_by.size == headers.size

  if need.requirement.subject is :variable(_) { return is_covered(headers, clauses, need) }
  every at in 0..headers.size {
    if applies(headers[at], need.requirement) { met_by[at].has(need) }
  }
}

proof fn all_are_covered(
  headers: [Header],
  clauses: [List<Assumption>],
  met_by: [List<Need>],
  seen: Set<Need>,
  need: Need,
) {
  require clauses.size == headers.size and met_by.size == headers.size and seen.has(need)
  require every each in seen { is_noted(headers, clauses, met_by, each) }
  require every at in 0..headers.size {
    every met in met_by[at] {
      every assumption in clauses[at] {
        if met.through(headers[at], assumption) returns next { seen.has(next) }
      }
    }
  }

  decreases node_count(need.requirement.subject)

  claim is_covered(headers, clauses, need)

  prove every next in seen {
    if node_count(next.requirement.subject) < node_count(need.requirement.subject) {
      is_covered(headers, clauses, next)
    }
  } by {
    if node_count(next.requirement.subject) < node_count(need.requirement.subject) {
      all_are_covered(headers, clauses, met_by, seen, next)
    }
  }
}

// Every need that the search could come to: one of these interfaces, of a part of a needed type.
spec fn possible_needs(needs: [Need], interfaces: [Text]) -> [Need] {
  claim every each: Need { result.has(each) == is_possible(needs, interfaces, each) }

  needs.flat_map(need => parts_of(need.requirement.subject).flat_map(subject => {
    interfaces.map(interface => Need {
      impl: need.impl,
      requirement: Requirement { interface, subject },
    })
  }))
}

spec fn is_possible(needs: [Need], interfaces: [Text], each: Need) -> Bool {
  interfaces.has(each.requirement.interface) and any need in needs {
    need.impl == each.impl and parts_of(need.requirement.subject).has(each.requirement.subject)
  }
}

spec fn interfaces_of(headers: [Header], needs: [Need]) -> [Text] {
  claim every need in needs { result.has(need.requirement.interface) }
  claim every header in headers {
    every assumption in header.assumptions { result.has(assumption.interface) }
  }

  needs.map(need => need.requirement.interface)
    + headers.flat_map(header => header.assumptions.map(assumption => assumption.interface))
}

// The type, and every type inside it.
spec fn parts_of(term: Type) -> [Type] {
  claim result.has(term)

  :named(_, arguments) = term else return [term]
  [term] + arguments.flat_map(argument => parts_of(argument))
}

proof fn has_inner_part(whole: Type, subject: Type, head: Type, variable: Text, part: Type) {
  about parts_of(whole), stands_for(head, subject, variable, part)

  require parts_of(whole).has(subject), stands_for(head, subject, variable, part)
  decreases node_count(whole)

  claim parts_of(whole).has(part)

  :named(_, arguments) = whole else return
  if subject != whole {
    inner = arguments.first_where(argument => parts_of(argument).has(subject)) else return
    has_inner_part(inner, subject, head, variable, part)
  } else if head is :named(_, patterns) {
    at = range_list(0, min(patterns.size, arguments.size))
        .first_where(each => stands_for(patterns[each], arguments[each], variable, part))
      else return
    has_inner_part(arguments[at], arguments[at], patterns[at], variable, part)
  }
}
