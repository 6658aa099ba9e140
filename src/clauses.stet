// Works out the `where` clauses of derived impls, from what those impls need.
part clause_claims

import ./givens { Parents }
import ./heads { node_count, stands_for }
import ./impl_table { ImplTable, Requirement, applies }
import ./resolver { is_need }
import ./syntax { Assumption, Header }
import ./types { Type }

// The impl at this position in the table needs a record, for a field or for a parent.
pub data Need { impl: Size, requirement: Requirement }

// There's one for each impl in the table.
pub type Clauses = List<List<Assumption>>

// Adds to the impls' clauses just what the needs come down to. A need that no impl applies to adds
// nothing, since no clause could meet it.
//
// Impls may need each other, so a clause can grow after it has been used. Each impl therefore
// remembers the needs that it meets, and passes any new assumption on to them.
pub fn smallest(impls: ImplTable, needs: [Need]) -> Clauses {
  claim are_enough(impls.headers, result, needs)

  // Nothing is asked for that any other clauses could do without.
  claim every other: Clauses {
    if are_enough(impls.headers, other, needs) { are_within(result, other) }
  }

  claim terminates

  headers = impls.headers
  spec interfaces = interfaces_of(headers, needs)
  spec possible = possible_needs(needs, interfaces)
  var clauses: Clauses = headers.map(header => header.assumptions)
  var met_by = List.filled(headers.size, List<Need>())
  var pending = copy needs, seen = Set<Need>()
  while pending.pop() is some(need) {
    // Every step from a need that's been seen is either taken or pending.
    invariant keep_written(headers, clauses)
    invariant every each in needs { seen.has(each) or pending.has(each) }
    invariant every each in seen { is_noted(headers, clauses, met_by, each) }
    invariant every at in 0..headers.size {
      every met in met_by[at] {
        applies(headers[at], met.requirement) and every assumption in clauses[at] {
          if met.through(headers[at], assumption) returns next {
            seen.has(next) or pending.has(next)
          }
        }
      }
    }

    // Any clauses that are enough have to cover all that's been found so far.
    invariant every other: Clauses {
      if are_enough(headers, other, needs) {
        are_within(clauses, other)
          and (every each in pending { is_covered(headers, other, each) })
          and every at in 0..headers.size {
            every met in met_by[at] { is_covered(headers, other, met) }
          }
      }
    }

    // Each need is taken up once, and only so many are possible.
    decreases (possible.count(each => not seen.has(each)), pending.size)
    invariant every each in pending { possible.has(each) }
    invariant every at in 0..headers.size {
      (every met in met_by[at] { possible.has(met) })
        and every assumption in clauses[at] { interfaces.has(assumption.interface) }
    }

    if seen.has(need) { continue }
    seen.add(need)
    if need.requirement.subject is :variable(variable) {
      assumption = Assumption { interface: need.requirement.interface, variable }
      clauses[need.impl].push(assumption)
      pending.extend(met_by[need.impl].map(met => met.through(headers[need.impl], assumption)))
    } else if impls.position_for(need.requirement) is some(at) {
      met_by[at].push(need)
      pending.extend(clauses[at].map(assumption => need.through(headers[at], assumption)))
    }
  }

  prove every each in needs { is_covered(headers, clauses, each) } by {
    all_are_covered(headers, clauses, met_by, seen, each)
  }

  clauses
}

// What's still needed for one assumption of the impl that meets this need.
fn Need.through(self, header: Header, assumption: Assumption) -> Need {
  claim result.impl == @impl and is_need(header, assumption, @requirement, result.requirement)
  claim node_count(result.requirement.subject) < node_count(@requirement.subject)

  subject = heads.part_for(header.head, @requirement.subject, assumption.variable)
    else panic("an impl only assumes things of its head's variables")
  Need { impl: @impl, requirement: Requirement { interface: assumption.interface, subject } }
}

// Leaves out what another assumption gives through its parents, and lists the rest in the order of
// the variables, and then by interface.
pub fn tidied(clause: [Assumption], variables: [Text], parents: Parents) -> List<Assumption> {
  claim every assumption in result { clause.has(assumption) }
  claim terminates

  direct = clause.flat_map(child => {
    parents[child.interface].map(interface => Assumption { interface, variable: child.variable })
  })

  inherited = givens.gather(direct, parents)
  kept = clause.filter(each => not inherited.has(each)).sorted_by(each => each.interface[..])
  variables.flat_map(variable => kept.filter(each => each.variable == variable))
}
