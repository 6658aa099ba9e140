// The records that a declaration can get without an impl: those that its `where` clause asks its
// caller for, and the parents' records inside them.
import ./syntax { Assumption }

// The interfaces that each interface extends directly.
pub type Parents = Map<Text, List<Text>>

// Maps each record to the interface whose record holds it, or to none if the caller passes it.
pub type Givens = Map<Assumption, Text?>

// The search is breadth first, so where several routes lead to a record, the shortest is kept.
pub fn gather(assumptions: [Assumption], parents: Parents) -> Givens {
  // Nothing that the caller supplies is left out.
  claim every assumption in assumptions { result.has(assumption) }
  claim every given, _ in result { has_parents_of(result, given, parents) }

  // Nothing is made up.
  claim every given, holder in result { is_held(result, given, holder, assumptions, parents) }
  claim terminates

  spec possible = possible_parents(assumptions, parents)
  var givens = Givens(), queue = List<Assumption>()
  for assumption in assumptions {
    givens[assumption] = none
    queue.push(assumption)
  }

  var done = 0
  while done < queue.size {
    // Every record is queued, so once the queue is done, none lacks a parent.
    invariant every at in 0..done { has_parents_of(givens, queue[at], parents) }
    invariant every queued in queue { assumptions.any(each => each.variable == queued.variable) }
    decreases (possible.count(each => not givens.has(each)), queue.size - done)

    spec (left, size) = (possible.count(each => not givens.has(each)), queue.size)
    child = copy queue[done]
    for at, interface in parents[child.interface] {
      invariant done < queue.size and queue[done] == child
      invariant every queued in queue { givens.has(queued) }
      invariant every queued in queue { assumptions.any(each => each.variable == queued.variable) }
      invariant possible.count(each => not givens.has(each)) + queue.size <= left + size
      invariant size <= queue.size
      invariant every given, holder in givens {
        queue.has(given) and is_held(givens, given, holder, assumptions, parents)
      }

      invariant every earlier in 0..done { has_parents_of(givens, queue[earlier], parents) }
      invariant every earlier in 0..at {
        givens.has(Assumption {
          interface: parents[child.interface][earlier],
          variable: child.variable,
        })
      }

      parent = Assumption { interface, variable: child.variable }
      if not givens.has(parent) {
        givens[parent] = child.interface
        queue.push(parent)
      }
    }

    done += 1
  }

  givens
}

// Each interface that's a parent, of each variable that's assumed.
spec fn possible_parents(assumptions: [Assumption], parents: Parents) -> [Assumption] {
  claim every assumption in assumptions {
    every _, interfaces in parents {
      every interface in interfaces {
        result.has(Assumption { interface, variable: assumption.variable })
      }
    }
  }

  assumptions.flat_map(assumption => parents.values().flat_map(interfaces => {
    interfaces.map(interface => Assumption { interface, variable: assumption.variable })
  }))
}

pub spec fn has_parents_of(givens: Givens, child: Assumption, parents: Parents) -> Bool {
  parents.get(child.interface) is some(interfaces) and every interface in interfaces {
    givens.has(Assumption { interface, variable: child.variable })
  }
}

pub spec fn is_held(
  givens: Givens,
  given: Assumption,
  holder: Text?,
  assumptions: [Assumption],
  parents: Parents,
) -> Bool {
  interface = holder else return assumptions.has(given)
  givens.has(Assumption { interface, variable: given.variable })
    and parents.get(interface) is some(interfaces)
    and interfaces.has(given.interface)
}

// The records on the way from one that the caller passes to `wanted`, including both.
pub fn route(givens: Givens, wanted: Assumption) -> List<Assumption> {
  claim result.first() is some(passed) and givens.has(passed) and givens[passed] is none
  claim result.last() == wanted
  claim every at in 1..result.size { holds(givens, result[at - 1], result[at]) }

  var steps: List<Assumption> = [wanted]
  while givens[steps[steps.size - 1]] is some(interface) {
    invariant steps.first() == wanted and every step in steps { step.variable == wanted.variable }
    invariant every at in 1..steps.size { holds(givens, steps[at], steps[at - 1]) }

    steps.push(Assumption { interface, variable: wanted.variable })
  }

  steps.reversed()
}

pub spec fn holds(givens: Givens, child: Assumption, parent: Assumption) -> Bool {
  child.variable == parent.variable and givens.has(parent) and givens[parent] == child.interface
}
