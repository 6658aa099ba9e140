// Which types an impl applies to. Its head, such as `Pair[a, Int]`, is a pattern in which each
// variable appears once, and stands for any type.
import ./types { Type }

pub spec fn fits(head: Type, subject: Type) -> Bool {
  :named(name, parts) = head else return true
  :named(subject_name, arguments) = subject else return false
  name == subject_name
    and parts.size == arguments.size
    and every at in 0..parts.size { fits(parts[at], arguments[at]) }
}

pub fn matches(head: Type, subject: Type) -> Bool {
  claim result == fits(head, subject)
  claim terminates

  :named(name, parts) = head else return true
  :named(subject_name, arguments) = subject else return false
  if name != subject_name or parts.size != arguments.size { return false }
  for at, part in parts {
    if not matches(part, arguments[at]) { return false }
  }

  true
}

// Whether the head would match, for some types in place of the subject's unknowns.
pub fn could_match(head: Type, subject: Type) -> Bool {
  var patterns = Map<Int, Type>()
  narrow_unknowns(head, subject, edit patterns)
}

// An unknown is one type wherever it appears, so `patterns` has what each has to fit so far.
fn narrow_unknowns(head: Type, subject: Type, edit patterns: Map<Int, Type>) -> Bool {
  :named(name, parts) = head else return true
  if subject is :unknown(number) {
    narrower = common_type(patterns.get(number) else head, head) else return false
    patterns[number] = narrower
    return true
  }

  :named(subject_name, arguments) = subject else return false
  if name != subject_name or parts.size != arguments.size { return false }
  for at, part in parts {
    if not narrow_unknowns(part, arguments[at], edit patterns) { return false }
  }

  true
}

// Returns a type that both heads apply to, if there's one.
pub fn common_type(first: Type, second: Type) -> Type? {
  claim if result is some(common) { fits(first, common) and fits(second, common) }
  claim if result is none {
    every subject: Type { not (fits(first, subject) and fits(second, subject)) }
  }

  proof fits_itself(first)
  :named(name, firsts) = first else return second
  :named(second_name, seconds) = second else return first
  if name != second_name or firsts.size != seconds.size { return none }
  var arguments = List<Type>()
  for at, part in firsts { arguments.push(try common_type(part, seconds[at])) }

  :named(name, arguments)
}

proof fn fits_itself(head: Type) {
  claim fits(head, head)

  if head is :named(_, parts) {
    prove every at in 0..parts.size { fits(parts[at], parts[at]) } by { fits_itself(parts[at]) }
  }
}

// Whether `part` is where `subject` has what `head` calls `variable`.
pub spec fn stands_for(head: Type, subject: Type, variable: Text, part: Type) -> Bool {
  :named(_, parts) =
    head else return head is :variable(name) and name == variable and part == subject
  :named(_, arguments) = subject else return false
  any at in 0..parts.size {
    at < arguments.size and stands_for(parts[at], arguments[at], variable, part)
  }
}

pub spec fn node_count(term: Type) -> Int {
  claim result >= 1

  :named(_, arguments) = term else return 1
  1 + arguments.sum(argument => node_count(argument))
}

// Returns what the variable stands for, or none if the head doesn't have it.
pub fn part_for(head: Type, subject: Type, variable: Text) -> Type? {
  claim if result is none {
    every part: Type { not stands_for(head, subject, variable, part) }
  }

  claim if result is some(part) { stands_for(head, subject, variable, part) }
  claim if result is some(part) { node_count(part) <= node_count(subject) }
  claim if result is some(part) and head is :named(_, _) { node_count(part) < node_count(subject) }

  if head is :variable(name) and name == variable { return subject }
  :named(_, parts) = head else return none
  :named(_, arguments) = subject else return none
  for at, inner in parts {
    if part_for(inner, arguments[at], variable) is some(part) { return part }
  }

  none
}
