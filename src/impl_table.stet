// The headers of a program's impls, no two of which overlap.
import ./heads { fits }
import ./syntax { Assumption, Header }
import ./types { Type }

// What an overloaded call needs, such as `Show[List[Int]]`.
pub data Requirement { interface: Text, subject: Type }

pub fn Requirement.text(self) -> Text { "{@interface}[{@subject.text()}]" }

pub spec fn applies(header: Header, requirement: Requirement) -> Bool {
  header.interface == requirement.interface and fits(header.head, requirement.subject)
}

pub type ImplTable { pub readonly headers: List<Header> = [] }
  // No requirement, whether or not the program has it, is met by two impls.
  claim every later in 0..@headers.size {
    every earlier in 0..later { are_apart(@headers[earlier], @headers[later]) }
  }

pub spec fn are_apart(first: Header, second: Header) -> Bool {
  every requirement: Requirement {
    not (applies(first, requirement) and applies(second, requirement))
  }
}

// Why an impl was refused: an earlier one also applies to this requirement.
pub data Overlap { earlier: Header, shared: Requirement }

pub fn ImplTable.new() -> ImplTable {
  claim result.headers.is_empty()

  ImplTable {}
}

// Adds the impl, unless it overlaps one that's there.
pub fn ImplTable.add(edit self, header: Header) -> Overlap? {
  claim match result {
    none => @headers == old @headers + [header]
    some(overlap) => @headers == old @headers
      and @headers.has(overlap.earlier)
      and applies(overlap.earlier, overlap.shared)
      and applies(header, overlap.shared)
  }

  for earlier in @headers {
    if earlier.interface == header.interface
        and heads.common_type(earlier.head, header.head) is some(subject) {
      return Overlap { earlier, shared: Requirement { interface: header.interface, subject } }
    }
  }

  @headers.push(header)
  none
}

// Gives an impl the `where` clause that's been worked out for it.
pub fn ImplTable.set_assumptions(edit self, at: Size, take assumptions: List<Assumption>) {
  @headers[at].assumptions = assumptions
}

// Returns the one impl that applies, or none if none does.
pub fn ImplTable.find(self, requirement: Requirement) -> Header? {
  claim if result is some(found) { @headers.has(found) and applies(found, requirement) }
  claim every header in @headers {
    if applies(header, requirement) { result == header }
  }

  @headers[try @position_for(requirement)]
}

// Where that impl is in the table.
pub fn ImplTable.position_for(self, requirement: Requirement) -> Size? {
  claim if result is some(at) { at < @headers.size }
  claim every at in 0..@headers.size { applies(@headers[at], requirement) == (result == at) }

  for at, header in @headers {
    if header.interface == requirement.interface
        and heads.matches(header.head, requirement.subject) {
      return at
    }
  }

  none
}
