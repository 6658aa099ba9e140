// Works out unknown types from the types that they have to equal.
import ./problems { nesting_limit }
import ./types { Type }

// The solution of each unknown, by its number. No solution leads back to its own unknown.
pub type Unifier { solutions: List<Type?> = [] }

pub fn Unifier.new() -> Unifier { Unifier {} }

pub fn Unifier.fresh(edit self) -> Type {
  @solutions.push(none)
  :unknown(@solutions.size - 1)
}

// Chooses a new unknown for each of the type's variables.
pub fn Unifier.fresh_choices(edit self, term: Type) -> Map<Text, Type> {
  var choices = Map<Text, Type>()
  for name in term.variables() {
    if not choices.has(name) { choices[name] = @fresh() }
  }

  choices
}

// Replaces the type if it's a solved unknown, but leaves those inside it.
pub fn Unifier.outermost(self, term: Type) -> Type {
  var current = term
  while current is :unknown(number) and @solutions[number] is some(solution) { current = solution }
  current
}

// Replaces every solved unknown.
pub fn Unifier.resolved(self, term: Type) -> Type {
  max_depth nesting_limit

  match @outermost(term) {
    :named(name, arguments) => :named(name, arguments.map(argument => @resolved(argument)))
    other => other
  }
}

// Makes two types equal, or returns false if nothing could. A variable only equals itself.
pub fn Unifier.unify(edit self, first: Type, second: Type) -> Bool {
  max_depth nesting_limit

  match (@outermost(first), @outermost(second)) {
    (:unknown(left), :unknown(right)) => {
      // Pointing from the newer one keeps chains short.
      if left != right {
        @solutions[max(left, right)] = Type.unknown(min(left, right))
      }

      true
    }
    (:unknown(number), other) | (other, :unknown(number)) => {
      if @occurs(number, other) { return false }
      @solutions[number] = other
      true
    }
    (:named(left, lefts), :named(right, rights)) => {
      if left != right or lefts.size != rights.size { return false }
      for at, argument in lefts {
        if not @unify(argument, rights[at]) { return false }
      }

      true
    }
    (left, right) => left == right
  }
}

fn Unifier.occurs(self, number: Int, term: Type) -> Bool {
  max_depth nesting_limit

  match @outermost(term) {
    :named(_, arguments) => arguments.any(argument => @occurs(number, argument))
    :variable(_) => false
    :unknown(other) => other == number
  }
}
