test "an unknown takes the type that it's unified with, through other unknowns" {
  var unifier = Unifier()
  (first, second) = (unifier.fresh(), unifier.fresh())
  expect unifier.unify(types.list_of(first), types.list_of(second))
  expect unifier.unify(second, types.plain("Int"))
  expect unifier.resolved(types.list_of(first)).text() == "List[Int]"
  expect not unifier.unify(first, types.plain("Text"))
}

test "no type contains itself" {
  var unifier = Unifier()
  (first, second) = (unifier.fresh(), unifier.fresh())
  expect unifier.unify(first, first) and unifier.unify(first, types.list_of(second))
  expect not unifier.unify(second, types.list_of(first))
}

test "a variable only equals itself, and a function one with as many parameters" {
  var unifier = Unifier()
  int = types.plain("Int")
  expect unifier.unify(:variable("a"), :variable("a"))
  expect not unifier.unify(:variable("a"), :variable("b"))
    and not unifier.unify(:variable("a"), int)
  expect not unifier.unify(types.function([int], int), types.function([int, int], int))
}

type Sketch = int | first | second | list(Box<Sketch>) | pair(Box<Sketch>, Box<Sketch>)

fn Sketch.term(self) -> Type {
  match self {
    :int => types.plain("Int")
    :first => :unknown(0)
    :second => :unknown(1)
    :list(item) => types.list_of(item.term())
    :pair(left, right) => :named("Pair", [left.term(), right.term()])
  }
}

test "types that unify are equal afterward" (left: Sketch, right: Sketch) {
  var unifier = Unifier { solutions: [none, none] }
  if unifier.unify(left.term(), right.term()) {
    expect unifier.resolved(left.term()) == unifier.resolved(right.term())
  } else {
    expect left != right
  }
}
