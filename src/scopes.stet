// The locals of a running program, and which of them a function value keeps.
import ./problems { Place }
import ./syntax { Expr, Program }
import ./values { Value }

pub type Scope = Frozen<Locals>?

// A scope goes from the innermost local to the outermost. The running function's own come first,
// and then those that it kept from where it was made.
pub type Locals =
  | bound(name: Text, meaning: Value, outer: Scope)
  | kept(names: Frozen<List<Text>>, meanings: List<Value>)

// The last of the names is the innermost.
pub fn bind(outer: Scope, names: [Text], values: [Value]) -> Scope {
  var scope = outer
  for at, name in names { scope = Frozen.of(Locals.bound(name, values[at], scope)) }

  scope
}

pub fn look_up(scope: Scope, wanted: Str) -> Value? {
  var rest: read Scope = scope
  while rest is some(:bound(name, meaning, outer)) {
    if name == wanted { return meaning }
    rest = outer
  }

  some(:kept(names, meanings)) = rest else return none
  meanings[try names.find_where(name => name == wanted)]
}

// The outer locals that each `fn(…) => …` names, by its place. No two functions have one place,
// since each is at its own `fn`, or at the method or the name that it was made for.
//
// Each list is in a scope's order, with the innermost first, so that `scope_for` finds all of it in
// one pass. That relies on the Finder binding names as a run does, in the order that they're
// written.
pub type Captures { names: Map<Place, Frozen<List<Text>>> }

pub fn Captures.new(program: Program) -> Captures {
  var finder = Finder {}
  for function in program.functions {
    finder.visit_with(function.signature.parameters.map(each => each.name), function.body)
  }

  Captures { names: finder.names }
}

// The part of the scope that the function at this place names. Its value keeps nothing else alive.
pub fn Captures.scope_for(self, place: Place, scope: Scope) -> Scope {
  wanted = @names[place]
  if wanted.is_empty() { return none }
  var found = List<Value>(), rest: read Scope = scope
  found.reserve(wanted.size)
  while found.size < wanted.size and rest is some(:bound(name, meaning, outer)) {
    if name == wanted[found.size] { found.push(meaning) }
    rest = outer
  }

  if rest is some(:kept(names, meanings)) {
    for at, name in names {
      if found.size == wanted.size { break }
      if name == wanted[found.size] { found.push(meanings[at]) }
    }
  }

  if found.size < wanted.size { panic("a function's names are listed in its scope's order") }
  Frozen.of(Locals.kept(wanted, found))
}

// Walks a program with the names that a run would have in scope.
type Finder {
  names: Map<Place, Frozen<List<Text>>> = Map(),
  locals: List<Text> = [],  // The innermost is last.
  positions: Map<Text, List<Int>> = Map(),  // where each name is in `locals`
  used: Set<Int> = Set(),  // the positions that the innermost function has named so far
}

fn Finder.visit(edit self, expr: Expr) {
  match expr.form {
    :number(_) | :string(_) => {}
    :name(name) => if @positions.get(name)?.last() is some(at) { @used.add(at) }
    :lambda(parameters, body) => @visit_lambda(expr.place, parameters.map(each => each.name), body)
    :let_in(bindings, body) => {
      outer = @locals.size
      for binding in bindings {
        @visit(binding.value)
        @bind(binding.name)
      }

      @visit(body)
      @unbind_from(outer)
    }
    :matching(subject, arms) => {
      @visit(subject)
      for arm in arms { @visit_with(arm.names, arm.body) }
    }
    :list(items) => @visit_each(items)
    :record(_, fields) => @visit_each(fields.map(field => field.value))
    :call(callee, arguments) => @visit_each([callee] + arguments)
    :if_else(condition, if_true, if_false) => @visit_each([condition, if_true, if_false])
    :binary(_, left, right) => @visit_each([left, right])
    :field(only, _) | :annotated(only, _) | :negated(only) | :inverted(only) => @visit(only)
  }
}

fn Finder.visit_each(edit self, exprs: [Expr]) {
  for expr in exprs { @visit(expr) }
}

fn Finder.visit_with(edit self, names: [Text], body: Expr) {
  outer = @locals.size
  for name in names { @bind(name) }
  @visit(body)
  @unbind_from(outer)
}

fn Finder.visit_lambda(edit self, place: Place, parameters: [Text], body: Expr) {
  enclosing = replace(edit @used, Set())
  @visit_with(parameters, body)
  used = replace(edit @used, enclosing)
  innermost_first = used.keys().filter(at => at < @locals.size).sorted().reversed()
  @names[place] = Frozen.of(innermost_first.map(at => @locals[at]))

  // The enclosing function has to keep them too, to pass them on.
  @used.extend(innermost_first)
}

fn Finder.bind(edit self, name: Str) {
  @positions.get_or_insert(name, []).push(@locals.size)
  @locals.push(name)
}

fn Finder.unbind_from(edit self, position: Size) {
  for name in @locals.split_off(position) { _ = @positions[name].pop() }
}
