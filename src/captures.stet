// Finds the outer locals that each `fn(…) => …` uses, so that its value can keep just those.
import ./problems { Place }
import ./syntax { Expr, Program }

// The names, by the function's place, from the innermost local to the outermost. No two functions
// have one place, since each is at its own `fn`, or at the method or the name that it was made for.
pub type Captures = Map<Place, Frozen<List<Text>>>

pub fn find(program: Program) -> Captures {
  var finder = Finder {}
  for function in program.functions {
    finder.visit_with(function.signature.parameters.map(each => each.name), function.body)
  }

  finder.captures
}

type Finder {
  captures: Captures = Map(),
  locals: List<Text> = [],  // The innermost is last.
  positions: Map<Text, List<Int>> = Map(),  // where each name is in `locals`
  used: Set<Int> = Set(),  // the positions that the innermost function has named so far
}

fn Finder.visit(edit self, expr: Expr) {
  match expr.form {
    :number(_) | :string(_) => {}
    :name(name) => if @positions.get(name)?.last() is some(at) { @used.add(at) }
    :lambda(parameters, body) => @visit_lambda(expr.place, parameters.map(each => each.name), body)
    :let_in(bindings, body) => {
      outer = @locals.size
      for binding in bindings {
        @visit(binding.value)
        @bind(binding.name)
      }

      @visit(body)
      @unbind_from(outer)
    }
    :matching(subject, arms) => {
      @visit(subject)
      for arm in arms { @visit_with(arm.names, arm.body) }
    }
    :list(items) => @visit_each(items)
    :record(_, fields) => @visit_each(fields.map(field => field.value))
    :call(callee, arguments) => @visit_each([callee] + arguments)
    :if_else(condition, if_true, if_false) => @visit_each([condition, if_true, if_false])
    :binary(_, left, right) => @visit_each([left, right])
    :field(only, _) | :annotated(only, _) | :negated(only) | :inverted(only) => @visit(only)
  }
}

fn Finder.visit_each(edit self, exprs: [Expr]) {
  for expr in exprs { @visit(expr) }
}

fn Finder.visit_with(edit self, names: [Text], body: Expr) {
  outer = @locals.size
  for name in names { @bind(name) }
  @visit(body)
  @unbind_from(outer)
}

fn Finder.visit_lambda(edit self, place: Place, parameters: [Text], body: Expr) {
  enclosing = replace(edit @used, Set())
  @visit_with(parameters, body)
  used = replace(edit @used, enclosing)
  captured = used.keys().filter(at => at < @locals.size).sorted().reversed()
  @captures[place] = Frozen.of(captured.map(at => @locals[at]))

  // The enclosing function has to keep them too, to pass them on.
  @used.extend(captured)
}

fn Finder.bind(edit self, name: Str) {
  @positions.get_or_insert(name, []).push(@locals.size)
  @locals.push(name)
}

fn Finder.unbind_from(edit self, position: Size) {
  for name in @locals.split_off(position) { _ = @positions[name].pop() }
}
