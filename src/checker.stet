// Checks a function's body against its signature. The expected type is passed down into each
// expression, and unknowns stand for the types that aren't known yet.
import ./definitions { Definitions }
import ./impl_table { Requirement }
import ./problems { Place, nesting_limit }
import ./syntax { Arm, Binding, Expr, Function, Parameter, Typed, wildcard }
import ./types { Type }
import ./unifier { Unifier }

// A place where a body names a method, or a function that has a `where` clause. There's one
// requirement for each of that name's assumptions.
pub data Use { place: Place, name: Text, requirements: List<Requirement> }

type Checker {
  definitions: read Definitions,
  type_variables: List<Text>,
  locals: List<Typed>,  // The innermost is last.
  unifier: Unifier,
  overloaded: List<Use> = [],
}

// Returns the body's overloaded uses, in the order that they're written.
pub fn check_function(definitions: Definitions, function: Function) -> List<Use> {
  signature = function.signature
  var checker = Checker {
    definitions,
    type_variables: signature.term().variables(),
    locals: signature.parameters,
    unifier: Unifier(),
  }

  checker.check_body(function) catch TooDeep {} { fail signature.place.too_deep() }
}

fn Checker.check_body(edit self, function: Function) -> List<Use> {
  @check(function.body, function.signature.returns)

  // A use's types may be settled by something after it, so they're only read now.
  for edit use in @overloaded {
    for edit requirement in use.requirements {
      requirement.subject = @unifier.resolved(requirement.subject)
    }
  }

  @overloaded
}

fn Checker.check(edit self, expr: Expr, expected: Type) {
  max_depth nesting_limit

  place = expr.place
  match expr.form {
    :number(_) => @agree(place, expected, types.plain("Int"))
    :string(_) => @agree(place, expected, types.plain("Text"))
    :name(name) => @agree(place, expected, @type_of_name(place, name))
    :list(items) => {
      item_type = @unifier.fresh()
      @agree(place, expected, types.list_of(item_type))
      for item in items { @check(item, item_type) }
    }
    :record(name, fields) => @check_record(place, name, fields, expected)
    :field(record, name) => @agree(place, expected, @type_of_field(place, @infer(record), name))
    :call(callee, arguments) => @check_call(callee, arguments, expected)
    :lambda(parameters, body) => @check_lambda(place, parameters, body, expected)
    :let_in(bindings, body) => {
      outer = @locals.size
      for binding in bindings {
        @locals.push(Typed { name: binding.name, term: @infer(binding.value) })
      }

      @check(body, expected)
      @locals.truncate(outer)
    }
    :if_else(condition, if_true, if_false) => {
      @check(condition, types.plain("Bool"))
      @check(if_true, expected)
      @check(if_false, expected)
    }
    :matching(subject, arms) => {
      subject_type = @infer(subject)
      for arm in arms { @check_arm(arm, subject_type, expected) }
      @check_coverage(place, arms)
    }
    :annotated(inner, term) => {
      @definitions.check_type(place, term, @type_variables)
      @agree(place, expected, term)
      @check(inner, term)
    }
    :negated(inner) => @check_operation(place, [inner], "Int", "Int", expected)
    :inverted(inner) => @check_operation(place, [inner], "Bool", "Bool", expected)
    :binary(operator, left, right) =>
      @check_operation(place, [left, right], operator.operands, operator.returns, expected)
  }
}

fn Checker.infer(edit self, expr: Expr) -> Type {
  term = @unifier.fresh()
  @check(expr, term)
  term
}

fn Checker.agree(edit self, place: Place, expected: Type, found: Type) {
  if not @unifier.unify(expected, found) {
    fail place.problem("expected {@text_of(expected)}, but found {@text_of(found)}")
  }
}

fn Checker.text_of(self, term: Type) -> Text { @unifier.resolved(term).text() }

fn Checker.check_operation(
  edit self,
  place: Place,
  operands: [Expr],
  takes: Str,
  returns: Str,
  expected: Type,
) {
  for operand in operands { @check(operand, types.plain(takes)) }
  @agree(place, expected, types.plain(returns))
}

fn Checker.type_of_name(edit self, place: Place, name: Str) -> Type {
  if @locals.last_where(local => local.name == name) is some(local) { return local.term }
  global = @definitions.globals.get(name) else fail place.problem("{name} isn't defined")
  choices = @unifier.fresh_choices(global.term)
  requirements = global.assumptions.map(assumption => Requirement {
    interface: assumption.interface,
    subject: choices[assumption.variable],
  })

  if not requirements.is_empty() { @overloaded.push(Use { place, name, requirements }) }
  global.term.substituted(choices)
}

fn Checker.check_call(edit self, callee: Expr, arguments: [Expr], expected: Type) {
  callee_type = @infer(callee)
  parameters = arguments.map(_ => @unifier.fresh())
  returns = @unifier.fresh()
  if not @unifier.unify(callee_type, types.function(parameters, returns)) {
    given = arguments.size.with_noun("argument", "arguments")
    fail callee.place.problem(
      "a value of type {@text_of(callee_type)} can't be called with {given}"
    )
  }

  @agree(callee.place, expected, returns)
  for at, argument in arguments { @check(argument, parameters[at]) }
}

fn Checker.check_lambda(
  edit self,
  place: Place,
  parameters: [Parameter],
  body: Expr,
  expected: Type,
) {
  place.refuse_repeats("parameter", parameters.map(parameter => parameter.name))
  var locals = List<Typed>()
  for Parameter { name, annotation } in parameters {
    if annotation is some(term) { @definitions.check_type(place, term, @type_variables) }
    locals.push(Typed { name, term: annotation else @unifier.fresh() })
  }

  returns = @unifier.fresh()
  @agree(place, expected, types.function(locals.map(local => local.term), returns))
  @check_with(locals, body, returns)
}

fn Checker.check_with(edit self, locals: [Typed], body: Expr, expected: Type) {
  outer = @locals.size
  @locals.extend(locals)
  @check(body, expected)
  @locals.truncate(outer)
}

fn Checker.check_record(edit self, place: Place, name: Str, given: [Binding], expected: Type) {
  declared =
    @definitions.data_types.get(name) else fail place.problem("there's no record named {name}")
  :fields(fields) = declared.shape else fail place.problem("{name} isn't a record")
  place.refuse_repeats("field", given.map(binding => binding.name))
  for field in fields {
    if not given.any(binding => binding.name == field.name) {
      fail place.problem("this {name} lacks the field {field.name}")
    }
  }

  term = declared.term().substituted(@unifier.fresh_choices(declared.term()))
  @agree(place, expected, term)
  for binding in given {
    @check(binding.value, @type_of_field(place, term, binding.name))
  }
}

fn Checker.type_of_field(self, place: Place, record_type: Type, name: Str) -> Type {
  term = @unifier.outermost(record_type)
  if term is :unknown(_) {
    fail place.problem("the type of the record before .{name} isn't known yet, so annotate it")
  }

  if term is :named(type_name, arguments)
      and @definitions.data_types.get(type_name) is some(declared)
      and declared.shape is :fields(fields)
      and fields.first_where(field => field.name == name) is some(field) {
    var choices = Map<Text, Type>()
    for at, variable in declared.variables { choices[variable] = arguments[at] }
    return field.term.substituted(choices)
  }

  fail place.problem("{@text_of(term)} has no field {name}")
}

fn Checker.check_arm(edit self, arm: Arm, subject_type: Type, expected: Type) {
  if arm.constructor == wildcard { return @check(arm.body, expected) }
  arm.place.refuse_repeats("name", arm.names)
  siblings = @definitions.siblings(arm.constructor)
  case = siblings.first_where(each => each.name == arm.constructor)
    else fail arm.place.problem("there's no constructor named {arm.constructor}")
  field_count = case.fields.size
  if arm.names.size != field_count {
    has = field_count.with_noun("field", "fields")
    fail arm.place.problem("{arm.constructor} has {has}, but this pattern names {arm.names.size}")
  }

  locals = arm.names.map(name => Typed { name, term: @unifier.fresh() })
  built = @unifier.fresh()
  shape = types.constructor(locals.map(local => local.term), built)
  @agree(arm.place, shape, @type_of_name(arm.place, arm.constructor))
  @agree(arm.place, subject_type, built)
  @check_with(locals, arm.body, expected)
}

// Fails unless each arm can be reached, and every value reaches one.
fn Checker.check_coverage(self, place: Place, arms: [Arm]) {
  first = arms[0]
  var uncovered: List<Text> = [wildcard]
  if first.constructor != wildcard {
    uncovered = @definitions.siblings(first.constructor).map(case => case.name)
  }

  for arm in arms {
    before = uncovered.size
    uncovered.retain(name => arm.constructor != wildcard and arm.constructor != name)
    if uncovered.size == before {
      fail arm.place.problem("the arms above leave nothing for this one")
    }
  }

  if not uncovered.is_empty() {
    fail place.problem("this match has no arm for {uncovered.join(", ")}")
  }
}
