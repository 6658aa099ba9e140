// What a source program means, worked out from README.md and NOTES.md with none of the compiler.
//
// There are no records here. A running function knows what its type variables stand for, and a
// method looks up the impl for the type that it's really used at. `where` clauses play no part.
import ./samples { Choices, Definition, Need, Sample, Term }

type Value =
  | number(Int)
  | string(Text)
  | built(Text, List<Value>)
  | pair(List<(Text, Value)>)
  | primitive(Text)  // Cons, or a built-in function
  | closure(List<Text>, Frozen<Term>, Frozen<Scope>)

type Scope {
  choices: Choices = Map(),
  locals: List<(Text, Value)> = [],  // The innermost is last.
}

// Why a run ended early.
type Stop = division_by_zero(dividend: Int) | overflow

// What a call of a function that has no parameters comes to.
pub fn outcome(sample: Sample, function: Str) -> Text {
  result = evaluate(sample, Scope {}, samples.call(samples.plain(function), [])) catch stop {
    return match stop {
      :division_by_zero(dividend) => "error: division by zero, of {dividend}"
      :overflow => "error: the result doesn't fit in an Int"
    }
  }

  result.text()
}

fn evaluate(sample: Sample, scope: Scope, term: Term) -> Value {
  match term {
    :number(value) => :number(value)
    :string(value) => :string(value)
    :local(name) => (scope.locals.last_where(local => local.0 == name) else panic("it's bound")).1
    :global(name, choices) => global(
      sample,
      name,
      Map.of_pairs(choices.map((variable, sort) => (variable, sort.filled(scope.choices)))),
    )
    :list(items) => {
      var list = Value.built("Nil", [])
      for item in reverse items.map(item => evaluate(sample, scope, item)) {
        list = :built("Cons", [item, list])
      }

      list
    }
    :pair(fields) => :pair(fields.map(((name, value)) => (name, evaluate(sample, scope, value))))
    :field(pair, name) => {
      :pair(fields) = evaluate(sample, scope, pair.value) else panic("it's a pair")
      (fields.first_where(field => field.0 == name) else panic("it has the field")).1
    }
    :call(callee, arguments) => {
      function = evaluate(sample, scope, callee.value)
      apply(sample, function, arguments.map(argument => evaluate(sample, scope, argument)))
    }
    :lambda(parameters, body) => :closure(parameters.map(each => each.0), body, Frozen.of(scope))
    :let_in(name, value, body) =>
      evaluate(sample, scope.binding([name], [evaluate(sample, scope, value.value)]), body.value)
    :if_else(condition, if_true, if_false) => {
      holds = evaluate(sample, scope, condition.value).is_true()
      evaluate(sample, scope, if holds { if_true.value } else { if_false.value })
    }
    :matching(subject, cases) => {
      :built(name, fields) = evaluate(sample, scope, subject.value) else panic("it has cases")
      case = cases.first_where(each => each.constructor == name or each.constructor == "_")
        else panic("a match covers every value")
      evaluate(sample, scope.binding(case.names, fields), case.body)
    }
    :annotated(inner, _) => evaluate(sample, scope, inner.value)
    :prefixed("!", inner) => truth(not evaluate(sample, scope, inner.value).is_true())
    :prefixed(_, inner) => operate(0, "-", evaluate(sample, scope, inner.value).int())
    :binary(left, symbol, right) => {
      first = evaluate(sample, scope, left.value)
      if (symbol == "&&" and not first.is_true()) or (symbol == "||" and first.is_true()) {
        return first
      }

      second = evaluate(sample, scope, right.value)
      match symbol {
        "&&" | "||" => second
        "++" => :string(first.text() + second.text())
        else => operate(first.int(), symbol, second.int())
      }
    }
  }
}

fn global(sample: Sample, name: Str, choices: Choices) -> Value {
  if sample.functions.first_where(each => each.name == name) is some(function) {
    return closure_of(function, choices)
  }

  if samples.interfaces.first_where(each => each.methods.any(method => method.name == name))
      is some(interface) {
    need = Need { interface: interface.name, sort: choices[samples.own.name] }
    (instance, parts) = sample.instance_for(need) else panic("the program is valid")
    return closure_of(
      instance.methods.first_where(each => each.name == name)
        else panic("an impl has every method"),
      parts,
    )
  }

  if name is "Nil" | "True" | "False" { :built(name, []) } else { :primitive(name) }
}

fn closure_of(definition: Definition, choices: Choices) -> Value {
  names = definition.parameters.map(parameter => parameter.name)
  :closure(names, Frozen.of(definition.body), Frozen.of(Scope { choices }))
}

fn apply(sample: Sample, function: Value, arguments: [Value]) -> Value {
  match function {
    :closure(names, body, scope) => evaluate(sample, scope.binding(names, arguments), body.value)
    :primitive("Cons") => :built("Cons", arguments)
    :primitive("int_to_text") => :string("{arguments[0].int()}")
    :primitive("text_equal") => truth(arguments[0].text() == arguments[1].text())
    :primitive("text_less") => truth(arguments[0].text() < arguments[1].text())
    else => panic("it's a function")
  }
}

fn operate(left: Int, symbol: Str, right: Int) -> Value {
  if symbol is "/" | "%" and right == 0 { fail Stop.division_by_zero(left) }
  result: Int? = match symbol {
    "==" => return truth(left == right)
    "!=" => return truth(left != right)
    "<" => return truth(left < right)
    "<=" => return truth(left <= right)
    ">" => return truth(left > right)
    ">=" => return truth(left >= right)
    "+" => left.checked_add(right)
    "-" => left.checked_sub(right)
    "*" => left.checked_mul(right)
    "/" => left.checked_div(right)
    else => if right == -1 { 0 } else { left % right }
  }

  :number(result else fail Stop.overflow)
}

fn Scope.binding(self, names: [Text], values: [Value]) -> Scope {
  var scope = copy self
  for at, name in names { scope.locals.push((name, values[at])) }
  scope
}

fn truth(holds: Bool) -> Value {
  :built(if holds { "True" } else { "False" }, [])
}

fn Value.is_true(self) -> Bool { self is :built("True", _) }

fn Value.int(self) -> Int {
  :number(value) = self else panic("it's an Int")
  value
}

fn Value.text(self) -> Text {
  :string(value) = self else panic("it's a Text")
  value
}

fn outcome_of(number: Term) -> Text {
  body = samples.call(samples.plain("int_to_text"), [number])
  main = Definition { name: "main", parameters: [], returns: samples.text_sort, body }
  outcome(Sample { functions: [main] }, "main")
}

test "a program means its result, or its first failure" {
  (seven, eight) = (Term.number(7), Term.number(8))
  expect outcome_of(samples.binary(seven, "-", eight)) == "-1"
  expect outcome_of(
    samples.binary(
      samples.binary(seven, "/", :number(0)),
      "+",
      samples.binary(eight, "%", :number(0)),
    )
  ) == "error: division by zero, of 7"
}
