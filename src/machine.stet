// Runs a well typed program that has no overloading. It knows nothing of types or interfaces.
//
// The language has no loops, so recursion goes as deep as a list is long. The machine therefore
// keeps its own stack, on which a call in tail position takes no room.
import ./builtins { Builtin }
import ./problems { Place }
import ./ropes
import ./scopes { Captures, Scope, bind, look_up }
import ./syntax { Arm, Expr, Operator, Program, wildcard }
import ./values { Value, built, closure, linked_list, string, truth }

// This stops an endless recursion, at under 2 GB unless each call keeps much data of its own.
const default_stack_limit = 5_000_000

// An expression that's being evaluated, with the values of the operands that are done.
type Frame { expr: Expr, scope: Scope, operands: List<Value> = [] }

// A frame ends with a value, or hands over to an expression whose value will be its own.
type Outcome = value(Value) | continue_with(Frame)

type Globals = Map<Text, Value>

// Returns what `main` returns.
pub fn run(program: Program, stack_limit: Int = default_stack_limit) -> Text {
  globals = globals_of(program)
  captures = Captures(program)
  :closure(main) = globals["main"] else panic("main is a function")
  var stack: List<Frame> = [Frame { expr: main.body, scope: none }]
  loop {
    top = stack.size - 1
    if stack[top].next_operand() is some(operand) {
      if stack.size >= stack_limit { fail operand.place.problem("the recursion is too deep") }
      if simple_value(operand, stack[top].scope, globals) is some(value) {
        stack[top].receive(value)
      } else {
        expr = copy operand
        edit waiting = stack[top]
        scope = if waiting.needs_scope_later() { waiting.scope } else { waiting.scope.take() }
        stack.push(Frame { expr, scope })
      }

      continue
    }

    frame = stack.pop() else panic("the stack isn't empty")
    match frame.finish(globals, captures) {
      :continue_with(next) => stack.push(next)
      :value(value) if stack.is_empty() => return value.rope().text()
      :value(value) => stack[stack.size - 1].receive(value)
    }
  }
}

fn globals_of(program: Program) -> Globals {
  var globals = Globals()
  for builtin in Builtin.all { globals[builtin.name] = :builtin(builtin) }
  for declared in builtins.data_types() + program.data_types {
    :cases(cases) = declared.shape else continue
    for case in cases {
      globals[case.name] = if case.fields.is_empty() {
        built(case.name, [])
      } else {
        :constructor(case.name)
      }
    }
  }

  for function in program.functions {
    parameters = function.signature.parameters.map(parameter => parameter.name)
    globals[function.signature.name] = closure(parameters, function.body, none)
  }

  globals
}

// The next part to evaluate before this frame can finish. Parts go from left to right.
fn Frame.next_operand(self) -> read Expr? {
  done = @operands.size
  match @expr.form {
    :number(_) | :string(_) | :name(_) | :lambda(_, _) | :annotated(_, _) => none
    :list(items) => items.get(done)
    :record(_, bindings) | :let_in(bindings, _) => bindings.get(done)?.value
    :call(callee, arguments) => if done == 0 { callee } else { arguments.get(done - 1) }
    :field(only, _)
      | :negated(only)
      | :inverted(only)
      | :if_else(only, _, _)
      | :matching(only, _)
      | :binary(:both | :either, only, _) => if done == 0 { only } else { none }
    :binary(_, left, right) => match done {
      0 => left
      1 => right
      else => none
    }
  }
}

// Whether the frame may use its locals after the next operand. An operator can't after its right
// one, so a deep recursion there needn't keep them.
fn Frame.needs_scope_later(self) -> Bool {
  not (@expr.form is :binary(_, _, _) and @operands.size == 1)
}

// The value of a literal or a name. Most operands are these, and they need no frame.
fn simple_value(expr: Expr, scope: Scope, globals: Globals) -> Value? {
  match expr.form {
    :number(value) => :number(value)
    :string(value) => string(value)
    :name(name) => look_up(scope, name) else globals[name]
    else => none
  }
}

fn Frame.receive(edit self, take value: Value) {
  if @expr.form is :let_in(bindings, _) {
    @scope = bind(@scope, [bindings[@operands.size].name], [value])
  }

  @operands.push(value)
}

fn Frame.finish(self, globals: Globals, captures: Captures) -> Outcome {
  place = @expr.place
  match @expr.form {
    :number(_) | :string(_) | :name(_) =>
      :value(simple_value(@expr, @scope, globals) else panic("these are simple"))
    :list(_) => :value(linked_list(@operands))
    :record(_, bindings) => {
      var fields = Map<Text, Value>()
      for at, binding in bindings { fields[binding.name] = @operands[at] }
      :value(:record(Frozen.of(fields)))
    }
    :field(_, name) => :value(@operands[0].field(name))
    :call(_, _) => call(@operands[0], @operands[1..])
    :lambda(parameters, body) =>
      :value(closure(parameters.map(each => each.name), body, captures.scope_for(place, @scope)))
    :let_in(_, inner) | :annotated(inner, _) => @then(inner)
    :if_else(_, if_true, if_false) => if @operands[0].is_true() {
      @then(if_true)
    } else {
      @then(if_false)
    }
    :matching(_, arms) => choose_arm(@operands[0], arms, @scope)
    :negated(_) => :value(operate(place, :subtract, :number(0), @operands[0]))
    :inverted(_) => :value(truth(not @operands[0].is_true()))
    :binary(:both, _, right) => if @operands[0].is_true() {
      @then(right)
    } else {
      :value(truth(false))
    }
    :binary(:either, _, right) => if @operands[0].is_true() {
      :value(truth(true))
    } else {
      @then(right)
    }
    :binary(operator, _, _) => :value(operate(place, operator, @operands[0], @operands[1]))
  }
}

fn Frame.then(self, expr: Expr) -> Outcome { :continue_with(Frame { expr, scope: @scope }) }

fn call(callee: Value, arguments: [Value]) -> Outcome {
  match callee {
    :closure(closure) => :continue_with(Frame {
      expr: closure.body,
      scope: bind(closure.scope, closure.parameters, arguments),
    })
    :constructor(name) => :value(built(name, arguments))
    :builtin(:int_to_text) => :value(string("{arguments[0].int()}"))
    :builtin(:text_equal) =>
      :value(truth(ropes.are_equal(arguments[0].rope(), arguments[1].rope())))
    :builtin(:text_less) => :value(truth(ropes.is_less(arguments[0].rope(), arguments[1].rope())))
    else => panic("only a function is called")
  }
}

fn choose_arm(subject: Value, arms: [Arm], scope: Scope) -> Outcome {
  for arm in arms {
    if arm.constructor == wildcard { return :continue_with(Frame { expr: arm.body, scope }) }
    if subject is :built(value) and value.constructor == arm.constructor {
      return :continue_with(Frame { expr: arm.body, scope: bind(scope, arm.names, value.fields) })
    }
  }

  panic("a match covers every value")
}

fn operate(place: Place, operator: Operator, left: Value, right: Value) -> Value {
  if operator is :divide | :remainder and right.int() == 0 {
    fail place.problem("division by zero")
  }

  exact = match operator {
    :either | :both => panic("these don't evaluate both operands")
    :join => return :string(
      ropes.join(left.rope(), right.rope()) else fail place.problem("the text is too long")
    )
    :equal => return truth(left.int() == right.int())
    :unequal => return truth(left.int() != right.int())
    :less => return truth(left.int() < right.int())
    :at_most => return truth(left.int() <= right.int())
    :greater => return truth(left.int() > right.int())
    :at_least => return truth(left.int() >= right.int())
    :add => i128(left.int()) + right.int()
    :subtract => i128(left.int()) - right.int()
    :multiply => i128(left.int()) * right.int()
    :divide => i128(left.int()) / right.int()
    :remainder => i128(left.int()) % right.int()
  }

  :number(Int.of(exact) else fail place.problem("the result doesn't fit in an Int"))
}
