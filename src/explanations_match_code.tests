// Reads a compiled program's explanations as a person would. Each step has to be true of the
// source, and following the steps has to lead to the record that the code beside them passes.
import ./compiler
import ./parser
import ./printer
import ./syntax { DataType, Expr, Function }
import ./testing/author
import ./testing/samples { Need, Sample, Sort }
import ./testing/snippets { type_of }
import ./types { Type }

// A function of the compiled program, and the lines of the comment above it.
type Printed { function: Function, lines: List<Text> }

type Reader {
  sample: Sample,
  data_types: List<DataType> = [],
  functions: List<Printed> = [],
  builders: Map<Text, Text> = Map(),  // from "impl Show[Int]" to the function that builds it
}

// A record's code, and the method, function or impl that gets it.
type Passing = (Text, Text)

fn Reader.new(sample: Sample) -> Reader {
  var reader = Reader { sample }
  for text in compiler.compile(sample.declarations()).text.split_text("\n\n") {
    program = parser.parse([text])
    reader.data_types.extend(program.data_types)
    [function] = program.functions else continue
    lines = text.lines().filter_map(line => line.strip_prefix("# ").map(rest => Text(rest)))
    reader.functions.push(Printed { function, lines })
    if impl_of(lines) is some(impl) { reader.builders[impl] = function.signature.name }
  }

  reader
}

fn impl_of(lines: [Text]) -> Text? {
  try (try lines.first()).strip_prefix("This builds the record of ")?.strip_suffix(".")
}

// Checks a function's explanations, and returns what they say is passed.
fn Reader.explained(self, printed: Printed) -> List<Passing> {
  var unread = printed.lines.reversed(), passings = List<Passing>()
  if impl_of(printed.lines) is not none { _ = unread.pop() }
  while unread.pop() is some(line) {
    (user, some(rest)) = line.cut_text(" needs ") else panic("a step is left over: {line}")
    (needed, some(code)) = rest.cut_text(", and gets ") else panic("it doesn't say what it gets")
    expect @follow(printed.function, edit unread, need_of(needed), 1) == code
    expect not unread.has(line)  // It's explained once.

    // An impl that assumes nothing has the same code for all of its types.
    passings.push_unique((user, code))
  }

  passings
}

// Reads the steps that meet a need, and returns the code that they describe.
fn Reader.follow(
  self,
  function: Function,
  edit unread: List<Text>,
  need: Need,
  depth: Int,
) -> Text {
  line = unread.pop() else panic("{need.text()} isn't explained")
  origin = line.strip_prefix("{"  ".repeat(depth)}{need.text()} is ")
    else panic("expected a step for {need.text()}, but found {line}")

  if origin.strip_prefix("built by ") is some(impl) {
    (instance, choices) = @sample.instance_for(need) else panic("no impl applies: {line}")
    expect impl == "impl {instance.provides.text()}"
    parts = instance.needs.map(part => {
      @follow(function, edit unread, Need { ..part, sort: part.sort.filled(choices) }, depth + 1)
    })

    return "{@builders[impl]}({parts.join(", ")})"
  }

  if origin.strip_prefix("a parent of ") is some(text) {
    child = need_of(text)
    expect child.sort == need.sort and samples.parents_of(child.interface).has(need.interface)
    field = @fields_of(child.interface)
        .first_where(each => each.term.text() == "{need.interface}[t]")
      else panic("a record holds its parents")
    return "{@follow(function, edit unread, child, depth + 1)}.{field.name}"
  }

  expect origin == "assumed, so the caller passes it"
  parameter = function.signature.parameters.first_where(each => each.term.text() == need.text())
    else panic("the caller doesn't pass {need.text()}")
  parameter.name
}

fn Reader.fields_of(self, record: Str) -> List<syntax.Typed> {
  some(:fields(fields)) = @data_types.first_where(each => each.name == record)?.shape
    else panic("an interface becomes a record")
  fields
}

fn need_of(text: Str) -> Need {
  sort = sort_of(type_of(text))
  Need { interface: sort.name, sort: sort.parts[0] }
}

fn sort_of(term: Type) -> Sort {
  :named(name, arguments) = term else return Sort { name: term.text() }
  Sort { name, parts: arguments.map(argument => sort_of(argument)) }
}

// The records that an expression passes. `user` is what gets it, if it's a record itself.
fn Reader.passed(self, function: Function, user: Str, expr: Expr) -> List<Passing> {
  if @is_record(function, expr) { return [(user, printer.expression(expr))] }
  (inner_user, parts): (Text, List<Expr>) = match expr.form {
    :number(_) | :string(_) | :name(_) => return []
    :field(record, method) => (method, [record])
    :call(callee, arguments) =>
      (if callee.form is :name(name) { name } else { "" }, [callee] + arguments)
    :record(_, fields) => (user, fields.map(field => field.value))
    :list(items) => ("", items)
    :let_in(bindings, body) => ("", bindings.map(binding => binding.value) + [body])
    :if_else(condition, if_true, if_false) => ("", [condition, if_true, if_false])
    :matching(subject, arms) => ("", [subject] + arms.map(arm => arm.body))
    :lambda(_, only) | :annotated(only, _) | :negated(only) | :inverted(only) => ("", [only])
    :binary(_, left, right) => ("", [left, right])
  }

  parts.flat_map(part => @passed(function, inner_user, part))
}

fn Reader.is_record(self, function: Function, expr: Expr) -> Bool {
  match expr.form {
    :name(name) =>
      function.signature.parameters.any(each => each.name == name and is_interface(each.term))
    :field(record, name) => @is_record(function, record) and name.starts_with("parent_")
    :call(callee, _) =>
      callee.form is :name(name) and @builders.any((_, builder) => builder == name)
    else => false
  }
}

fn is_interface(term: Type) -> Bool {
  term is :named(name, _) and samples.interfaces.any(interface => interface.name == name)
}

test "each record that's passed is explained, by true steps that lead to it" (seed: u64) {
  set_time_limit(120s)
  reader = Reader(author.write(seed))
  for printed in reader.functions {
    passed = reader.passed(printed.function, impl_of(printed.lines) else "", printed.function.body)
    expect reader.explained(printed).sorted() == Set.of(passed).keys().sorted()
  }
}
