// Writes a program without overloading as source text.
import ./lexer
import ./syntax { Arm, Binding, DataType, Expr, Function, Parameter, Typed }
import ./types

// A body, an `if`, a list or a record that's longer than this is spread over several lines.
const short_size = 60

// How tightly a form holds together, on the scale of the operators' precedences. An open one, such
// as an `if`, would take in whatever followed it.
const open_form = 0
const prefix_form = 7
const closed_form = 8

pub fn data_type(declared: DataType) -> Text {
  title = declared.name + bracketed("[", declared.variables.join(", "), "]")
  match declared.shape {
    :cases(cases) => {
      texts = cases.map(case => case.name + bracketed("(", types.list_text(case.fields), ")"))
      "type {title} = {texts.join(" | ")}"
    }
    :fields(fields) => "record {title} {block(fields.map(typed))}"
  }
}

pub fn function(declared: Function) -> Text {
  require declared.signature.assumptions.is_empty()

  signature = declared.signature
  parameters = signature.parameters.map(typed).join(", ")
  comments =
    declared.comments.flat_map(comment => comment.lines().map(line => "# {line}\n")).join("")
  "{comments}fn {signature.name}({parameters}) -> {signature.returns.text()} ={body(declared.body)}"
}

pub fn expression(expr: Expr) -> Text {
  match expr.form {
    :number(value) => "{value}"
    :string(value) => lexer.quote(value)
    :name(name) => name
    :list(items) => list(items.map(item => expression(item)))
    :record(name, fields) => "{name} {record_fields(fields)}"
    :field(record, name) => "{operand(record, closed_form)}.{name}"
    :call(callee, arguments) => "{operand(callee, closed_form)}({expressions(arguments)})"
    :lambda(parameters, inner) => "fn({parameters.map(parameter).join(", ")}) =>{body(inner)}"
    :let_in(bindings, inner) => let_in(bindings, inner)
    :if_else(condition, if_true, if_false) => if_else(condition, if_true, if_false)
    :matching(subject, arms) => "match {expression(subject)} {block(arms.map(each => arm(each)))}"
    :annotated(inner, term) => "({expression(inner)}: {term.text()})"
    :negated(inner) => "-{operand(inner, prefix_form)}"
    :inverted(inner) => "!{operand(inner, prefix_form)}"
    :binary(operator, left, right) => {
      level = operator.precedence
      "{operand(left, level)} {operator.symbol} {operand(right, level + 1)}"
    }
  }
}

fn expressions(items: [Expr]) -> Text { items.map(item => expression(item)).join(", ") }

fn list(items: [Text]) -> Text {
  line = items.join(", ")
  if is_short(line) { "[{line}]" } else { "[\n{indented(items.join(",\n"))},\n]" }
}

// Adds parentheses if the expression holds together less tightly than `needed`.
fn operand(expr: Expr, needed: Int) -> Text {
  tightness = match expr.form {
    :lambda(_, _) | :let_in(_, _) | :if_else(_, _, _) | :matching(_, _) => open_form
    :binary(operator, _, _) => operator.precedence
    :negated(_) | :inverted(_) => prefix_form
    else => closed_form
  }

  if tightness < needed { "({expression(expr)})" } else { expression(expr) }
}

// What follows `=` or `=>`, beginning with a space or a line break.
fn body(expr: Expr) -> Text {
  text = expression(expr)
  opens_block = expr.form is :record(_, _) | :matching(_, _)
  if opens_block or is_short(text) { " {text}" } else { "\n{indented(text)}" }
}

fn let_in(bindings: [Binding], inner: Expr) -> Text {
  lines = bindings.map(binding => "let {binding.name} = {expression(binding.value)} in\n")
  lines.join("")
    + if inner.form is :let_in(_, _) { "({expression(inner)})" } else { expression(inner) }
}

fn if_else(condition: Expr, if_true: Expr, if_false: Expr) -> Text {
  first = "if {expression(condition)} then{body(if_true)}"
  second = "else {expression(if_false)}"
  if is_short("{first} {second}") { "{first} {second}" } else { "{first}\n{second}" }
}

fn arm(given: Arm) -> Text {
  "{given.constructor}{bracketed("(", given.names.join(", "), ")")} =>{body(given.body)}"
}

fn record_fields(fields: [Binding]) -> Text {
  texts = fields.map(field => "{field.name}: {expression(field.value)}")
  line = texts.join(", ")
  if is_short(line) and not fields.is_empty() { "\{ {line} }" } else { block(texts) }
}

fn parameter(given: Parameter) -> Text {
  if given.annotation is some(term) { "{given.name}: {term.text()}" } else { given.name }
}

fn typed(given: Typed) -> Text { "{given.name}: {given.term.text()}" }

fn bracketed(open: Str, inside: Str, close: Str) -> Text {
  if inside.is_empty() { "" } else { "{open}{inside}{close}" }
}

fn block(items: [Text]) -> Text {
  if items.is_empty() { "\{}" } else { "\{\n{indented(items.join(",\n"))},\n}" }
}

fn is_short(text: Str) -> Bool { text.size <= short_size and not text.has('\n') }
fn indented(text: Str) -> Text { "  " + text.replace("\n", "\n  ") }
