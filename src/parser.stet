// Reads tokens into a syntax tree, by recursive descent.
part declaration_parser

import ./lexer { Kind, Token }
import ./problems { Place, Problem, nesting_limit }
import ./syntax {
  Arm, Assumption, Binding, Constructor, DataType, Derive, Expr, Form, Function, Header, Impl,
  Interface, Operator, Parameter, Program, Signature, Typed, wildcard,
}
import ./types { Type }

type Parser { declaration: Int, tokens: List<Token>, end: Int, at: Int = 0 }

fn Parser.new(declaration: Int, text: Str) -> Parser {
  Parser { declaration, tokens: lexer.tokenize(text), end: text.size }
}

fn Parser.place(self) -> Place {
  Place { declaration: @declaration, offset: @tokens.get(@at)?.offset else @end }
}

fn Parser.sees(self, spelling: Str, ahead: Int = 0) -> Bool {
  @tokens.get(@at + ahead) is some(token) and token.spelling == spelling
}

fn Parser.eat(edit self, spelling: Str) -> Bool {
  if not @sees(spelling) { return false }
  @at += 1
  true
}

fn Parser.unexpected(self, wanted: Str) -> Problem {
  @place().problem(match @tokens.get(@at) {
    none => "expected {wanted}, but the declaration ends here"
    some(Token { kind: :invalid(reason), .. }) => reason
    some(token) => "expected {wanted}, but found `{token.spelling}`"
  })
}

fn Parser.skip(edit self, spelling: Str) {
  if not @eat(spelling) { fail @unexpected("`{spelling}`") }
}

fn Parser.eat_name(edit self, kind: Kind) -> Text? {
  token = try @tokens.get(@at)
  if token.kind != kind { return none }
  @at += 1
  token.spelling
}

fn Parser.lower_name(edit self, wanted: Str) -> Text {
  @eat_name(:lower_name) else fail @unexpected("{wanted}, in lower case")
}

fn Parser.upper_name(edit self, wanted: Str) -> Text {
  @eat_name(:upper_name) else fail @unexpected("{wanted}, with a capital")
}

fn Parser.binder(edit self) -> Text {
  if @eat(wildcard) { wildcard } else { @lower_name("a name") }
}

// Reads items and the commas between them, and then `close`. The last may have a comma too.
fn Parser.items<T: Owned, E>(edit self, close: Str, item: fn(edit Parser) -> T fails E) -> List<T> {
  var items = List<T>()
  while not @eat(close) {
    items.push(item(edit self))
    if not @eat(",") and not @sees(close) { fail @unexpected("`,` or `{close}`") }
  }

  items
}

fn Parser.type_term(edit self) -> Type {
  max_depth nesting_limit

  if @eat_name(:lower_name) is some(name) { return :variable(name) }
  if @eat("fn") {
    @skip("(")
    parameters = @items(")", parser => parser.type_term())
    @skip("->")
    return types.function(parameters, @type_term())
  }

  name = @eat_name(:upper_name) else fail @unexpected("a type")
  :named(name, if @eat("[") { @items("]", parser => parser.type_term()) } else { [] })
}

fn Parser.annotation(edit self) -> Type? {
  if @eat(":") { @type_term() } else { none }
}

// Reads operands, and the operators between them that bind more tightly than `above`.
fn Parser.expression(edit self, above: Int = 0) -> Expr {
  var left = @operand()
  while Operator.all.first_where(each => @sees(each.symbol)) is some(operator)
      and operator.precedence > above {
    place = @place()
    @skip(operator.symbol)
    left = Expr(place, :binary(operator, left, @expression(operator.precedence)))
  }

  left
}

fn Parser.operand(edit self) -> Expr {
  max_depth nesting_limit

  place = @place()
  if @eat("-") { return Expr(place, :negated(@operand())) }
  if @eat("!") { return Expr(place, :inverted(@operand())) }
  var operand = if @eat("(") { @parenthesized(place) } else { Expr(place, @primary()) }
  loop {
    if @eat("(") {
      operand = Expr(operand.place, :call(operand, @items(")", parser => parser.expression())))
    } else if @eat(".") {
      field_place = @place()
      operand = Expr(field_place, :field(operand, @lower_name("a field")))
    } else {
      return operand
    }
  }
}

fn Parser.parenthesized(edit self, place: Place) -> Expr {
  inner = @expression()
  annotation = @annotation()
  @skip(")")
  if annotation is some(given) { Expr(place, :annotated(inner, given)) } else { inner }
}

fn Parser.primary(edit self) -> Form {
  if @eat("[") { return :list(@items("]", parser => parser.expression())) }
  if @eat("fn") { return @lambda() }
  if @eat("if") { return @if_else() }
  if @eat("match") { return @matching() }
  if @sees("let") { return @let_in() }
  if @eat_name(:lower_name) is some(name) { return :name(name) }
  if @eat_name(:upper_name) is some(name) { return @constructor_or_record(name) }
  literal: Form = match @tokens.get(@at) {
    some(Token { kind: :string(value), .. }) => :string(value)
    some(Token { kind: :number, spelling, .. }) =>
      :number(spelling.to_int() else fail @place().problem("this number is too large for an Int"))
    else => fail @unexpected("an expression")
  }

  @at += 1
  literal
}

fn Parser.constructor_or_record(edit self, name: Str) -> Form {
  // In `match Nil { Nil => … }`, the brace opens the arms.
  is_record = @sees("\{") and (@sees("}", ahead: 1) or @sees(":", ahead: 2))
  if not is_record { return :name(name) }
  @skip("\{")
  :record(name, @items("}", parser => {
    field = parser.lower_name("a field")
    parser.skip(":")
    Binding { name: field, value: parser.expression() }
  }))
}

fn Parser.lambda(edit self) -> Form {
  @skip("(")
  parameters =
    @items(")", parser => Parameter { name: parser.binder(), annotation: parser.annotation() })
  @skip("=>")
  :lambda(parameters, @expression())
}

fn Parser.if_else(edit self) -> Form {
  condition = @expression()
  @skip("then")
  if_true = @expression()
  @skip("else")
  :if_else(condition, if_true, @expression())
}

// A run of `let`s is one node, so that a long one doesn't count as nesting.
fn Parser.let_in(edit self) -> Form {
  var bindings = List<Binding>()
  while @eat("let") {
    name = @binder()
    @skip("=")
    bindings.push(Binding { name, value: @expression() })
    @skip("in")
  }

  :let_in(bindings, @expression())
}

fn Parser.matching(edit self) -> Form {
  subject = @expression()
  @skip("\{")
  if @sees("}") { fail @unexpected("a pattern") }
  :matching(subject, @items("}", parser => parser.arm()))
}

fn Parser.arm(edit self) -> Arm {
  place = @place()
  constructor: Text = if @eat(wildcard) { wildcard } else { @upper_name("a constructor") }
  has_names = constructor != wildcard and @eat("(")
  names: List<Text> = if has_names { @items(")", parser => parser.binder()) } else { [] }
  @skip("=>")
  Arm { place, constructor, names, body: @expression() }
}
