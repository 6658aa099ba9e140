part of parser

// Each text is one declaration, and places refer to it by its position in the list.
pub fn parse(declarations: [Text]) -> Program {
  var program = Program {}
  for number, text in declarations {
    var parser = Parser(number, text)
    parser.declaration_into(edit program) catch e {
      match e {
        TooDeep(_) => fail Place { declaration: number, offset: 0 }.too_deep()
        Problem(problem) => fail parser.overrun() else problem
      }
    }

    if parser.at < parser.tokens.size { fail parser.unexpected("the end of the declaration") }
  }

  program
}

// A declaration that lacks a `}` takes in the functions after it, whichever those are. So if the
// parser has stopped at one that's valid, or at the end, the brace is blamed and not that place.
fn Parser.overrun(self) -> Problem? {
  if open_braces(@tokens).is_empty() { return none }
  if @at < @tokens.size and not @is_in_valid_function() { return none }
  offset = try open_braces(@tokens[..@at]).last()
  Place { declaration: @declaration, offset }.problem("this `\{` isn't closed")
}

// The offsets of those that these tokens don't close. The innermost is last.
fn open_braces(tokens: [Token]) -> List<Int> {
  var offsets = List<Int>()
  for token in tokens {
    if token.spelling == "\{" { offsets.push(token.offset) }
    if token.spelling == "}" { _ = offsets.pop() }
  }

  offsets
}

// Whether the next token is part of what would read as a function by itself.
fn Parser.is_in_valid_function(self) -> Bool {
  for start in reverse 0..=@at {
    if @tokens[start].spelling == "fn" and @tokens.get(start + 1)?.kind == :lower_name {
      var alone = Parser { ..self, at: start + 1 }
      _ = alone.function() catch _ { return false }
      return alone.at > @at
    }
  }

  false
}

fn Parser.declaration_into(edit self, edit program: Program) {
  if @eat("type") {
    @data_type_into(edit program, @variant_type())
  } else if @eat("record") {
    @data_type_into(edit program, @record_type())
  } else if @eat("interface") {
    program.interfaces.push(@interface())
  } else if @eat("impl") {
    program.impls.push(@impl())
  } else if @eat("fn") {
    program.functions.push(@function())
  } else {
    fail @unexpected("`type`, `record`, `interface`, `impl` or `fn`")
  }
}

// Adds a type that's just been read, and any `derives` after it. That's only a keyword here.
fn Parser.data_type_into(edit self, edit program: Program, declared: DataType) {
  program.data_types.push(declared)
  if not @eat("derives") { return }
  var listed = Set<Text>()
  loop {
    place = @place()
    interface = @upper_name("an interface's name")
    if listed.has(interface) {
      fail place.problem("the interface {interface} appears twice")
    }

    listed.add(interface)
    program.derives.push(Derive { place, interface, type_name: declared.name })
    if not @eat(",") { return }
  }
}

fn Parser.type_variables(edit self) -> List<Text> {
  if @eat("[") { @items("]", parser => parser.lower_name("a type variable")) } else { [] }
}

fn Parser.variant_type(edit self) -> DataType {
  place = @place()
  name = @upper_name("a type's name")
  variables = @type_variables()
  @skip("=")
  var cases: List<Constructor> = [@constructor()]
  while @eat("|") { cases.push(@constructor()) }
  DataType { place, name, variables, shape: :cases(cases) }
}

fn Parser.constructor(edit self) -> Constructor {
  name = @upper_name("a constructor")
  Constructor {
    name,
    fields: if @eat("(") { @items(")", parser => parser.type_term()) } else { [] },
  }
}

fn Parser.record_type(edit self) -> DataType {
  place = @place()
  name = @upper_name("a record's name")
  variables = @type_variables()
  @skip("\{")
  fields = @items("}", parser => parser.typed(parser.lower_name("a field")))
  DataType { place, name, variables, shape: :fields(fields) }
}

// Reads the type that follows a name.
fn Parser.typed(edit self, name: Str) -> Typed {
  @skip(":")
  Typed { name, term: @type_term() }
}

fn Parser.assumption(edit self) -> Assumption {
  interface = @upper_name("an interface's name")
  @skip("[")
  variable = @lower_name("a type variable")
  @skip("]")
  Assumption { interface, variable }
}

// Reads the list that `keyword` begins, if it comes next.
fn Parser.assumptions_after(edit self, keyword: Str) -> List<Assumption> {
  if not @eat(keyword) { return [] }
  var assumptions: List<Assumption> = [@assumption()]
  while @eat(",") { assumptions.push(@assumption()) }
  assumptions
}

fn Parser.interface(edit self) -> Interface {
  place = @place()
  own = @assumption()
  parents = @assumptions_after("extends")
  if parents.first_where(parent => parent.variable != own.variable) is some(stray) {
    fail place.problem(
      "{own.text()} can only extend an interface of {own.variable}, not {stray.text()}"
    )
  }

  Interface {
    place,
    name: own.interface,
    variable: own.variable,
    parents: parents.map(parent => parent.interface),
    methods: @methods(parser => parser.signature()),
  }
}

fn Parser.impl(edit self) -> Impl {
  place = @place()
  interface = @upper_name("an interface's name")
  @skip("[")
  head = @type_term()
  if head is not :named(_, _) {
    fail place.problem(
      "an impl has to be for a type such as Int or List[a], and not for a variable"
    )
  }

  @skip("]")
  header = Header { interface, head, assumptions: @assumptions_after("where") }
  Impl { place, header, methods: @methods(parser => parser.function()) }
}

fn Parser.methods<T: Owned, E>(edit self, method: fn(edit Parser) -> T fails E) -> List<T> {
  @skip("\{")
  var methods = List<T>()
  while not @eat("}") {
    if not @eat("fn") { fail @unexpected("`fn` or `}`") }
    methods.push(method(edit self))
  }

  methods
}

fn Parser.signature(edit self) -> Signature {
  place = @place()
  name = @lower_name("a function's name")
  @skip("(")
  parameters = @items(")", parser => parser.typed(parser.binder()))
  @skip("->")
  returns = @type_term()
  Signature { place, name, parameters, returns, assumptions: @assumptions_after("where") }
}

fn Parser.function(edit self) -> Function {
  signature = @signature()
  @skip("=")
  Function { signature, body: @expression() }
}
