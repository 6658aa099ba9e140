// Source programs for tests, in a tree of their own that has every type written out. Nothing here
// comes from the compiler, so a mistake in it can't be in both.

// A type. A variable's name is in lower case, and a function's parts end with its result.
pub data Sort { name: Text, parts: List<Sort> = [] }

pub const int_sort = Sort { name: "Int" }
pub const text_sort = Sort { name: "Text" }
pub const bool_sort = Sort { name: "Bool" }

pub fn list_sort(item: Sort) -> Sort { Sort { name: "List", parts: [item] } }
pub fn pair_sort(left: Sort, right: Sort) -> Sort { Sort { name: "Pair", parts: [left, right] } }

pub fn function_sort(parameters: [Sort], returns: Sort) -> Sort {
  Sort { name: "fn", parts: parameters + [returns] }
}

pub fn Sort.parameters(self) -> [Sort] { @parts[..@parts.size - 1] }
pub fn Sort.returns(self) -> Sort { @parts[@parts.size - 1] }

pub fn Sort.is_variable(self) -> Bool { @name != "fn" and @name[0] is 'a'..='z' }

pub fn Sort.variables(self) -> List<Text> {
  if @is_variable() { [@name] } else { @parts.flat_map(part => part.variables()) }
}

pub fn Sort.filled(self, choices: Map<Text, Sort>) -> Sort {
  if @is_variable() { return choices[@name] }
  Sort { name: @name, parts: @parts.map(part => part.filled(choices)) }
}

// What this type's variables have to be for it to become `wanted`, if anything would do.
pub fn Sort.choices_for(self, wanted: Sort) -> Map<Text, Sort>? {
  var choices = Map<Text, Sort>()
  @guess(wanted, edit choices)
  if @variables().all(name => choices.has(name)) and @filled(choices) == wanted {
    choices
  } else {
    none
  }
}

fn Sort.guess(self, wanted: Sort, edit choices: Map<Text, Sort>) {
  if @is_variable() { choices[@name] = wanted }
  for at, part in @parts {
    if wanted.parts.get(at) is some(other) { part.guess(other, edit choices) }
  }
}

pub fn Sort.text(self) -> Text {
  if @name == "fn" {
    return "fn({sorts_text(@parameters())}) -> {@returns().text()}"
  }

  if @parts.is_empty() { @name } else { "{@name}[{sorts_text(@parts)}]" }
}

fn sorts_text(sorts: [Sort]) -> Text { sorts.map(sort => sort.text()).join(", ") }

pub data Local { name: Text, sort: Sort }

pub type Term =
  | number(Int)
  | string(Text)
  | local(Text)
  | global(Text)  // a function or a constructor
  | list(List<Term>)
  | pair(List<(Text, Term)>)
  | field(Frozen<Term>, Text)
  | call(Frozen<Term>, List<Term>)
  | lambda(List<(Text, Sort?)>, Frozen<Term>)
  | let_in(Text, Frozen<Term>, Frozen<Term>)
  | if_else(Frozen<Term>, Frozen<Term>, Frozen<Term>)
  | matching(Frozen<Term>, List<Case>)
  | annotated(Frozen<Term>, Sort)
  | prefixed(Text, Frozen<Term>)
  | binary(Frozen<Term>, Text, Frozen<Term>)

pub data Case { constructor: Text, names: List<Text>, body: Term }

pub fn call(take callee: Term, arguments: [Term]) -> Term { :call(Frozen.of(callee), arguments) }

pub fn binary(take left: Term, symbol: Str, take right: Term) -> Term {
  :binary(Frozen.of(left), symbol, Frozen.of(right))
}

// The operators, loosest first, as README.md lists them.
const levels: List<Text> = ["||", "&&", "== != < <= > >=", "++", "+ -", "* / %"]
const prefix_level = levels.size
const tightest_level = prefix_level + 1

fn Term.level(self) -> Int {
  match self {
    :lambda(_, _) | :let_in(_, _, _) | :if_else(_, _, _) | :matching(_, _) => -1
    :binary(_, symbol, _) =>
      levels.find_where(level => level.words().has(symbol)) else panic("it's an operator")
    :prefixed(_, _) => prefix_level
    else => tightest_level
  }
}

// It has no more parentheses than it needs, so the parser has to group it rightly.
pub fn Term.text(self) -> Text {
  match self {
    :number(value) => "{value}"
    :string(value) => "\"{value.replace("\\", `\\`).replace("\"", `\"`).replace("\n", `\n`)}\""
    :local(name) | :global(name) => name
    :list(items) => "[{terms_text(items)}]"
    :pair(fields) =>
      "Pair \{ {fields.map(((name, value)) => "{name}: {value.text()}").join(", ")} }"
    :field(pair, name) => "{pair.text_at(tightest_level)}.{name}"
    :call(callee, arguments) => "{callee.text_at(tightest_level)}({terms_text(arguments)})"
    :lambda(parameters, body) => {
      texts = parameters.map(((name, sort)) => name + (sort.map(it => ": {it.text()}") else ""))
      "fn({texts.join(", ")}) => {body.text()}"
    }
    :let_in(name, value, body) => "let {name} = {value.text()} in {body.text()}"
    :if_else(condition, if_true, if_false) =>
      "if {condition.text()} then {if_true.text()} else {if_false.text()}"
    :matching(subject, cases) =>
      "match {subject.text()} \{ {cases.map(case => case.text()).join(", ")} }"
    :annotated(inner, sort) => "({inner.text()}: {sort.text()})"
    :prefixed(symbol, inner) => symbol + inner.text_at(prefix_level)
    :binary(left, symbol, right) =>
      "{left.text_at(@level())} {symbol} {right.text_at(@level() + 1)}"
  }
}

fn Term.text_at(self, level: Int) -> Text {
  if @level() < level { "({@text()})" } else { @text() }
}

fn terms_text(terms: [Term]) -> Text { terms.map(term => term.text()).join(", ") }

fn Case.text(self) -> Text {
  names = if @names.is_empty() { "" } else { "({@names.join(", ")})" }
  "{@constructor}{names} => {@body.text()}"
}

pub data Definition { name: Text, parameters: List<Local>, returns: Sort, body: Term }

pub fn Definition.text(self) -> Text {
  parameters = @parameters.map(each => "{each.name}: {each.sort.text()}").join(", ")
  "fn {@name}({parameters}) -> {@returns.text()} = {@body.text()}"
}

pub data Sample { functions: List<Definition> = [] }

pub fn Sample.declarations(self) -> List<Text> {
  @functions.map(function => function.text()) + [`record Pair[a, b] { left: a, right: b }`]
}

test "a term is written with the parentheses that it needs" {
  difference = binary(:number(1), "-", :local("x"))
  expect binary(difference, "-", difference).text() == "1 - x - (1 - x)"
  expect call(:lambda([("x", int_sort)], Frozen.of(difference)), [:string("\"\n")]).text()
    == `(fn(x: Int) => 1 - x)("\"\n")`
}
