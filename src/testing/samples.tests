// Source programs for tests, in a tree of their own that has every type written out. Nothing here
// comes from the compiler, so a mistake in it can't be in both.

// A type. A variable's name is in lower case, and a function's parts end with its result.
pub data Sort { name: Text, parts: List<Sort> = [] }

// What each of some type variables stands for.
pub type Choices = Map<Text, Sort>

pub const int_sort = Sort { name: "Int" }
pub const text_sort = Sort { name: "Text" }
pub const bool_sort = Sort { name: "Bool" }

pub fn list_sort(item: Sort) -> Sort { Sort { name: "List", parts: [item] } }
pub fn pair_sort(left: Sort, right: Sort) -> Sort { Sort { name: "Pair", parts: [left, right] } }

pub fn function_sort(parameters: [Sort], returns: Sort) -> Sort {
  Sort { name: "fn", parts: parameters + [returns] }
}

pub fn Sort.parameters(self) -> [Sort] { @parts[..@parts.size - 1] }
pub fn Sort.returns(self) -> Sort { @parts[@parts.size - 1] }

pub fn Sort.is_variable(self) -> Bool { @name != "fn" and @name[0] is 'a'..='z' }

pub fn Sort.variables(self) -> List<Text> {
  if @is_variable() { [@name] } else { @parts.flat_map(part => part.variables()) }
}

pub fn Sort.filled(self, choices: Choices) -> Sort {
  if @is_variable() { return choices[@name] }
  Sort { name: @name, parts: @parts.map(part => part.filled(choices)) }
}

// What this type's variables have to be for it to become `wanted`, if anything would do.
pub fn Sort.choices_for(self, wanted: Sort) -> Choices? {
  var choices = Choices()
  @guess(wanted, edit choices)
  if @variables().all(name => choices.has(name)) and @filled(choices) == wanted {
    choices
  } else {
    none
  }
}

fn Sort.guess(self, wanted: Sort, edit choices: Choices) {
  if @is_variable() { choices[@name] = wanted }
  for at, part in @parts {
    if wanted.parts.get(at) is some(other) { part.guess(other, edit choices) }
  }
}

pub fn Sort.text(self) -> Text {
  if @name == "fn" {
    return "fn({sorts_text(@parameters())}) -> {@returns().text()}"
  }

  if @parts.is_empty() { @name } else { "{@name}[{sorts_text(@parts)}]" }
}

fn sorts_text(sorts: [Sort]) -> Text { sorts.map(sort => sort.text()).join(", ") }

pub data Local { name: Text, sort: Sort }

pub type Term =
  | number(Int)
  | string(Text)
  | local(Text)
  | global(Text, Choices)  // a function, a method or a constructor, and the types that it's used at
  | list(List<Term>)
  | pair(List<(Text, Term)>)
  | field(Frozen<Term>, Text)
  | call(Frozen<Term>, List<Term>)
  | lambda(List<(Text, Sort?)>, Frozen<Term>)
  | let_in(Text, Frozen<Term>, Frozen<Term>)
  | if_else(Frozen<Term>, Frozen<Term>, Frozen<Term>)
  | matching(Frozen<Term>, List<Case>)
  | annotated(Frozen<Term>, Sort)
  | prefixed(Text, Frozen<Term>)
  | binary(Frozen<Term>, Text, Frozen<Term>)

pub data Case { constructor: Text, names: List<Text>, body: Term }

pub fn plain(name: Str) -> Term { :global(name, Map()) }

pub fn call(take callee: Term, arguments: [Term]) -> Term { :call(Frozen.of(callee), arguments) }

pub fn binary(take left: Term, symbol: Str, take right: Term) -> Term {
  :binary(Frozen.of(left), symbol, Frozen.of(right))
}

// The operators, loosest first, as README.md lists them.
const levels: List<Text> = ["||", "&&", "== != < <= > >=", "++", "+ -", "* / %"]
const prefix_level = levels.size
const tightest_level = prefix_level + 1

fn Term.level(self) -> Int {
  match self {
    :lambda(_, _) | :let_in(_, _, _) | :if_else(_, _, _) | :matching(_, _) => -1
    :binary(_, symbol, _) =>
      levels.find_where(level => level.words().has(symbol)) else panic("it's an operator")
    :prefixed(_, _) => prefix_level
    else => tightest_level
  }
}

// It has no more parentheses than it needs, so the parser has to group it rightly.
pub fn Term.text(self) -> Text {
  match self {
    :number(value) => "{value}"
    :string(value) => "\"{value.replace("\\", `\\`).replace("\"", `\"`).replace("\n", `\n`)}\""
    :local(name) | :global(name, _) => name
    :list(items) => "[{terms_text(items)}]"
    :pair(fields) =>
      "Pair \{ {fields.map(((name, value)) => "{name}: {value.text()}").join(", ")} }"
    :field(pair, name) => "{pair.text_at(tightest_level)}.{name}"
    :call(callee, arguments) => "{callee.text_at(tightest_level)}({terms_text(arguments)})"
    :lambda(parameters, body) => {
      texts = parameters.map(((name, sort)) => name + (sort.map(it => ": {it.text()}") else ""))
      "fn({texts.join(", ")}) => {body.text()}"
    }
    :let_in(name, value, body) => "let {name} = {value.text()} in {body.text()}"
    :if_else(condition, if_true, if_false) =>
      "if {condition.text()} then {if_true.text()} else {if_false.text()}"
    :matching(subject, cases) =>
      "match {subject.text()} \{ {cases.map(case => case.text()).join(", ")} }"
    :annotated(inner, sort) => "({inner.text()}: {sort.text()})"
    :prefixed(symbol, inner) => symbol + inner.text_at(prefix_level)
    :binary(left, symbol, right) =>
      "{left.text_at(@level())} {symbol} {right.text_at(@level() + 1)}"
  }
}

fn Term.text_at(self, level: Int) -> Text {
  if @level() < level { "({@text()})" } else { @text() }
}

fn terms_text(terms: [Term]) -> Text { terms.map(term => term.text()).join(", ") }

fn Case.text(self) -> Text {
  names = if @names.is_empty() { "" } else { "({@names.join(", ")})" }
  "{@constructor}{names} => {@body.text()}"
}

// An interface of a type, such as `Show[a]` in a `where` clause.
pub data Need { interface: Text, sort: Sort }

pub fn Need.text(self) -> Text { "{@interface}[{@sort.text()}]" }

fn clause(keyword: Str, needs: [Need]) -> Text {
  if needs.is_empty() { "" } else { " {keyword} {needs.map(need => need.text()).join(", ")}" }
}

pub data Definition {
  name: Text,
  parameters: List<Local>,
  returns: Sort,
  needs: List<Need> = [],
  body: Term,
}

pub fn Definition.text(self) -> Text {
  "{signature(@name, @parameters, @returns)}{clause("where", @needs)} = {@body.text()}"
}

fn signature(name: Str, parameters: [Local], returns: Sort) -> Text {
  texts = parameters.map(each => "{each.name}: {each.sort.text()}")
  "fn {name}({texts.join(", ")}) -> {returns.text()}"
}

pub fn numbered(sorts: [Sort]) -> List<Local> {
  List.filled_by(sorts.size, at => Local { name: "p{at}", sort: sorts[at] })
}

// A method's type is in terms of `own`, its interface's variable.
pub data Interface { name: Text, parents: List<Text>, methods: List<Local> }

pub const own = Sort { name: "t" }

// Every sample has these. Parents come first, and Full reaches Show by two routes of two steps.
pub const interfaces: List<Interface> = [
  Interface { name: "Show", parents: [], methods: [method("show", [own], text_sort)] },
  Interface { name: "Make", parents: ["Show"], methods: [method("make", [int_sort], own)] },
  Interface {
    name: "Mix",
    parents: ["Show"],
    methods: [method("mix", [own, own], own), method("compare", [own, own], text_sort)],
  },
  Interface {
    name: "Full",
    parents: ["Mix", "Make"],
    methods: [method("spell", [own], text_sort)],
  },
]

fn method(name: Str, parameters: [Sort], returns: Sort) -> Local {
  Local { name, sort: function_sort(parameters, returns) }
}

pub fn parents_of(name: Str) -> List<Text> {
  (interfaces.first_where(each => each.name == name) else panic("it's an interface")).parents
}

fn Interface.text(self) -> Text {
  parents = clause("extends", @parents.map(interface => Need { interface, sort: own }))
  methods = @methods.map(
    each => signature(each.name, numbered(each.sort.parameters()), each.sort.returns())
  )
  "interface {@name}[{own.text()}]{parents} \{ {methods.join(" ")} }"
}

pub data Instance { provides: Need, needs: List<Need>, methods: List<Definition> }

fn Instance.text(self) -> Text {
  methods = @methods.map(each => each.text()).join("\n  ")
  "impl {@provides.text()}{clause("where", @needs)} \{\n  {methods}\n}"
}

pub data Sample { instances: List<Instance> = [], functions: List<Definition> = [] }

pub fn Sample.declarations(self) -> List<Text> {
  @functions.map(function => function.text())
    + @instances.map(instance => instance.text())
    + interfaces.map(interface => interface.text())
    + [`record Pair[a, b] { left: a, right: b }`]
}

// The impl that applies, and what its variables stand for.
pub fn Sample.instance_for(self, need: Need) -> (read Instance, Choices)? {
  for instance in @instances {
    if instance.provides.interface == need.interface
        and instance.provides.sort.choices_for(need.sort) is some(choices) {
      return (instance, choices)
    }
  }

  none
}

test "a term is written with the parentheses that it needs" {
  difference = binary(:number(1), "-", :local("x"))
  expect binary(difference, "-", difference).text() == "1 - x - (1 - x)"
  expect call(:lambda([("x", int_sort)], Frozen.of(difference)), [:string("\"\n")]).text()
    == `(fn(x: Int) => 1 - x)("\"\n")`
}
