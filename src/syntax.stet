// The syntax tree, both of a source program and of what it compiles to.
import ./problems { Place }
import ./types { Type }

pub data Expr { place: Place, form: Frozen<Form> }

pub fn Expr.new(place: Place, take form: Form) -> Expr { Expr { place, form: Frozen.of(form) } }

pub type Form =
  | number(Int)
  | string(Text)
  | name(Text)  // a variable, a function, a method or a constructor
  | list(List<Expr>)
  | record(Text, List<Binding>)
  | field(Expr, Text)
  | call(Expr, List<Expr>)
  | lambda(List<Parameter>, Expr)
  | let_in(List<Binding>, Expr)
  | if_else(Expr, Expr, Expr)
  | matching(Expr, List<Arm>)
  | annotated(Expr, Type)
  | negated(Expr)
  | inverted(Expr)
  | binary(Operator, Expr, Expr)

// This takes the place of a name that isn't needed, and of a constructor to match all the others.
pub const wildcard = "_"

pub data Binding { name: Text, value: Expr }
pub data Parameter { name: Text, annotation: Type? }
pub data Arm { place: Place, constructor: Text, names: List<Text>, body: Expr }

// No operator is overloaded, so each has one type for its operands.
pub table Operator | symbol: Str | precedence: Int | operands: Str | returns: Str {
  either           | "||"        | 1               | "Bool"        | "Bool"
  both             | "&&"        | 2               | "Bool"        | "Bool"
  equal            | "=="        | 3               | "Int"         | "Bool"
  unequal          | "!="        | 3               | "Int"         | "Bool"
  less             | "<"         | 3               | "Int"         | "Bool"
  at_most          | "<="        | 3               | "Int"         | "Bool"
  greater          | ">"         | 3               | "Int"         | "Bool"
  at_least         | ">="        | 3               | "Int"         | "Bool"
  join             | "++"        | 4               | "Text"        | "Text"
  add              | "+"         | 5               | "Int"         | "Int"
  subtract         | "-"         | 5               | "Int"         | "Int"
  multiply         | "*"         | 6               | "Int"         | "Int"
  divide           | "/"         | 6               | "Int"         | "Int"
  remainder        | "%"         | 6               | "Int"         | "Int"
}

// `Show[a]` in a `where` clause: the caller has to supply that interface for that variable.
pub data Assumption { interface: Text, variable: Text }

pub data Signature {
  place: Place,
  name: Text,
  parameters: List<Typed>,
  returns: Type,
  assumptions: List<Assumption> = [],
}

// A parameter, or a record's field.
pub data Typed { name: Text, term: Type }

// The comments are the compiler's explanations, each of one line or more. The source's aren't kept.
pub data Function { signature: Signature, body: Expr, comments: List<Text> = [] }

pub data Constructor { name: Text, fields: List<Type> }
pub type Shape = cases(List<Constructor>) | fields(List<Typed>)
pub data DataType { place: Place, name: Text, variables: List<Text>, shape: Shape }

pub data Interface {
  place: Place,
  name: Text,
  variable: Text,
  parents: List<Text>,
  methods: List<Signature>,
}

// An impl is for all the types that fit its head, such as `List[a]`. A head is never just a
// variable, so what the impl assumes is always about a smaller type than what it provides.
pub data Header { interface: Text, head: Type, assumptions: List<Assumption> }
  where head is :named(_, _)

pub data Impl { place: Place, header: Header, methods: List<Function> }

// One of the interfaces after a type's `derives`. The place is that of the interface's name.
pub data Derive { place: Place, interface: Text, type_name: Text }

pub data Program {
  data_types: List<DataType> = [],
  interfaces: List<Interface> = [],
  impls: List<Impl> = [],
  derives: List<Derive> = [],
  functions: List<Function> = [],
}

pub fn Signature.term(self) -> Type {
  types.function(@parameters.map(parameter => parameter.term), @returns)
}

pub fn Assumption.text(self) -> Text { "{@interface}[{@variable}]" }
pub fn Header.text(self) -> Text { "impl {@interface}[{@head.text()}]" }

pub fn DataType.term(self) -> Type { :named(@name, @variables.map(name => Type.variable(name))) }
