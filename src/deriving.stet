// Writes the impls that `derives` asks for, as trees that are then compiled like any other.
//
// A method's locals are x, y, rank and names such as x1. They can't hide a method that it calls,
// and have no underscore, so they can't hide a name that's added later either.
import ./clauses { Need }
import ./impl_table { Requirement }
import ./problems { Place }
import ./syntax {
  Arm, Binding, Constructor, DataType, Expr, Function, Header, Interface, Operator, Signature,
  Typed, wildcard,
}
import ./types { Type }

pub table Derivable | interface: Str | method: Str | parameters: List<Text> | returns: Str {
  equality          | "Eq"           | "equal"     | ["x", "y"]             | "Bool"
  order             | "Ord"          | "less"      | ["x", "y"]             | "Bool"
  printing          | "Show"         | "show"      | ["x"]                  | "Text"
}

// An impl that `derives` asks for. Its header is only kept in the table of impls, at `position`,
// since its `where` clause is filled in there once all the impls are known.
pub data DerivedImpl { place: Place, position: Size, method: Function, needs: Needs }

// Every record that an impl needs, for its parents and then for its method. Each is given with the
// first thing that needs it, for messages.
pub type Needs = Map<Need, Text>

// Whether the interface has this method and no other.
pub fn Derivable.describes(self, interface: Interface) -> Bool {
  interface.methods is [only]
    and only.name == @method
    and only.term() == @signature(interface.place, :variable(interface.variable)).term()
}

pub fn Derivable.wanted(self) -> Text {
  "the method `{@method}({@parameters.map(name => "{name}: a").join(", ")}) -> {@returns}`"
}

fn Derivable.signature(self, place: Place, subject: Type) -> Signature {
  parameters = @parameters.map(name => Typed { name, term: subject })
  Signature { place, name: @method, parameters, returns: types.plain(@returns) }
}

// It has no `where` clause yet, since that depends on the other impls.
pub fn Derivable.header(self, declared: DataType) -> Header {
  Header { interface: @interface, head: declared.term(), assumptions: [] }
}

pub fn Derivable.derive(
  self,
  place: Place,
  position: Size,
  declared: DataType,
  parents: [Text],
) -> DerivedImpl {
  header = @header(declared)
  var writer = Writer { place, position }
  for interface in parents {
    writer.need(header.text(), Requirement { interface, subject: copy header.head })
  }

  body = match self {
    :equality => writer.equal(declared)
    :order => writer.less(declared)
    :printing => writer.show(declared)
  }

  method = Function { signature: @signature(place, header.head), body }
  DerivedImpl { place, position, method, needs: writer.needs }
}

// A field, with the code that gets it from x and from y.
type Field { description: Text, term: Type, of_x: Expr, of_y: Expr }

type Writer { place: Place, position: Size, needs: Needs = Map(), call_count: Int = 0 }

fn Writer.equal(edit self, declared: DataType) -> Expr {
  match declared.shape {
    :fields(fields) => @all_equal(@record_fields(declared.name, fields))
    :cases(cases) => @matching("x", cases.map(case => {
      if_same = @all_equal(@case_fields(case))
      @arm("x", case, @match_y(cases, case, if_same, @name("False")))
    }))
  }
}

fn Writer.all_equal(edit self, fields: [Field]) -> Expr {
  if fields.is_empty() { return @name("True") }
  @chain(:both, fields.map(field => @call(:equality, field)))
}

fn Writer.less(edit self, declared: DataType) -> Expr {
  match declared.shape {
    :fields(fields) => @first_is_less(@record_fields(declared.name, fields))
    :cases(cases) => @case_is_less(cases)
  }
}

// Different constructors are compared by their positions, since an arm for each pair would be huge.
fn Writer.case_is_less(edit self, cases: [Constructor]) -> Expr {
  var ranks = List<Arm>(), arms = List<Arm>()
  for at, case in cases {
    rank = Expr(@place, :number(at))
    ranks.push(@arm("y", case, rank))
    is_earlier = Expr(@place, :binary(:less, rank, @name("rank")))
    if_same = @first_is_less(@case_fields(case))
    arms.push(@arm("x", case, @match_y(cases, case, if_same, is_earlier)))
  }

  body = @matching("x", arms)
  if cases.size == 1 { return body }
  Expr(@place, :let_in([Binding { name: "rank", value: @matching("y", ranks) }], body))
}

// The first pair that isn't equal decides, or else the last. Usually `front` is a single field. If
// it's a half with some pair that isn't equal, the same rule finds the first of them.
fn Writer.first_is_less(edit self, fields: [Field]) -> Expr {
  if fields.is_empty() { return @name("False") }
  if fields is [last] { return @call(:order, last) }
  cut = if fields.size <= longest_chain { 1 } else { fields.size / 2 }
  (front, back) = (fields[..cut], fields[cut..])
  by_front = @first_is_less(front)
  front_differs = Expr(@place, :inverted(@all_equal(front)))
  Expr(@place, :if_else(front_differs, by_front, @first_is_less(back)))
}

// Tests whether y is this one of the type's cases. A match can't have an arm that nothing reaches.
fn Writer.match_y(
  self,
  cases: [Constructor],
  case: Constructor,
  if_same: Expr,
  otherwise: Expr,
) -> Expr {
  var arms: List<Arm> = [@arm("y", case, if_same)]
  if cases.size > 1 {
    arms.push(Arm { place: @place, constructor: wildcard, names: [], body: otherwise })
  }

  @matching("y", arms)
}

fn Writer.show(edit self, declared: DataType) -> Expr {
  match declared.shape {
    :cases(cases) => @matching("x", cases.map(case => @arm("x", case, @show_case(case))))
    :fields([]) => @string("{declared.name} \{}")
    :fields(fields) => {
      var pieces = List<Expr>()
      for at, field in @record_fields(declared.name, fields) {
        opening = if at == 0 { "{declared.name} \{" } else { "," }
        pieces.extend([@string("{opening} {fields[at].name}: "), @call(:printing, field)])
      }

      @chain(:join, pieces + [@string(" }")])
    }
  }
}

fn Writer.show_case(edit self, case: Constructor) -> Expr {
  if case.fields.is_empty() { return @string(case.name) }
  var pieces = List<Expr>()
  for at, field in @case_fields(case) {
    pieces.extend([@string(if at == 0 { "{case.name}(" } else { ", " }), @call(:printing, field)])
  }

  @chain(:join, pieces + [@string(")")])
}

// Calls a method on a field. Every call is written here, so the needs are just what's called.
fn Writer.call(edit self, derivable: Derivable, field: Field) -> Expr {
  @need(field.description, Requirement { interface: derivable.interface, subject: field.term })
  @call_count += 1
  method = Expr(Place { ..@place, serial: @call_count }, :name(derivable.method))
  Expr(@place, :call(method, [field.of_x, field.of_y][..derivable.parameters.size]))
}

fn Writer.need(edit self, user: Str, take requirement: Requirement) {
  _ = @needs.get_or_insert(Need { impl: @position, requirement }, user)
}

fn Writer.record_fields(self, record: Str, fields: [Typed]) -> List<Field> {
  fields.map(field => Field {
    description: "the field {field.name} of {record}",
    term: field.term,
    of_x: Expr(@place, :field(@name("x"), field.name)),
    of_y: Expr(@place, :field(@name("y"), field.name)),
  })
}

// The code is for use inside this constructor's arms.
fn Writer.case_fields(self, case: Constructor) -> List<Field> {
  List.filled_by(case.fields.size, at => Field {
    description: "field {at + 1} of the constructor {case.name}",
    term: case.fields[at],
    of_x: @name(local("x", at)),
    of_y: @name(local("y", at)),
  })
}

fn local(subject: Str, position: Int) -> Text { "{subject}{position + 1}" }

fn Writer.arm(self, subject: Str, case: Constructor, body: Expr) -> Arm {
  names = List.filled_by(case.fields.size, at => local(subject, at))
  Arm { place: @place, constructor: case.name, names, body }
}

fn Writer.matching(self, subject: Str, arms: [Arm]) -> Expr {
  Expr(@place, :matching(@name(subject), arms))
}

// Each step of a chain is a level of nesting, which is limited. So a longer one is cut in halves.
const longest_chain = 32

// The operator has to be associative.
fn Writer.chain(self, operator: Operator, operands: [Expr]) -> Expr {
  require not operands.is_empty()

  if operands is [only] { return only }
  cut = if operands.size <= longest_chain { operands.size - 1 } else { operands.size / 2 }
  Expr(
    @place,
    :binary(operator, @chain(operator, operands[..cut]), @chain(operator, operands[cut..])),
  )
}

fn Writer.name(self, name: Str) -> Expr { Expr(@place, :name(name)) }
fn Writer.string(self, text: Str) -> Expr { Expr(@place, :string(text)) }
