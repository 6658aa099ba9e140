// Removes overloading. An interface becomes a record type, an impl a function that builds such a
// record, and each assumption in a `where` clause a parameter that takes one.
import ./checker { Use }
import ./definitions { Definitions }
import ./deriving { DerivedImpl }
import ./explanations
import ./givens { Givens }
import ./impl_table { Requirement }
import ./missing { Lack, Lacks }
import ./names { Names }
import ./printer
import ./problems { Place, nesting_limit }
import ./resolver { Derivation }
import ./syntax {
  Arm, Assumption, Binding, DataType, Expr, Form, Function, Header, Impl, Interface, Parameter,
  Program, Signature, Typed,
}
import ./translator_claims {
  Chosen, Progress, Setting, are_records, are_rewritten, extends, follows, is_given, is_missing_for,
  is_rewritten, is_supplied, spells,
}

pub type Translator {
  definitions: read Definitions,
  names: Names,

  // A declaration is translated from the top down, so a lack is noted at its first place there.
  pub readonly lacks: Lacks = Map(),

  // These are about the declaration that's being translated.
  givens: Givens = Map(),
  overloaded: Map<Place, Use> = Map(),
  comments: Set<Text> = Set(),  // A record that's needed again is only explained once.
}

pub fn Translator.new(definitions: Definitions, take names: Names) -> Translator {
  Translator { definitions, names }
}

// A record that can't be built is noted in `lacks`, and gets a stand-in so that the rest of the
// program can still be checked. The result is only fit to print or run if nothing was noted.
pub fn Translator.program(edit self, source: Program) -> Program {
  Program {
    data_types: source.data_types
      + source.interfaces.map(interface => @interface_record(interface)),
    functions: source.impls.map(impl => @written_builder(impl))
      + @definitions.derived.map(derived => @derived_builder(derived))
      + source.functions.map(function => @function(function))
      + @stand_in_builders(source.interfaces),
  }
}

fn Translator.interface_record(edit self, interface: Interface) -> DataType {
  parents = interface.parents.map(parent => Typed {
    name: @names.name_for(:parent_field(parent)),
    term: :named(parent, [:variable(interface.variable)]),
  })

  methods = interface.methods.map(method => Typed { name: method.name, term: method.term() })
  DataType {
    place: interface.place,
    name: interface.name,
    variables: [interface.variable],
    shape: :fields(parents + methods),
  }
}

fn Translator.function(edit self, source: Function) -> Function {
  claim if succeeds {
    is_rewritten(source.body, result.body, @setting(@progress()))
  }

  signature = source.signature
  @begin_declaration(signature.assumptions)
  parameters = @record_parameters(signature.assumptions) + signature.parameters
  body = @body(source)
  Function {
    signature: Signature { ..signature, parameters, assumptions: [] },
    body,
    comments: @comments.keys(),
  }
}

fn Translator.written_builder(edit self, impl: Impl) -> Function {
  @begin_declaration(impl.header.assumptions)
  @builder(impl.place, impl.header, impl.methods)
}

fn Translator.derived_builder(edit self, derived: DerivedImpl) -> Function {
  DerivedImpl { place, position, method, needs } = derived
  header = @definitions.impls.headers[position]
  @begin_declaration(header.assumptions)
  @comments.add(explanations.derived_impl(header))

  // Translating the method finds the same gaps, but can't say which field has one.
  for need, user in needs { _ = @resolve(place, user, need.requirement) }

  @builder(place, header, [method])
}

fn Translator.builder(edit self, place: Place, header: Header, methods: [Function]) -> Function {
  signature = Signature {
    place,
    name: @names.name_for(:builder(header)),
    parameters: @record_parameters(header.assumptions),
    returns: :named(header.interface, [header.head]),
  }

  @comments.add("This builds the record of {header.text()}.")
  var fields = List<Binding>()
  for parent in @definitions.parents[header.interface] {
    requirement = Requirement { interface: parent, subject: copy header.head }
    value = @record_for(place, header.text(), requirement)
    fields.push(Binding { name: @names.name_for(:parent_field(parent)), value })
  }

  for method in methods {
    parameters =
      method.signature.parameters.map(each => Parameter { name: each.name, annotation: each.term })
    value = Expr(method.signature.place, :lambda(parameters, @body(method)))
    fields.push(Binding { name: method.signature.name, value })
  }

  Function {
    signature,
    body: Expr(place, :record(header.interface, fields)),
    comments: @comments.keys(),
  }
}

fn Translator.begin_declaration(edit self, assumptions: [Assumption]) {
  @givens = givens.gather(assumptions, @definitions.parents)
  @comments = Set()
}

fn Translator.record_parameters(edit self, assumptions: [Assumption]) -> List<Typed> {
  assumptions.map(assumption => Typed {
    name: @names.name_for(:parameter(assumption)),
    term: :named(assumption.interface, [:variable(assumption.variable)]),
  })
}

fn Translator.body(edit self, source: Function) -> Expr {
  claim if succeeds { is_rewritten(source.body, result, @setting(@progress())) }

  @overloaded = Map.of(checker.check_function(@definitions, source), use => (use.place, use))
  @rewrite(source.body)
}

spec fn Translator.progress(self) -> Progress { Progress { chosen: @names.chosen, lacks: @lacks } }

// More names may be chosen afterward, and more lacks noted, so the claims below hold for any later
// progress.
spec fn Translator.setting(self, progress: Progress) -> Setting {
  Setting {
    overloaded: @overloaded,
    globals: @definitions.globals,
    headers: @definitions.impls.headers,
    givens: @givens,
    chosen: progress.chosen,
    lacks: progress.lacks,
  }
}

fn Translator.rewrite(edit self, expr: Expr) -> Expr {
  claim follows(@progress(), old @progress())
  claim if succeeds {
    every later: Progress {
      if follows(later, @progress()) { is_rewritten(expr, result, @setting(later)) }
    }
  }

  form: Form = match expr.form {
    :number(_) | :string(_) => return expr
    :name(_) => return @rewrite_name(expr)
    :call(callee, arguments) => @rewrite_call(callee, arguments)
    :list(items) => :list(@rewrite_each(items))
    :record(name, fields) => :record(name, @rewrite_bindings(fields))
    :field(record, name) => :field(@rewrite(record), name)
    :lambda(parameters, body) => :lambda(parameters, @rewrite(body))
    :let_in(bindings, body) => :let_in(@rewrite_bindings(bindings), @rewrite(body))
    :if_else(condition, if_true, if_false) =>
      :if_else(@rewrite(condition), @rewrite(if_true), @rewrite(if_false))
    :matching(subject, arms) => :matching(@rewrite(subject), @rewrite_arms(arms))
    :annotated(inner, term) => :annotated(@rewrite(inner), term)
    :negated(inner) => :negated(@rewrite(inner))
    :inverted(inner) => :inverted(@rewrite(inner))
    :binary(operator, left, right) => :binary(operator, @rewrite(left), @rewrite(right))
  }

  Expr(expr.place, form)
}

fn Translator.rewrite_each(edit self, items: [Expr]) -> List<Expr> {
  claim follows(@progress(), old @progress())
  claim if succeeds {
    every later: Progress {
      if follows(later, @progress()) {
        result.size == items.size
          and every at in 0..items.size { is_rewritten(items[at], result[at], @setting(later)) }
      }
    }
  }

  items.map(item => @rewrite(item))
}

fn Translator.rewrite_bindings(edit self, bindings: [Binding]) -> List<Binding> {
  claim follows(@progress(), old @progress())
  claim if succeeds {
    every later: Progress {
      if follows(later, @progress()) { are_rewritten(bindings, result, @setting(later)) }
    }
  }

  bindings.map(binding => Binding { name: binding.name, value: @rewrite(binding.value) })
}

fn Translator.rewrite_arms(edit self, arms: [Arm]) -> List<Arm> {
  claim follows(@progress(), old @progress())
  claim if succeeds {
    every later: Progress {
      if follows(later, @progress()) {
        result.size == arms.size and every at in 0..arms.size {
          result[at].constructor == arms[at].constructor
            and result[at].names == arms[at].names
            and is_rewritten(arms[at].body, result[at].body, @setting(later))
        }
      }
    }
  }

  arms.map(arm => Arm { ..arm, body: @rewrite(arm.body) })
}

// A method is a field of its record. A function has to be given its records, so it's wrapped.
fn Translator.rewrite_name(edit self, name: Expr) -> Expr {
  require name.form is :name(_)
  claim follows(@progress(), old @progress())
  claim if succeeds {
    every later: Progress {
      if follows(later, @progress()) { is_rewritten(name, result, @setting(later)) }
    }
  }

  place = name.place
  use = @overloaded.get(place) else return name
  global = @definitions.globals[use.name]
  records = @records_for(use)
  if global.role == :method { return Expr(place, :field(records[0], use.name)) }

  :named(_, parameters_and_result) = global.term else panic("only a function has assumptions")
  passed = @argument_names(parameters_and_result.size - 1)
  call = Expr(place, :call(name, records + passed.map(each => Expr(place, :name(each)))))
  Expr(place, :lambda(passed.map(each => Parameter { name: each, annotation: none }), call))
}

fn Translator.argument_names(edit self, count: Int) -> List<Text> {
  claim extends(@names.chosen, old @names.chosen)
  claim result.size == count
    and every at in 0..count { @names.chosen.get(:argument(at)) == result[at] }

  List.filled_by(count, at => @names.name_for(:argument(at)))
}

// A function that's called at once needs no wrapper, since its records go before its arguments.
fn Translator.rewrite_call(edit self, callee: Expr, arguments: [Expr]) -> Form {
  if callee.form is :name(name)
      and @overloaded.get(callee.place) is some(use)
      and @definitions.globals[name].role == :function {
    records = @records_for(use)
    return :call(callee, records + @rewrite_each(arguments))
  }

  :call(@rewrite(callee), @rewrite_each(arguments))
}

fn Translator.records_for(edit self, use: Use) -> List<Expr> {
  claim follows(@progress(), old @progress())
  claim if succeeds {
    every later: Progress {
      if follows(later, @progress()) { are_records(use, result, @setting(later)) }
    }
  }

  use.requirements.map(requirement => @record_for(use.place, use.name, requirement))
}

// `user` is what needs the record, for messages.
fn Translator.record_for(edit self, place: Place, user: Str, requirement: Requirement) -> Expr {
  claim follows(@progress(), old @progress())
  claim if succeeds {
    every later: Progress {
      if follows(later, @progress()) { is_supplied(result, place, requirement, @setting(later)) }
    }
  }

  derivation =
    @resolve(place, user, requirement) else return @stand_in(place, requirement.interface)
  record = @spell_out(place, derivation)
  @comments.add(explanations.passed_record(user, printer.expression(record), derivation, @givens))
  record
}

// If the record can't be built, this notes what it lacks and returns none.
fn Translator.resolve(edit self, place: Place, user: Str, requirement: Requirement) -> Derivation? {
  // Whatever is noted really is missing, at this place, and no earlier note is replaced.
  claim every key, lack in @lacks {
    (old @lacks).get(key) == lack
      or (not (old @lacks).has(key)
        and key == (place.declaration, lack.requirement)
        and lack.place == place
        and is_missing_for(lack.requirement, requirement, @definitions.impls.headers, @givens))
  }

  match resolver.resolve(@definitions.impls, @givens, requirement) {
    :found(derivation) => derivation
    :missing(gap) => {
      missing.note(edit @lacks, Lack(place, user, gap, @definitions.impls, @givens))
      none
    }
  }
}

// Takes the place of a missing record of this interface. It's well typed for any, and is never run.
fn Translator.stand_in(edit self, place: Place, interface: Str) -> Expr {
  Expr(place, :call(Expr(place, :name(@names.name_for(:stand_in(interface)))), []))
}

// The functions that the stand-ins call. Each just calls itself.
fn Translator.stand_in_builders(edit self, interfaces: [Interface]) -> List<Function> {
  if @lacks.is_empty() { return [] }
  interfaces.map(interface => {
    Interface { place, name, variable, .. } = interface
    signature = Signature {
      place,
      name: @names.name_for(:stand_in(name)),
      parameters: [],
      returns: :named(name, [:variable(variable)]),
    }

    Function { signature, body: @stand_in(place, name) }
  })
}

fn Translator.spell_out(edit self, place: Place, derivation: Derivation) -> Expr {
  claim extends(@names.chosen, old @names.chosen)
  claim if succeeds {
    every later: Chosen {
      if extends(later, @names.chosen) { spells(result, derivation, @givens, later) }
    }
  }

  match derivation.source {
    :built(header, parts) => {
      builder = Expr(place, :name(@names.name_for(:builder(header))))
      var arguments = List<Expr>()
      for at, part in parts {
        invariant arguments.size == at and extends(@names.chosen, old @names.chosen)
        invariant translator_claims.is_added_name(builder, :builder(header), @names.chosen)
        invariant every later: Chosen {
          if extends(later, @names.chosen) {
            every done in 0..at { spells(arguments[done], parts[done], @givens, later) }
          }
        }

        arguments.push(@spell_out(place, part))
      }

      Expr(place, :call(builder, arguments))
    }
    :given(assumption) => {
      route = givens.route(@givens, assumption)
      if route.size > nesting_limit { fail place.too_deep() }
      var record = Expr(place, :name(@names.name_for(:parameter(route[0]))))
      for at in 1..route.size {
        invariant every later: Chosen {
          if extends(later, @names.chosen) { is_given(record, route[at - 1], @givens, later) }
        }

        record = Expr(place, :field(record, @names.name_for(:parent_field(route[at].interface))))
      }

      record
    }
  }
}
