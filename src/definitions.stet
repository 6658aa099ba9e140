// The names that a program declares, and the checks that its declarations are well formed.
part interface_rules, derive_rules

import graph
import ./builtins { Builtin }
import ./clauses
import ./deriving { Derivable, DerivedImpl }
import ./givens { Parents }
import ./impl_table { ImplTable }
import ./problems { Place }
import ./syntax {
  Assumption, Constructor, DataType, Derive, Header, Impl, Interface, Program, Signature,
}
import ./types { Type }

// A function, a method or a constructor. Each use chooses its own types for the variables in
// `term`.
pub data Global { role: Role, term: Type, assumptions: List<Assumption> = [] }

pub type Role = function | method | constructor(type_name: Text)

pub type Definitions {
  pub readonly data_types: Map<Text, DataType> = Map(),
  pub readonly globals: Map<Text, Global> = Map(),
  pub readonly interfaces: Map<Text, Interface> = Map(),
  pub readonly parents: Parents = Map(),
  pub readonly impls: ImplTable = ImplTable(),
  pub readonly derived: List<DerivedImpl> = [],
}

pub fn Definitions.new(program: Program) -> Definitions {
  var definitions = Definitions {}
  for builtin in Builtin.all {
    definitions.globals[builtin.name] = Global { role: :function, term: builtin.term() }
  }

  // Every type and interface is named before any is used, so they can come in any order.
  data_types = builtins.data_types() + program.data_types
  for declared in data_types {
    definitions.check_is_new_type(declared.place, declared.name)
    definitions.data_types[declared.name] = declared
  }

  for interface in program.interfaces {
    definitions.check_is_new_type(interface.place, interface.name)
    definitions.interfaces[interface.name] = interface
  }

  for declared in data_types { definitions.add_contents(declared) }
  for interface in program.interfaces { definitions.add_interface(interface) }
  definitions.refuse_parent_cycles()
  for impl in program.impls { definitions.add_impl(impl) }
  definitions.add_derived(program.derives)
  for function in program.functions {
    definitions.add_function(function.signature, :function, function.signature.assumptions)
  }

  definitions
}

// An interface compiles to a record of the same name, so it can't share a name with a type.
fn Definitions.check_is_new_type(self, place: Place, name: Str) {
  if builtins.primitive_types.has(name) or @data_types.has(name) or @interfaces.has(name) {
    fail place.problem("the name {name} is already taken")
  }
}

fn Definitions.add_global(edit self, place: Place, name: Str, take global: Global) {
  if @globals.has(name) { fail place.problem("the name {name} is already taken") }
  @globals[name] = global
}

fn Definitions.add_contents(edit self, declared: DataType) {
  place = declared.place
  place.refuse_repeats("type variable", declared.variables)
  match declared.shape {
    :fields(fields) => {
      place.refuse_repeats("field", fields.map(field => field.name))
      for field in fields { @check_type(place, field.term, declared.variables) }
    }
    :cases(cases) => for case in cases {
      for field in case.fields { @check_type(place, field, declared.variables) }
      term = types.constructor(case.fields, declared.term())
      @add_global(place, case.name, Global { role: :constructor(declared.name), term })
    }
  }
}

fn Definitions.add_function(
  edit self,
  signature: Signature,
  take role: Role,
  assumptions: [Assumption],
) {
  term = signature.term()
  signature.place.refuse_repeats("parameter", signature.parameters.map(each => each.name))
  @check_type(signature.place, term, term.variables())
  @check_assumptions(signature.place, assumptions, term)
  @add_global(signature.place, signature.name, Global { role, term, assumptions })
}

// Fails unless the type is made of declared types, fully applied, and of these variables.
pub fn Definitions.check_type(self, place: Place, term: Type, variables: [Text]) {
  match term {
    :variable(name) if not variables.has(name) =>
      fail place.problem("the type variable {name} isn't in scope")
    :named(name, arguments) => {
      if name != types.function_name {
        wanted = @arity(place, name)
        if arguments.size != wanted {
          fail place.problem(
            "{name} takes {wanted.with_noun("type", "types")}, but is given {arguments.size}"
          )
        }
      }

      for argument in arguments { @check_type(place, argument, variables) }
    }
    else => {}
  }
}

fn Definitions.arity(self, place: Place, name: Str) -> Int {
  if builtins.primitive_types.has(name) { return 0 }
  if @interfaces.has(name) { fail place.problem("{name} is an interface, and not a type") }
  declared = @data_types.get(name) else fail place.problem("there's no type named {name}")
  declared.variables.size
}

// All the constructors of the type that has this one. It's empty if no type does.
pub fn Definitions.siblings(self, constructor: Str) -> [Constructor] {
  some(:constructor(type_name)) = @globals.get(constructor)?.role else return []
  :cases(cases) = @data_types[type_name].shape else panic("only a variant type has constructors")
  cases
}
