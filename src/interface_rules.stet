part of definitions

fn Definitions.interface(self, place: Place, name: Str) -> read Interface {
  @interfaces.get(name) else fail place.problem("there's no interface named {name}")
}

fn Definitions.add_interface(edit self, interface: Interface) {
  interface.place.refuse_repeats("parent", interface.parents)
  for parent in interface.parents { _ = @interface(interface.place, parent) }
  @parents[interface.name] = interface.parents

  own = Assumption { interface: interface.name, variable: interface.variable }
  for method in interface.methods {
    // A record's field has one type, so a method can't have type variables of its own.
    @check_type(method.place, method.term(), [own.variable])
    refuse_own_assumptions(method)
    if method.term().variables().is_empty() {
      fail method.place.problem(
        "{method.name} doesn't mention {own.variable}, so no call could choose an impl"
      )
    }

    @add_function(method, :method, [own])
  }
}

fn refuse_own_assumptions(method: Signature) {
  if not method.assumptions.is_empty() {
    fail method.place.problem("a method can't have a `where` clause of its own")
  }
}

fn Definitions.refuse_parent_cycles(self) {
  var edges = List<(Text, Text)>()
  for child, parents in @parents {
    for parent in parents { edges.push((child, parent)) }
  }

  if graph.dependency_order(@parents.keys(), edges) is :cycle(names) {
    chain = (names + [names[0]]).join(" extends ")
    fail @interfaces[names[0]].place.problem("an interface can't be its own ancestor: {chain}")
  }
}

// Each assumption has to be about a variable of `term`, or no use could tell what it's about.
fn Definitions.check_assumptions(self, place: Place, assumptions: [Assumption], term: Type) {
  place.refuse_repeats("assumption", assumptions.map(assumption => assumption.text()))
  for assumption in assumptions {
    _ = @interface(place, assumption.interface)
    if not term.variables().has(assumption.variable) {
      fail place.problem("{assumption.text()} is about a variable that isn't in {term.text()}")
    }
  }
}

fn Definitions.add_impl(edit self, impl: Impl) {
  Impl { place, header, .. } = impl
  variables = header.head.variables()
  @check_type(place, header.head, variables)
  place.refuse_repeats("type variable", variables)  // The module heads relies on this.
  @check_assumptions(place, header.assumptions, header.head)
  check_methods(impl, @interface(place, header.interface))
  _ = @add_header(place, header)
}

// Returns its position in the table.
fn Definitions.add_header(edit self, place: Place, header: Header) -> Size {
  position = @impls.headers.size
  if @impls.add(header) is some(overlap) {
    fail place.problem("{header.text()} overlaps {overlap.earlier.text()}", [
      "both would apply to {overlap.shared.subject.text()}",
    ])
  }

  position
}

// An impl has exactly its interface's methods, with the head in place of the interface's variable.
fn check_methods(impl: Impl, interface: Interface) {
  signatures = impl.methods.map(method => method.signature)
  impl.place.refuse_repeats("method", signatures.map(signature => signature.name))
  choices: Map<Text, Type> = Map.of_pairs([(interface.variable, impl.header.head)])
  for signature in signatures {
    place = signature.place
    declared = interface.methods.first_where(method => method.name == signature.name)
      else fail place.problem("{interface.name} has no method {signature.name}")
    place.refuse_repeats("parameter", signature.parameters.map(parameter => parameter.name))
    refuse_own_assumptions(signature)
    wanted = declared.term().substituted(choices)
    if signature.term() != wanted {
      fail place.problem(
        "{signature.name} has to be {wanted.text()} here, but is {signature.term().text()}"
      )
    }
  }

  for declared in interface.methods {
    if not signatures.any(signature => signature.name == declared.name) {
      fail impl.place.problem("{impl.header.text()} lacks the method {declared.name}")
    }
  }
}
