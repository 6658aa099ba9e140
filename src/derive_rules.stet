part of definitions

// Adds an impl for each interface after a `derives`. The written impls have to be there already.
fn Definitions.add_derived(edit self, derives: [Derive]) {
  for Derive { place, interface, type_name } in derives {
    derivable = @derivable(place, interface)
    position = @add_header(place, derivable.header(@data_types[type_name]))
    @derived.push(derivable.derive(place, position, @data_types[type_name], @parents[interface]))
  }

  // Which impl applies doesn't depend on any `where` clause, so those can be filled in last.
  found = clauses.smallest(@impls, @derived.flat_map(derived => derived.needs.keys()))
  for DerivedImpl { position, .. } in @derived {
    variables = @impls.headers[position].head.variables()
    @impls.set_assumptions(position, clauses.tidied(found[position], variables, @parents))
  }
}

fn Definitions.derivable(self, place: Place, name: Str) -> Derivable {
  interface = @interface(place, name)
  derivable = Derivable.all.first_where(each => each.interface == name)
    else fail place.problem("{name} can't be derived, since only Eq, Ord and Show can")
  if not derivable.describes(interface) {
    fail place.problem("{name} can't be derived, since it has to have just {derivable.wanted()}")
  }

  if derivable == :order { @check_extends_equality(place, interface) }
  derivable
}

// A derived `less` calls `equal`.
fn Definitions.check_extends_equality(self, place: Place, order: Interface) {
  equality = Derivable.equality
  own = Assumption { interface: order.name, variable: order.variable }
  if not givens.gather([own], @parents).has(Assumption { ..own, interface: equality.interface }) {
    fail place.problem("Ord can't be derived, since Eq isn't among its ancestors")
  }

  if not equality.describes(@interfaces[equality.interface]) {
    fail place.problem("Ord can't be derived, since Eq has to have just {equality.wanted()}")
  }
}
