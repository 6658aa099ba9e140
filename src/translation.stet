// What a body has to be translated to, for claims. The translator is proved to agree.
import ./givens { Givens }
import ./impl_table { Requirement }
import ./names { Purpose }
import ./resolver { Derivation, is_sound }
import ./syntax { Assumption, Expr, Header }

// The names that the compiler has added.
pub type Chosen = Map<Purpose, Text>

pub spec fn extends(later: Chosen, earlier: Chosen) -> Bool {
  every purpose, name in earlier { later.get(purpose) == name }
}

// Whether the code gets a record that meets the requirement.
pub spec fn is_record(
  code: Expr,
  wanted: Requirement,
  headers: [Header],
  givens: Givens,
  chosen: Chosen,
) -> Bool {
  any derivation: Derivation {
    derivation.requirement == wanted
      and is_sound(headers, givens, derivation)
      and spells(code, derivation, givens, chosen)
  }
}

pub spec fn spells(code: Expr, derivation: Derivation, givens: Givens, chosen: Chosen) -> Bool {
  match derivation.source {
    :given(assumption) => is_given(code, assumption, givens, chosen)
    :built(header, parts) => code.form is :call(builder, arguments)
      and is_added_name(builder, :builder(header), chosen)
      and arguments.size == parts.size
      and every at in 0..parts.size { spells(arguments[at], parts[at], givens, chosen) }
  }
}

// Whether it's the caller's record, or is read from the record that holds it.
pub spec fn is_given(code: Expr, wanted: Assumption, givens: Givens, chosen: Chosen) -> Bool {
  if not givens.has(wanted) { return false }
  interface = givens[wanted] else return is_added_name(code, :parameter(wanted), chosen)
  code.form is :field(holder, field)
    and chosen.get(:parent_field(wanted.interface)) == field
    and is_given(holder, Assumption { interface, variable: wanted.variable }, givens, chosen)
}

pub spec fn is_added_name(code: Expr, purpose: Purpose, chosen: Chosen) -> Bool {
  code.form is :name(name) and chosen.get(purpose) == name
}
