// What a body has to be translated to, for claims. The translator is proved to agree.
import ./checker { Use }
import ./definitions { Global }
import ./givens { Givens }
import ./impl_table { Requirement }
import ./missing { Lacks }
import ./names { Purpose }
import ./problems { Place }
import ./resolver { Derivation, Gap, is_real, is_sound, missing_in }
import ./syntax { Assumption, Binding, Expr, Header }

// The names that the compiler has added.
pub type Chosen = Map<Purpose, Text>

pub spec fn extends(later: Chosen, earlier: Chosen) -> Bool {
  every purpose, name in earlier { later.get(purpose) == name }
}

// What only grows as a program is translated.
pub spec data Progress { chosen: Chosen, lacks: Lacks }

pub spec fn follows(later: Progress, earlier: Progress) -> Bool {
  extends(later.chosen, earlier.chosen) and every key, _ in earlier.lacks { later.lacks.has(key) }
}

// What a body is translated with.
pub spec data Setting {
  overloaded: Map<Place, Use>,
  globals: Map<Text, Global>,
  headers: List<Header>,
  givens: Givens,
  chosen: Chosen,
  lacks: Lacks,
}

// The output is the source, part for part and in the same order, except at its overloaded uses.
pub spec fn is_rewritten(source: Expr, output: Expr, setting: Setting) -> Bool {
  output.place == source.place and match (source.form.value, output.form.value) {
    (:number(value), :number(same)) => same == value
    (:string(value), :string(same)) => same == value
    (:name(_), _) => if setting.overloaded.get(source.place) is some(use) {
      is_value_of(use, source, output, setting)
    } else {
      output == source
    }
    (:call(callee, arguments), :call(new_callee, new)) => {
      added = new.size - arguments.size
      added >= 0
        and (every at in 0..arguments.size {
          is_rewritten(arguments[at], new[added + at], setting)
        })
        and if called_use(callee, setting) is some(use) {
          new_callee == callee and are_records(use, new[..added], setting)
        } else {
          added == 0 and is_rewritten(callee, new_callee, setting)
        }
    }
    (:list(items), :list(new)) => new.size == items.size
      and every at in 0..items.size { is_rewritten(items[at], new[at], setting) }
    (:record(name, fields), :record(same, new)) =>
      same == name and are_rewritten(fields, new, setting)
    (:field(record, name), :field(new, same)) => same == name and is_rewritten(record, new, setting)
    (:lambda(parameters, body), :lambda(same, new)) =>
      same == parameters and is_rewritten(body, new, setting)
    (:let_in(bindings, body), :let_in(new_bindings, new)) =>
      are_rewritten(bindings, new_bindings, setting) and is_rewritten(body, new, setting)
    (:if_else(condition, if_true, if_false), :if_else(new, new_true, new_false)) => is_rewritten(
      condition, new, setting,
    )
      and is_rewritten(if_true, new_true, setting)
      and is_rewritten(if_false, new_false, setting)
    (:matching(subject, arms), :matching(new_subject, new)) => is_rewritten(
      subject, new_subject, setting,
    )
      and new.size == arms.size
      and every at in 0..arms.size {
        new[at].constructor == arms[at].constructor
          and new[at].names == arms[at].names
          and is_rewritten(arms[at].body, new[at].body, setting)
      }
    (:annotated(inner, term), :annotated(new, same)) =>
      same == term and is_rewritten(inner, new, setting)
    (:negated(inner), :negated(new)) | (:inverted(inner), :inverted(new)) =>
      is_rewritten(inner, new, setting)
    (:binary(operator, left, right), :binary(same, new_left, new_right)) => same == operator
      and is_rewritten(left, new_left, setting)
      and is_rewritten(right, new_right, setting)
    else => false
  }
}

pub spec fn are_rewritten(bindings: [Binding], new: [Binding], setting: Setting) -> Bool {
  new.size == bindings.size and every at in 0..bindings.size {
    new[at].name == bindings[at].name and is_rewritten(bindings[at].value, new[at].value, setting)
  }
}

// The use, if the callee names a function that has a `where` clause.
pub spec fn called_use(callee: Expr, setting: Setting) -> Use? {
  :name(name) = callee.form else return none
  if setting.globals.get(name)?.role == :function {
    setting.overloaded.get(callee.place)
  } else {
    none
  }
}

// A method is read from its record. A function gets its records, and then the arguments of a
// wrapper in their own order, of which there's one for each of its parameters.
pub spec fn is_value_of(use: Use, name: Expr, output: Expr, setting: Setting) -> Bool {
  global = setting.globals.get(use.name) else return false
  if global.role == :method {
    return output.form is :field(record, method)
      and method == use.name
      and use.requirements.first() is some(wanted)
      and is_supplied(record, use.place, wanted, setting)
  }

  :lambda(parameters, body) = output.form else return false
  :call(callee, arguments) = body.form else return false
  :named(_, parameters_and_result) = global.term else return false
  added = use.requirements.size
  callee == name
    and parameters.size == parameters_and_result.size - 1
    and arguments.size == added + parameters.size
    and are_records(use, arguments[..added], setting)
    and every at in 0..parameters.size {
      setting.chosen.get(:argument(at)) == parameters[at].name
        and is_added_name(arguments[added + at], :argument(at), setting.chosen)
    }
}

// There's one for each of the use's requirements, in their order.
pub spec fn are_records(use: Use, records: [Expr], setting: Setting) -> Bool {
  records.size == use.requirements.size and every at in 0..records.size {
    is_supplied(records[at], use.place, use.requirements[at], setting)
  }
}

// Either the code gets the record, or the declaration is noted as lacking what the record needs.
pub spec fn is_supplied(code: Expr, place: Place, wanted: Requirement, setting: Setting) -> Bool {
  is_record(code, wanted, setting.headers, setting.givens, setting.chosen) or any name: Text {
    setting.lacks.has((place.declaration, name))
      and is_missing_for(name, wanted, setting.headers, setting.givens)
  }
}

// Whether the record can't be built, for want of the requirement that's written as `name`.
pub spec fn is_missing_for(
  name: Text,
  wanted: Requirement,
  headers: [Header],
  givens: Givens,
) -> Bool {
  any gap: Gap {
    gap.requirement == wanted
      and is_real(headers, givens, gap)
      and missing_in(gap).text() returns _
      and missing_in(gap).text() == name
  }
}

// Whether the code gets a record that meets the requirement.
pub spec fn is_record(
  code: Expr,
  wanted: Requirement,
  headers: [Header],
  givens: Givens,
  chosen: Chosen,
) -> Bool {
  any derivation: Derivation {
    derivation.requirement == wanted
      and is_sound(headers, givens, derivation)
      and spells(code, derivation, givens, chosen)
  }
}

pub spec fn spells(code: Expr, derivation: Derivation, givens: Givens, chosen: Chosen) -> Bool {
  match derivation.source {
    :given(assumption) => is_given(code, assumption, givens, chosen)
    :built(header, parts) => code.form is :call(builder, arguments)
      and is_added_name(builder, :builder(header), chosen)
      and arguments.size == parts.size
      and every at in 0..parts.size { spells(arguments[at], parts[at], givens, chosen) }
  }
}

// Whether it's the caller's record, or is read from the record that holds it.
pub spec fn is_given(code: Expr, wanted: Assumption, givens: Givens, chosen: Chosen) -> Bool {
  if not givens.has(wanted) { return false }
  interface = givens[wanted] else return is_added_name(code, :parameter(wanted), chosen)
  code.form is :field(holder, field)
    and chosen.get(:parent_field(wanted.interface)) == field
    and is_given(holder, Assumption { interface, variable: wanted.variable }, givens, chosen)
}

pub spec fn is_added_name(code: Expr, purpose: Purpose, chosen: Chosen) -> Bool {
  code.form is :name(name) and chosen.get(purpose) == name
}
