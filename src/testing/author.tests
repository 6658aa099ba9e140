// Writes random, well typed programs. A body only uses earlier functions and impls, so every run
// ends.
import random
import ./samples {
  Case, Choices, Definition, Instance, Interface, Local, Need, Sample, Sort, Term, binary,
  bool_sort, call, function_sort, int_sort, list_sort, numbered, own, pair_sort, plain, text_sort,
}

// The functions whose results are tested. They have no parameters, and return a Text.
pub const case_names = List.filled_by(12, at => "case_{at}")

// These hide each other, a function and a method, and two are names that the compiler would like to
// add. A parameter is never hidden.
const local_names: List<Text> = ["x", "f0", "mix", "show_a", "argument_1"]

const variable_a = Sort { name: "a" }
const variable_b = Sort { name: "b" }

// The types that get impls. No two overlap.
const heads: List<Sort> = [
  int_sort,
  text_sort,
  list_sort(variable_a),
  pair_sort(variable_a, variable_b),
  function_sort([int_sort], variable_b),
]

// What can be used by name.
type Global { name: Text, sort: Sort, needs: List<Need> = [] }

type Author {
  rng: random.Rng,
  sample: Sample = Sample {},
  globals: List<Global> = first_globals(),

  // These are about the body that's being written.
  assumed: List<Need> = [],
  parameters: List<Local> = [],
  locals: List<Local> = [],  // The innermost is last.
  may_fail: Bool = false,
  wants_mistake: Bool = false,
}

fn first_globals() -> List<Global> {
  item = variable_a
  methods = samples.interfaces.flat_map(interface => interface.methods.map(method => Global {
    name: method.name,
    sort: method.sort,
    needs: [Need { interface: interface.name, sort: own }],
  }))

  methods + [
    Global { name: "Cons", sort: function_sort([item, list_sort(item)], list_sort(item)) },
    Global { name: "int_to_text", sort: function_sort([int_sort], text_sort) },
    Global { name: "text_equal", sort: function_sort([text_sort, text_sort], bool_sort) },
    Global { name: "text_less", sort: function_sort([text_sort, text_sort], bool_sort) },
  ]
}

pub fn write(seed: u64) -> Sample {
  var author = with_functions(seed)
  for at, name in case_names {
    author.may_fail = at % 3 == 0
    author.add_case(name)
  }

  author.may_fail = false
  author.add_case("main")
  author.sample
}

// Its last function has one term of another type than its place calls for.
pub fn write_ill_typed(seed: u64) -> Sample {
  var author = with_functions(seed)
  author.add_case("main")
  author.wants_mistake = true
  while author.wants_mistake { author.add_function("f{author.sample.functions.size}") }
  author.sample
}

fn with_functions(seed: u64) -> Author {
  var author = Author { rng: random.new(seed) }
  for interface in samples.interfaces {
    for head in heads { author.add_instance(interface, head) }
  }

  for at in 0..6 { author.add_function("f{at}") }
  author
}

// It's left out if a few tries find no `where` clause that would do.
fn Author.add_instance(edit self, interface: Interface, head: Sort) {
  choices: Choices = Map.of_pairs([(own.name, head)])
  for _ in 0..5 {
    @assume(head.variables())
    @parameters = []
    if not interface.parents.all(parent => @has(Need { interface: parent, sort: head }))
        or (interface.name == "Make" and not @can_make(head)) {
      continue
    }

    methods = @rng.sample(interface.methods, interface.methods.size).map(method => {
      sort = method.sort.filled(choices)
      @definition(method.name, sort.parameters(), sort.returns(), 1)
    })

    provides = Need { interface: interface.name, sort: head }
    return @sample.instances.push(Instance { provides, needs: @assumed, methods })
  }
}

// Chooses a `where` clause.
fn Author.assume(edit self, variables: [Text]) {
  @assumed = variables.flat_map(name => {
    chosen = @rng.sample(samples.interfaces, @one_of([0, 1, 1, 1, 1, 2]))
    chosen.map(interface => Need { interface: interface.name, sort: Sort { name } })
  })

  @rng.shuffle(edit @assumed)
}

// Whether the body may use this interface's methods at this type.
fn Author.has(self, need: Need) -> Bool {
  if @assumed.any(given => given.sort == need.sort and includes(given.interface, need.interface)) {
    return true
  }

  (instance, choices) = @sample.instance_for(need) else return false
  @has_all(instance.needs, choices)
}

fn Author.has_all(self, needs: [Need], choices: Choices) -> Bool {
  needs.all(need => @has(Need { interface: need.interface, sort: need.sort.filled(choices) }))
}

fn includes(interface: Str, ancestor: Str) -> Bool {
  interface == ancestor or samples.parents_of(interface).any(parent => includes(parent, ancestor))
}

fn Author.add_function(edit self, name: Str) {
  // A parameter supplies a value of each type variable. Two of one type could be swapped unnoticed
  // by a check of types, so that's common.
  variables = [variable_a, variable_b].first_items(@one_of([0, 1, 1, 2, 2]))
  @assume(variables.map(variable => variable.name))
  @parameters = numbered(variables)
  var sorts = variables + List.filled_by(@rng.below(2), _ => @sort(1))
  if @rng.choice(sorts) is some(repeated) { sorts.push(repeated) }
  @rng.shuffle(edit sorts)
  returns = if @rng.chance(0.6) { text_sort } else { @sort(1) }
  @sample.functions.push(Definition { ..@definition(name, sorts, returns, 2), needs: @assumed })
  @globals.push(Global { name, sort: function_sort(sorts, returns), needs: @assumed })
}

fn Author.add_case(edit self, name: Str) {
  @assumed = []
  @parameters = []
  @locals = []
  sort = if @rng.chance(0.5) { text_sort } else { @sort(2) }
  value = @term(sort, false, 4)
  body = Term.let_in("it", Frozen.of(value), Frozen.of(@shown(:local("it"), sort)))
  @sample.functions.push(Definition { name, parameters: [], returns: text_sort, body })
}

// One that returns a Text begins it with its name and its arguments, so a wrong call shows.
fn Author.definition(edit self, name: Str, sorts: [Sort], returns: Sort, depth: Int) -> Definition {
  parameters = numbered(sorts)
  @parameters = parameters
  @locals = parameters
  var body = @term(returns, true, depth)
  if returns == text_sort {
    var label = Term.string("<{name} {@rng.below(1000)}>")
    for each in parameters {
      label = binary(label, "++", @shown(:local(each.name), each.sort))
    }

    body = binary(label, "++", body)
  }

  Definition { name, parameters, returns, body }
}

// A Text that depends on the term's value, as far as the body can look into it.
fn Author.shown(edit self, term: Term, sort: Sort) -> Term {
  if @has(Need { interface: "Show", sort }) and (sort.is_variable() or @rng.chance(0.5)) {
    return call(method_at("show", sort), [term])
  }

  subject = Frozen.of(term)
  match sort.name {
    "Text" => term
    "Int" => call(plain("int_to_text"), [term])
    "Bool" => :if_else(subject, Frozen.of(Term.string("yes")), Frozen.of(Term.string("no")))
    "List" => :matching(subject, [
      Case { constructor: "Nil", names: [], body: :string("[]") },
      Case { constructor: "Cons", names: ["it", "_"], body: @shown(:local("it"), sort.parts[0]) },
    ])
    "Pair" => binary(
      @shown(:field(subject, "left"), sort.parts[0]),
      "++",
      @shown(:field(subject, "right"), sort.parts[1]),
    )
    "fn" if sort.parameters().all(each => @can_make(each)) =>
      @shown(call(term, sort.parameters().map(each => @term(each, true, 0))), sort.returns())
    // The term is kept though it can't be shown, since it may hold the mistake or a failure.
    else => :let_in("_", subject, Frozen.of(Term.string("?")))
  }
}

fn method_at(name: Str, sort: Sort) -> Term { :global(name, Map.of_pairs([(own.name, sort)])) }

// A type that the body can make a value of.
fn Author.sort(edit self, depth: Int) -> Sort {
  match @rng.below(if depth > 0 { 8 } else { 5 }) {
    0 => int_sort
    1 => text_sort
    2 => bool_sort
    3 | 4 => @rng.choice(@parameters)?.sort else int_sort
    5 => list_sort(@sort(depth - 1))
    6 => pair_sort(@sort(depth - 1), @sort(depth - 1))
    else => function_sort(@sorts(depth - 1), @sort(depth - 1))
  }
}

fn Author.sorts(edit self, depth: Int) -> List<Sort> {
  List.filled_by(@rng.below(3), _ => @sort(depth))
}

fn Author.can_make(self, sort: Sort) -> Bool {
  @can_construct(sort) or @parameters.any(parameter => parameter.sort == sort)
}

fn Author.can_construct(self, sort: Sort) -> Bool {
  match sort.name {
    "Pair" => sort.parts.all(part => @can_make(part))
    "fn" => @can_make(sort.returns())
    else => not sort.is_variable() or @has(Need { interface: "Make", sort })
  }
}

// A term of a type that can be made. `is_known` says whether what's to its left settles that type.
// If not, the term settles it, so a program has annotations only where it could need them.
fn Author.term(edit self, sort: Sort, is_known: Bool, depth: Int) -> Term {
  if @wants_mistake and is_known and @rng.chance(0.1) {
    other = @sort(1)
    if other != sort {
      @wants_mistake = false
      return @term(other, false, depth)
    }
  }

  if @may_fail and @rng.chance(0.1) {
    failure = binary(:number(@rng.below(100_000)), @one_of(["/", "%"]), :number(0))
    return :let_in("_", Frozen.of(failure), Frozen.of(@term(sort, is_known, depth - 1)))
  }

  if depth <= 0 { return @direct(sort, is_known, 0) }
  inner = depth - 1
  match @rng.below(14) {
    0 => {
      local = Local { name: @one_of(local_names), sort: @sort(1) }
      value = @term(local.sort, false, inner)
      :let_in(local.name, Frozen.of(value), Frozen.of(@term_with([local], sort, is_known, inner)))
    }
    1 => :if_else(
      Frozen.of(@term(bool_sort, true, inner)),
      Frozen.of(@term(sort, is_known, inner)),
      Frozen.of(@term(sort, true, inner)),
    )
    2 => @matching(sort, is_known, inner)
    3 => :field(Frozen.of(@term(pair_sort(sort, @sort(0)), false, inner)), "left")
    4 => :field(Frozen.of(@term(pair_sort(@sort(0), sort), false, inner)), "right")
    5 => {
      sorts = @sorts(0)
      callee = @term(function_sort(sorts, sort), false, inner)
      call(callee, sorts.map(each => @term(each, true, inner)))
    }
    6..=9 => @global_call(sort, is_known, inner) else @direct(sort, is_known, inner)
    else => @direct(sort, is_known, inner)
  }
}

fn Author.term_with(edit self, locals: [Local], sort: Sort, is_known: Bool, depth: Int) -> Term {
  outer = @locals.size
  @locals.extend(locals)
  term = @term(sort, is_known, depth)
  @locals.truncate(outer)
  term
}

fn Author.matching(edit self, sort: Sort, is_known: Bool, depth: Int) -> Term {
  item = @sort(0)
  subject = @term(list_sort(item), false, depth)
  names = @rng.sample(local_names, 2)
  locals = [Local { name: names[0], sort: item }, Local { name: names[1], sort: list_sort(item) }]
  :matching(Frozen.of(subject), [
    Case { constructor: "Cons", names, body: @term_with(locals, sort, is_known, depth) },
    Case { constructor: @one_of(["Nil", "_"]), names: [], body: @term(sort, true, depth) },
  ])
}

// A name, or a form that's just for this type. Its parts have the given depth.
fn Author.direct(edit self, sort: Sort, is_known: Bool, depth: Int) -> Term {
  visible = @locals.filter(local => @locals.last_where(each => each.name == local.name) == local)
  if @rng.choice(visible.filter(local => local.sort == sort)) is some(local)
      and (@rng.chance(0.6) or not @can_construct(sort)) {
    return :local(local.name)
  }

  if @rng.chance(0.6) and @find_global(sort, is_call: false) is some((global, choices)) {
    return settled(:global(global.name, choices), sort, is_known)
  }

  @constructed(sort, is_known, depth)
}

fn Author.constructed(edit self, sort: Sort, is_known: Bool, depth: Int) -> Term {
  is_literal = depth <= 0 and @rng.chance(0.7)
  match sort.name {
    "Int" if is_literal => :number(@rng.below(10))
    "Int" => match @rng.below(5) {
      0 => :prefixed("-", Frozen.of(@term(sort, true, depth)))
      1 => binary(@term(sort, true, depth), @one_of(["/", "%"]), :number(@rng.between(1, 4)))
      else => @operation(sort, ["+", "-", "*"], depth)
    }
    "Text" if is_literal => :string(@one_of(["a", "b", "c", "", "\"#", "\\\n", "é"]))
    "Text" => @operation(sort, ["++"], depth)
    "Bool" if is_literal => plain(@one_of(["True", "False"]))
    "Bool" => match @rng.below(4) {
      0 => :prefixed("!", Frozen.of(@term(sort, true, depth)))
      1 => @operation(int_sort, ["==", "!=", "<", "<=", ">", ">="], depth)
      else => @operation(sort, ["&&", "||"], depth)
    }
    "List" if @can_make(sort.parts[0]) and @rng.chance(0.8) => :list(
      List.filled_by(@rng.between(1, 2), at => @term(sort.parts[0], is_known or at > 0, depth))
    )
    "List" => settled(if @rng.chance(0.5) { plain("Nil") } else { :list([]) }, sort, is_known)
    "Pair" => :pair(@rng.sample([0, 1], 2).map(at => {
      (Text(if at == 0 { "left" } else { "right" }), @term(sort.parts[at], is_known, depth))
    }))
    "fn" => @lambda(sort, is_known, depth)
    else => settled(call(method_at("make", sort), [:number(@rng.below(10))]), sort, is_known)
  }
}

fn Author.operation(edit self, sort: Sort, symbols: [Text], depth: Int) -> Term {
  binary(@term(sort, true, depth), @one_of(symbols), @term(sort, true, depth))
}

fn Author.lambda(edit self, sort: Sort, is_known: Bool, depth: Int) -> Term {
  names = @rng.sample(local_names, sort.parameters().size)
  locals = List.filled_by(names.size, at => Local { name: names[at], sort: sort.parts[at] })
  var parameters = List<(Text, Sort?)>()
  for local in locals {
    parameters.push((local.name, if is_known { none } else { local.sort }))
  }

  :lambda(parameters, Frozen.of(@term_with(locals, sort.returns(), is_known, depth)))
}

fn Author.global_call(edit self, sort: Sort, is_known: Bool, depth: Int) -> Term? {
  (global, choices) = try @find_global(sort, is_call: true)
  returns = global.sort.returns()
  var known = if is_known { returns.variables() } else { List<Text>() }, arguments = List<Term>()
  for parameter in global.sort.parameters() {
    is_settled = parameter.variables().all(name => known.has(name))
    arguments.push(@term(parameter.filled(choices), is_settled, depth))
    known.extend(parameter.variables())
  }

  callee = Term.global(global.name, choices)
  term = if @rng.chance(0.7) {
    call(callee, arguments)
  } else {
    Term.let_in("passed", Frozen.of(callee), Frozen.of(call(:local("passed"), arguments)))
  }

  settled(term, sort, returns.variables().all(name => known.has(name)))
}

// A global that has this type, or whose call has it, and the types that it's then used at.
fn Author.find_global(edit self, sort: Sort, is_call: Bool) -> (Global, Choices)? {
  for global in @rng.sample(@globals, @globals.size) {
    if @locals.any(local => local.name == global.name) { continue }
    pattern = if is_call { global.sort.returns() } else { global.sort }
    var choices = pattern.choices_for(sort) else continue
    for name in global.sort.variables() {
      if not choices.has(name) { choices[name] = @sort(1) }
    }

    if global.sort.parameters().all(each => @can_make(each.filled(choices)))
        and @has_all(global.needs, choices) {
      return (global, choices)
    }
  }

  none
}

fn settled(take term: Term, sort: Sort, is_known: Bool) -> Term {
  if is_known { term } else { :annotated(Frozen.of(term), sort) }
}

fn Author.one_of<T: Copy>(edit self, items: [T]) -> T { items[@rng.below(items.size)] }
