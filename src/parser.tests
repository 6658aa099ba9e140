import ./printer

fn form_of(text: Str) -> Form { Parser(0, text).expression().form.value }

fn complaint(text: Str) -> Text {
  _ = form_of(text) catch Problem(problem) {
    return "{problem.place?.offset else -1}: {problem.message}"
  }

  "accepted"
}

test "operators group by precedence, and then from the left" {
  expect form_of("1 + 2 * 3") is :binary(:add, _, Expr { form: :binary(:multiply, _, _), .. })
  expect form_of("1 - 2 - 3") is :binary(:subtract, Expr { form: :binary(:subtract, _, _), .. }, _)
  expect form_of("a ++ b + c") is :binary(:join, _, _)
  expect form_of("!a && b") is :binary(:both, _, _)
  expect form_of("-a.b(c)") is :negated(Expr { form: :call(_, [_]), .. })
}

test "a brace after a capitalized name opens a record or a match's arms" {
  expect form_of("P \{ x: 1, }") is :record("P", [_])
  expect form_of("match Nil \{ Cons(x, _) => 1, _ => 2 }") is :matching(_, [_, _])
}

test "a run of lets is flat" {
  expect form_of("let a = 1 in let b = 2 in a") is :let_in([_, _], _)
}

test "types read back as they were written" {
  for text in ["Int", "a", "Pair[a, List[Int]]", "fn() -> a", "fn(fn(a) -> b, a) -> fn(b) -> c"] {
    expect Parser(0, text).type_term().text() == text
  }
}

test "syntax errors say what was expected, and where" {
  expect complaint("1 +") == "3: expected an expression, but the declaration ends here"
  expect complaint("f(1 2)") == "4: expected `,` or `)`, but found `2`"
  expect complaint("match x \{}") == "9: expected a pattern, but found `}`"
  expect complaint("1 + \"a") == "4: this text has no closing quote on its line"
  expect complaint("9223372036854775807") == "accepted"
  expect complaint("9223372036854775808") == "0: this number is too large for an Int"
}

test "deep nesting is refused" {
  expect form_of("(".repeat(999) + "1" + ")".repeat(999)) is :number(1)
  expect form_of("(".repeat(1001)) fails TooDeep {}
  expect Parser(0, "List[".repeat(1001)).type_term() fails TooDeep {}
}

test "each kind of declaration" {
  program = parse([
    "type Maybe[a] = None | Some(a)",
    `record Point { x: Int, y: Int }`,
    `interface Ord[a] extends Eq[a], Show[a] { fn less(x: a, y: a) -> Bool fn least() -> a }`,
    `impl Eq[List[a]] where Eq[a] { fn f() -> Int = 1 fn g() -> Int = 2 }`,
    "fn same(x: a, _: Int) -> a where Eq[a] = x",
  ])

  expect program.data_types.map(each => each.shape) is [:cases([_, _]), :fields([_, _])]
  expect program.interfaces is [Interface { parents: ["Eq", "Show"], methods: [_, _], .. }]
  expect program.impls[0].header.text() == "impl Eq[List[a]]" and program.impls[0].methods.size == 2
  signature = program.functions[0].signature
  expect signature.term().text() == "fn(a, Int) -> a"
  expect signature.assumptions == [Assumption { interface: "Eq", variable: "a" }]
  expect signature.place == Place { declaration: 4, offset: 3 }
}

fn declaration_complaint(text: Str) -> Text {
  _ = parse([text]) catch problem { return problem.message }
  "accepted"
}

test "mistakes in declarations" {
  for (text, message) in [
    ("show", "expected `type`, `record`, `interface`, `impl` or `fn`, but found `show`"),
    ("fn f(x) -> Int = 1", "expected `:`, but found `)`"),
    ("fn f() -> Int = 1 2", "expected the end of the declaration, but found `2`"),
    ("fn f() -> Int where Eq[Int] = 1", "expected a type variable, in lower case, but found `Int`"),
    (`interface A[a] extends B[b] {}`, "A[a] can only extend an interface of a, not B[b]"),
    (`impl A[a] {}`, "an impl has to be for a type such as Int or List[a], and not for a variable"),
    (`impl A[Int] {`, "this `\{` isn't closed"),
    (`impl A[Int] { 1`, "expected `fn` or `}`, but found `1`"),
  ] {
    expect declaration_complaint(text) == message
  }

  expect parse(["fn f() -> Int = " + "-".repeat(2000)]) fails Problem { is_too_deep: true, .. }
}

test "a type or a record may end with what it derives" {
  expect parse([
    "type A = B(Int) | C derives Show, Eq",
    `record R { derives: derives } derives Ord`,
  ]).derives
    == [
      Derive { place: Place { declaration: 0, offset: 28 }, interface: "Show", type_name: "A" },
      Derive { place: Place { declaration: 0, offset: 34 }, interface: "Eq", type_name: "A" },
      Derive { place: Place { declaration: 1, offset: 38 }, interface: "Ord", type_name: "R" },
    ]

  no_name = "expected an interface's name, with a capital, but the declaration ends here"
  for (text, message) in [
    ("fn derives(derives: derives) -> derives = derives", "accepted"),
    ("type A = B derives", no_name),
    ("type A = B derives Eq,", no_name),
    ("type A = B derives Eq, Ord, Eq", "the interface Eq appears twice"),
    ("type A = B derives Eq Ord", "expected the end of the declaration, but found `Ord`"),
    (`interface A[a] {} derives Eq`, "expected the end of the declaration, but found `derives`"),
  ] {
    expect declaration_complaint(text) == message
  }
}

test "a brace isn't blamed for a mistake that comes first, or if it's closed" {
  for (text, message) in [
    (`impl A[B] { fn f() -> C = "a }`, "this text has no closing quote on its line"),
    (`impl A[B] { fn f() -> C = 1 )`, "expected `fn` or `}`, but found `)`"),
    (`fn f() -> C = match x { _ => 1 )`, "expected `,` or `}`, but found `)`"),
    (`interface A[a] { fn f() -> a = 1 }`, "expected `fn` or `}`, but found `=`"),
  ] {
    expect declaration_complaint(text) == message
  }
}

// Each step wraps the expression so far in one more form, on one side or another.
table Wrapper      | template: Str {
  left_sum         | `@ + 1`
  right_difference | `1 - @`
  left_product     | `@ * 2`
  comparison       | `@ < @`
  logic            | `Nil || @ && a`
  prefixes         | `-@ ++ !@`
  field            | `@.f`
  call             | `@(a, @)`
  lambda           | `fn(x, y: List[a]) => @`
  binding          | `let x = @ in @`
  branches         | `if @ then "a\\" else @`
  subject          | `match @ { A(x, _) => 1, _ => Nil }`
  arm              | `match Nil { A => @ }`
  record           | `R { x: [@], y: R {} }`
  annotation       | `(@: Int)`
}

type Wrappers = List<Wrapper> where it.size <= 8

// Every token is given offset 0, so that trees are equal whatever their layout was.
fn tree_without_places(text: Str) -> Expr {
  var parser = Parser(0, text)
  for edit token in parser.tokens { token.offset = 0 }
  tree = parser.expression()
  expect parser.at == parser.tokens.size
  tree
}

test "a printed expression reads back as the same tree" (wrappers: Wrappers) {
  var text = "Nil"
  for wrapper in wrappers { text = wrapper.template.replace("@", "({text})") }
  tree = tree_without_places(text)
  expect tree_without_places(printer.expression(tree)) == tree
}
