import ./compiler
import ./machine
import ./problems
import ./source
import ./testing/outcomes { compiled_from, outcome }
import ./testing/snippets {
  eq_interface, idle_main, main_returning, ord_interface, show_int, show_interface,
}

const show_library = "{show_interface()}\n{show_int}\n" + `
  impl Show[List[a]] where Show[a] { fn show(xs: List[a]) -> Text = match xs { Nil => ".", Cons(x, rest) => show(x) ++ ";" ++ show(rest) } }
  `

// The headers that the compiled program says were derived.
fn derived_headers(declarations: Str, library: Str) -> List<Text> {
  compiled_from([declarations, library, idle_main]).text
    .lines()
    .filter_map(line => line.strip_prefix("# Derived: impl ").map(header => Text(header)))
}

test "show is derived for types that hold each other, grow, or don't use a variable" {
  declarations = `
    type Even[a, b] = Stop | Even(a, Odd[b, a]) derives Show
    type Odd[a, b] = Odd(a, Even[b, a]) derives Show
    type Nest[a] = End | More(a, Nest[List[a]])
      derives Show
    type Id[t] = Id(Int) derives Show
    record Job[t] { show: Id[t], derives: List[Job[t]] } derives Show
    `
  main = `
    fn derives(job: Job[t]) -> Text = show(job)
    fn main() -> Text =
      show(Even(1, Odd([2], Stop))) ++ "\n" ++ show(More(1, More([2, 3], End))) ++ "\n"
      ++ derives((Job { derives: [Job { show: Id(5), derives: [] }], show: Id(4) }: Job[fn(Int) -> Int]))
    `
  expect outcome([show_library, declarations, main]) == `
    Even(1, Odd(2;., Stop))
    More(1, More(2;3;., End))
    Job { show: Id(4), derives: Job { show: Id(5), derives: . };. }
    `
  expect derived_headers(declarations, show_library) == [
    "Show[Job[t]]",
    "Show[Even[a, b]] where Show[a], Show[b]",
    "Show[Id[t]]",
    "Show[Nest[a]] where Show[a]",
    "Show[Odd[a, b]] where Show[a], Show[b]",
  ]
}

test "a derived impl overlaps a written one, as any other would" {
  declarations = `
    type Box[a] = Box(a) derives Show
    impl Show[Box[Int]] { fn show(x: Box[Int]) -> Text = "box" }
    `
  expect outcome([declarations, show_library, idle_main])
    == "1:30: impl Show[Box[a]] overlaps impl Show[Box[Int]]; both would apply to Box[Int]"
}

test "a field that lacks an impl is named, though nothing uses the type" {
  expect outcome([
    `record R[a] { fine: a, flags: List[Bool] } derives Show`,
    show_library,
    idle_main,
  ])
    == "1:52: missing requirement Show[Bool]; the field flags of R needs Show[List[Bool]]; impl Show[List[a]] applies, but needs Show[Bool]"
  expect outcome([
    "type A = A(B) derives Show\ntype B = C | D(A, Text) derives Show",
    show_library,
    idle_main,
  ]) == "2:33: missing requirement Show[Text]; field 2 of the constructor D needs Show[Text]"
}

test "a parent has to be implemented, and adds what it needs to the clause" {
  library = `
    interface Tag[a] {}
    interface Named[a] {}
    interface Show[t] extends Named[t] { fn show(_: t) -> Text }
    `
  phantom = "type T[a, b] = T derives Show"
  expect outcome([phantom, library, idle_main])
    == "1:26: missing requirement Named[T[a, b]]; impl Show[T[a, b]] needs Named[T[a, b]]"
  expect outcome([phantom, `impl Named[T[Int, y]] {}`, library, idle_main])
    == outcome([phantom, library, idle_main])
  expect derived_headers(phantom + ` impl Named[T[x, y]] where Tag[y] {}`, library)
    == ["Show[T[a, b]] where Tag[b]"]
}

test "an interface is only derived if it has just the method that's expected" {
  for methods in [
    "",
    "fn print(x: a) -> Text",
    "fn show(x: a) -> Int",
    "fn show(x: List[a]) -> Text",
    "fn show(x: a, y: a) -> Text",
    "fn show(x: a) -> Text fn print(x: a) -> Text",
  ] {
    expect outcome(["type T = T derives Show", "interface Show[a] \{ {methods} }", idle_main])
      == "1:20: Show can't be derived, since it has to have just the method `show(x: a) -> Text`"
  }

  expect outcome([
    "type T = T derives Print",
    `interface Print[a] { fn show(x: a) -> Text }`,
    idle_main,
  ]) == "1:20: Print can't be derived, since only Eq, Ord and Show can"
  expect outcome(["type T = T derives Show", idle_main]) == "1:20: there's no interface named Show"
  expect outcome(["type T = T derives Hash", idle_main]) == "1:20: there's no interface named Hash"
}

const eq_library = "{eq_interface()}\n{ord_interface()}\n" + `
  impl Eq[Int] { fn equal(x: Int, y: Int) -> Bool = x == y }
  impl Ord[Int] { fn less(x: Int, y: Int) -> Bool = x < y }
  fn yes(b: Bool) -> Text = if b then "y" else "n"
  `

// A letter for each of the Bools: y if it's True, and otherwise n.
fn answers(declarations: Str, questions: [Text]) -> Text {
  body = questions.map(question => "yes({question})").join(" ++ ")
  outcome([declarations, eq_library, main_returning(body)])
}

test "values are equal if they have the same constructor and equal fields" {
  declarations = `
    type Shape = Square(Int) | Dot | Box(Int, Int) | Circle(Int) derives Eq
    record Point { y: Int, x: Int } derives Eq
    type One = One derives Eq
    record Unit {} derives Eq
    `
  expect answers(declarations, [
    "equal(Box(1, 2), Box(1, 2))",
    "equal(Dot, Dot)",
    "equal(One, One)",
    `equal(Unit {}, Unit {})`,
    `equal(Point { x: 1, y: 2 }, Point { y: 2, x: 1 })`,
  ]) == "yyyyy"
  expect answers(declarations, [
    "equal(Box(1, 2), Box(2, 1))",
    "equal(Box(1, 2), Box(1, 3))",
    "equal(Dot, Square(0))",
    "equal(Circle(0), Square(0))",
    `equal(Point { x: 1, y: 2 }, Point { x: 1, y: 1 })`,
  ]) == "nnnnn"
}

test "a field needs what its own impl assumes, however far away that is" {
  declarations = `
    type Set[a] = One(a)
    impl Eq[Set[a]] where Ord[a] { fn equal(s: Set[a], t: Set[a]) -> Bool = match s { One(x) => match t { One(y) => !less(x, y) && !less(y, x) } } }
    type Outer[a] = Outer(Inner[a]) derives Eq
    type Inner[a] = Again(Outer[a]) | Inner(Set[a]) derives Eq
    type Both[z, a] = Both(a, Outer[a], z) derives Eq
    `
  expect derived_headers(declarations, eq_library) == [
    "Eq[Both[z, a]] where Eq[z], Ord[a]",
    "Eq[Inner[a]] where Ord[a]",
    "Eq[Outer[a]] where Ord[a]",
  ]

  same = "fn same(x: Outer[a]) -> Bool where Eq[a] = equal(x, x)\n{declarations}"
  expect answers(same, ["same(Outer(Inner(One(1))))"])
    .starts_with("1:44: missing requirement Ord[a]; ")
  expect answers(same.replace("where Eq", "where Ord"), ["same(Outer(Inner(One(1))))"]) == "y"
}

test "equality isn't derived for a function, or with a second method" {
  expect outcome([
    `record Button { width: Int, press: fn(Int) -> Int } derives Eq`,
    eq_library,
    idle_main,
  ])
    == "1:61: missing requirement Eq[fn(Int) -> Int]; the field press of Button needs Eq[fn(Int) -> Int]"
  two_methods = `interface Eq[a] { fn equal(x: a, y: a) -> Bool fn differs(x: a, y: a) -> Bool }`
  expect outcome(["type Color = Red | Green derives Eq", two_methods, idle_main])
    == "1:34: Eq can't be derived, since it has to have just the method `equal(x: a, y: a) -> Bool`"
}

test "values are sorted by their constructors, and then by their fields in declared order" {
  declarations = `
    type Shape = Square(Int) | Dot | Box(Int, Int) derives Show, Ord, Eq
    record Point { y: Int, x: Int } derives Eq, Ord, Show
    record Unit {} derives Eq, Ord, Show
    fn insert(x: a, xs: List[a]) -> List[a] where Ord[a] = match xs { Nil => [x], Cons(y, rest) => if less(y, x) then Cons(y, insert(x, rest)) else Cons(x, xs) }
    fn sort(xs: List[a]) -> List[a] where Ord[a] = match xs { Nil => Nil, Cons(x, rest) => insert(x, sort(rest)) }
    fn lines(xs: List[a]) -> Text where Show[a] = match xs { Nil => "", Cons(x, rest) => show(x) ++ "\n" ++ lines(rest) }
    fn main() -> Text =
      lines(sort([Box(2, 1), Dot, Box(1, 9), Square(7), Box(1, -3)]))
      ++ lines(sort([Point { x: 1, y: 2 }, Point { x: 5, y: 1 }]))
      ++ lines([Unit {}])
      ++ yes(equal(Box(1, 2), Box(1, 2))) ++ yes(equal(Box(1, 2), Box(2, 1))) ++ yes(equal(Dot, Square(0)))
      ++ yes(less(Dot, Dot)) ++ yes(equal(Unit {}, Unit {})) ++ yes(less(Unit {}, Unit {}))
    `
  expect outcome([show_library, eq_library, declarations]) == `
    Square(7)
    Dot
    Box(1, -3)
    Box(1, 9)
    Box(2, 1)
    Point { y: 1, x: 5 }
    Point { y: 2, x: 1 }
    Unit {}
    ynnnyn
    `
}

test "fields go through their own impls, and only as far as the answer needs" {
  declarations = `
    type Trap = Trap
    impl Eq[Trap] { fn equal(x: Trap, y: Trap) -> Bool = 1 / 0 == 0 }
    impl Ord[Trap] { fn less(x: Trap, y: Trap) -> Bool = True }
    type Mod = Mod(Int) derives Ord
    impl Eq[Mod] { fn equal(x: Mod, y: Mod) -> Bool = match x { Mod(m) => match y { Mod(n) => m % 10 == n % 10 } } }
    type Two[a, b] = Two(a, b) derives Eq, Ord
    `
  expect answers(declarations, [
    "equal(Two(1, Trap), Two(2, Trap))",
    "less(Two(1, Trap), Two(1, Trap))",
    "less(Two(2, Trap), Two(1, Trap))",
    "less(Mod(1), Mod(11))",
    "less(Two(Mod(1), 5), Two(Mod(11), 4))",
    "equal(Two(Mod(1), 5), Two(Mod(11), 5))",
  ]) == "nynyny"

  record = `
    record R { z: Int, trap: Trap } derives Eq, Ord
    fn r(z: Int) -> R = R { trap: Trap, z: z }
    `
  questions: List<Text> = ["equal(r(1), r(2))", "less(r(1), r(1))", "less(r(2), r(1))"]
  expect answers("{declarations}\n{record}", questions) == "nyn"
}

test "an order needs equality for its type, and an order for each field" {
  expect outcome(["type Color = Red | Green derives Ord", eq_library, idle_main])
    == "1:34: missing requirement Eq[Color]; impl Ord[Color] needs Eq[Color]"
  by_hand = `impl Eq[T] { fn equal(x: T, y: T) -> Bool = True }`
  expect outcome(["type T = T(Text, Int) derives Ord {by_hand}", eq_library, idle_main]) == `
    1:31: missing requirement Ord[Text]; field 1 of the constructor T needs Ord[Text]
    1:31: missing requirement Eq[Text]; field 1 of the constructor T needs Eq[Text]
    `
}

test "an order is only derived if the right Eq is among its ancestors" {
  less = "fn less(p: t, q: t) -> Bool"
  equality = `interface Eq[t] { fn equal(p: t, q: t) -> Bool }`
  expect outcome(["type T = T derives Ord", "{equality} interface Ord[t] \{ {less} }", idle_main])
    == "1:20: Ord can't be derived, since Eq isn't among its ancestors"
  expect outcome([
    "type T = T derives Ord",
    "interface Eq[t] \{} interface Ord[t] extends Eq[t] \{ {less} }",
    idle_main,
  ])
    == "1:20: Ord can't be derived, since Eq has to have just the method `equal(x: a, y: a) -> Bool`"

  distant =
    "{equality} interface Via[t] extends Eq[t] \{} interface Ord[t] extends Via[t] \{ {less} }"
  expect derived_headers(
    `type T[a] = T(a, a) derives Ord, Eq impl Via[T[b]] where Via[b] {}`,
    distant,
  ) == ["Ord[T[a]] where Ord[a]", "Eq[T[a]] where Eq[a]"]
}

const tree: [u8] = embed "../examples/tree.dp"

test "a derived builder says so, and explains its records as a written one does" {
  expect outcome([tree.utf8_lossy()]) == `Node(Leaf, Point { x: 1, y: 9 }, Leaf)`
  compiled = compiled_from([tree.utf8_lossy()]).text
  expect not compiled.contains("derives")
  expect compiled.split_text("\n\n").has(`
    # Derived: impl Ord[Point]
    # This builds the record of impl Ord[Point].
    # impl Ord[Point] needs Eq[Point], and gets eq_Point()
    #   Eq[Point] is built by impl Eq[Point]
    # equal needs Eq[Int], and gets eq_Int()
    #   Eq[Int] is built by impl Eq[Int]
    # less needs Ord[Int], and gets ord_Int()
    #   Ord[Int] is built by impl Ord[Int]
    fn ord_Point() -> Ord[Point] = Ord {
      parent_Eq: eq_Point(),
      less: fn(x: Point, y: Point) =>
        if !eq_Int().equal(x.x, y.x) then ord_Int().less(x.x, y.x)
        else ord_Int().less(x.y, y.y),
    }
    `)
}

test "a written impl is held to the clause of a parent that's derived" {
  declarations = `
    impl Ord[Box[a]] { fn less(x: Box[a], y: Box[a]) -> Bool = False }
    type Box[a] = Box(a) derives Eq
    `
  expect outcome([declarations, eq_library, idle_main])
    .starts_with("1:6: missing requirement Eq[a]; ")
  expect outcome([declarations.replace(`]] {`, `]] where Eq[a] {`), eq_library, idle_main])
    == "accepted"
}

test "a last field is compared by a tail call, and a run that's too deep has a real place" {
  declarations = `
    type Chain = End | Link(Int, Chain) derives Eq, Ord, Show
    fn chain(n: Int, rest: Chain) -> Chain = if n == 0 then rest else chain(n - 1, Link(n, rest))
    fn main() -> Text = let c = chain(100, End) in yes(equal(c, c)) ++ yes(less(c, c))
    `
  file = "{declarations}\n{eq_library}\n{show_library}"
  expect machine.run(compiler.compile_file(file).program, stack_limit: 20) == "yn"

  shown = file.replace("yes(less(c, c))", "show(c)")
  deep = compiler.compile_file(shown).program
  expect machine.run(deep, stack_limit: 20) fails problems.Problem { place: some(place), .. }
    and source.locate(shown, place).line == 1
}
