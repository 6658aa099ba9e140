import ./compiler
import ./machine
import ./source

const show_library = `
  interface Show[a] { fn show(x: a) -> Text }
  impl Show[Int] { fn show(x: Int) -> Text = int_to_text(x) }
  impl Show[List[a]] where Show[a] { fn show(xs: List[a]) -> Text = match xs { Nil => ".", Cons(x, rest) => show(x) ++ ";" ++ show(rest) } }
  `

// What the program prints, or where and why it's rejected. The compiled text has to print the same.
fn outcome(file: Str) -> Text {
  compiled = compiler.compile_file(file) catch problem {
    position = source.locate(file, problem.place else panic("the error has a place"))
    return (["{position.line}:{position.column}: {problem.message}"] + problem.details).join("; ")
  }

  printed = machine.run(compiled.program)
  expect machine.run(compiler.compile_file(compiled.text).program) == printed
  printed
}

const idle_main = `fn main() -> Text = "accepted"`

// The declarations come first, so that they begin on line 1.
fn verdict(declarations: Str, library: Str) -> Text {
  outcome("{declarations}\n{library}\n{idle_main}")
}

// The headers that the compiled program says were derived.
fn derived_headers(declarations: Str, library: Str) -> List<Text> {
  compiler.compile_file("{declarations}\n{library}\n{idle_main}").text
    .lines()
    .filter_map(line => line.strip_prefix("# Derived: impl ").map(header => Text(header)))
}

test "show is derived for types that hold each other, grow, or don't use a variable" {
  declarations = `
    type Even[a, b] = Stop | Even(a, Odd[b, a]) derives Show
    type Odd[a, b] = Odd(a, Even[b, a]) derives Show
    type Nest[a] = End | More(a, Nest[List[a]])
      derives Show
    type Id[t] = Id(Int) derives Show
    record Job[t] { show: Id[t], derives: List[Job[t]] } derives Show
    `
  main = `
    fn derives(job: Job[t]) -> Text = show(job)
    fn main() -> Text =
      show(Even(1, Odd([2], Stop))) ++ "\n" ++ show(More(1, More([2, 3], End))) ++ "\n"
      ++ derives((Job { derives: [Job { show: Id(5), derives: [] }], show: Id(4) }: Job[fn(Int) -> Int]))
    `
  expect outcome("{show_library}\n{declarations}\n{main}") == `
    Even(1, Odd(2;., Stop))
    More(1, More(2;3;., End))
    Job { show: Id(4), derives: Job { show: Id(5), derives: . };. }
    `
  expect derived_headers(declarations, show_library) == [
    "Show[Job[t]]",
    "Show[Even[a, b]] where Show[a], Show[b]",
    "Show[Id[t]]",
    "Show[Nest[a]] where Show[a]",
    "Show[Odd[a, b]] where Show[a], Show[b]",
  ]
}

test "a derived impl overlaps a written one, as any other would" {
  declarations = `
    type Box[a] = Box(a) derives Show
    impl Show[Box[Int]] { fn show(x: Box[Int]) -> Text = "box" }
    `
  expect verdict(declarations, show_library)
    == "1:30: impl Show[Box[a]] overlaps impl Show[Box[Int]]; both would apply to Box[Int]"
}

test "a field that lacks an impl is named, though nothing uses the type" {
  expect verdict(`record R[a] { fine: a, flags: List[Bool] } derives Show`, show_library)
    == "1:52: missing requirement Show[Bool]; the field flags of R needs Show[List[Bool]]; impl Show[List[a]] applies, but needs Show[Bool]"
  expect verdict("type A = A(B) derives Show\ntype B = C | D(A, Text) derives Show", show_library)
    == "2:33: missing requirement Show[Text]; field 2 of the constructor D needs Show[Text]"
}

test "a parent has to be implemented, and adds what it needs to the clause" {
  library = `
    interface Tag[a] {}
    interface Named[a] {}
    interface Show[t] extends Named[t] { fn show(_: t) -> Text }
    `
  phantom = "type T[a, b] = T derives Show"
  expect verdict(phantom, library)
    == "1:26: missing requirement Named[T[a, b]]; impl Show[T[a, b]] needs Named[T[a, b]]"
  expect verdict(phantom + ` impl Named[T[Int, y]] {}`, library) == verdict(phantom, library)
  expect derived_headers(phantom + ` impl Named[T[x, y]] where Tag[y] {}`, library)
    == ["Show[T[a, b]] where Tag[b]"]
}

test "an interface is only derived if it has just the method that's expected" {
  for methods in [
    "",
    "fn print(x: a) -> Text",
    "fn show(x: a) -> Int",
    "fn show(x: List[a]) -> Text",
    "fn show(x: a, y: a) -> Text",
    "fn show(x: a) -> Text fn print(x: a) -> Text",
  ] {
    expect verdict("type T = T derives Show", "interface Show[a] \{ {methods} }")
      == "1:20: Show can't be derived, since it has to have just the method `show(x: a) -> Text`"
  }

  expect verdict("type T = T derives Print", `interface Print[a] { fn show(x: a) -> Text }`)
    .starts_with("1:20: Print can't be derived, since only ")
  expect verdict("type T = T derives Show", "") == "1:20: there's no interface named Show"
  expect verdict("type T = T derives Hash", "") == "1:20: there's no interface named Hash"
}
