import ./testing/outcomes { compiled_from, outcome }
import ./testing/snippets { header_of, show_int, show_interface, with_library }

test "a name says what it's for" {
  var names = Names([])
  expect names.name_for(:builder(header_of("ToText[Pair[a, Int]]"))) == "toText_Pair_Int"
  expect names.name_for(:parameter(Assumption { interface: "Eq", variable: "a" })) == "eq_a"
}

test "a name avoids the source's, the built-in ones and the others, and stays the same" {
  var names = Names(["fn f(eq_Pair_Int: a) -> a = eq_Pair_Int"])
  expect names.name_for(:builder(header_of("Eq[Pair[a, Int]]"))) == "eq_Pair_Int_2"
  expect names.name_for(:builder(header_of("Eq[Pair[Int, a]]"))) == "eq_Pair_Int_3"
  expect names.name_for(:builder(header_of("Eq[Pair[a, Int]]"))) == "eq_Pair_Int_2"
  expect names.name_for(:parameter(Assumption { interface: "Int_to", variable: "text" }))
    == "int_to_text_2"
}

test "the program's own names never capture the compiler's" {
  clashing = `
    fn show_Int() -> Text = "mine"
    fn f(show_a: a, argument_1: Text) -> Text where Show[a] = apply(show_a, twice) ++ argument_1
    `
  expect outcome(with_library(`let show_List = "x" in f([1], show_Int()) ++ show_List`, clashing))
    == "1.1.minex"
  expect outcome(with_library(`let show = fn(x) => "local" in show(True)`)) == "local"
}

test "an added name avoids the words of every kind of declaration" {
  declaration = each(
    "type A[show_Int] = A",
    `record A { show_Int: Int }`,
    `interface A[a] { fn show_Int(x: a) -> a }`,
    `impl Show[Bool] { fn show(show_Int: Bool) -> Text = show(1) }`,
    "fn f(show_Int: Int) -> Text = show(1)",
  )

  compiled = compiled_from(with_library("show(1)", declaration))
  expect compiled.text.contains("fn main() -> Text = show_Int_2().show(1)")
}

test "a builder keeps its suffix in the code and in the explanations" {
  declarations = `
    fn main() -> Text = let show_Int = "!" in loudly(1) ++ show_Int
    fn loudly(x: a) -> Text where Loud[a] = show(x)
    impl Loud[Int] {}
    interface Loud[a] extends Show[a] {}
    `
  expect compiled_from([declarations, show_int, show_interface()]).text == `
    record Loud[a] {
      parent_Show: Show[a],
    }

    record Show[a] {
      show: fn(a) -> Text,
    }

    # This builds the record of impl Loud[Int].
    # impl Loud[Int] needs Show[Int], and gets show_Int_2()
    #   Show[Int] is built by impl Show[Int]
    fn loud_Int() -> Loud[Int] = Loud { parent_Show: show_Int_2() }

    # This builds the record of impl Show[Int].
    fn show_Int_2() -> Show[Int] = Show { show: fn(x: Int) => int_to_text(x) }

    # show needs Show[a], and gets loud_a.parent_Show
    #   Show[a] is a parent of Loud[a]
    #     Loud[a] is assumed, so the caller passes it
    fn loudly(loud_a: Loud[a], x: a) -> Text = loud_a.parent_Show.show(x)

    # loudly needs Loud[Int], and gets loud_Int()
    #   Loud[Int] is built by impl Loud[Int]
    fn main() -> Text =
      let show_Int = "!" in
      loudly(loud_Int(), 1) ++ show_Int

    `
}
