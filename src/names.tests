import ./testing/snippets { header_of }

test "a name says what it's for" {
  var names = Names([])
  expect names.name_for(:builder(header_of("ToText[Pair[a, Int]]"))) == "toText_Pair_Int"
  expect names.name_for(:parameter(Assumption { interface: "Eq", variable: "a" })) == "eq_a"
}

test "a name avoids the source's, the built-in ones and the others, and stays the same" {
  var names = Names(["fn f(eq_Pair_Int: a) -> a = eq_Pair_Int"])
  expect names.name_for(:builder(header_of("Eq[Pair[a, Int]]"))) == "eq_Pair_Int_2"
  expect names.name_for(:builder(header_of("Eq[Pair[Int, a]]"))) == "eq_Pair_Int_3"
  expect names.name_for(:builder(header_of("Eq[Pair[a, Int]]"))) == "eq_Pair_Int_2"
  expect names.name_for(:parameter(Assumption { interface: "Int_to", variable: "text" }))
    == "int_to_text_2"
}
