// The whole compilation, from the declarations' texts to a program without overloading.
import ./definitions { Definitions }
import ./names { Names }
import ./parser
import ./printer
import ./problems { Problem }
import ./syntax { Program }
import ./translator { Translator }
import ./types

// The tree's places are those of the source, for the errors that running it may give.
pub data Compiled { program: Program, text: Text }

// Sorting comes before anything else, so no later step can tell what the order was.
pub fn compile(declarations: [Text]) -> Compiled { compile_in_order(declarations.sorted()) }

// If a program compiles, so does any reordering of it, and to exactly the same thing.
pub proof fn order_is_ignored(declarations: [Text], reordered: [Text]) {
  require is_permutation(declarations, reordered)

  claim if compile(declarations) returns compiled { identical(compile(reordered), compiled) }
}

fn compile_in_order(declarations: [Text]) -> Compiled {
  source = parser.parse(declarations)
  definitions = Definitions(source)
  var translator = Translator(definitions, Names(declarations))
  program = Program {
    data_types: source.data_types
      + source.interfaces.map(interface => translator.interface_record(interface)),
    functions: source.impls.map(impl => translator.impl_builder(impl))
      + source.functions.map(function => translator.function(function)),
  }

  check_main(source)
  texts = program.data_types.map(printer.data_type) + program.functions.map(printer.function)
  Compiled { program, text: texts.join("\n\n") + "\n" }
}

fn check_main(program: Program) {
  main = program.functions.first_where(function => function.signature.name == "main")
    else fail Problem { place: none, message: "the program has no `fn main() -> Text`" }
  if main.signature.term() != types.function([], types.plain("Text")) {
    fail main.signature.place.problem("main has to be declared as `fn main() -> Text`")
  }
}
