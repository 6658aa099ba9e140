// The whole compilation, from the declarations' texts to a program without overloading.
import ./checker
import ./definitions { Definitions }
import ./parser
import ./printer
import ./problems { Problem }
import ./syntax { Program }
import ./types

// The tree's places are those of the source, for the errors that running it may give.
pub data Compiled { program: Program, text: Text }

// Sorting comes before anything else, so no later step can tell what the order was.
pub fn compile(declarations: [Text]) -> Compiled { compile_in_order(declarations.sorted()) }

fn compile_in_order(declarations: [Text]) -> Compiled {
  program = parser.parse(declarations)
  definitions = Definitions(program)
  for function in program.functions { _ = checker.check_function(definitions, function) }
  check_main(program)
  texts = program.data_types.map(printer.data_type) + program.functions.map(printer.function)
  Compiled { program, text: texts.join("\n\n") + "\n" }
}

fn check_main(program: Program) {
  main = program.functions.first_where(function => function.signature.name == "main")
    else fail Problem { place: none, message: "the program has no `fn main() -> Text`" }
  if main.signature.term() != types.function([], types.plain("Text")) {
    fail main.signature.place.problem("main has to be declared as `fn main() -> Text`")
  }
}
