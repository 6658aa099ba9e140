// The whole compilation, from the declarations' texts to a program without overloading.
import ./checker
import ./definitions { Definitions }
import ./names { Names, has_words_of }
import ./parser
import ./printer
import ./problems { Problem }
import ./rejections { Rejection }
import ./reordering
import ./source
import ./syntax { Program }
import ./translator { Translator }
import ./types

// The tree's places are those of the source, for the errors that running it may give.
pub data Compiled { program: Program, text: Text }

pub fn compile_file(file: Str) -> Compiled { compile(declarations_of(file)) }

fn declarations_of(file: Str) -> List<Text> { source.split(file).map(piece => piece.text) }

// Moving whole declarations around a file changes neither what it compiles to nor its rejection.
pub proof fn moving_lines_is_ignored(file: Str, moved: Str, blocks: [Text], shuffled: [Text]) {
  require is_permutation(blocks, shuffled)
  require reordering.is_made_of(file, blocks), reordering.is_made_of(moved, shuffled)
  require declarations_of(file) returns _, declarations_of(moved) returns _  // Neither panics.

  claim if compile_file(file) returns compiled { identical(compile_file(moved), compiled) }
  claim if compile_file(file) fails rejection { compile_file(moved) fails rejection }

  reordering.keeps_declarations(file, moved, blocks, shuffled)
  prove is_permutation(declarations_of(file), declarations_of(moved))
  order_is_ignored(declarations_of(file), declarations_of(moved))
}

pub fn compile(declarations: [Text]) -> Compiled {
  compile_in_order(source.numbered(declarations, text => text[..]))
}

// Any reordering of a program compiles to the same thing, or is rejected for the same reasons.
pub proof fn order_is_ignored(declarations: [Text], reordered: [Text]) {
  require is_permutation(declarations, reordered)

  claim if compile(declarations) returns compiled { identical(compile(reordered), compiled) }
  claim if compile(declarations) fails rejection { compile(reordered) fails rejection }
}

fn compile_in_order(declarations: [Text]) -> Compiled {
  // The names that are added have to avoid the words of every declaration, whatever its kind.
  claim before Translator.new(_, names) {
    every text in declarations { has_words_of(names.reserved, text) }
  }

  parsed = parser.parse(declarations) catch problem { fail Rejection.problem(problem) }
  definitions = Definitions(parsed) catch problem { fail Rejection.problem(problem) }
  var translator = Translator(definitions, Names(declarations))
  compiled = translate(parsed, edit translator) catch problem {
    // Something else is wrong, so only the first error is reported, of whichever kind.
    fail Rejection.problem(translator.lacks.values().first()?.problem() else problem)
  }

  if not translator.lacks.is_empty() { fail Rejection.missing(translator.lacks.values()) }
  compiled
}

// This goes on past missing requirements, which the translator notes, and fails for anything else.
fn translate(parsed: Program, edit translator: Translator) -> Compiled {
  program = translator.program(parsed)
  check_main(parsed)
  texts = program.data_types.map(printer.data_type) + program.functions.map(printer.function)
  check_output(program, texts)
  Compiled { program, text: texts.join("\n\n") + "\n" }
}

// Reads the printed declarations back as a program of their own. If a record of the wrong type had
// been passed anywhere, or an overloaded call left in, they wouldn't be well typed.
fn check_output(program: Program, texts: [Text]) {
  check_types(parser.parse(texts)) catch problem {
    if not problem.is_too_deep { panic("the compiled program is well typed") }

    // Passing records adds to the nesting, so this can happen to a source that's near the limit.
    places = program.data_types.map(declared => declared.place)
      + program.functions.map(function => function.signature.place)
    printed = problem.place else panic("deep nesting has a place")
    fail places[printed.declaration].too_deep()
  }
}

fn check_types(program: Program) {
  require program.interfaces.is_empty() and program.impls.is_empty() and program.derives.is_empty()

  definitions = Definitions(program)
  for function in program.functions { _ = checker.check_function(definitions, function) }
}

fn check_main(program: Program) {
  main = program.functions.first_where(function => function.signature.name == "main")
    else fail Problem { place: none, message: "the program has no `fn main() -> Text`" }
  if main.signature.term() != types.function([], types.plain("Text")) {
    fail main.signature.place.problem("main has to be declared as `fn main() -> Text`")
  }
}
