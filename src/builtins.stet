// What every program can use without declaring it.
import ./parser
import ./syntax { DataType }
import ./types { Type }

pub const primitive_types: List<Text> = ["Int", "Text"]

pub fn data_types() -> List<DataType> {
  program = parser.parse([
    "type Bool = False | True",
    "type List[a] = Nil | Cons(a, List[a])",
  ]) catch _ {
    panic("the built-in types are well formed")
  }

  program.data_types
}

pub type Builtin = int_to_text | text_equal | text_less

pub fn Builtin.term(self) -> Type {
  text = types.plain("Text")
  match self {
    :int_to_text => types.function([types.plain("Int")], text)
    :text_equal | :text_less => types.function([text, text], types.plain("Bool"))
  }
}
