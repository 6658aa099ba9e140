import ../parser
import ../syntax { Header }
import ../types { Type }

pub fn type_of(text: Str) -> Type {
  parser.parse(["fn f() -> {text} = 0"]).functions[0].signature.returns
}

// Reads a header such as `Show[List[a]] where Show[a]`.
pub fn header_of(text: Str) -> Header { parser.parse(["impl {text} \{}"]).impls[0].header }
