// Pieces of source that several tests use.
import ../parser
import ../syntax { Header }
import ../types { Type }

// Each is one line. A test passes a variable if it should differ from the test's own.
pub fn show_interface(variable: Str = "a") -> Text {
  "interface Show[{variable}] \{ fn show(x: {variable}) -> Text }"
}

pub fn eq_interface(variable: Str = "a") -> Text {
  "interface Eq[{variable}] \{ fn equal(x: {variable}, y: {variable}) -> Bool }"
}

pub fn ord_interface(variable: Str = "a") -> Text {
  method = "fn less(x: {variable}, y: {variable}) -> Bool"
  "interface Ord[{variable}] extends Eq[{variable}] \{ {method} }"
}

pub fn derivable_interfaces(variable: Str = "a") -> List<Text> {
  [eq_interface(variable), ord_interface(variable), show_interface(variable)]
}

pub const show_int = `impl Show[Int] { fn show(x: Int) -> Text = int_to_text(x) }`

pub fn main_returning(body: Str) -> Text { "fn main() -> Text = {body}" }

// For a test that only asks whether the other declarations are accepted.
pub const idle_main = main_returning(`"accepted"`)

pub const library = "{show_interface()}\n{show_int}\n" + `
  interface Loud[a] extends Show[a] { fn shout(x: a) -> Text }
  impl Loud[Int] { fn shout(x: Int) -> Text = show(x) ++ "!" }
  impl Show[List[a]] where Show[a] {
    fn show(xs: List[a]) -> Text = match xs { Nil => ".", Cons(x, rest) => show(x) ++ show(rest) }
  }
  fn twice(x: a) -> Text where Show[a] = show(x) ++ show(x)
  fn apply(x: a, f: fn(a) -> b) -> b = f(x)
  `

// Main is on line 1, with its body from column 21, and any declarations come next.
pub fn with_library(main_body: Str, declarations: Str = "") -> List<Text> {
  [main_returning(main_body), declarations, library]
}

// A constructor with no fields has no parentheses.
pub fn applied(name: Str, arguments: [Text]) -> Text {
  if arguments.is_empty() { name } else { "{name}({arguments.join(", ")})" }
}

pub fn impl_header(interface: Str, head: Str, clause: [Text]) -> Text {
  "impl {interface}[{head}]" + if clause.is_empty() { "" } else { " where {clause.join(", ")}" }
}

// An impl of Eq, Ord or Show whose method needs no record.
pub fn stub_impl(interface: Str, head: Str, clause: [Text] = []) -> Text {
  method = match interface {
    "Eq" => "equal(x: {head}, y: {head}) -> Bool = True"
    "Ord" => "less(x: {head}, y: {head}) -> Bool = True"
    "Show" => "show(x: {head}) -> Text = \"\""
    else => panic("there's no stub for {interface}")
  }

  "{impl_header(interface, head, clause)} \{ fn {method} }"
}

pub fn type_of(text: Str) -> Type {
  parser.parse(["fn f() -> {text} = 0"]).functions[0].signature.returns
}

// Reads a header such as `Show[List[a]] where Show[a]`.
pub fn header_of(text: Str) -> Header { parser.parse(["impl {text} \{}"]).impls[0].header }
