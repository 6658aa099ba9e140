// Cuts text into tokens.
import scan

pub type Kind =
  | lower_name  // a variable, a function, a field or a type variable
  | upper_name  // a type, an interface or a constructor
  | keyword
  | symbol
  | number
  | string(Text)   // with its escapes replaced
  | invalid(Text)  // with the reason, which the parser reports if it gets that far

pub data Token { kind: Kind, spelling: Text, offset: Size }

const keywords = words("else extends fn if impl in interface let match record then type where _")

// A symbol comes before any that it starts with.
const symbols = words(`-> => == != <= >= && || ++ ( ) [ ] { } , : . = | < > + - * / % !`)

fn words(text: Str) -> List<Text> { text.words().map(word => copy word) }

const word_characters = ascii_set_where(c => c is 'a'..='z' | 'A'..='Z' | '0'..='9' | '_')

pub fn tokenize(text: Str) -> List<Token> {
  var input = scan.new(text, scan.Comments { line: "#" }), tokens = List<Token>()
  _ = input.eat("\u{feff}")
  while input.skip_to_token() is not none {
    offset = input.offset()
    kind = read_token(edit input)
    tokens.push(Token { kind, spelling: input.text_since(offset), offset })
  }

  tokens
}

fn read_token(edit input: scan.Scanner) -> Kind {
  word = input.eat_while(word_characters)
  if not word.is_empty() { return kind_of_word(word) }
  if input.eat("\"") { return read_string(edit input) }
  for symbol in symbols {
    if input.eat(symbol) { return :symbol }
  }

  _ = input.next()
  :invalid("this character isn't part of the language")
}

fn kind_of_word(word: Str) -> Kind {
  if keywords.has(word) { return :keyword }
  match word[0] {
    '0'..='9' if word.bytes.all(c => c.is_digit()) => :number
    '0'..='9' => :invalid("a name can't begin with a digit")
    'A'..='Z' => :upper_name
    else => :lower_name
  }
}

// Reads what follows an opening quote.
fn read_string(edit input: scan.Scanner) -> Kind {
  var value = "", mistake: Text? = none
  while input.peek() is some(next) and next != '\n' and next != '\r' {
    _ = input.next()
    if next == '"' {
      return if mistake is some(reason) { :invalid(reason) } else { :string(value) }
    }

    if next == '\\' {
      if read_escape(edit input) is some(escaped) {
        value.push_char(escaped)
      } else {
        mistake = `the only escapes in a text are \n, \t, \" and \\`
      }
    } else if next != '\t' and next.is_unsafe_to_print() {
      mistake = "a text can't contain a control character"
    } else {
      value.push_char(next)
    }
  }

  :invalid("this text has no closing quote on its line")
}

const escapes: List<(Text, Char)> = [("n", '\n'), ("t", '\t'), ("\"", '"'), ("\\", '\\')]

fn read_escape(edit input: scan.Scanner) -> Char? {
  for (letter, meaning) in escapes {
    if input.eat(letter) { return meaning }
  }

  none
}

// Writes a text as a literal.
pub fn quote(value: Str) -> Text {
  var literal = "\""
  for character in value.chars {
    match escapes.first_where(((_, meaning)) => meaning == character) {
      some((letter, _)) => literal.add("\\{letter}")
      none => literal.push_char(character)
    }
  }

  literal + "\""
}
