// Cuts text into tokens.
import scan
import ./source_claims

pub type Kind =
  | lower_name  // a variable, a function, a field or a type variable
  | upper_name  // a type, an interface or a constructor
  | keyword
  | symbol
  | number
  | string(Text)   // with its escapes replaced
  | invalid(Text)  // with the reason, which the parser reports if it gets that far

pub data Token { kind: Kind, spelling: Text, offset: Size }

pub const keywords =
  words("else extends fn if impl in interface let match record then type where _")

fn words(text: Str) -> List<Text> { text.words().map(word => copy word) }

pub const word_characters = ascii_set_where(c => c is 'a'..='z' | 'A'..='Z' | '0'..='9' | '_')
const short_symbols = ascii_set(`()[]{},:.=|<>+-*/%!`)

pub table is_long_symbol(first: u8, second: u8) -> Bool {
  '-' or '='               | '>' => true
  '=' or '!' or '<' or '>' | '=' => true
  '&'                      | '&' => true
  '|'                      | '|' => true
  '+'                      | '+' => true
  _                        | _   => false
}

pub fn tokenize(text: Str, start: Size = 0) -> List<Token> {
  require start <= text.size
  claim offset_of(text, result, 0) == source_claims.gap_end(text, start, false)
  claim every at in 0..result.size { is_token(text, result[at], offset_of(text, result, at + 1)) }

  var tokens = List<Token>()
  var offset = skip_gap(text, start)
  while offset < text.size {
    invariant every at in 0..tokens.size {
      is_token(text, tokens[at], tokens.get(at + 1)?.offset else offset)
    }

    end = skip_token(text, offset)
    spelling = text[offset..end]
    tokens.push(Token { kind: kind_of(spelling), spelling, offset })
    offset = skip_gap(text, end)
  }

  tokens
}

// Past the last token, it's the end of the text.
pub spec fn offset_of(text: [u8], tokens: [Token], at: Int) -> Int {
  if 0 <= at < tokens.size { tokens[at].offset } else { text.size }
}

// Whether the text has this token, and has the one after it at `next`.
pub spec fn is_token(text: [u8], token: Token, next: Int) -> Bool {
  token.offset < text.size
    and token.spelling == source_claims.spelling_at(text, token.offset)
    and next == source_claims.next_token(text, token.offset)
}

fn skip_gap(text: [u8], start: Size) -> Size {
  require start <= text.size
  claim result == source_claims.gap_end(text, start, false)

  var is_comment = false
  for at in start..text.size {
    if text[at] == '#' { is_comment = true }
    if text[at] == '\n' { is_comment = false }
    if not is_comment and not text[at].is_space() { return at }
  }

  text.size
}

fn skip_token(text: [u8], start: Size) -> Size {
  require start < text.size
  claim result == source_claims.token_end(text, start)

  first = text[start]
  if word_characters.has(first) { return text.skip(start + 1, word_characters) }
  if first == '"' { return skip_string(text, start + 1) }
  if text.get(start + 1) is some(second) and is_long_symbol(first, second) { return start + 2 }

  // It's one character, which may have several bytes.
  var end = start + 1
  while end < text.size and 0x80 <= text[end] < 0xc0 { end += 1 }

  end
}

fn skip_string(text: [u8], start: Size) -> Size {
  require start <= text.size
  claim result == source_claims.string_end(text, start, false)

  var is_escaped = false
  for at in start..text.size {
    match text[at] {
      '\n' | '\r' => return at
      '"' if not is_escaped => return at + 1
      other => is_escaped = other == '\\' and not is_escaped
    }
  }

  text.size
}

fn kind_of(spelling: Str) -> Kind {
  first = spelling[0]
  if word_characters.has(first) { return kind_of_word(spelling) }
  if first == '"' { return kind_of_string(spelling[1..]) }
  is_symbol = if spelling.size == 1 {
    short_symbols.has(first)
  } else {
    is_long_symbol(first, spelling[1])
  }

  if is_symbol { :symbol } else { :invalid("this character isn't part of the language") }
}

fn kind_of_word(word: Str) -> Kind {
  if keywords.has(word) { return :keyword }
  match word[0] {
    '0'..='9' if word.bytes.all(c => c.is_digit()) => :number
    '0'..='9' => :invalid("a name can't begin with a digit")
    'A'..='Z' => :upper_name
    else => :lower_name
  }
}

// Reads what follows an opening quote.
fn kind_of_string(rest: Str) -> Kind {
  var input = scan.new(rest), value = "", mistake: Text? = none
  while input.next() is some(next) {
    if next == '"' {
      return if mistake is some(reason) { :invalid(reason) } else { :string(value) }
    }

    if next == '\\' {
      if read_escape(edit input) is some(escaped) {
        value.push_char(escaped)
      } else {
        mistake = `the only escapes in a text are \n, \t, \" and \\`
      }
    } else if next != '\t' and next.is_unsafe_to_print() {
      mistake = "a text can't contain a control character"
    } else {
      value.push_char(next)
    }
  }

  :invalid("this text has no closing quote on its line")
}

const escapes: List<(Text, Char)> = [("n", '\n'), ("t", '\t'), ("\"", '"'), ("\\", '\\')]

fn read_escape(edit input: scan.Scanner) -> Char? {
  for (letter, meaning) in escapes {
    if input.eat(letter) { return meaning }
  }

  none
}

// Writes a text as a literal.
pub fn quote(value: Str) -> Text {
  var literal = "\""
  for character in value.chars {
    match escapes.first_where(((_, meaning)) => meaning == character) {
      some((letter, _)) => literal.add("\\{letter}")
      none => literal.push_char(character)
    }
  }

  literal + "\""
}
