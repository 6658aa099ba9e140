// Where a text's tokens and declarations begin and end, for claims. `lexer.tokenize` and
// `source.split` are proved to agree. It's kept apart from them so that no slip changes both.
import ./lexer { is_long_symbol, keywords, word_characters }

// Where reading begins, which is after any byte order mark.
pub spec fn text_start(text: [u8]) -> Int {
  if text.starts_with("\u{feff}") { 3 } else { 0 }
}

// Where the next token begins, after any spaces and comments. With none, it's the end of the text.
pub spec fn gap_end(text: [u8], at: Int, is_comment: Bool) -> Int {
  require 0 <= at <= text.size
  decreases text.size - at
  claim at <= result <= text.size
  claim result == text.size or not text[result].is_space()

  if at == text.size { return at }
  continues = text[at] == '#' or (is_comment and text[at] != '\n')
  if continues or text[at].is_space() { gap_end(text, at + 1, continues) } else { at }
}

// Where the token that begins at `at` ends.
pub spec fn token_end(text: [u8], at: Int) -> Int {
  require 0 <= at < text.size
  claim at < result <= text.size

  if word_characters.has(text[at]) { return text.skip(at + 1, word_characters) }
  if text[at] == '"' { return string_end(text, at + 1, false) }
  if at + 1 < text.size and is_long_symbol(text[at], text[at + 1]) { return at + 2 }
  character_end(text, at + 1)
}

// A string ends with its closing quote, or else with its line.
pub spec fn string_end(text: [u8], at: Int, is_escaped: Bool) -> Int {
  require 0 <= at <= text.size
  decreases text.size - at
  claim at <= result <= text.size

  if at == text.size or text[at] is '\n' | '\r' { return at }
  if text[at] == '"' and not is_escaped { return at + 1 }
  string_end(text, at + 1, text[at] == '\\' and not is_escaped)
}

// The rest of a character, in UTF-8.
pub spec fn character_end(text: [u8], at: Int) -> Int {
  require 0 <= at <= text.size
  decreases text.size - at
  claim at <= result <= text.size

  if at < text.size and 0x80 <= text[at] < 0xc0 { character_end(text, at + 1) } else { at }
}

// The token that begins at `at`. It's empty at the end of the text.
pub spec fn spelling_at(text: [u8], at: Int) -> [u8] {
  if 0 <= at < text.size { text[at..token_end(text, at)] } else { [] }
}

// Where the token after the one at `at` begins.
pub spec fn next_token(text: [u8], at: Int) -> Int {
  claim 0 <= result <= text.size and (at < result or result == text.size)

  if 0 <= at < text.size { gap_end(text, token_end(text, at), false) } else { text.size }
}

// What a declaration's tokens so far say about whether the next one begins another. Only braces
// hold methods, so they're counted by themselves, and also among the brackets of all three kinds.
pub spec data TokenContext { open_braces: Int = 0, open_brackets: Int = 0, could_end: Bool = false }

pub spec fn TokenContext.and_then(self, spelling: [u8]) -> TokenContext {
  open_brackets = @open_brackets + brackets_opened(spelling)
  is_operand = is_name(spelling) or is_literal(spelling) or brackets_opened(spelling) < 0
  TokenContext {
    open_braces: @open_braces + braces_opened(spelling),
    open_brackets,
    could_end: open_brackets <= 0 and is_operand,
  }
}

// The text of each declaration from the token at `at` on. The first began at `start`, and `context`
// is about its tokens before `at`.
pub spec fn declarations_from(text: [u8], start: Int, at: Int, context: TokenContext) -> [[u8]] {
  require 0 <= start <= at <= text.size
  decreases text.size - at

  if at == text.size { return [] }
  next = next_token(text, at)
  next_context = context.and_then(spelling_at(text, at))
  if next == text.size or starts_declaration(text, next, next_context) {
    [text[start..token_end(text, at)]] + declarations_from(text, next, next, TokenContext {})
  } else {
    declarations_from(text, start, next, next_context)
  }
}

pub spec fn declarations(file: [u8]) -> [[u8]] {
  first = gap_end(file, text_start(file), false)
  declarations_from(file, first, first, TokenContext {})
}

pub spec fn braces_opened(spelling: [u8]) -> Int {
  if spelling == "\{" { 1 } else if spelling == "}" { -1 } else { 0 }
}

pub spec fn brackets_opened(spelling: [u8]) -> Int {
  if spelling == "(" or spelling == "[" { return 1 }
  if spelling == ")" or spelling == "]" { -1 } else { braces_opened(spelling) }
}

pub spec fn is_literal(spelling: [u8]) -> Bool {
  spelling.size > 0 and spelling[0] is '"' | '0'..='9'
}

pub spec fn is_name(spelling: [u8]) -> Bool {
  spelling.size > 0
    and spelling[0] is 'a'..='z' | 'A'..='Z' | '_'
    and not any keyword in keywords { spelling == keyword.bytes }
}

pub spec fn starts_declaration(text: [u8], at: Int, context: TokenContext) -> Bool {
  word = spelling_at(text, at)
  next = spelling_at(text, next_token(text, at))
  if word == "fn" { return context.open_braces <= 0 and next != "(" }
  (word == "type" or word == "record" or word == "interface" or word == "impl")
    and (context.could_end or is_name(next))
}
