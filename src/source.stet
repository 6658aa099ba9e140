// Cuts a file into its declarations, numbers them, and finds places in the file again.
import scan
import ./lexer { offset_of }
import ./problems { Place }
import ./source_claims

// One declaration's text, from its first token to its last, and its offset in the file.
pub data Piece { text: Text, start: Size }

pub fn split(file: Str) -> List<Piece> {
  claim result.map(piece => piece.text) == source_claims.declarations(file)

  tokens = lexer.tokenize(file, start_of(file))
  var pieces = List<Piece>(), first = 0, context = TokenContext {}
  for at, token in tokens {
    invariant 0 <= first <= at and offset_of(file, tokens, first) <= offset_of(file, tokens, at)
    invariant pieces.map(piece => piece.text) + source_claims.declarations_from(
      file,
      offset_of(file, tokens, first),
      offset_of(file, tokens, at),
      context.meaning(),
    ) == source_claims.declarations(file)

    context.add(token.spelling)
    if at + 1 == tokens.size or starts_declaration(tokens[at + 1..], context) {
      start = tokens[first].offset
      pieces.push(Piece { text: file[start..token.offset + token.spelling.size], start })
      first = at + 1
      context = TokenContext {}
    }
  }

  pieces
}

// A byte order mark at the very start isn't part of the program.
fn start_of(file: Str) -> Size {
  if file.starts_with("\u{feff}") { 3 } else { 0 }
}

// What it takes to tell whether the next token begins a declaration, about the tokens so far in the
// current one.
type TokenContext {
  // A `fn` is a method if a brace is open. Other brackets can't hold a method, so one that's left
  // open doesn't take in the functions after it. That's why braces are counted by themselves too.
  open_braces: Int = 0,

  open_brackets: Int = 0,   // of all three kinds
  could_end: Bool = false,  // after a name, a literal or a closing bracket, with none left open
}

spec fn TokenContext.meaning(self) -> source_claims.TokenContext {
  source_claims.TokenContext {
    open_braces: @open_braces,
    open_brackets: @open_brackets,
    could_end: @could_end,
  }
}

fn TokenContext.add(edit self, spelling: Str) {
  claim @meaning() == (old self).meaning().and_then(spelling)

  if spelling == "\{" { @open_braces += 1 }
  if spelling == "}" { @open_braces -= 1 }
  is_closing = spelling is ")" | "]" | "}"
  if spelling is "(" | "[" | "\{" { @open_brackets += 1 }
  if is_closing { @open_brackets -= 1 }
  is_literal = spelling[0] is '"' | '0'..='9'
  @could_end = @open_brackets <= 0 and (is_closing or is_literal or is_name(spelling))
}

fn starts_declaration(tokens: [lexer.Token], context: TokenContext) -> Bool {
  match tokens[0].spelling {
    // Otherwise the word is being used as a name, and the parser will say so.
    "type" | "record" | "interface" | "impl" =>
      context.could_end or (tokens.get(1) is some(next) and is_name(next.spelling))
    // It also starts a method, in braces, and a function's value or type, which has no name.
    "fn" => context.open_braces <= 0 and tokens.get(1)?.spelling != "("
    else => false
  }
}

fn is_name(spelling: Str) -> Bool {
  claim result == source_claims.is_name(spelling)

  spelling[0] is 'a'..='z' | 'A'..='Z' | '_' and not lexer.keywords.has(spelling)
}

// Puts declarations in the order of their numbers, by which a `Place` refers to them. Only their
// texts decide it, so nothing that's done with them afterward can tell how the file was ordered.
pub fn numbered<T: Copy>(take declarations: List<T>, text_of: fn(T) -> Str) -> List<T> {
  declarations.sorted_by(text_of)
}

// Each declaration's offset in the file, by its number.
pub fn declaration_starts(file: Str) -> List<Size> {
  numbered(split(file), piece => piece.text[..]).map(piece => piece.start)
}

pub fn locate(file: Str, place: Place) -> scan.Position {
  start = start_of(file)
  scan.position(file[start..], declaration_starts(file)[place.declaration] + place.offset - start)
}
