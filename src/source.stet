// Cuts a file into its declarations, and finds places in it again.
import scan
import ./layout
import ./lexer { offset_of }
import ./problems { Place }

// One declaration's text, from its first token to its last, and its offset in the file.
pub data Piece { text: Text, start: Size }

pub fn split(file: Str) -> List<Piece> {
  claim result.map(piece => piece.text) == layout.declarations(file)

  tokens = lexer.tokenize(file, start_of(file))
  var pieces = List<Piece>(), first = 0, open_braces = 0
  for at, token in tokens {
    invariant 0 <= first <= at and offset_of(file, tokens, first) <= offset_of(file, tokens, at)
    invariant pieces.map(piece => piece.text) + layout.declarations_from(
      file,
      offset_of(file, tokens, first),
      offset_of(file, tokens, at),
      open_braces,
    ) == layout.declarations(file)

    if token.spelling == "\{" { open_braces += 1 }
    if token.spelling == "}" { open_braces -= 1 }
    if at + 1 == tokens.size or starts_declaration(tokens[at + 1..], open_braces) {
      start = tokens[first].offset
      pieces.push(Piece { text: file[start..token.offset + token.spelling.size], start })
      first = at + 1
      open_braces = 0
    }
  }

  pieces
}

// A byte order mark at the very start isn't part of the program.
fn start_of(file: Str) -> Size {
  if file.starts_with("\u{feff}") { 3 } else { 0 }
}

// `fn` also starts a method, which is in braces, and a function's value or type, which has no name.
fn starts_declaration(tokens: [lexer.Token], open_braces: Int) -> Bool {
  match tokens[0].spelling {
    "type" | "record" | "interface" | "impl" => true
    "fn" => open_braces <= 0 and tokens.get(1)?.spelling != "("
    else => false
  }
}

// The compiler numbers the declarations in the order of their texts.
pub fn declaration_starts(file: Str) -> List<Size> {
  split(file).sorted_by(piece => piece.text[..]).map(piece => piece.start)
}

pub fn locate(file: Str, place: Place) -> scan.Position {
  start = start_of(file)
  scan.position(file[start..], declaration_starts(file)[place.declaration] + place.offset - start)
}
