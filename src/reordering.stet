// The proof that a declaration is cut out of a file in the same way, whatever is around it.
import ./source_claims {
  TokenContext, character_end, declarations_from, gap_end, next_token, spelling_at,
  starts_declaration, string_end, token_end,
}

// After any byte order mark, the file is these blocks, with a line break between each two.
pub spec fn is_made_of(file: [u8], blocks: [Text]) -> Bool {
  file[source_claims.text_start(file)..] == joined(blocks)
    and every block in blocks { is_whole(block) }
}

pub spec fn joined(blocks: [Text]) -> [u8] {
  match blocks.size {
    0 => []
    1 => blocks[0]
    else => blocks[0].bytes + ['\n'] + joined(blocks[1..])
  }
}

// Whether some lines can be moved by themselves. Either they're just spaces and comments, or they
// begin a declaration whatever is before them, and their last one leaves no brace open. They
// needn't be valid otherwise.
pub spec fn is_whole(block: [u8]) -> Bool {
  first = gap_end(block, 0, false)
  begins_afresh(block, first) and ends_closed(block, first, TokenContext {})
}

pub spec fn begins_afresh(text: [u8], at: Int) -> Bool {
  at == text.size or starts_declaration(text, at, TokenContext {})
}

// Whether no brace is open at the end, if `context` is about the tokens before the one at `at`.
pub spec fn ends_closed(block: [u8], at: Int, context: TokenContext) -> Bool {
  require 0 <= at <= block.size
  decreases block.size - at

  if at == block.size { return context.open_braces <= 0 }
  before = if starts_declaration(block, at, context) { TokenContext {} } else { context }
  ends_closed(block, next_token(block, at), before.and_then(spelling_at(block, at)))
}

// Two files that are made of the same blocks have the same declarations.
pub proof fn keeps_declarations(file: [u8], moved: [u8], blocks: [Text], shuffled: [Text]) {
  require is_permutation(blocks, shuffled)
  require is_made_of(file, blocks), is_made_of(moved, shuffled)

  claim is_permutation(source_claims.declarations(file), source_claims.declarations(moved))

  cut_by_blocks(file, source_claims.text_start(file), blocks)
  cut_by_blocks(moved, source_claims.text_start(moved), shuffled)
  prove every text in in_blocks(blocks) + in_blocks(shuffled) {
    in_blocks(blocks).count_of(text) == in_blocks(shuffled).count_of(text)
  } by {
    // Each side is a sum over the blocks, and a sum doesn't depend on their order.
    counted_by_blocks(blocks, text)
    counted_by_blocks(shuffled, text)
    permutation_sum(blocks, shuffled, block => declarations_after(block, 0).count_of(text))
  }
}

spec fn declarations_after(text: [u8], at: Int) -> [[u8]] {
  require 0 <= at <= text.size

  first = gap_end(text, at, false)
  declarations_from(text, first, first, TokenContext {})
}

// The declarations that each block would have as a file of its own.
spec fn in_blocks(blocks: [Text]) -> [[u8]] {
  if blocks.is_empty() { [] } else { declarations_after(blocks[0], 0) + in_blocks(blocks[1..]) }
}

proof fn counted_by_blocks(blocks: [Text], text: [u8]) {
  claim in_blocks(blocks).count_of(text)
    == blocks.sum(block => declarations_after(block, 0).count_of(text))

  if not blocks.is_empty() { counted_by_blocks(blocks[1..], text) }
}

proof fn cut_by_blocks(file: [u8], offset: Int, blocks: [Text]) {
  require 0 <= offset <= file.size, file[offset..] == joined(blocks)
  require every block in blocks { is_whole(block) }
  decreases blocks.size

  claim declarations_after(file, offset) == in_blocks(blocks)
  claim begins_afresh(file, gap_end(file, offset, false))

  if blocks.is_empty() { return }
  block = blocks[0].bytes
  end = offset + block.size
  if blocks.size > 1 { cut_by_blocks(file, end + 1, blocks[1..]) }

  first = gap_end(block, 0, false)
  same_gap(file, offset, block, 0, false)
  if first < block.size {
    same_start(file, offset, block, first, TokenContext {})
    same_declarations(file, offset, block, first, first, TokenContext {})
  }
}

// Whether the file has the block at this offset, and a line ends where it does.
spec fn has_lines(file: [u8], offset: Int, block: [u8]) -> Bool {
  end = offset + block.size
  0 <= offset
    and end <= file.size
    and (every at in 0..block.size { file[offset + at] == block[at] })
    and (end == file.size or file[end] == '\n')
}

// Where a block's token is in the file. The block's end stands for the first token after it.
spec fn in_file(file: [u8], offset: Int, block: [u8], at: Int) -> Int {
  require has_lines(file, offset, block)

  if at < block.size { offset + at } else { gap_end(file, offset + block.size, false) }
}

proof fn same_declarations(
  file: [u8],
  offset: Int,
  block: [u8],
  start: Int,
  at: Int,
  context: TokenContext,
) {
  require has_lines(file, offset, block), 0 <= start <= at < block.size
  require begins_afresh(file, in_file(file, offset, block, block.size))
  require ends_closed(block, at, context),
    context == TokenContext {} or not starts_declaration(block, at, context)
  decreases block.size - at

  claim declarations_from(file, offset + start, offset + at, context)
    == declarations_from(block, start, at, context) + declarations_after(file, offset + block.size)

  same_token(file, offset, block, at)
  next = next_token(block, at)
  next_context = context.and_then(spelling_at(block, at))
  prove ends_closed(block, next, next_context)
  if next < block.size {
    same_start(file, offset, block, next, next_context)
    if starts_declaration(block, next, next_context) {
      same_declarations(file, offset, block, next, next, TokenContext {})
    } else {
      same_declarations(file, offset, block, start, next, next_context)
    }
  }
}

// What follows the block begins a declaration, so it isn't a `(` that would change a last `fn`, or
// a name that would change a last `type`.
proof fn same_start(file: [u8], offset: Int, block: [u8], at: Int, context: TokenContext) {
  require has_lines(file, offset, block), 0 <= at < block.size
  require begins_afresh(file, in_file(file, offset, block, block.size))

  claim starts_declaration(file, offset + at, context) == starts_declaration(block, at, context)

  same_token(file, offset, block, at)
}

// No token goes on past the end of its line.
proof fn same_token(file: [u8], offset: Int, block: [u8], at: Int) {
  require has_lines(file, offset, block), 0 <= at < block.size

  claim token_end(file, offset + at) == offset + token_end(block, at)
  claim spelling_at(file, offset + at) == spelling_at(block, at)
  claim next_token(file, offset + at) == in_file(file, offset, block, next_token(block, at))

  same_string(file, offset, block, at + 1, false)
  same_character(file, offset, block, at + 1)
  same_gap(file, offset, block, token_end(block, at), false)
}

proof fn same_gap(file: [u8], offset: Int, block: [u8], at: Int, is_comment: Bool) {
  require has_lines(file, offset, block), 0 <= at <= block.size
  decreases block.size - at

  claim gap_end(file, offset + at, is_comment)
    == in_file(file, offset, block, gap_end(block, at, is_comment))

  if at < block.size {
    same_gap(file, offset, block, at + 1, true)
    same_gap(file, offset, block, at + 1, false)
  }
}

proof fn same_string(file: [u8], offset: Int, block: [u8], at: Int, is_escaped: Bool) {
  require has_lines(file, offset, block), 0 <= at <= block.size
  decreases block.size - at

  claim string_end(file, offset + at, is_escaped) == offset + string_end(block, at, is_escaped)

  if at < block.size {
    same_string(file, offset, block, at + 1, true)
    same_string(file, offset, block, at + 1, false)
  }
}

proof fn same_character(file: [u8], offset: Int, block: [u8], at: Int) {
  require has_lines(file, offset, block), 0 <= at <= block.size
  decreases block.size - at

  claim character_end(file, offset + at) == offset + character_end(block, at)

  if at < block.size { same_character(file, offset, block, at + 1) }
}
