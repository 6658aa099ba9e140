// The texts of a running program. A long one is a tree that shares its parts with the texts that it
// was joined from, so neither `++` nor keeping those texts costs more as it grows.

// The most bytes that a join may give.
const max_size = 1_000_000_000

// A text of up to this many bytes is in one piece, and so is most of a longer one. That keeps
// comparing and printing about as fast as they'd be without the tree.
const piece_size = 4096

// How many bytes each end of the outermost node may gather, and how many times more each middle's
// ends may. Nearly every join then only replaces that node, and the tree stays shallow.
const end_size = 64
const end_growth = 8

pub type Rope = empty | flat(Frozen<Text>) | joined(Frozen<Node>)

type Node { size: Size, front: Rope, middle: Rope, back: Rope }
  claim @size <= max_size
  claim @size == @front.size() + @middle.size() + @back.size()

// What a tree stands for.
pub spec fn Rope.bytes(self) -> [u8] {
  claim result.size == @size()

  match self {
    :empty => []
    :flat(text) => text.bytes
    :joined(parts) => parts.front.bytes() + parts.middle.bytes() + parts.back.bytes()
  }
}

pub fn flat(take text: Text) -> Rope { :flat(Frozen.of(text)) }

pub fn Rope.size(self) -> Size {
  match self {
    :empty => 0
    :flat(text) => text.size
    :joined(parts) => parts.size
  }
}

pub fn Rope.text(self) -> Text {
  claim result.bytes == @bytes()

  text_of_both(self, :empty)
}

// Returns none if the result would be too long.
pub fn join(left: Rope, right: Rope) -> Rope? {
  claim (result is none) == (left.bytes().size + right.bytes().size > 1_000_000_000)
  claim if result is some(both) { both.bytes() == left.bytes() + right.bytes() }

  size = left.size() + right.size()
  if size > max_size { return none }
  if size <= piece_size { return flat(text_of_both(left, right)) }

  // The shorter goes inside the longer, so a text is only nested in one that's twice as long.
  if left.size() >= right.size() {
    append(left, right, end_size)
  } else {
    prepend(left, right, end_size)
  }
}

// An end that has no room for the piece moves into the middle, which has larger ends.
fn append(rope: Rope, piece: Rope, room: Int) -> Rope {
  proved require rope.size() + piece.size() <= max_size
  claim result.bytes() == rope.bytes() + piece.bytes()

  :joined(parts) = rope else return node(:empty, rope, piece)
  if parts.back.size() + piece.size() <= room {
    node(parts.front, parts.middle, gathered(parts.back, piece))
  } else {
    node(parts.front, append(parts.middle, packed(parts.back), room * end_growth), piece)
  }
}

fn prepend(piece: Rope, rope: Rope, room: Int) -> Rope {
  proved require piece.size() + rope.size() <= max_size
  claim result.bytes() == piece.bytes() + rope.bytes()

  :joined(parts) = rope else return node(piece, rope, :empty)
  if piece.size() + parts.front.size() <= room {
    node(gathered(piece, parts.front), parts.middle, parts.back)
  } else {
    node(piece, prepend(packed(parts.front), parts.middle, room * end_growth), parts.back)
  }
}

// Only the outermost ends are small enough to copy at every join.
fn gathered(left: Rope, right: Rope) -> Rope {
  proved require left.size() + right.size() <= max_size

  if left.size() + right.size() <= end_size {
    flat(text_of_both(left, right))
  } else {
    node(left, :empty, right)
  }
}

fn packed(end: Rope) -> Rope {
  if end is :joined(parts) and parts.size <= piece_size { flat(end.text()) } else { end }
}

fn node(take front: Rope, take middle: Rope, take back: Rope) -> Rope {
  proved require front.size() + middle.size() + back.size() <= max_size

  :joined(Frozen.of(Node { size: front.size() + middle.size() + back.size(), front, middle, back }))
}

fn text_of_both(left: Rope, right: Rope) -> Text {
  var text = ""
  text.reserve(left.size() + right.size())
  left.add_to(edit text)
  right.add_to(edit text)
  text
}

fn Rope.add_to(self, edit text: Text) {
  claim text.bytes == (old text).bytes + @bytes()

  match self {
    :empty => {}
    :flat(piece) => text.add(piece.value)
    :joined(parts) => {
      parts.front.add_to(edit text)
      parts.middle.add_to(edit text)
      parts.back.add_to(edit text)
    }
  }
}

pub fn are_equal(first: Rope, second: Rope) -> Bool {
  if first.size() != second.size() { return false }
  (left, right) = deciding_bytes(first, second)
  left == right
}

pub fn is_less(first: Rope, second: Rope) -> Bool {
  (left, right) = deciding_bytes(first, second)
  left.less(right)
}

// Skips what the two begin with alike, and returns enough of the rest to compare them by.
fn deciding_bytes(first: Rope, second: Rope) -> ([u8], [u8]) {
  if first is :flat(left) and second is :flat(right) { return (left.bytes, right.bytes) }
  var left = Reader { later: [first] }, right = Reader { later: [second] }
  loop {
    left.refill()
    right.refill()
    count = min(left.next.size, right.next.size)
    if count == 0 or left.next[..count] != right.next[..count] { return (left.next, right.next) }
    left.next = left.next[count..]
    right.next = right.next[count..]
  }
}

// What's left of a text: these bytes, and then these parts from the last to the first.
type Reader { next: [u8] = [], later: List<read Rope> }

// Afterward, `next` is only empty at the end of the text.
fn Reader.refill(edit self) {
  while @next.is_empty() and @later.pop() is some(part) {
    match part {
      :empty => {}
      :flat(piece) => @next = piece.bytes
      :joined(parts) => {
        @later.push(parts.back)
        @later.push(parts.middle)
        @later.push(parts.front)
      }
    }
  }
}
