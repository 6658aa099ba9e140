import random

fn Rope.depth(self) -> Int {
  :joined(parts) = self else return 0
  1 + max(parts.front.depth(), max(parts.middle.depth(), parts.back.depth()))
}

fn joined(left: Rope, right: Rope) -> Rope { join(left, right) else panic("it fits") }

// Mostly one letter, so that texts which were joined differently begin alike or are equal.
fn random_text(edit rng: random.Rng) -> Text {
  most = [0, 3, end_size, piece_size, 3 * piece_size][rng.below(5)]
  "a".repeat(rng.between(0, most)) + ["", "", "", "", "", "", "b", "é"][rng.below(8)]
}

test "joined texts read and compare as plain ones do" (seed: u64) {
  set_time_limit(120s)
  var rng = random.new(seed), texts = List<(Rope, Text)>()
  for _ in 0..10 {
    text = random_text(edit rng)
    texts.push((flat(text), text))
  }

  for _ in 0..200 {
    (first, first_text) = texts[rng.below(texts.size)]
    (second, second_text) = texts[rng.below(if rng.chance(0.7) { 10 } else { texts.size })]
    both = [
      (joined(first, second), first_text + second_text),
      (joined(second, first), second_text + first_text),
    ]
    for (rope, text) in both {
      expect rope.text() == text and rope.size() == text.size
      for (other, other_text) in both[..] + [(flat(text), text), (first, first_text)] {
        expect are_equal(rope, other) == (text == other_text)
        expect is_less(rope, other) == (text < other_text)
          and is_less(other, rope) == (other_text < text)
      }
    }

    if both[0].1.size < 400_000 { texts.push(both[rng.below(2)]) }
  }
}

// Reading a text recurses on its tree, and a comparison has to go down to the first byte.
test "a text that's grown from its ends stays shallow, and in order" {
  set_time_limit(120s)
  (size, at_front, at_back) = (each(0, 40, 5000), each(false, true), each(false, true))
  var rope = flat(""), before = List<Text>(), after = ""
  for round in 0..if size < piece_size { 20_000 } else { 2000 } {
    piece = "{round}" + "-".repeat(size)
    if at_front {
      rope = joined(flat(piece), rope)
      before.push(piece)
    }

    if at_back {
      rope = joined(rope, flat(piece))
      after.add(piece)
    }
  }

  expect rope.depth() < 100
  expect rope.text() == before.reversed().join("") + after
}
