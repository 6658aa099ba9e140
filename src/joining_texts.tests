// What a program's joins keep and copy. ropes.tests checks what they give.
import sim
import ./machine
import ./testing/outcomes { compiled_from, output_within }
import ./testing/snippets { show_int, show_interface }

test "an endless recursion whose text grows reaches the limit on recursion" {
  file = `
    fn steps(n: Int, indent: Text) -> Text =
      if n == 0 then "" else indent ++ steps(n - 1, indent ++ "  ")
    fn main() -> Text = steps(-1, "")
    `
  expect output_within(20 << 20, [file]) == "error: the recursion is too deep"
}

// Every byte that's copied is first allocated, so this bounds the time that copying takes.
fn expect_output(parts: [Text], output: Str, max_allocated: Int) {
  program = compiled_from(parts).program
  var printed = ""
  expect sim.bytes_allocated(() => printed = machine.run(program)) <= max_allocated
  expect printed == output
}

test "showing a long list doesn't copy its text for each item" {
  set_time_limit(120s)
  declarations = `
    type L = E | C(Int, L) derives Show
    fn upto(n: Int, rest: L) -> L = if n == 0 then rest else upto(n - 1, C(n, rest))
    fn main() -> Text = show(upto(10000, E))
    `
  opens = List.filled_by(10_000, at => "C({at + 1}, ").join("")
  expect_output(
    [show_interface(), show_int, declarations],
    opens + "E" + ")".repeat(10_000),
    max_allocated: 100 << 20,
  )
}

type Side = front | back
type Step { side: Side, size: u8, is_long: Bool }
type Steps = List<Step> where 1 <= it.size <= 3

// This also bounds the memory of a recursion that keeps every version of the text.
test "building a text from either end allocates in proportion to its length" (steps: Steps) {
  set_time_limit(120s)
  var grown = "t", before = "", after = ""
  for at, Step { side, size, is_long } in steps {
    piece = "{at}".repeat(Int(size) * if is_long { 20 } else { 1 })
    match side {
      :front => (grown, before) = ("(\"{piece}\" ++ {grown})", piece + before)
      :back => (grown, after) = ("({grown} ++ \"{piece}\")", after + piece)
    }
  }

  start = "-".repeat(50_000)
  file = """
    fn grow(n: Int, t: Text) -> Text = if n == 0 then t else grow(n - 1, {grown})
    fn main() -> Text = grow(500, "{start}")
    """
  output = before.repeat(500) + start + after.repeat(500)
  expect_output([file], output, max_allocated: 500 * 4000 + 8 * output.size)
}
