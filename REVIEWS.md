# Reviews

## 2027-01-07, at bbca04b
Two bugs were found. Neither gives a wrong compiled program or a wrong result.

### Bugs
**1. A brace that's closed is reported as left open, if `type` or `record` is used as a name inside it.**

    record Token { type: Int, text: Text }
    fn main() -> Text = "ok"

- **Right answer:** a rejection at `type` (1:16), which is the mistake. With `match` as the field's
  name, it says ``1:16: error: expected a field, in lower case, but found `match` ``. NOTES.md keeps
  the brace error for a `{` that's left open, and every brace here is closed.
- **What it did:** ``1:14: error: this `{` isn't closed``, with exit code 1. Nothing mentions the
  word, and README.md doesn't list the reserved ones.

In an impl or a `match`, the error can be on another line. This gets the same message at 3:16, where
the mistake is at 4:11:

    interface Show[a] { fn show(x: a) -> Text }
    record Row { id: Int }
    impl Show[Row] {
      fn show(record: Row) -> Text = int_to_text(record.id)
    }
    fn main() -> Text = "ok"

**2. Showing a long list takes minutes.**

    interface Show[a] { fn show(x: a) -> Text }
    impl Show[Int] { fn show(x: Int) -> Text = int_to_text(x) }
    type L = E | C(Int, L) derives Show
    fn upto(n: Int, rest: L) -> L = if n == 0 then rest else upto(n - 1, C(n, rest))
    fn main() -> Text = show(upto(1000000, E))

- **Right answer:** its 11 MB of text in seconds. It's within the limit on recursion, and "Limits" in
  NOTES.md names no such cost. Building two such lists and comparing them takes 2 s, and a program
  that joins as much text by halves takes 1 s.
- **What it did:** `run` printed the text after more than 4 minutes. 100,000 items take 2 s, and
  200,000 take 10 s. A written loop that adds a line to a text grows the same way: 1 s for 100,000
  lines, and 6 s for 200,000.

### For the owner to decide
NOTES.md names each of these, and they behave as it says.
- **Should a carriage return alone end a comment?** In a file with such line ends, the first comment
  takes in all the rest, with no warning. `fn main() -> Text = "a" # note`, a CR and `++ "b"` prints `a`.
- **Should a short program be able to cost 2^n?** 22 stacked diamonds of parents take 6 s to run, and
  18 take 0.3 s. A type that's 18 deep, where each level needs two records, compiles to 49 MB.
- **Should the single error say that it's not the only one?** A program that lacks `Show[Bool]` and
  `Show[Text]`, and has a type error too, can get just "missing requirement Show[Bool]". That looks
  like a complete list of one. The ticket asks for this.

### What was tried, and found right
- 40,000 generated programs with few annotations, overloaded functions as values, impls for function
  types and locals that have the compiler's names. Some had impls removed or a word damaged. None
  crashed. The 2,792 that compiled ran the same from their printed text, and undamaged ones compiled
  the same when shuffled. The 4,950 that got a new list had it in order. Unless it was cut at ten, it
  had the old build's error, and undamaged ones had the same requirements when shuffled. The other
  rejections were the old build's, word for word.
- Lists of missing requirements with `?`, type variables, derived fields and parents, and two
  declarations on a line. Columns after tabs and emoji, CR LF, and keywords in texts and comments.
- An empty file, a folder, a link, a pipe, bad UTF-8, repeated declarations, and full or closed output.
- Chains of a million operators, calls or fields, nesting near the limit, 10,000 derived records,
  1,000 type variables, 200,000 calls in one function, and values that are millions deep.
