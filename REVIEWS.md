# Reviews

## 2027-01-07, at bbca04b
Two bugs were found. Neither gives a wrong compiled program or a wrong result.

### Bugs
**1. A brace that's closed is reported as left open, if `type` or `record` is used as a name inside it.**

    record Token { type: Int, text: Text }
    fn main() -> Text = "ok"

- **Right answer:** a rejection at `type` (1:16), which is the mistake. With `match` as the field's
  name, it says ``1:16: error: expected a field, in lower case, but found `match` ``. NOTES.md keeps
  the brace error for a `{` that's left open, and every brace here is closed.
- **What it did:** ``1:14: error: this `{` isn't closed``, with exit code 1. Nothing mentions the
  word, and README.md doesn't list the reserved ones.

In an impl or a `match`, the error can be on another line. This gets the same message at 3:16, where
the mistake is at 4:11:

    interface Show[a] { fn show(x: a) -> Text }
    record Row { id: Int }
    impl Show[Row] {
      fn show(record: Row) -> Text = int_to_text(record.id)
    }
    fn main() -> Text = "ok"

**2. Showing a long list takes minutes.**

    interface Show[a] { fn show(x: a) -> Text }
    impl Show[Int] { fn show(x: Int) -> Text = int_to_text(x) }
    type L = E | C(Int, L) derives Show
    fn upto(n: Int, rest: L) -> L = if n == 0 then rest else upto(n - 1, C(n, rest))
    fn main() -> Text = show(upto(1000000, E))

- **Right answer:** its 11 MB of text in seconds. It's within the limit on recursion, and "Limits" in
  NOTES.md names no such cost. Building two such lists and comparing them takes 2 s, and a program
  that joins as much text by halves takes 1 s.
- **What it did:** `run` printed the text after more than 4 minutes. 100,000 items take 2 s, and
  200,000 take 10 s. A written loop that adds a line to a text grows the same way: 1 s for 100,000
  lines, and 6 s for 200,000.

### For the owner to decide
NOTES.md names each of these, and they behave as it says.
- **Should a carriage return alone end a comment?** In a file with such line ends, the first comment
  takes in all the rest, with no warning. `fn main() -> Text = "a" # note`, a CR and `++ "b"` prints `a`.
- **Should a short program be able to cost 2^n?** 22 stacked diamonds of parents take 6 s to run, and
  18 take 0.3 s. A type that's 18 deep, where each level needs two records, compiles to 49 MB.
- **Should the single error say that it's not the only one?** A program that lacks `Show[Bool]` and
  `Show[Text]`, and has a type error too, can get just "missing requirement Show[Bool]". That looks
  like a complete list of one. The ticket asks for this.

### What was tried, and found right
- 40,000 generated programs with few annotations, overloaded functions as values, impls for function
  types and locals that have the compiler's names. Some had impls removed or a word damaged. None
  crashed. The 2,792 that compiled ran the same from their printed text, and undamaged ones compiled
  the same when shuffled. The 4,950 that got a new list had it in order. Unless it was cut at ten, it
  had the old build's error, and undamaged ones had the same requirements when shuffled. The other
  rejections were the old build's, word for word.
- Lists of missing requirements with `?`, type variables, derived fields and parents, and two
  declarations on a line. Columns after tabs and emoji, CR LF, and keywords in texts and comments.
- An empty file, a folder, a link, a pipe, bad UTF-8, repeated declarations, and full or closed output.
- Chains of a million operators, calls or fields, nesting near the limit, 10,000 derived records,
  1,000 type variables, 200,000 calls in one function, and values that are millions deep.

## 2027-01-07, at 7a74c66
One new bug was found. It's a cost in memory, and the program's result is right. The code hasn't
changed since the review above, so its two bugs and its questions are still open.

### Bug
**A loop that passes an overloaded function as a value takes gigabytes, where megabytes would do.**

    interface Show[a] { fn show(x: a) -> Text }
    impl Show[Int] { fn show(x: Int) -> Text = int_to_text(x) }
    fn line(x: a) -> Text where Show[a] = show(x) ++ "\n"
    fn report(n: Int, text: Text, format: fn(Int) -> Text) -> Text =
      if n == 0 then text else report(n - 1, text ++ format(n), line)
    fn main() -> Text = report(40000, "", line)

- **Right answer:** its 229 KB of text, in a few megabytes. The call is a tail call, and nothing can
  use an earlier round's text again. With `fn line(x: Int) -> Text`, and no other change, it takes
  14 MB. So overloading alone makes the difference, and "Limits" in NOTES.md names no such cost.
- **What it did:** `run` printed the text, using 6 GB. 10,000 lines take 311 MB, and 20,000 take
  1.5 GB. I stopped a run of 60,000 at 7 GB, which without the overloading still takes 14 MB.

It's the same when each round puts `line` in a record's field, or passes a written
`fn(x) => line(x)`, even if `line` isn't overloaded. Such a loop with no text to add to grows as well,
to 1.1 GB in 4,000,000 rounds. Passing on `format`, or the method `show`, stays at 14 MB.

### For the owner to decide
- **Should a derived `less` take quadratic time if a recursive field isn't the last?** With
  `type L = E | S(L, Int) derives Eq, Ord`, one `less` of two lists that differ in their innermost
  item takes 2 s for 2,000 items, and 2 minutes for 15,000. With `S(Int, L)`, those 15,000 take 0.1 s.
  The answer is right, and the cost follows from the rule that `equal` is asked before `less`, so I
  don't count it as a bug. "Limits" doesn't name it.
- **Should a run have a limit on memory?** The limit on recursion stops a plain endless recursion, at
  about 1 GB. But this one, whose argument grows, had used 6 GB in under 2 s, with no error, when I
  stopped it. I didn't try what happens once the memory runs out.

      fn steps(n: Int, indent: Text) -> Text =
        if n == 0 then "" else indent ++ steps(n - 1, indent ++ "  ")
      fn main() -> Text = steps(-1, "")

### What was tried, and found right
- About 10,000 generated programs, against an interpreter written for this review. They had what
  README.md says that the tests' programs lack: recursion, including at a changing type, and variant
  types of their own. They also had derived impls, a method chosen by its result, a diamond of parents
  and locals with the compiler's names. Every result agreed. The 1,032 that overflowed or divided by
  zero gave the right line and column. Compiled twice, each still gave the same output and exit code.
- Each of a program's 49 closing braces removed in turn, in 12 orders. The order never changed the error.
- Programs that mix up type variables, name an added parameter, or overlap on function types. The
  smallest Int, texts with joined emoji and invisible characters, and bad arguments.
- A million nested records from a recursion, 3,000,000 nested closures, 6,000,000 overloaded tail
  calls, 10,000 interfaces, 2,000 parents, 3,000 derived types that swap their variables, 200 derived
  types of 200 constructors, and a text of 10,000,000 characters. Each took under 10 s.
