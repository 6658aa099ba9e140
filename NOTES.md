# Notes

## Rules that must always hold
1. **Dispatch.** Every overloaded call gets the one implementation that applies to its type, or the
   record that its caller was given. The search for it always ends.
2. **Missing requirements.** A call that can't get a record is rejected. Every requirement that I'm
   told about really is missing, at the place that's given. When I get the list, every record that
   can't be built has its requirement shown or counted, and none twice.
3. **Overlaps.** Two implementations that could apply to the same type are refused, and two that
   couldn't aren't.
4. **Reordering.** Reordering my declarations changes neither the compiled program, nor what it
   prints, nor why it's rejected, apart from the syntax errors under "Limits". A list of missing
   requirements shows or counts the same ones, but their order, their places and the ten shown
   follow the file.
5. **Meaning.** The compiled program has no overloading left, is well typed, and computes what my
   source means.
6. **Explanations.** Each record that's passed is explained, by steps that are true and that lead to
   that record.
7. **Derived clauses.** A derived impl's `where` clause is enough for its fields and parents, asks
   for nothing that they don't need, and working it out always ends.
8. **Derived impls.** A derived impl computes what "Deriving" says, whatever names my program uses,
   and every rule for written impls holds for it.
9. **Function values.** A function value keeps alive only the locals that it names, so the memory of
   a loop that passes one doesn't grow with its rounds. It keeps each of them whole, even if it
   reads only one field. So a loop does grow if each round's function names a record that holds the
   last round's function. Reading the field first, with a `let`, avoids that.
10. **Joining texts.** Building a text with `++`, from either end, takes time roughly in proportion
    to its length.

## Other rules
- A more specific impl never wins over a general one. They overlap, whatever their `where` clauses.
- A program that gets just one error gets the first that's found, which may be a missing
  requirement. Declarations are checked in the order of their texts, and not of the file.
- A missing `}` is reported at the `{` that's left open, unless a word that can't come there, such
  as a `)`, is met first.
- The output has data types, then interfaces' records, then impls' builders, then functions. It has
  no `where` or `derives`, and the source's comments and layout are dropped.
- A name that the compiler adds gets a suffix, such as `_2`, if the source has that word anywhere.
  A derived method's own locals, such as `x` and `y1`, don't need one.
- Where a `where` clause leads to a record by several routes, the shortest is used, and of those the
  one that's written first.
- A record that one declaration needs several times for the same function is explained once.
- No type is chosen by default. A call such as `show([])` is rejected, with `?` for the unknown
  type, even if there's only one impl that it could mean. It's accepted if the unknown type makes no
  difference, as with an `impl Show[List[a]]` that has no `where` clause.
- A `let` has one type, and isn't generic. A record's type has to be known, from what's to the left,
  before one of its fields is read.
- Types and interfaces share one set of names, and functions and methods another. A local may hide
  a function or a method. A match can't have an arm that nothing reaches.
- Evaluation is strict and from left to right. `/` rounds toward zero. Overflow and division by
  zero end a run with an error. Tail calls don't count toward the limit on recursion.
- A text's escapes are `\n`, `\t`, `\"` and `\\`, and it can't hold other control characters, or
  marks that change the direction of text.
- A comment runs to the next line feed, so a carriage return alone doesn't end it. A byte order mark
  is skipped at the very start of a file.
- An expression or a type may nest 1,000 levels deep, in the source and in the output, so that the
  compiler's stack can't overflow. Each operator in a chain is a level, and so is each parent on a
  route. A list's items and a run of `let`s aren't.

## Missing requirements
- The list covers calls, functions used as values, impls' parents and derived fields. `compile` and
  `run` print the same one, with no blank line between its errors.
- Each record that can't be built gives one error, for the first thing that it lacks. So a call that
  needs two records can give two, but `Show[Pair[Bool, Text]]` stops at `Show[Bool]`.
- Errors at one place are in the order of the `where` clause, of the interface's parents, or of the
  checks under "Deriving".
- Two requirements are the same if they read the same after "missing requirement". One with a type
  variable or a `?` in it counts once for each declaration. An impl with all its methods is one
  declaration, and so is a type with its `derives`.
- A requirement with a `?` gets the advice to add an annotation only if some impl's type, or some
  record that the declaration assumes or has through parents, fits it for some types in place of its
  `?`s. That impl's own `where` clause doesn't matter. Two `?`s that have to be one type get one.
- An impl that lacks something still counts as there, so its users get no error for that.
- Nesting too deeply once the records are passed counts as something else that's wrong. For that, a
  record that can't be built is taken to nest as `show_Int()` does.

## Deriving
- The interfaces after `derives` may come in any order, but none twice. Anywhere but at the end of a
  type or a record, `derives` is an ordinary name.
- The program declares the interface, with any parents and just this method, whatever its variable
  and parameters are called. Anything else gets "NAME can't be derived", and the reason.
  - `Eq`: `equal(x: a, y: a) -> Bool`
  - `Ord`: `less(x: a, y: a) -> Bool`, with that `Eq` among its ancestors
  - `Show`: `show(x: a) -> Text`
- Fields go in their declared order, each through its own type's impl.
  - `equal`: the same constructor, and every pair of fields equal. It stops at the first that isn't.
  - `less`: a constructor that's declared earlier is less. Within one constructor or a record, it's
    `less` of the first pair that isn't `equal`. The last pair goes straight to `less`. With no
    fields it's False.
  - `show`: `Leaf`, `Node(Leaf, 1, Leaf)`, `Point { x: 1, y: 2 }` and `Unit {}`.
- The `where` clause has just what the fields and the interface's parents need, less any assumption
  that another gives through its parents. It's listed by the type's variables, in declared order,
  and then by interface name.
- A requirement that can't be met rejects the program, even if nothing uses the impl. The error is
  at the interface's name after `derives`, and its details name the constructor or the record's
  field. Parents are checked before fields, and a field's `Ord` before its `Eq`.
- Derived impls are checked and printed after written ones, in the order of their `derives` list.
  The `# Derived:` line is the first of its builder's comment.
- A type with 1,000 constructors, or a record with 200 fields, derives all three in about a second.
  A type's number of fields doesn't run into the limit on nesting.

## Limits
- Line breaks mean nothing, so a declaration that leaves a brace open takes in the functions after
  it, and text that doesn't begin with a keyword joins what's before it. So does a declaration with
  no name, such as `type = A`, if the one before is unfinished. A lone missing `}` or name is
  reported in the same way in any order. But with a second syntax error, the order can decide which
  is reported, and a misspelled keyword is worded differently at the top of the file.
- Types and records aren't shared, so a short program can take 2^n of time and memory. That happens
  with a type that doubles in each of n `let`s, with a stack of n diamonds of parents (at run time),
  and with a type that's n deep if each level needs two records of the next. For that last one, 18
  levels print 49 MB.
- Time grows with the square of the number of impls, and of one declaration's locals, fields,
  constructors or methods. 10,000 of any take under a second, and 40,000 impls or locals about 8.
  Deriving all three for 5,000 constructors, or for a constructor with 5,000 fields, takes about 3.
- A derived `less` takes time that grows with the square of a value's depth if a recursive field
  isn't the last, since `equal` is asked at each level. With `type L = E | S(L, Int)`, two lists of
  15,000 items that differ in the innermost take over a minute. With `S(Int, L)` they take 0.1 s.
- An endless recursion takes 1.4 to 2 GB before it's too deep, and more if each call keeps more. One
  that adds 100 bytes to a text at each call takes 3.4 GB.
