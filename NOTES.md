# Notes

## Open questions about the spec
- Should a function value that reads one field of a record keep only that field? Rule 13 has it keep
  only what it can still use, and I took that to mean the locals that it names, each of them whole.
  So a loop still grows if each round's function names a record that holds the last round's function.
  Reading the field first, with a `let`, avoids that.

## Rules that must always hold
1. Every overloaded call gets the one implementation that applies to its type, or the record that
   its caller was given.
2. A call that can't get one is rejected, and I'm told a requirement that really is missing.
3. Two implementations that could apply to the same type are refused, and two that couldn't aren't.
4. Reordering my declarations changes neither the compiled program, nor what it prints, nor why it's
   rejected, apart from the syntax errors under "Limits". A list of missing requirements shows or
   counts the same ones, but their order, their places and the ten shown follow the file.
5. The compiled program has no overloading left, is well typed, and computes what my source means.
6. The search for an implementation always ends.
7. Each record that's passed is explained, by steps that are true and that lead to that record.
8. A derived impl's `where` clause is enough for its fields and parents, asks for nothing that they
   don't need, and working it out always ends.
9. A derived impl computes what "Deriving" says, whatever names my program uses.
10. Every rule for written impls holds for derived ones.
11. Every requirement that I'm told about really is missing, at the place that's given.
12. When I get the list, every record that can't be built has its requirement shown or counted, and
    none twice.
13. A function value keeps alive only what it can still use, so the memory of a loop that passes one
    doesn't grow with its rounds.
14. Building a text with `++`, from either end, takes time roughly in proportion to its length.

## Other rules
- The printed program is in the source language, less interfaces, impls, `where` and `derives`.
- A more specific impl never wins over a general one. They overlap, whatever their `where` clauses.
- Unless missing requirements are all that's wrong, only the first error is reported, which may be
  one of them. Declarations are checked in the order of their texts, and not of the file.
- A missing `}` is reported at the `{` that's left open, unless a word that can't come there, such as
  a `)`, is met first.
- The output has data types, then interfaces' records, then impls' builders, then functions. The
  source's comments and layout are dropped.
- A name that the compiler adds gets a suffix, such as `_2`, if the source has that word anywhere.
  A derived method's own locals, such as `x` and `y1`, don't need one.
- Where a `where` clause leads to a record by several routes, the shortest is used, and of those the
  one that's written first.
- A record that one declaration needs several times for the same function is explained once.
- No type is chosen by default. A call such as `show([])` is rejected, with `?` for the unknown type,
  even if there's only one impl that it could mean. It's accepted if the unknown type makes no
  difference, as with an `impl Show[List[a]]` that has no `where` clause.
- A `let` has one type, and isn't generic. A record's type has to be known, from what's to the left,
  before one of its fields is read.
- Types and interfaces share one set of names, and functions and methods another. A local may hide
  a function or a method. A match can't have an arm that nothing reaches.
- Evaluation is strict and from left to right. `/` rounds toward zero. Overflow, division by zero
  and more than 5,000,000 unfinished expressions end a run with an error. Tail calls don't count.
- A text's escapes are `\n`, `\t`, `\"` and `\\`, and it can't hold other control characters, or
  marks that change the direction of text.
- A comment runs to the next line feed, so a carriage return alone doesn't end it. A byte order mark
  is skipped at the very start of a file.
- An expression or a type may nest 1,000 levels deep, in the source and in the output, so that the
  compiler's stack can't overflow. Each operator in a chain is a level, and so is each parent on a
  route. A list's items and a run of `let`s aren't.

## Missing requirements
- If they're all that's wrong, `compile` and `run` list them together, with no blank line between.
  That covers calls, functions used as values, impls' parents and derived fields.
- Each record that can't be built gives one error, for the first thing that it lacks. So a call that
  needs two records can give two, but `Show[Pair[Bool, Text]]` stops at `Show[Bool]`.
- They're listed from the top of the file down. Those at one place are in the order of the `where`
  clause, of the interface's parents, or of the checks under "Deriving".
- A requirement is reported once, at the first place that lacks it. Two are the same if they read the
  same after "missing requirement". One with a type variable or a `?` in it counts once for each
  declaration. An impl with all its methods is one declaration, and so is a type with its `derives`.
- A requirement with a `?` gets the advice to add an annotation only if some impl's type, or some
  record that the declaration assumes or has through parents, fits it for some types in place of its
  `?`s. That impl's own `where` clause doesn't matter. Two `?`s that have to be one type get one.
- At most ten are shown. A last line counts any others, as in `and 25 more`.
- An impl that lacks something still counts as there, so its users get no error for that.
- Nesting too deeply once the records are passed counts as something else that's wrong. For that, a
  record that can't be built is taken to nest as `show_Int()` does.

## Deriving
- A type or a record may end with `derives` and one or more interfaces, in any order, none twice.
  Elsewhere `derives` is an ordinary name.
- The program declares the interface, with any parents and just this method, whatever its variable
  and parameters are called. Anything else gets "NAME can't be derived", and the reason.
  - `Eq`: `equal(x: a, y: a) -> Bool`
  - `Ord`: `less(x: a, y: a) -> Bool`, with that `Eq` among its ancestors
  - `Show`: `show(x: a) -> Text`
- Fields go in their declared order, each through its own type's impl.
  - `equal`: the same constructor, and every pair of fields equal. It stops at the first that isn't.
  - `less`: a constructor that's declared earlier is less. Within one constructor or a record, it's
    `less` of the first pair that isn't `equal`. The last pair goes straight to `less`. With no
    fields it's False.
  - `show`: `Leaf`, `Node(Leaf, 1, Leaf)`, `Point { x: 1, y: 2 }` and `Unit {}`.
- The `where` clause has just what the fields and the interface's parents need, less any assumption
  that another gives through its parents. It's listed by the type's variables, in declared order,
  and then by interface name.
- A requirement that can't be met rejects the program, even if nothing uses the impl. The error is at
  the interface's name after `derives`, and its details name the constructor or the record's field.
  Parents are checked before fields, and a field's `Ord` before its `Eq`.
- Derived impls are checked and printed after written ones, in the order of their `derives` list.
  Each builder's comment begins with a line such as `# Derived: impl Ord[Tree[a]] where Ord[a]`.
- A type with 1,000 constructors, or a record with 200 fields, derives all three in about a second.
  A type's number of fields doesn't run into the limit on nesting.

## Limits
- Line breaks mean nothing, so a declaration that leaves a brace open takes in the functions after
  it, and text that doesn't begin with a keyword joins what's before it. So does a declaration with
  no name, such as `type = A`, if the one before is unfinished. A lone missing `}` or name is
  reported in the same way in any order. But with a second syntax error, the order can decide which
  is reported, and a misspelled keyword is worded differently at the top of the file.
- Types and records aren't shared, so a short program can take 2^n of time and memory. That happens
  with a type that doubles in each of n `let`s, with a stack of n diamonds of parents (at run time),
  and with a type that's n deep if each level needs two records of the next. For that last one, 18
  levels print 49 MB.
- Time grows with the square of the number of impls, and of one declaration's locals, fields,
  constructors or methods. 10,000 of any take under a second, and 40,000 impls or locals about 8.
  Deriving all three for 5,000 constructors, or for a constructor with 5,000 fields, takes about 3.
- A derived `less` takes time that grows with the square of a value's depth if a recursive field
  isn't the last, since `equal` is asked at each level. With `type L = E | S(L, Int)`, two lists of
  15,000 items that differ in the innermost take over a minute. With `S(Int, L)` they take 0.1 s.
- An endless recursion takes 1.4 to 2 GB before it's too deep, and more if each call keeps more. One
  that adds 100 bytes to a text at each call takes 3.4 GB.
