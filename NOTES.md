# Notes

## Open questions about the spec
- **What is the printed program written in?** The spec only says that it's runnable. It's in the
  source language, less interfaces, impls and `where`, and the command can run it.
- **What does "the program prints" mean for a reordering?** It could be the compiler or the compiled
  program, so it holds for both.
- **May a more specific implementation win over a general one?** The spec refuses any two that could
  apply to the same type, so no. Their own `where` clauses aren't considered either.
- **Does the order have to be ignored even where it's unclear where a declaration ends?** Line breaks
  mean nothing, so a declaration that leaves a brace open takes in the functions after it, and text
  that doesn't begin with a keyword joins what's before it. A lone missing `}` is reported in the
  same way in any order. But with a second syntax error, the order can decide which is reported, and
  a misspelled keyword is worded differently at the top of the file. The alternative is to make a
  declaration begin in the first column, which would refuse some files that compile today.
- **How large a program has to be quick?** The spec gives no sizes, so nothing limits these costs.
  - Types and records aren't shared, so a short program can take 2^n of time and memory. That
    happens with a type that doubles in each of n `let`s, with a stack of n diamonds of parents (at
    run time), and with a type that's n deep if each level needs two records of the next. For that
    last one, 18 levels print 49 MB. The alternative is to bind each record once with `let`, which
    makes the output harder to read, or to refuse a derivation above some size.
  - Time grows with the square of the number of impls, and of one declaration's locals, fields,
    constructors or methods. 10,000 of any take under a second, and 40,000 impls or locals about 8.

## Rules that must always hold
1. Every overloaded call gets the one implementation that applies to its type, or the record that
   its caller was given.
2. A call that can't get one is rejected, and I'm told a requirement that really is missing.
3. Two implementations that could apply to the same type are refused, and two that couldn't aren't.
4. Reordering my declarations changes neither the compiled program, nor what it prints, nor why it's
   rejected, apart from the syntax errors above.
5. The compiled program has no overloading left, is well typed, and computes what my source means.
6. The search for an implementation always ends.
7. Each record that's passed is explained, by steps that are true and that lead to that record.

## Other rules
- Only the first error is reported. Declarations are checked in the order of their texts, and not of
  the file.
- A missing `}` is reported at the `{` that's left open, unless a word that can't come there, such as
  a `)`, is met first.
- The output has data types, then interfaces' records, then impls' builders, then functions. The
  source's comments and layout are dropped.
- A name that the compiler adds gets a suffix, such as `_2`, if the source has that word anywhere.
- Where a `where` clause leads to a record by several routes, the shortest is used, and of those the
  one that's written first.
- A record that one declaration needs several times for the same function is explained once.
- No type is chosen by default. A call such as `show([])` is rejected, with `?` for the unknown type,
  even if there's only one impl that it could mean. It's accepted if the unknown type makes no
  difference, as with an `impl Show[List[a]]` that has no `where` clause.
- A `let` has one type, and isn't generic. A record's type has to be known, from what's to the left,
  before one of its fields is read.
- Types and interfaces share one set of names, and functions and methods another. A local may hide
  a function or a method. A match can't have an arm that nothing reaches.
- Evaluation is strict and from left to right. `/` rounds toward zero. Overflow, division by zero
  and more than 5,000,000 unfinished expressions end a run with an error. Tail calls don't count.
- A text's escapes are `\n`, `\t`, `\"` and `\\`, and it can't hold other control characters, or
  marks that change the direction of text.
- A comment runs to the next line feed, so a carriage return alone doesn't end it. A byte order mark
  is skipped at the very start of a file.
- An expression or a type may nest 1,000 levels deep, in the source and in the output, so that the
  compiler's stack can't overflow. Each operator in a chain is a level, and so is each parent on a
  route. A list's items and a run of `let`s aren't.
