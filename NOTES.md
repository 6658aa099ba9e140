# Notes

## Open questions about the spec
- **What is the printed program written in?** The spec only says that it's runnable. It's in the
  source language, less interfaces, impls and `where`, and the command can run it.
- **What does "the program prints" mean for a reordering?** It could be the compiler or the compiled
  program, so it holds for both.
- **May a more specific implementation win over a general one?** The spec refuses any two that could
  apply to the same type, so no. Their own `where` clauses aren't considered either.

## Rules that must always hold
1. Every overloaded call gets the one implementation that applies to its type, or the record that
   its caller was given.
2. A call that can't get one is rejected, and I'm told a requirement that really is missing.
3. Two implementations that could apply to the same type are refused, and two that couldn't aren't.
4. Reordering my declarations changes neither the compiled program nor what it prints.
5. The compiled program has no overloading left, is well typed, and computes what my source means.
6. The search for an implementation always ends.
