#!/bin/sh
# Runs large and deeply nested programs through the built program, $PROGRAM.
set -eu

# Prints a template once for each number from 1 to $1. In it, @ is the number and ~ the one before.
numbered() {
  replacement=$(echo "$2" | sed 's/@/\\1/g; s/~/\\2/g')
  seq "$1" | awk '{ print $1, $1 - 1 }' | sed "s/\(.*\) \(.*\)/$replacement/"
}

expect_output() {
  output=$("$PROGRAM" run "$1")
  [ "$output" = "$2" ] || { echo "$1: expected $2, but got $output"; exit 1; }
}

expect_failure() {
  code=0
  "$PROGRAM" run "$1" 2> err || code=$?
  if [ "$code" != "$2" ] || ! grep -qF -- "$3" err; then
    echo "$1: expected exit code $2 and '$3', but got $code: $(cat err)"
    exit 1
  fi
}

cat > library <<'END'
interface Weigh[a] { fn weigh(x: a) -> Int }
impl Weigh[Int] { fn weigh(x: Int) -> Int = x }
impl Weigh[List[a]] where Weigh[a] { fn weigh(xs: List[a]) -> Int = total(xs) }
fn total(xs: List[a]) -> Int where Weigh[a] = match xs { Nil => 0, Cons(x, r) => weigh(x) + total(r) }
fn main() -> Text = int_to_text(answer())
END

# 30,000 declarations, one on each line, compile to the same thing when they're reversed.
{
  numbered 10000 'type T@ = C@'
  numbered 10000 'impl Weigh[T@] { fn weigh(x: T@) -> Int = @ }'
  numbered 10000 'fn f@() -> Int = weigh([[C@]]) + f~()'
  echo 'fn f0() -> Int = 0'
  echo 'fn answer() -> Int = f10000()'
} > lines
cat library lines > many.dp
sort -r lines | cat - library > reversed.dp
"$PROGRAM" compile many.dp > compiled.dp
"$PROGRAM" compile reversed.dp | cmp - compiled.dp
expect_output compiled.dp 50005000

# Without its impls, it gets the first ten errors in the file, of four lines each, and a count.
grep -v '^impl Weigh.T' many.dp > lacking.dp
expect_failure lacking.dp 1 'lacking.dp:10015:19: error: missing requirement Weigh[T10]'
[ "$(wc -l < err)" -eq 41 ]
[ "$(tail -n 1 err)" = 'and 9990 more' ]

{ cat library; echo 'fn answer() -> Int = weigh(['; numbered 200000 '@,'; echo '])'; } > long.dp
expect_output long.dp 20000100000

nested() {
  cat library
  echo 'fn answer() -> Int = weigh('; numbered "$1" '['; echo 7; numbered "$1" ']'; echo ')'
}

nested 990 > deep.dp
expect_output deep.dp 7
nested 100000 > too_deep.dp
expect_failure too_deep.dp 1 'more than 1000 levels deep'

ancestors() {
  cat library
  echo 'interface I0[a] extends Weigh[a] {}'
  numbered "$1" 'interface I@[a] extends I~[a] {}'
  echo "fn far(x: a) -> Int where I$1[a] = weigh(x)"
  echo 'fn answer() -> Int = 7'
}

ancestors 990 > ancestors.dp
expect_output ancestors.dp 7
ancestors 20000 > too_many_ancestors.dp
expect_failure too_many_ancestors.dp 1 'more than 1000 levels deep'

{
  cat library
  echo 'fn count(n: Int) -> Int = if n == 0 then 0 else 1 + count(n - 1)'
  echo 'fn answer() -> Int = count(4999900)'
} > recursion.dp
expect_output recursion.dp 4999900

{ cat library; echo 'fn answer() -> Int = 1 + answer()'; } > endless.dp
expect_failure endless.dp 4 'the recursion is too deep'

cat > derivable <<'END'
interface Eq[a] { fn equal(x: a, y: a) -> Bool }
interface Ord[a] extends Eq[a] { fn less(x: a, y: a) -> Bool }
interface Show[a] { fn show(x: a) -> Text }
impl Eq[Int] { fn equal(x: Int, y: Int) -> Bool = x == y }
impl Ord[Int] { fn less(x: Int, y: Int) -> Bool = x < y }
impl Show[Int] { fn show(x: Int) -> Text = int_to_text(x) }
fn least(x: a, y: a) -> Text where Ord[a], Show[a] =
  if equal(x, y) then "same" else show(if less(x, y) then x else y)
END

{
  cat derivable
  echo 'type T[a] = C0'; numbered 999 '| C@(a, T[a])'; echo 'derives Eq, Ord, Show'
  echo 'fn main() -> Text = least(C999(1, C0), C998(2, C0))'
} > constructors.dp
expect_output constructors.dp 'C998(2, C0)'

# A record may have more fields than an expression may have levels.
for width in 200 2000; do
  {
    cat derivable
    echo 'record R {'; numbered "$width" 'f@: Int,'; echo 'last: Int } derives Eq, Ord, Show'
    echo 'fn r(n: Int) -> R = R {'; numbered "$width" 'f@: @,'; echo 'last: n }'
    echo 'fn main() -> Text = least(r(2), r(1))'
  } > fields.dp
  expect_output fields.dp "R { $(numbered "$width" 'f@: @, ' | tr -d '\n')last: 1 }"
done

# Each type in this ring needs an assumption that only the first one's fields ask for.
{
  cat derivable
  echo 'type T0[a] = End(a) | Again(T1000[a]) derives Eq, Ord, Show'
  numbered 1000 'type T@[a] = Stop@ | C@(T~[a]) derives Eq, Ord, Show'
  echo 'fn main() -> Text = least(C1(End(2)), C1(End(1)))'
} > ring.dp
expect_output ring.dp 'C1(End(1))'
[ "$("$PROGRAM" compile ring.dp | grep -c '^# Derived: impl Ord.* where Ord\[a\]$')" = 1001 ]

# src/function_values.tests and src/joining_texts.tests bound the memory of smaller such runs.
cat derivable - > report.dp <<'END'
fn line(x: a) -> Text where Show[a] = show(x) ++ "\n"
fn report(n: Int, text: Text, format: fn(Int) -> Text) -> Text =
  if n == 0 then text else report(n - 1, text ++ format(n), line)
fn main() -> Text = report(1000000, "", line) ++ "0"
END
seq 1000000 -1 0 > expected
"$PROGRAM" run report.dp | cmp - expected

cat > indent.dp <<'END'
fn steps(n: Int, indent: Text) -> Text =
  if n == 0 then "" else indent ++ steps(n - 1, indent ++ "  ")
fn main() -> Text = steps(-1, "")
END
expect_failure indent.dp 4 'the recursion is too deep'

cat derivable - > list.dp <<'END'
type L = E | C(Int, L) derives Show
fn upto(n: Int, rest: L) -> L = if n == 0 then rest else upto(n - 1, C(n, rest))
fn opens(i: Int, n: Int, text: Text) -> Text =
  if i > n then text else opens(i + 1, n, text ++ "C(" ++ int_to_text(i) ++ ", ")
fn closes(n: Int, text: Text) -> Text = if n == 0 then text else closes(n - 1, text ++ ")")
fn agrees(n: Int) -> Bool = text_equal(show(upto(n, E)), closes(n, opens(1, n, "") ++ "E"))
fn main() -> Text = show(upto(2, E)) ++ (if agrees(1000000) then " same" else " different")
END
expect_output list.dp 'C(1, C(2, E)) same'
