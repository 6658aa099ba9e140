# Equality is defined once for each type, and lists have it whenever their items do.
interface Eq[a] {
  fn equal(x: a, y: a) -> Bool
}

interface Ord[a] extends Eq[a] {
  fn less(x: a, y: a) -> Bool
}

impl Eq[Int] {
  fn equal(x: Int, y: Int) -> Bool = x == y
}

impl Ord[Int] {
  fn less(x: Int, y: Int) -> Bool = x < y
}

impl Eq[List[a]] where Eq[a] {
  fn equal(xs: List[a], ys: List[a]) -> Bool = match xs {
    Nil => match ys { Nil => True, _ => False },
    Cons(x, xs) => match ys { Nil => False, Cons(y, ys) => equal(x, y) && equal(xs, ys) },
  }
}

fn sorted_pair(x: a, y: a) -> List[a] where Ord[a] = if less(y, x) then [y, x] else [x, y]

fn is_in_order(x: a, y: a) -> Bool where Ord[a] = equal(sorted_pair(x, y), [x, y])

fn main() -> Text = if is_in_order(1, 2) then "in order" else "out of order"
