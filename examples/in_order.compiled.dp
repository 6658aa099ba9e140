record Eq[a] {
  equal: fn(a, a) -> Bool,
}

record Ord[a] {
  parent_Eq: Eq[a],
  less: fn(a, a) -> Bool,
}

# This builds the record of impl Eq[Int].
fn eq_Int() -> Eq[Int] = Eq { equal: fn(x: Int, y: Int) => x == y }

# This builds the record of impl Eq[List[a]].
# equal needs Eq[a], and gets eq_a
#   Eq[a] is assumed, so the caller passes it
# equal needs Eq[List[a]], and gets eq_List(eq_a)
#   Eq[List[a]] is built by impl Eq[List[a]]
#     Eq[a] is assumed, so the caller passes it
fn eq_List(eq_a: Eq[a]) -> Eq[List[a]] = Eq {
  equal: fn(xs: List[a], ys: List[a]) => match xs {
    Nil => match ys {
      Nil => True,
      _ => False,
    },
    Cons(x, xs) => match ys {
      Nil => False,
      Cons(y, ys) => eq_a.equal(x, y) && eq_List(eq_a).equal(xs, ys),
    },
  },
}

# This builds the record of impl Ord[Int].
# impl Ord[Int] needs Eq[Int], and gets eq_Int()
#   Eq[Int] is built by impl Eq[Int]
fn ord_Int() -> Ord[Int] = Ord { parent_Eq: eq_Int(), less: fn(x: Int, y: Int) => x < y }

# equal needs Eq[List[a]], and gets eq_List(ord_a.parent_Eq)
#   Eq[List[a]] is built by impl Eq[List[a]]
#     Eq[a] is a parent of Ord[a]
#       Ord[a] is assumed, so the caller passes it
# sorted_pair needs Ord[a], and gets ord_a
#   Ord[a] is assumed, so the caller passes it
fn is_in_order(ord_a: Ord[a], x: a, y: a) -> Bool =
  eq_List(ord_a.parent_Eq).equal(sorted_pair(ord_a, x, y), [x, y])

# is_in_order needs Ord[Int], and gets ord_Int()
#   Ord[Int] is built by impl Ord[Int]
fn main() -> Text =
  if is_in_order(ord_Int(), 1, 2) then "in order"
  else "out of order"

# less needs Ord[a], and gets ord_a
#   Ord[a] is assumed, so the caller passes it
fn sorted_pair(ord_a: Ord[a], x: a, y: a) -> List[a] = if ord_a.less(y, x) then [y, x] else [x, y]
