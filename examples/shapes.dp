# Prints and sorts values of several types, with one `show` and one `sort`.
type Shape = Square(Int) | Rectangle(Int, Int)
type Maybe[a] = None | Some(a)
record Pair[a, b] { left: a, right: b }

interface Show[a] { fn show(x: a) -> Text }
interface Eq[a] { fn equal(x: a, y: a) -> Bool }
interface Ord[a] extends Eq[a] { fn less(x: a, y: a) -> Bool }

impl Show[Int] { fn show(x: Int) -> Text = int_to_text(x) }
impl Eq[Int] { fn equal(x: Int, y: Int) -> Bool = x == y }
impl Ord[Int] { fn less(x: Int, y: Int) -> Bool = x < y }

impl Show[Text] { fn show(x: Text) -> Text = "\"" ++ x ++ "\"" }
impl Eq[Text] { fn equal(x: Text, y: Text) -> Bool = text_equal(x, y) }
impl Ord[Text] { fn less(x: Text, y: Text) -> Bool = text_less(x, y) }

impl Show[Shape] {
  fn show(shape: Shape) -> Text = match shape {
    Square(side) => "square " ++ show(side),
    Rectangle(width, height) => show(width) ++ " by " ++ show(height),
  }
}

impl Show[Maybe[a]] where Show[a] {
  fn show(maybe: Maybe[a]) -> Text = match maybe { None => "none", Some(x) => "some " ++ show(x) }
}

impl Show[List[a]] where Show[a] {
  fn show(xs: List[a]) -> Text = "[" ++ join(map(xs, show), ", ") ++ "]"
}

impl Show[Pair[a, b]] where Show[a], Show[b] {
  fn show(p: Pair[a, b]) -> Text = "(" ++ show(p.left) ++ ", " ++ show(p.right) ++ ")"
}

impl Eq[Pair[a, b]] where Eq[a], Eq[b] {
  fn equal(p: Pair[a, b], q: Pair[a, b]) -> Bool = equal(p.left, q.left) && equal(p.right, q.right)
}

impl Ord[Pair[a, b]] where Ord[a], Ord[b] {
  fn less(p: Pair[a, b], q: Pair[a, b]) -> Bool =
    if equal(p.left, q.left) then less(p.right, q.right) else less(p.left, q.left)
}

fn pair(left: a, right: b) -> Pair[a, b] = Pair { left: left, right: right }

fn map(xs: List[a], f: fn(a) -> b) -> List[b] = match xs {
  Nil => Nil,
  Cons(x, rest) => Cons(f(x), map(rest, f)),
}

fn join(texts: List[Text], between: Text) -> Text = match texts {
  Nil => "",
  Cons(text, rest) => match rest { Nil => text, _ => text ++ between ++ join(rest, between) },
}

fn insert(x: a, xs: List[a]) -> List[a] where Ord[a] = match xs {
  Nil => [x],
  Cons(y, rest) => if less(y, x) then Cons(y, insert(x, rest)) else Cons(x, xs),
}

fn sort(xs: List[a]) -> List[a] where Ord[a] = match xs {
  Nil => Nil,
  Cons(x, rest) => insert(x, sort(rest)),
}

fn main() -> Text =
  let shapes = [Some(Square(2)), None, Some(Rectangle(3, 4))] in
  let scores = [pair(2, "bo"), pair(1, "cy"), pair(2, "al")] in
  join([show(shapes), show(sort(scores)), show(map([[3, 1, 2], []], sort))], "\n")
