interface Show[a] { fn show(x: a) -> Text }

impl Show[Int] { fn show(x: Int) -> Text = int_to_text(x) }

# A list can be shown whenever its items can.
impl Show[List[a]] where Show[a] {
  fn show(xs: List[a]) -> Text = match xs {
    Nil => "end",
    Cons(x, rest) => show(x) ++ ", " ++ show(rest),
  }
}

fn main() -> Text = show([1, 2])
