# The compiler writes the impls for Tree and Point.
type Tree[a] = Leaf | Node(Tree[a], a, Tree[a]) derives Eq, Ord, Show
record Point { x: Int, y: Int } derives Eq, Ord, Show

interface Eq[a] { fn equal(x: a, y: a) -> Bool }
interface Ord[a] extends Eq[a] { fn less(x: a, y: a) -> Bool }
interface Show[a] { fn show(x: a) -> Text }

impl Eq[Int] { fn equal(x: Int, y: Int) -> Bool = x == y }
impl Ord[Int] { fn less(x: Int, y: Int) -> Bool = x < y }
impl Show[Int] { fn show(x: Int) -> Text = int_to_text(x) }

fn main() -> Text =
  let first = Node(Leaf, Point { x: 1, y: 9 }, Leaf) in
  let second = Node(Leaf, Point { x: 2, y: 0 }, Leaf) in
  show(if less(first, second) then first else second)
