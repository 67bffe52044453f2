// Helpers for the fit's tests, which are what grow and shrink the tree.

pub fn depth(node: Node) -> Int {
  match node.content {
    :leaf(_) => 0
    :branch(_, below, above) => 1 + max(depth(below), depth(above))
  }
}

// Checks that the tree is balanced, and that no leaf is left over from points that have gone.
pub fn expect_balance(node: Node) {
  expect node.height == depth(node)
  match node.content {
    :leaf(points) => { expect points.size < 64 }
    :branch(_, below, above) => {
      expect (below.height - above.height).abs() <= 1
      for side in [below, above] {
        if side.content is :leaf(points) { expect points.size >= 24 }
        expect_balance(side)
      }
    }
  }
}
