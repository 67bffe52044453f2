expect [0, 1, 4, 5, 8, 9, 16, 17, 32, 33, 63].map(size => leaf_room(size))
  == [0, 4, 4, 8, 8, 16, 16, 32, 32, 64, 64]

// This and the next are for fit.tests, which grows and shrinks the tree.
pub fn depth(node: Node) -> Int {
  match node.content {
    :leaf(_) => 0
    :branch(_, below, above) => 1 + max(depth(below), depth(above))
  }
}

// Checks that the tree is balanced, and that no leaf is left over from points that have gone.
pub fn expect_balance(node: Node) {
  expect node.height == depth(node)
  match node.content {
    :leaf(points) => { expect points.size < 64 }
    :branch(_, below, above) => {
      expect (below.height - above.height).abs() <= 1
      for side in [below, above] {
        if side.content is :leaf(points) { expect points.size >= 24 }
        expect_balance(side)
      }
    }
  }
}
