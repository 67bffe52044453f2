// Keeps the fit's tree balanced, as an AVL tree whose leaves are never nearly empty. Every level
// holds its own copy of the blocks, so spare levels and leaves would cost memory as well as time.
// Only the order of the scores shapes the tree, and the gaps between them play no part.
part of tree

// A leaf is split as soon as it fills the largest `leaf_room`.
const max_leaf_size = 63

// With a smaller one, joining three leaves could lower a node by two levels at once.
const min_leaf_size = 24

// The room that a leaf's list should have for `size` points. Lists of every size in between would
// leave gaps in the heap that new pairs can't use. For speed, the usual sizes are tested first.
fn leaf_room(size: Size) -> Size {
  if size > 32 { return 64 }
  if size > 16 { return 32 }
  if size > 8 { return 16 }
  if size > 4 { return 8 }
  if size > 0 { 4 } else { 0 }
}

// No memory could hold a balanced tree that's any higher.
type Height = Int where 0 <= it <= 100

fn height_of(content: Content) -> Int {
  if content is :branch(_, below, above) { 1 + max(below.height, above.height) } else { 0 }
}

fn is_underfull(content: Content) -> Bool {
  content is :leaf(points) and points.size < min_leaf_size
}

spec fn is_balanced(content: Content) -> Bool {
  match content {
    :leaf(points) => points.size <= max_leaf_size
    :branch(_, below, above) =>
      (below.height - above.height).abs() <= 1 and is_filled(below) and is_filled(above)
  }
}

spec fn is_filled(node: Node) -> Bool { points_of(node.content).size >= min_leaf_size }

// What one pair, coming or going, can make of a balanced node.
spec fn is_nearly_balanced(content: Content) -> Bool {
  match content {
    :leaf(points) => points.size <= max_leaf_size + 1
    :branch(_, below, above) => if is_filled(below) and is_filled(above) {
      (below.height - above.height).abs() <= 2
    } else {
      (below.height - above.height).abs() <= 1
        and points_of(below.content).size >= min_leaf_size - 1
        and points_of(above.content).size >= min_leaf_size - 1
    }
  }
}

// Mends a node after one pair has come or gone beneath it. It's inline for speed, since it runs at
// every level.
inline fn rebalance(edit content: Content) {
  proved require is_sorted(content) and is_nearly_balanced(content)
  claim is_sorted(content) and is_balanced(content) and points_of(content) == points_of(old content)
  claim if is_balanced(old content) {
    height_of(content) == height_of(old content)
  } else if (old content) is :leaf(_) {
    height_of(content) == 1
  } else {
    -1 <= height_of(content) - height_of(old content) <= 0
  }

  match content {
    :leaf(points) => if points.size > max_leaf_size { content = spread(points) }
    :branch(_, below, above) => {
      if is_underfull(below.content) or is_underfull(above.content) {
        content = spread(list_points(content))
      } else if (below.height - above.height).abs() > 1 {
        content = rotated(replace(edit content, :leaf([])))
      }
    }
  }
}

fn list_points(content: Content) -> List<Block> {
  claim result == points_of(content)

  match content {
    :leaf(points) => points
    :branch(_, below, above) => list_points(below.content) + list_points(above.content)
  }
}

// Shares `points` evenly among new leaves.
fn spread(points: [Block]) -> Content {
  proved require are_points(points) and points.size <= 4 * max_leaf_size
  decreases points.size
  claim points_of(result) == points and is_sorted(result) and is_balanced(result)
  claim height_of(result) == Int(points.size > max_leaf_size) + Int(points.size > 2 * max_leaf_size)

  if points.size > max_leaf_size {
    middle = points.size / 2
    return :branch(
      points[middle].low,
      node_of(spread(points[..middle])),
      node_of(spread(points[middle..])),
    )
  }

  var leaf = List<Block>()
  leaf.reserve_exact(leaf_room(points.size))
  leaf.extend(points)
  :leaf(leaf)
}

// Moves part of the higher side of a branch over to the lower side.
fn rotated(take content: Content) -> Content {
  proved require is_sorted(content)
    and content is :branch(_, below, above)
    and is_filled(below)
    and is_filled(above)
    and (below.height - above.height).abs() == 2
  claim points_of(result) == points_of(old content) and is_sorted(result) and is_balanced(result)
  claim -1 <= height_of(result) - height_of(old content) <= 0

  (below, pivot, above) = parts_of(content)
  if below.height > above.height {
    (outer, lower, inner) = parts_of(take below.content)
    if inner.height <= outer.height { return :branch(lower, outer, branch_of(inner, pivot, above)) }
    (first, middle, second) = parts_of(take inner.content)
    :branch(middle, branch_of(outer, lower, first), branch_of(second, pivot, above))
  } else {
    (inner, upper, outer) = parts_of(take above.content)
    if inner.height <= outer.height { return :branch(upper, branch_of(below, pivot, inner), outer) }
    (first, middle, second) = parts_of(take inner.content)
    :branch(middle, branch_of(below, pivot, first), branch_of(second, upper, outer))
  }
}

fn parts_of(take content: Content) -> (Node, Score, Node) {
  :branch(pivot, below, above) = take content else panic("a node with any height is a branch")
  (below, pivot, above)
}

fn branch_of(take below: Node, pivot: Score, take above: Node) -> Node {
  proved require is_sorted(:branch(pivot, below, above))
  proved require is_balanced(:branch(pivot, below, above))

  node_of(:branch(pivot, below, above))
}

fn node_of(take content: Content) -> Node {
  proved require is_sorted(content) and is_balanced(content)

  Node { height: height_of(content), content }
}
