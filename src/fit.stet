// The isotonic fit of all the pairs so far. A new pair can split a block as well as merge two, so
// this keeps a point for each different score, which is a block of that score's pairs.
//
// The points are in a tree, and each node remembers the blocks that its own points pool into.
// Pooling the blocks of two halves gives the same result as pooling all their points, so after a
// new pair, only the nodes on its path have to be pooled again.
import ./blocks { Block }
import ./pairs { Pair, Score, max_score }
import ./snapshot { Snapshot }

const max_leaf_size = 64

pub type Fit {
  pub readonly accepted: Int = 0,
  root: Node = Node { content: :leaf([]), is_stale: false },
}

// `pooled` is out of date while `is_stale`, so that pairs that are added together share one
// pooling.
type Node { content: Content, pooled: List<Block> = [], is_stale: Bool = true }

// The scores that are less than `pivot` are in `below`, and the rest are in `above`.
type Content = leaf(points: List<Block>) | branch(pivot: Score, below: Node, above: Node)

pub fn Fit.new() -> Fit { Fit {} }

pub fn Fit.add(edit self, more: [Pair]) {
  for pair in more { @root.add(pair, -max_score, max_score) }
  @root.refresh()
  @accepted += more.size
}

pub fn Fit.snapshot(self) -> Snapshot { Snapshot { accepted: @accepted, blocks: @root.pooled } }

fn new_leaf(take points: List<Block>) -> Node { Node { content: :leaf(points) } }

// `low` and `high` are the ends of the range that this node covers. A full leaf is split in the
// middle of its range, and not of its points. So the tree needs no rebalancing, and no order of
// scores can make it deeper than a score has bits.
fn Node.add(edit self, pair: Pair, low: Score, high: Score) {
  @is_stale = true
  if @content is :leaf(points) and points.size >= max_leaf_size {
    @content = split(points, (low >> 1) + (high >> 1))
  }

  match edit @content {
    :leaf(points) => add_to_points(edit points, pair)
    :branch(pivot, below, above) => {
      if pair.score < pivot { below.add(pair, low, pivot) } else { above.add(pair, pivot, high) }
    }
  }
}

fn split(points: [Block], pivot: Score) -> Content {
  at = points.partition_point(point => point.low < pivot)
  :branch(pivot, new_leaf(copy points[..at]), new_leaf(copy points[at..]))
}

fn add_to_points(edit points: List<Block>, pair: Pair) {
  at = points.partition_point(point => point.low < pair.score)
  if at < points.size and points[at].low == pair.score {
    points[at] = points[at].merged_with(blocks.of_pair(pair))
  } else {
    points.insert(at, blocks.of_pair(pair))
  }
}

fn Node.refresh(edit self) {
  if not @is_stale { return }
  @pooled.clear()
  match edit @content {
    :leaf(points) => blocks.extend_pooled(edit @pooled, points)
    :branch(_, below, above) => {
      below.refresh()
      above.refresh()
      @pooled.extend(below.pooled)
      blocks.join_pooled(edit @pooled, above.pooled)
    }
  }

  @is_stale = false
}
