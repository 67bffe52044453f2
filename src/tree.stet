// The tree that a fit's pairs are counted in. A pair can split a block as well as merge two, so it
// keeps a point for each different score, which is a block of that score's pairs.
//
// Each node remembers the blocks that its own points pool into. Pooling the blocks of two halves
// gives the same result as pooling all their points, so after a pair comes or goes, only the nodes
// on its path have to be pooled again.
part tree_balance

import ./blocks { Block, tallies }
import ./counts { are_points, differ_by }
import ./isotonic { fit_of }
import ./pairs { Pair, Score }

const max_pooling_height = 6  // so that at most 64 leaves are pooled in a turn
const max_range_height = 8    // so that a range's leaves, at most 256, fit in a processor's cache
const min_range_pairs = 1000  // so that a small drop doesn't pay for all of a large tree's ranges

// `pooled` is out of date while `is_stale`, so that pairs that are added together share one
// pooling.
pub type Node {
  content: Content,
  height: Height = 0,
  pub readonly pooled: List<Block> = [],
  pub readonly is_stale: Bool = true,
}
  claim is_sorted(@content)
  claim is_balanced(@content) and @height == height_of(@content)
  claim @is_stale or tallies(@pooled) == fit_of(tallies(points_of(@content)))

// The scores that are less than `pivot` are in `below`, and the rest are in `above`.
type Content = leaf(points: List<Block>) | branch(pivot: Score, below: Node, above: Node)

// The different scores beneath this node, in order, each with its pairs.
pub spec fn Node.points(self) -> [Block] { points_of(@content) }

spec fn points_of(content: Content) -> [Block] {
  match content {
    :leaf(points) => points
    :branch(_, below, above) => points_of(below.content) + points_of(above.content)
  }
}

spec fn is_sorted(content: Content) -> Bool {
  are_points(points_of(content))
    and if content is :branch(pivot, below, above) {
      (every point in points_of(below.content) { point.low < pivot })
        and (every point in points_of(above.content) { point.low >= pivot })
    }
}

pub fn Node.new() -> Node {
  claim result.points().is_empty() and not result.is_stale

  Node { content: :leaf([]), is_stale: false }
}

pub fn Node.add(edit self, pair: Pair) {
  claim differ_by(@points(), (old self).points(), [pair])
  claim every point in @points() { point.low == pair.score or (old self).points().has(point) }

  claim 0 <= @height - old @height <= 1
  claim @points().size >= (old self).points().size

  @is_stale = true
  match edit @content {
    :leaf(points) => add_to_points(edit points, pair)
    :branch(pivot, below, above) => {
      if pair.score < pivot { below.add(pair) } else { above.add(pair) }
    }
  }

  rebalance(edit @content)
  @height = height_of(@content)
}

fn add_to_points(edit points: List<Block>, pair: Pair) {
  proved require are_points(points)
  claim are_points(points) and differ_by(points, old points, [pair])
  claim every point in points { point.low == pair.score or (old points).has(point) }

  at = points.partition_point(point => point.low < pair.score)
  if at < points.size and points[at].low == pair.score {
    points[at] = points[at].merged_with(blocks.of_pair(pair))
  } else {
    points.insert(at, blocks.of_pair(pair))
  }
}

spec fn has_no_new_score(after: [Block], before: [Block]) -> Bool {
  every point in after {
    any other in before { other.low == point.low }
  }
}

// Gives back the memory that the pair took, so that a range that the scores have left costs
// nothing.
pub fn Node.remove(edit self, pair: Pair) {
  claim differ_by((old self).points(), @points(), [pair])
  claim has_no_new_score(@points(), (old self).points())
  claim 0 <= old @height - @height <= 1
  claim @points().size >= (old self).points().size - 1

  @is_stale = true
  @pooled = []  // It may once have been much longer, and would keep that room.
  match edit @content {
    :leaf(points) => remove_from_points(edit points, pair)
    :branch(pivot, below, above) => {
      if pair.score < pivot { below.remove(pair) } else { above.remove(pair) }
    }
  }

  rebalance(edit @content)
  @height = height_of(@content)
}

fn remove_from_points(edit points: List<Block>, pair: Pair) {
  proved require are_points(points)
  claim are_points(points) and differ_by(old points, points, [pair])
  claim has_no_new_score(points, old points)

  at = points.partition_point(point => point.low < pair.score)
  if points[at] == blocks.of_pair(pair) {
    points.remove(at)
    if points.size == leaf_room(points.size) { points.shrink_to_fit() }
  } else {
    points[at] = points[at].without(pair)
  }
}

pub fn Node.refresh(edit self) {
  claim not @is_stale and @points() == (old self).points() and @height == old @height

  if not @is_stale { return }
  @pooled.clear()
  match edit @content {
    :leaf(points) => blocks.extend_pooled(edit @pooled, points)
    :branch(_, below, above) => {
      below.refresh()
      above.refresh()
      spec lower = tallies(points_of(below.content))
      spec upper = tallies(points_of(above.content))
      proof isotonic.fit_keeps_rules(upper)
      proof isotonic.halves_pool_alike(lower, upper)
      prove tallies(points_of(below.content) + points_of(above.content)) == lower + upper

      // Many levels may hold the same blocks, so lists that doubled would all do so at once.
      @pooled.reserve_exact(below.pooled.size + above.pooled.size)
      @pooled.extend(below.pooled)
      blocks.join_pooled(edit @pooled, above.pooled)
    }
  }

  @is_stale = false
}

// Does one turn's share of `refresh`.
pub fn Node.refresh_part(edit self) {
  claim @points() == (old self).points() and @height == old @height

  if @height > max_pooling_height and edit @content is :branch(_, below, above) {
    if below.is_stale { return below.refresh_part() }
    if above.is_stale { return above.refresh_part() }
  }

  @refresh()
}

// Returns the rising scores that divide this node into ranges, for a drop of `count` of its pairs.
pub fn Node.range_pivots(self, count: Int) -> List<Score> {
  :branch(pivot, below, above) = @content else return []
  if @height <= max_range_height or count / 2 < min_range_pairs { return [] }
  below.range_pivots(count / 2) + [pivot] + above.range_pivots(count / 2)
}
