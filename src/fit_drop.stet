// Drops many pairs at once. Nobody sees a drop until it's done, so the tree is only pooled at the
// end. The pairs are also taken out a range of scores at a time, since in their order of arrival
// each would wait for a different part of a large tree to be read from memory.
part of fit

const pairs_per_pause = 100
const max_pooling_height = 6  // so that at most 64 leaves are pooled between pauses
const max_range_height = 8    // so that a range's leaves, at most 256, fit in a processor's cache
const min_range_pairs = 1000  // so that a small drop doesn't pay for all of a large tree's ranges

// Takes the `count` oldest pairs out of the tree and the queue, unless `pause` returns false.
fn remove_by_range(
  edit root: Node,
  edit queue: PairQueue,
  count: Int,
  pause: fn() -> Bool,
) -> Bool {
  proved require 0 <= count <= queue.items().size
  proved require are_counts_of(points_of(root.content), queue.items())
  claim if result {
    queue.items() == (old queue).items()[count..]
      and are_counts_of(points_of(root.content), queue.items())
      and total_weight(points_of(root.content)) == total_weight(points_of(old root.content)) - count
  }

  // The pairs move from queue to queue, so this takes little memory. The highest range goes first,
  // and needn't wait. In a small tree it's the only one.
  pivots = root.range_pivots(count)
  var waiting = List.filled(pivots.size, PairQueue())
  for done in 0..count {
    pair = queue.pop()
    range = pivots.partition_point(pivot => pivot <= pair.score)
    if range < waiting.size { waiting[range].push(pair) } else { root.remove(pair) }
    if done % pairs_per_pause == 0 and not pause() { return false }
  }

  var done = 0
  while edit waiting.last() is some(range) {
    if range.is_empty() {
      _ = waiting.pop()
    } else {
      root.remove(range.pop())
      done += 1
      if done % pairs_per_pause == 0 and not pause() { return false }
    }
  }

  true
}

// Returns the rising scores that divide this node into ranges, for a drop of `count` of its pairs.
fn Node.range_pivots(self, count: Int) -> List<Score> {
  :branch(pivot, below, above) = @content else return []
  if @height <= max_range_height or count / 2 < min_range_pairs { return [] }
  below.range_pivots(count / 2) + [pivot] + above.range_pivots(count / 2)
}

// Does a small part of `refresh`. Calling it until the node isn't stale does all of it.
fn Node.refresh_part(edit self) {
  claim points_of(@content) == points_of(old @content)

  if @height > max_pooling_height and edit @content is :branch(_, below, above) {
    if below.is_stale { return below.refresh_part() }
    if above.is_stale { return above.refresh_part() }
  }

  @refresh()
}
