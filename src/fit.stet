// The isotonic fit of the pairs that are held. A pair can split a block as well as merge two, so
// this keeps a point for each different score, which is a block of that score's pairs.
//
// The points are in a tree, and each node remembers the blocks that its own points pool into.
// Pooling the blocks of two halves gives the same result as pooling all their points, so after a
// pair comes or goes, only the nodes on its path have to be pooled again.
part fit_balance, fit_drop, fit_proofs

import tasks
import ./blocks { Block, tallies }
import ./counts { are_counts_of, are_points, differ_by, positives_at, total_weight, weight_at }
import ./isotonic { fit_of, sum_over }
import ./least_squares { Answers, answer_for, mean_at, squared_error }
import ./pair_queue { PairQueue }
import ./pairs { Pair, Score }
import ./snapshot { Snapshot, is_within }
import ./window { WindowSize }

pub type Fit {
  pub readonly accepted: Int = 0,
  pub readonly forgotten: Int = 0,  // how many of the oldest pairs are no longer held
  pub readonly history: ProofOnly<List<Pair>> = proof_only([]),  // every pair so far, in order
  pub readonly window: WindowSize?,
  queue: PairQueue = PairQueue(),  // the held pairs, but only if there's a window
  root: Node = Node { content: :leaf([]), is_stale: false },
}
  claim not @root.is_stale
  claim 0 <= @forgotten <= @accepted and @accepted == @history.size
  claim are_counts_of(points_of(@root.content), @history[@forgotten..])
  claim is_within(@window, @accepted, @accepted - @forgotten)
  claim @window is none or @queue.items() == @history[@forgotten..]

// The held pairs are always the latest ones.
pub spec fn Fit.held(self) -> [Pair] { @history[@forgotten..] }

// The different scores that are held, in order, each with its pairs.
pub spec fn Fit.points(self) -> [Block] { points_of(@root.content) }

// `pooled` is out of date while `is_stale`, so that pairs that are added together share one
// pooling.
type Node { content: Content, height: Height = 0, pooled: List<Block> = [], is_stale: Bool = true }
  claim is_sorted(@content)
  claim is_balanced(@content) and @height == height_of(@content)
  claim @is_stale or tallies(@pooled) == fit_of(tallies(points_of(@content)))

// The scores that are less than `pivot` are in `below`, and the rest are in `above`.
type Content = leaf(points: List<Block>) | branch(pivot: Score, below: Node, above: Node)

spec fn points_of(content: Content) -> [Block] {
  match content {
    :leaf(points) => points
    :branch(_, below, above) => points_of(below.content) + points_of(above.content)
  }
}

spec fn is_sorted(content: Content) -> Bool {
  are_points(points_of(content))
    and if content is :branch(pivot, below, above) {
      (every point in points_of(below.content) { point.low < pivot })
        and (every point in points_of(above.content) { point.low >= pivot })
    }
}

pub fn Fit.new(window: WindowSize? = none) -> Fit {
  claim result.points().is_empty() and result.history.is_empty() and result.window == window

  Fit { window }
}

pub fn Fit.add(edit self, more: [Pair]) {
  claim @history == old @history + more and @window == old @window

  // Only the pairs that no longer fit in the window are forgotten.
  claim @forgotten == forgotten_within(@window, @accepted, old @forgotten)

  // Each held pair is counted once, at its own score and with its own outcome.
  claim @accepted == old @accepted + more.size
  claim are_counts_of(@points(), @held())

  for at, pair in more {
    invariant are_counts_of(points_of(@root.content), @history[@forgotten..] + more[..at])

    @root.add(pair)
  }

  @accepted += more.size
  @history = proof_only(@history + more)
  if @window is some(size) {
    @queue.extend(more)
    excess = max(@accepted - @forgotten - size, 0)
    remove_oldest(edit @root, edit @queue, excess)
    @forgotten += excess
  }

  @root.refresh()
}

// Forgets the `count` oldest of the held pairs, and lets other tasks run meanwhile. If this task is
// canceled, it returns false, having forgotten every pair as the quickest way to stop.
pub fn Fit.forget(edit self, count: Int) -> Bool {
  proved require @window is not none and 0 <= count <= @accepted - @forgotten
  claim result == not (let_others_run returned false)
  claim @forgotten == if result { old @forgotten + count } else { @accepted }
  claim @history == old @history and @window == old @window

  if remove_by_range(edit @root, edit @queue, count) and refresh_in_parts(edit @root) {
    @forgotten += count
    return true
  }

  self = Fit { accepted: @accepted, forgotten: @accepted, history: @history, window: @window }
  false
}

// The pairs that won't fit have to be forgotten first, which may take many turns.
pub fn Fit.resize(edit self, size: WindowSize) {
  proved require @window is not none and @accepted - @forgotten <= size
  claim @window == size and @history == old @history and @forgotten == old @forgotten

  @window = size
}

// How many pairs are forgotten once the rest fit in `window`.
pub spec fn forgotten_within(window: WindowSize?, accepted: Int, forgotten: Int) -> Int {
  if window is some(size) { max(forgotten, accepted - size) } else { forgotten }
}

fn remove_oldest(edit root: Node, edit queue: PairQueue, count: Int) {
  proved require 0 <= count <= queue.items().size
  proved require are_counts_of(points_of(root.content), queue.items())
  claim queue.items() == (old queue).items()[count..]
  claim are_counts_of(points_of(root.content), queue.items())

  for _ in 0..count { root.remove(queue.pop()) }
}

pub fn Fit.snapshot(self) -> Snapshot {
  claim result.accepted == @accepted and result.held == @held().size and result.window == @window
  claim tallies(result.blocks) == fit_of(tallies(@points())) and result.credited is none

  proof isotonic.fit_keeps_rules(tallies(@points()))

  // Without these steps, the search for the total gets lost among the claims about the history.
  proof weights_agree(@points())
  proof weights_agree(@root.pooled)
  Snapshot(@accepted, @root.pooled, @forgotten, @window)
}

fn Node.add(edit self, pair: Pair) {
  claim differ_by(points_of(@content), points_of(old @content), [pair])
  claim every point in points_of(@content) {
    point.low == pair.score or points_of(old @content).has(point)
  }

  claim 0 <= @height - old @height <= 1
  claim points_of(@content).size >= points_of(old @content).size

  @is_stale = true
  match edit @content {
    :leaf(points) => add_to_points(edit points, pair)
    :branch(pivot, below, above) => {
      if pair.score < pivot { below.add(pair) } else { above.add(pair) }
    }
  }

  rebalance(edit @content)
  @height = height_of(@content)
}

fn add_to_points(edit points: List<Block>, pair: Pair) {
  proved require are_points(points)
  claim are_points(points) and differ_by(points, old points, [pair])
  claim every point in points { point.low == pair.score or (old points).has(point) }

  at = points.partition_point(point => point.low < pair.score)
  if at < points.size and points[at].low == pair.score {
    points[at] = points[at].merged_with(blocks.of_pair(pair))
  } else {
    points.insert(at, blocks.of_pair(pair))
  }
}

spec fn has_no_new_score(after: [Block], before: [Block]) -> Bool {
  every point in after {
    any other in before { other.low == point.low }
  }
}

// Gives back the memory that the pair took, so that a range that the scores have left costs
// nothing.
fn Node.remove(edit self, pair: Pair) {
  claim differ_by(points_of(old @content), points_of(@content), [pair])
  claim has_no_new_score(points_of(@content), points_of(old @content))
  claim 0 <= old @height - @height <= 1
  claim points_of(@content).size >= points_of(old @content).size - 1

  @is_stale = true
  @pooled = []  // It may once have been much longer, and would keep that room.
  match edit @content {
    :leaf(points) => remove_from_points(edit points, pair)
    :branch(pivot, below, above) => {
      if pair.score < pivot { below.remove(pair) } else { above.remove(pair) }
    }
  }

  rebalance(edit @content)
  @height = height_of(@content)
}

fn remove_from_points(edit points: List<Block>, pair: Pair) {
  proved require are_points(points)
  claim are_points(points) and differ_by(old points, points, [pair])
  claim has_no_new_score(points, old points)

  at = points.partition_point(point => point.low < pair.score)
  if points[at] == blocks.of_pair(pair) {
    points.remove(at)

    // Lists of every size in between would leave gaps in the heap that new pairs can't use.
    if points.size is 0 | 4 | 8 | 16 | 32 { points.shrink_to_fit() }
  } else {
    points[at] = points[at].without(pair)
  }
}

fn Node.refresh(edit self) {
  claim not @is_stale and points_of(@content) == points_of(old @content) and @height == old @height

  if not @is_stale { return }
  @pooled.clear()
  match edit @content {
    :leaf(points) => blocks.extend_pooled(edit @pooled, points)
    :branch(_, below, above) => {
      below.refresh()
      above.refresh()
      spec lower = tallies(points_of(below.content))
      spec upper = tallies(points_of(above.content))
      proof isotonic.fit_keeps_rules(upper)
      proof isotonic.halves_pool_alike(lower, upper)
      prove tallies(points_of(below.content) + points_of(above.content)) == lower + upper

      // Many levels may hold the same blocks, so lists that doubled would all do so at once.
      @pooled.reserve_exact(below.pooled.size + above.pooled.size)
      @pooled.extend(below.pooled)
      blocks.join_pooled(edit @pooled, above.pooled)
    }
  }

  @is_stale = false
}
