// Takes forgotten pairs out of the tree and the queue. Nobody sees that until it's done, so the
// tree is only pooled at the end.
part of fit

// Takes out the `count` oldest pairs, in their order of arrival. This is for the few that one turn
// of an upload pushes out. An upload has to finish even after a cancel, which `remove_by_range`
// doesn't.
fn remove_oldest(edit root: Node, edit queue: PairQueue, count: Int) {
  proved require 0 <= count <= queue.items().size
  proved require are_counts_of(root.points(), queue.items())
  claim queue.items() == (old queue).items()[count..]
  claim are_counts_of(root.points(), queue.items())

  for _ in 0..count { root.remove(queue.pop()) }
}

// Does the same for a drop, which may have millions of pairs, so it takes turns and stops if the
// task is canceled. It takes the pairs out a range of scores at a time, since in their order of
// arrival each would wait for a different part of a large tree to be read from memory.
fn remove_by_range(edit root: Node, edit queue: PairQueue, count: Int) -> Bool {
  proved require 0 <= count <= queue.items().size
  proved require are_counts_of(root.points(), queue.items())
  claim result == not (let_others_run returned false)
  claim if result {
    queue.items() == (old queue).items()[count..] and are_counts_of(root.points(), queue.items())
  }

  // The pairs move from queue to queue, so this takes little memory. The highest range goes first,
  // and needn't wait. In a small tree it's the only one.
  pivots = root.range_pivots(count)
  var waiting = List.filled(pivots.size, PairQueue())
  for done in 0..count {
    invariant queue.items() == (old queue).items()[done..]
    invariant are_counts_of(root.points(), pairs_in(waiting) + queue.items())

    pair = queue.pop()
    range_index = pivots.partition_point(pivot => pivot <= pair.score)
    if range_index < waiting.size {
      spec before = pairs_in(waiting) + [pair] + queue.items()
      set_aside(edit waiting, range_index, pair)
      proof counts_ignore_order(root.points(), before, pairs_in(waiting) + queue.items())
    } else {
      spec before = root.points()
      root.remove(pair)
      proof rest_are_counted(before, root.points(), pairs_in(waiting), [pair], queue.items())
    }

    if done % pairs_per_turn == 0 and not let_others_run() { return false }
  }

  while waiting.pop() is some(range_pairs) {
    invariant are_counts_of(root.points(), pairs_in(waiting) + queue.items())

    spec before = root.points()
    spec gone = range_pairs.items()
    if not remove_range(edit root, range_pairs) { return false }
    proof rest_are_counted(before, root.points(), pairs_in(waiting), gone, queue.items())
  }

  true
}

spec fn pairs_in(queues: [PairQueue]) -> [Pair] { queues.flat_map(queue => queue.items()) }

// This is just a push. The proof needs it apart from its caller's loop, and speed needs it inline.
inline fn set_aside(edit waiting: List<PairQueue>, at: Int, pair: Pair) {
  proved require 0 <= at < waiting.size
  claim is_permutation(pairs_in(waiting), pairs_in(old waiting) + [pair])

  spec (lower, higher) = (pairs_in(waiting[..at]), pairs_in(waiting[at + 1..]))
  prove pairs_in(waiting) == lower + waiting[at].items() + higher
  waiting[at].push(pair)
  prove pairs_in(waiting) == lower + waiting[at].items() + higher
}

// Takes one range's pairs out of the tree, unless the task is canceled.
fn remove_range(edit root: Node, take range_pairs: PairQueue) -> Bool {
  claim result == not (let_others_run returned false)
  claim if result {
    differ_by((old root).points(), root.points(), (old range_pairs).items())
  }

  var done = 0
  while not range_pairs.is_empty() {
    invariant 0 <= done <= (old range_pairs).items().size
      and range_pairs.items() == (old range_pairs).items()[done..]
    invariant differ_by((old root).points(), root.points(), (old range_pairs).items()[..done])

    root.remove(range_pairs.pop())
    done += 1
    if done % pairs_per_turn == 0 and not let_others_run() { return false }
  }

  true
}

// Does what `refresh` does, unless the task is canceled.
fn refresh_in_parts(edit root: Node) -> Bool {
  claim result == not (let_others_run returned false)
  claim root.points() == (old root).points()
  claim if result { not root.is_stale }

  while root.is_stale {
    root.refresh_part()
    if not let_others_run() { return false }
  }

  true
}
