// Drops many pairs at once. Nobody sees a drop until it's done, so the tree is only pooled at the
// end. The pairs are also taken out a range of scores at a time, since in their order of arrival
// each would wait for a different part of a large tree to be read from memory.
part of fit

const pairs_per_turn = 100

spec fn pairs_in(queues: [PairQueue]) -> [Pair] { queues.flat_map(queue => queue.items()) }

// Takes the `count` oldest pairs out of the tree and the queue, unless the task is canceled.
fn remove_by_range(edit root: Node, edit queue: PairQueue, count: Int) -> Bool {
  proved require 0 <= count <= queue.items().size
  proved require are_counts_of(root.points(), queue.items())
  claim result == not (let_others_run returned false)
  claim if result {
    queue.items() == (old queue).items()[count..] and are_counts_of(root.points(), queue.items())
  }

  // The pairs move from queue to queue, so this takes little memory. The highest range goes first,
  // and needn't wait. In a small tree it's the only one.
  pivots = root.range_pivots(count)
  var waiting = List.filled(pivots.size, PairQueue())
  for done in 0..count {
    invariant queue.items() == (old queue).items()[done..]
    invariant are_counts_of(root.points(), pairs_in(waiting) + queue.items())

    pair = queue.pop()
    range = pivots.partition_point(pivot => pivot <= pair.score)
    if range < waiting.size {
      spec before = pairs_in(waiting) + [pair] + queue.items()
      set_aside(edit waiting, range, pair)
      proof counts_ignore_order(root.points(), before, pairs_in(waiting) + queue.items())
    } else {
      root.remove(pair)
      prove are_counts_of(root.points(), pairs_in(waiting) + queue.items())
    }

    if done % pairs_per_turn == 0 and not let_others_run() { return false }
  }

  while waiting.pop() is some(range) {
    invariant are_counts_of(root.points(), pairs_in(waiting) + queue.items())

    prove are_counts_of(root.points(), pairs_in(waiting) + range.items() + queue.items())
    if not remove_all(edit root, range) { return false }
  }

  true
}

fn set_aside(edit waiting: List<PairQueue>, at: Int, pair: Pair) {
  proved require 0 <= at < waiting.size
  claim is_permutation(pairs_in(waiting), pairs_in(old waiting) + [pair])

  spec (lower, higher) = (pairs_in(waiting[..at]), pairs_in(waiting[at + 1..]))
  prove pairs_in(waiting) == lower + waiting[at].items() + higher
  waiting[at].push(pair)
  prove pairs_in(waiting) == lower + waiting[at].items() + higher
}

fn remove_all(edit root: Node, take range: PairQueue) -> Bool {
  claim result == not (let_others_run returned false)
  claim if result {
    differ_by((old root).points(), root.points(), (old range).items())
  }

  var done = 0
  while not range.is_empty() {
    invariant 0 <= done <= (old range).items().size and range.items() == (old range).items()[done..]
    invariant differ_by((old root).points(), root.points(), (old range).items()[..done])

    root.remove(range.pop())
    done += 1
    if done % pairs_per_turn == 0 and not let_others_run() { return false }
  }

  true
}

// Does what `refresh` does, unless the task is canceled.
fn refresh_in_parts(edit root: Node) -> Bool {
  claim result == not (let_others_run returned false)
  claim root.points() == (old root).points()
  claim if result { not root.is_stale }

  while root.is_stale {
    root.refresh_part()
    if not let_others_run() { return false }
  }

  true
}

// Returns false if the task has been canceled. A claim can't name `tasks.yield_now` itself.
pub fn let_others_run() -> Bool { tasks.yield_now() }
