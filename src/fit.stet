// The isotonic fit of the pairs that are held, and the window that decides which those are. Long
// changes let other tasks run, so a fit needs one owner, who shows it to nobody partway.
part fit_drop, fit_proofs

import ./blocks { Block, tallies }
import ./counts { are_counts_of, are_points, differ_by, positives_at, total_weight, weight_at }
import ./isotonic { fit_of, sum_over }
import ./least_squares { Answers, answer_for, mean_at, squared_error }
import ./pair_queue { PairQueue }
import ./pairs { Pair, Score }
import ./snapshot { Snapshot }
import ./tree { Node }
import ./turns { let_others_run, pairs_per_turn }
import ./window { WindowSize, window_allows }

pub type Fit {
  pub readonly accepted: Int = 0,
  pub readonly forgotten: Int = 0,  // how many of the oldest pairs are no longer held
  pub readonly history: ProofOnly<List<Pair>> = proof_only([]),  // every pair so far, in order
  pub readonly window: WindowSize?,
  queue: PairQueue = PairQueue(),  // the held pairs, but only if there's a window
  root: Node = Node(),
}
  claim not @root.is_stale
  claim 0 <= @forgotten <= @accepted and @accepted == @history.size
  claim are_counts_of(@root.points(), @history[@forgotten..])
  claim window_allows(@window, @accepted, @accepted - @forgotten)
  claim @window is none or @queue.items() == @history[@forgotten..]

// The held pairs are always the latest ones.
pub spec fn Fit.held(self) -> [Pair] { @history[@forgotten..] }

// The different scores that are held, in order, each with its pairs.
pub spec fn Fit.points(self) -> [Block] { @root.points() }

pub fn Fit.new(window: WindowSize? = none) -> Fit {
  claim result.points().is_empty() and result.history.is_empty() and result.window == window

  Fit { window }
}

// Lets other tasks run meanwhile, but adds every pair even if this task is canceled.
pub fn Fit.add(edit self, more: [Pair]) {
  claim @history == old @history + more and @window == old @window

  // Only the pairs that no longer fit in the window are forgotten.
  claim @forgotten == forgotten_within(@window, @accepted, old @forgotten)

  // Each held pair is counted once, at its own score and with its own outcome.
  claim @accepted == old @accepted + more.size
  claim are_counts_of(@points(), @held())

  for some_pairs in more.chunks(pairs_per_turn) {
    invariant @history + _rest.remaining().flat_map(chunk => chunk) == old @history + more

    @add_in_one_turn(some_pairs)
    _ = let_others_run()
  }
}

fn Fit.add_in_one_turn(edit self, more: [Pair]) {
  claim @history == old @history + more and @window == old @window
  claim @forgotten == forgotten_within(@window, @accepted, old @forgotten)

  for at, pair in more {
    invariant are_counts_of(@root.points(), @history[@forgotten..] + more[..at])

    @root.add(pair)
  }

  @accepted += more.size
  @history = proof_only(@history + more)
  if @window is some(size) {
    @queue.extend(more)
    excess = max(@accepted - @forgotten - size, 0)
    remove_oldest(edit @root, edit @queue, excess)
    @forgotten += excess
  }

  @root.refresh()
}

// Forgets the `count` oldest of the held pairs, and lets other tasks run meanwhile. If this task is
// canceled, it returns false, having forgotten every pair as the quickest way to stop.
pub fn Fit.forget(edit self, count: Int) -> Bool {
  proved require @window is not none and 0 <= count <= @accepted - @forgotten
  claim result == not (let_others_run returned false)
  claim @forgotten == if result { old @forgotten + count } else { @accepted }
  claim @history == old @history and @window == old @window

  if remove_by_range(edit @root, edit @queue, count) and refresh_in_parts(edit @root) {
    @forgotten += count
    return true
  }

  self = Fit { accepted: @accepted, forgotten: @accepted, history: @history, window: @window }
  false
}

// The pairs that won't fit have to be forgotten first, which may take many turns.
pub fn Fit.resize(edit self, size: WindowSize) {
  proved require @window is not none and @accepted - @forgotten <= size
  claim @window == size and @history == old @history and @forgotten == old @forgotten

  @window = size
}

// How many pairs are forgotten once the rest fit in `window`.
pub spec fn forgotten_within(window: WindowSize?, accepted: Int, forgotten: Int) -> Int {
  if window is some(size) { max(forgotten, accepted - size) } else { forgotten }
}

pub fn Fit.snapshot(self) -> Snapshot {
  claim result.accepted == @accepted and result.held == @held().size and result.window == @window
  claim tallies(result.blocks) == fit_of(tallies(@points())) and result.credited is none

  proof isotonic.fit_keeps_rules(tallies(@points()))

  // Without these steps, the search for the total gets lost among the claims about the history.
  proof weights_agree(@points())
  proof weights_agree(@root.pooled)
  Snapshot(@accepted, @accepted - @forgotten, @root.pooled, @window)
}
