// A finished fit, which is all that questions are answered from.
part snapshot_proofs

import ./blocks { Block, Probability, billionths, tallies }
import ./isotonic { fit_of }
import ./pairs { Score }
import ./smoothing { with_credits }
import ./window { WindowReport, WindowSize, window_allows }

// The fit of the last `held` of the first `accepted` pairs.
pub type Snapshot {
  pub readonly accepted: Int,
  pub readonly held: Int,
  pub readonly window: WindowSize?,
  pub readonly blocks: List<Block>,
  pub readonly credited: List<Block>? = none,  // what a smoothed snapshot answers from instead
}
  claim @blocks.sum(block => block.weight) == @held and are_rising(@blocks)
  claim window_allows(@window, @accepted, @held)
  claim if @credited is some(credited) { tallies(credited) == fit_of(with_credits(@blocks)) }

// The blocks are in order of score and don't overlap, and their means rise.
spec fn are_rising(all: [Block]) -> Bool {
  (every block in all { block.low <= block.high }) and every at in 1..all.size {
    all[at - 1].high < all[at].low
      and all[at - 1].positives * all[at].weight < all[at].positives * all[at - 1].weight
  }
}

pub fn Snapshot.new(
  accepted: Int,
  held: Int,
  take all: List<Block>,
  window: WindowSize? = none,
) -> Snapshot {
  proved require all.sum(block => block.weight) == held and are_rising(all)
  proved require window_allows(window, accepted, held)

  Snapshot { accepted, held, window, blocks: all }
}

// Returns the same fit, with smoothed answers.
pub fn Snapshot.smoothed(take self) -> Snapshot {
  claim result.credited is not none
  claim result.accepted == old @accepted and result.held == old @held
  claim result.window == old @window and result.blocks == old @blocks

  credited = smoothing.credit_and_pool(@blocks)
  Snapshot { ..self, credited }
}

// Returns none if the server has no window.
pub fn Snapshot.window_report(self) -> WindowReport? {
  claim (result is none) == (@window is none)
  claim if result is some(report) { report.accepted == @accepted and report.size == @window }
  claim if result is some(report) {
    report.held == @blocks.sum(block => block.weight) and report.held <= report.size
  }

  WindowReport { accepted: @accepted, held: @held, size: try @window }
}

// Returns the mean of the score's block, or of its credited block if the snapshot is smoothed.
// Returns none if no pairs are held.
pub fn Snapshot.calibrate(self, score: Score) -> Probability? {
  claim (result is none) == (@held == 0)
  claim if result is some(probability) { 0 <= probability <= 1 }
  claim if @credited is not none and result is some(probability) {
    0.000000001 <= probability <= 0.999999999
  }

  claim if @credited is none and result is some(probability) {
    is_mean_for(@blocks, score, probability)
  }

  claim if @credited is some(credited) and result is some(probability) {
    are_rising(credited)
      and not credited.is_empty()
      and probability.units == min(max(mean_for(credited, score).units, 1), 999_999_999)
  }

  if @blocks.is_empty() { return none }
  proof credited_blocks_rise(self)
  if @credited is some(credited) {
    smoothing.short_of_certain(mean_for(credited, score))
  } else {
    mean_for(@blocks, score)
  }
}

// It's the mean of the score's block. Between two blocks it's the lower one's, and beyond the ends
// the nearest one's.
spec fn is_mean_for(all: [Block], score: Score, mean: Probability) -> Bool {
  (every block in all {
    if block.low <= score <= block.high { mean.units == billionths(block) }
  })
    and (every at in 1..all.size {
      if all[at - 1].high < score < all[at].low { mean.units == billionths(all[at - 1]) }
    })
    and (if all.first() is some(first) and score < first.low { mean.units == billionths(first) })
    and (if all.last() is some(last) and score > last.high { mean.units == billionths(last) })
}

// Returns the mean of the last block that starts at or below `score`, or of the first block if they
// all start above it.
fn mean_for(all: [Block], score: Score) -> Probability {
  proved require not all.is_empty() and are_rising(all)
  claim is_mean_for(all, score, result)

  proof all_rise(all)
  started = all.partition_point(block => block.low <= score)
  all[max(started - 1, 0)].mean()
}
