// A finished fit, which is all that questions are answered from.
import ./blocks { Block, Probability, billionths, tallies }
import ./isotonic { fit_of }
import ./pairs { Score }
import ./smoothing { with_credits }
import ./window { WindowReport, WindowSize }

// The fit of the last `held` of the first `accepted` pairs.
pub type Snapshot {
  pub readonly accepted: Int,
  pub readonly held: Int,
  pub readonly window: WindowSize?,
  pub readonly blocks: List<Block>,
  pub readonly credited: List<Block>? = none,  // what a smoothed snapshot answers from instead
}
  claim is_whole(@held, @blocks)
  claim is_within(@window, @accepted, @held)
  claim if @credited is some(credited) { tallies(credited) == fit_of(with_credits(@blocks)) }

// A window limits the pairs that are held, and without one they all are.
pub spec fn is_within(window: WindowSize?, accepted: Int, held: Int) -> Bool {
  if window is some(size) { held <= size and held <= accepted } else { held == accepted }
}

// The blocks rise, and no pair is missing.
pub spec fn is_whole(held: Int, all: [Block]) -> Bool {
  all.sum(block => block.weight) == held and are_rising(all)
}

// The blocks are in order of score and don't overlap, and their means rise.
spec fn are_rising(all: [Block]) -> Bool {
  (every block in all { block.low <= block.high }) and every at in 1..all.size {
    all[at - 1].high < all[at].low
      and all[at - 1].positives * all[at].weight < all[at].positives * all[at - 1].weight
  }
}

pub fn Snapshot.new(
  accepted: Int,
  take all: List<Block>,
  forgotten: Int = 0,
  window: WindowSize? = none,
) -> Snapshot {
  proved require is_whole(accepted - forgotten, all)
  proved require is_within(window, accepted, accepted - forgotten)

  Snapshot { accepted, held: accepted - forgotten, window, blocks: all }
}

// Returns the same fit, with smoothed answers.
pub fn Snapshot.smoothed(take self) -> Snapshot {
  claim result.credited is not none
  claim result.accepted == old @accepted and result.held == old @held
  claim result.window == old @window and result.blocks == old @blocks

  credited = smoothing.credit_and_pool(@blocks)
  Snapshot { ..self, credited }
}

// Returns none if the server has no window.
pub fn Snapshot.window_report(self) -> WindowReport? {
  claim (result is none) == (@window is none)
  claim if result is some(report) { report.accepted == @accepted and report.size == @window }
  claim if result is some(report) {
    report.held == @blocks.sum(block => block.weight) and report.held <= report.size
  }

  WindowReport { accepted: @accepted, held: @held, size: try @window }
}

// Returns the mean of the score's block, or of its credited block if the snapshot is smoothed.
// Returns none if no pairs are held.
pub fn Snapshot.calibrate(self, score: Score) -> Probability? {
  claim (result is none) == (@held == 0)
  claim if result is some(probability) { 0 <= probability <= 1 }
  claim if @credited is not none and result is some(probability) {
    0.000000001 <= probability <= 0.999999999
  }

  claim if @credited is none and result is some(probability) {
    is_mean_for(@blocks, score, probability)
  }

  claim if @credited is some(credited) and result is some(probability) {
    are_rising(credited)
      and not credited.is_empty()
      and probability.units == min(max(mean_for(credited, score).units, 1), 999_999_999)
  }

  if @blocks.is_empty() { return none }
  proof credited_blocks_rise(self)
  if @credited is some(credited) {
    smoothing.short_of_certain(mean_for(credited, score))
  } else {
    mean_for(@blocks, score)
  }
}

// It's the mean of the score's block. Between two blocks it's the lower one's, and beyond the ends
// the nearest one's.
spec fn is_mean_for(all: [Block], score: Score, mean: Probability) -> Bool {
  (every block in all {
    if block.low <= score <= block.high { mean.units == billionths(block) }
  })
    and (every at in 1..all.size {
      if all[at - 1].high < score < all[at].low { mean.units == billionths(all[at - 1]) }
    })
    and (if all.first() is some(first) and score < first.low { mean.units == billionths(first) })
    and (if all.last() is some(last) and score > last.high { mean.units == billionths(last) })
}

// Returns the mean of the last block that starts at or below `score`, or of the first block if they
// all start above it.
fn mean_for(all: [Block], score: Score) -> Probability {
  proved require not all.is_empty() and are_rising(all)
  claim is_mean_for(all, score, result)

  proof all_rise(all)
  started = all.partition_point(block => block.low <= score)
  all[max(started - 1, 0)].mean()
}

pub proof fn answers_never_fall(snapshot: Snapshot, lower: Score, higher: Score) {
  require lower <= higher

  claim if snapshot.calibrate(lower) is some(a) and snapshot.calibrate(higher) is some(b) { a <= b }

  credited_blocks_rise(snapshot)
  all_rise(snapshot.blocks)
  if snapshot.credited is some(credited) { all_rise(credited) }
}

// A block gets its own credited mean, unless that's out of order with another block's.
pub proof fn smoothing_adds_one_of_each(snapshot: Snapshot, at: Int, score: Score) {
  require snapshot.credited is not none, isotonic.is_in_order(with_credits(snapshot.blocks), at)
  require snapshot.blocks[at].low <= score <= snapshot.blocks[at].high

  spec weight = snapshot.blocks[at].weight + 2
  spec rounded = (2_000_000_000 * (snapshot.blocks[at].positives + 1) + weight) / (2 * weight)
  claim snapshot.calibrate(score)?.units == min(max(rounded, 1), 999_999_999)

  point = smoothing.with_credit(snapshot.blocks[at])
  isotonic.point_in_order_keeps_mean(with_credits(snapshot.blocks), at)
  if snapshot.credited is some(credited) {
    prove every block in credited {
      if isotonic.stands_for(blocks.tally(block), point) { billionths(block) == rounded }
    } by {
      equal_means_round_alike(block, point.positives, point.weight)
    }
  }
}

// Smoothed or not, an answer changes only where a block other than the first starts. So between two
// blocks it's the lower one's, and beyond the ends the nearest one's.
pub proof fn answers_change_only_at_blocks(snapshot: Snapshot, lower: Score, higher: Score) {
  require lower <= higher
  require every at in 1..snapshot.blocks.size { not (lower < snapshot.blocks[at].low <= higher) }
  claim snapshot.calibrate(lower) == snapshot.calibrate(higher)

  credited_blocks_rise(snapshot)
  all_rise(snapshot.blocks)
  if snapshot.credited is some(credited) {
    all_rise(credited)
    isotonic.fit_starts_at_points(with_credits(snapshot.blocks))
    prove every block in credited {
      any other in snapshot.blocks { other.low == block.low }
    }

    prove every at in 1..credited.size { not (lower < credited[at].low <= higher) }
  }
}

proof fn credited_blocks_rise(snapshot: Snapshot) {
  claim if snapshot.credited is some(credited) {
    are_rising(credited) and credited.is_empty() == snapshot.blocks.is_empty()
  }

  isotonic.fit_keeps_rules(with_credits(snapshot.blocks))
}

// What holds of neighbors holds of any two blocks, and survives rounding.
proof fn all_rise(all: [Block]) {
  require are_rising(all)
  claim every i in 0..all.size {
    every j in i + 1..all.size {
      all[i].high < all[j].low and billionths(all[i]) <= billionths(all[j])
    }
  }

  prove every i in 0..all.size {
    every j in i + 1..all.size {
      all[i].high < all[j].low and billionths(all[i]) <= billionths(all[j])
    }
  } by {
    two_rise(all, i, j)
  }
}

proof fn two_rise(all: [Block], i: Int, j: Int) {
  require are_rising(all), 0 <= i < j < all.size
  decreases j
  claim all[i].high < all[j].low
  claim billionths(all[i]) <= billionths(all[j])

  rounding_keeps_order(all[j - 1], all[j])
  if i < j - 1 { two_rise(all, i, j - 1) }
}

proof fn rounding_keeps_order(a: Block, b: Block) {
  require a.positives * b.weight <= b.positives * a.weight
  claim billionths(a) <= billionths(b)

  units = billionths(a)
  prove (2 * units - 1) * a.weight * b.weight <= 2_000_000_000 * b.positives * a.weight
}

proof fn equal_means_round_alike(block: Block, positives: Int, weight: Int) {
  require 0 <= positives, weight >= 1
  claim if block.positives * weight == positives * block.weight {
    billionths(block) == (2_000_000_000 * positives + weight) / (2 * weight)
  }

  units = billionths(block)
  if block.positives * weight == positives * block.weight {
    prove (2 * units + 1) * block.weight * weight > 2_000_000_000 * positives * block.weight
  }
}
