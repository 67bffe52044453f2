// A finished fit, which is all that questions are answered from.
import ./blocks { Block, Probability }
import ./pairs { Score }
import ./smoothing
import ./window { WindowReport, WindowSize }

// The fit of the last `held` of the first `accepted` pairs.
pub type Snapshot {
  pub readonly accepted: Int,
  pub readonly held: Int,
  pub readonly window: WindowSize?,
  pub readonly blocks: List<Block>,
  pub readonly credited: List<Block>? = none,  // what a smoothed snapshot answers from instead
}
  claim is_whole(@held, @blocks)
  claim is_within(@window, @accepted, @held)

// A window limits the pairs that are held, and without one they all are.
pub spec fn is_within(window: WindowSize?, accepted: Int, held: Int) -> Bool {
  if window is some(size) { held <= size and held <= accepted } else { held == accepted }
}

// The blocks are in order of score and don't overlap, their means rise, and no pair is missing.
pub spec fn is_whole(held: Int, all: [Block]) -> Bool {
  all.sum(block => block.weight) == held
    and (every block in all { block.low <= block.high })
    and every at in 1..all.size {
      all[at - 1].high < all[at].low
        and all[at - 1].positives * all[at].weight < all[at].positives * all[at - 1].weight
    }
}

pub fn Snapshot.new(
  accepted: Int,
  take all: List<Block>,
  forgotten: Int = 0,
  window: WindowSize? = none,
) -> Snapshot {
  proved require is_whole(accepted - forgotten, all)
  proved require is_within(window, accepted, accepted - forgotten)

  Snapshot { accepted, held: accepted - forgotten, window, blocks: all }
}

// Returns the same fit, with smoothed answers.
pub fn Snapshot.smoothed(take self) -> Snapshot {
  credited = smoothing.credit_and_pool(@blocks)
  Snapshot { ..self, credited }
}

// Returns none if the server has no window.
pub fn Snapshot.window_report(self) -> WindowReport? {
  claim (result is none) == (@window is none)
  claim if result is some(report) { report.accepted == @accepted and report.size == @window }
  claim if result is some(report) {
    report.held == @blocks.sum(block => block.weight) and report.held <= report.size
  }

  WindowReport { accepted: @accepted, held: @held, size: try @window }
}

// Returns none if no pairs are held.
pub fn Snapshot.calibrate(self, score: Score) -> Probability? {
  claim (result is none) == (@held == 0)
  claim if result is some(probability) { 0 <= probability <= 1 }
  claim every block in @blocks {
    if @credited is none and block.low <= score <= block.high { result == block.mean() }
  }

  // Between two blocks it's the lower one's mean, and beyond the ends the nearest one's.
  claim every at in 1..@blocks.size {
    if @credited is none and @blocks[at - 1].high < score < @blocks[at].low {
      result == @blocks[at - 1].mean()
    }
  }

  claim if @credited is none and @blocks.first() is some(first) and score < first.low {
    result == first.mean()
  }

  claim if @credited is none and @blocks.last() is some(last) and score > last.high {
    result == last.mean()
  }

  if @blocks.is_empty() { return none }
  proof all_rise(self)
  if @credited is some(credited) {
    smoothing.short_of_certain(block_for(credited, score).mean())
  } else {
    block_for(@blocks, score).mean()
  }
}

// Returns the last block that starts at or below `score`, or the first if they all start above it.
fn block_for(all: [Block], score: Score) -> Block {
  started = all.partition_point(block => block.low <= score)
  all[max(started - 1, 0)]
}

pub proof fn answers_never_fall(snapshot: Snapshot, lower: Score, higher: Score) {
  require lower <= higher

  claim if snapshot.calibrate(lower) is some(a) and snapshot.calibrate(higher) is some(b) { a <= b }

  all_rise(snapshot)
}

// What holds of neighbors holds of any two blocks, and survives rounding.
proof fn all_rise(snapshot: Snapshot) {
  claim every i in 0..snapshot.blocks.size {
    every j in i + 1..snapshot.blocks.size {
      snapshot.blocks[i].high < snapshot.blocks[j].low
        and blocks.billionths(snapshot.blocks[i]) <= blocks.billionths(snapshot.blocks[j])
    }
  }

  prove every i in 0..snapshot.blocks.size {
    every j in i + 1..snapshot.blocks.size {
      snapshot.blocks[i].high < snapshot.blocks[j].low
        and blocks.billionths(snapshot.blocks[i]) <= blocks.billionths(snapshot.blocks[j])
    }
  } by {
    two_rise(snapshot, i, j)
  }
}

proof fn two_rise(snapshot: Snapshot, i: Int, j: Int) {
  require 0 <= i < j < snapshot.blocks.size
  decreases j
  claim snapshot.blocks[i].high < snapshot.blocks[j].low
  claim blocks.billionths(snapshot.blocks[i]) <= blocks.billionths(snapshot.blocks[j])

  rounding_keeps_order(snapshot.blocks[j - 1], snapshot.blocks[j])
  if i < j - 1 { two_rise(snapshot, i, j - 1) }
}

proof fn rounding_keeps_order(a: Block, b: Block) {
  require a.positives * b.weight <= b.positives * a.weight
  claim blocks.billionths(a) <= blocks.billionths(b)

  units = blocks.billionths(a)
  prove (2 * units - 1) * a.weight * b.weight <= 2_000_000_000 * b.positives * a.weight
}
