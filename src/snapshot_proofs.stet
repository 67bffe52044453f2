part of snapshot

pub proof fn answers_never_fall(snapshot: Snapshot, lower: Score, higher: Score) {
  require lower <= higher

  claim if snapshot.calibrate(lower) is some(a) and snapshot.calibrate(higher) is some(b) { a <= b }

  credited_blocks_rise(snapshot)
  all_rise(snapshot.blocks)
  if snapshot.credited is some(credited) { all_rise(credited) }
}

// A block gets its own credited mean, unless that's out of order with another block's.
pub proof fn smoothing_adds_one_of_each(snapshot: Snapshot, at: Int, score: Score) {
  require snapshot.credited is not none, isotonic.is_in_order(with_credits(snapshot.blocks), at)
  require snapshot.blocks[at].low <= score <= snapshot.blocks[at].high

  spec weight = snapshot.blocks[at].weight + 2
  spec rounded = (2_000_000_000 * (snapshot.blocks[at].positives + 1) + weight) / (2 * weight)
  claim snapshot.calibrate(score)?.units == min(max(rounded, 1), 999_999_999)

  point = smoothing.with_credit(snapshot.blocks[at])
  isotonic.point_in_order_keeps_mean(with_credits(snapshot.blocks), at)
  if snapshot.credited is some(credited) {
    prove every block in credited {
      if isotonic.stands_for(blocks.tally(block), point) { billionths(block) == rounded }
    } by {
      equal_means_round_alike(block, point.positives, point.weight)
    }
  }
}

// Smoothed or not, an answer changes only where a block other than the first starts. So between two
// blocks it's the lower one's, and beyond the ends the nearest one's.
pub proof fn answers_change_only_at_blocks(snapshot: Snapshot, lower: Score, higher: Score) {
  require lower <= higher
  require every at in 1..snapshot.blocks.size { not (lower < snapshot.blocks[at].low <= higher) }
  claim snapshot.calibrate(lower) == snapshot.calibrate(higher)

  credited_blocks_rise(snapshot)
  all_rise(snapshot.blocks)
  if snapshot.credited is some(credited) {
    all_rise(credited)
    isotonic.fit_starts_at_points(with_credits(snapshot.blocks))
    prove every block in credited {
      any other in snapshot.blocks { other.low == block.low }
    }

    prove every at in 1..credited.size { not (lower < credited[at].low <= higher) }
  }
}

proof fn credited_blocks_rise(snapshot: Snapshot) {
  claim if snapshot.credited is some(credited) {
    are_rising(credited) and credited.is_empty() == snapshot.blocks.is_empty()
  }

  isotonic.fit_keeps_rules(with_credits(snapshot.blocks))
}

// What holds of neighbors holds of any two blocks, and survives rounding.
proof fn all_rise(all: [Block]) {
  require are_rising(all)
  claim every i in 0..all.size {
    every j in i + 1..all.size {
      all[i].high < all[j].low and billionths(all[i]) <= billionths(all[j])
    }
  }

  prove every i in 0..all.size {
    every j in i + 1..all.size {
      all[i].high < all[j].low and billionths(all[i]) <= billionths(all[j])
    }
  } by {
    two_rise(all, i, j)
  }
}

proof fn two_rise(all: [Block], i: Int, j: Int) {
  require are_rising(all), 0 <= i < j < all.size
  decreases j
  claim all[i].high < all[j].low
  claim billionths(all[i]) <= billionths(all[j])

  rounding_keeps_order(all[j - 1], all[j])
  if i < j - 1 { two_rise(all, i, j - 1) }
}

proof fn rounding_keeps_order(a: Block, b: Block) {
  require a.positives * b.weight <= b.positives * a.weight
  claim billionths(a) <= billionths(b)

  units = billionths(a)
  prove (2 * units - 1) * a.weight * b.weight <= 2_000_000_000 * b.positives * a.weight
}

proof fn equal_means_round_alike(block: Block, positives: Int, weight: Int) {
  require 0 <= positives, weight >= 1
  claim if block.positives * weight == positives * block.weight {
    billionths(block) == (2_000_000_000 * positives + weight) / (2 * weight)
  }

  units = billionths(block)
  if block.positives * weight == positives * block.weight {
    prove (2 * units + 1) * block.weight * weight > 2_000_000_000 * positives * block.weight
  }
}
