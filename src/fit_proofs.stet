part of fit

// A block counts just the pairs whose scores are in its range. Since blocks don't overlap and their
// weights sum to the number of pairs, that leaves no pair out.
pub proof fn blocks_count_their_pairs(fit: Fit, block: Block) {
  require fit.snapshot().blocks.has(block)
  claim block.weight == fit.history.count(pair => block.low <= pair.score <= block.high)
  claim block.positives
    == fit.history.sum(pair => if block.low <= pair.score <= block.high { pair.outcome } else { 0 })

  pooled = fit_of(tallies(fit.points()))
  isotonic.fit_keeps_rules(tallies(fit.points()))
  isotonic.blocks_are_apart(pooled)
  if fit.snapshot().blocks.find(block) is some(at) {
    prove pooled[at] == blocks.tally(block)
    sum_by_blocks(fit, (score, _) => if block.low <= score <= block.high { 1 } else { 0 })
    isotonic.sum_of_one_block(pooled, at, (score, _) => if block.low <= score <= block.high {
      1
    } else {
      0
    })

    sum_by_blocks(fit, (score, outcome) => if block.low <= score <= block.high {
      outcome
    } else {
      0
    })

    isotonic.sum_of_one_block(pooled, at, (score, outcome) => if block.low <= score <= block.high {
      outcome
    } else {
      0
    })
  }
}

// A sum over the pairs can be worked out from the blocks, if it treats a block's scores alike.
proof fn sum_by_blocks(fit: Fit, f: fn(Int, Int) -> Int) {
  require isotonic.is_level(fit_of(tallies(fit.points())), f)
  claim fit.history.sum(pair => f(pair.score, pair.outcome))
    == sum_over(fit_of(tallies(fit.points())), f)

  sum_by_points(fit.points(), fit.history, f)
  isotonic.fit_keeps_sum(tallies(fit.points()), f)
}

proof fn sum_by_points(points: [Block], all: [Pair], f: fn(Int, Int) -> Int) {
  require are_points(points), are_counts_of(points, all)
  claim all.sum(pair => f(pair.score, pair.outcome)) == sum_over(tallies(points), f)

  if points.last() is some(last) {
    rest = points[..points.size - 1]
    others = all.filter(pair => pair.score != last.low)
    prove weight_at(rest, last.low) == 0 and positives_at(rest, last.low) == 0
    prove are_counts_of(rest, others)
    sum_by_points(rest, others, f)
    sum_at_one_score(all, last.low, f)
  } else if all.first() is some(first) {
    prove weight_at(points, first.score) == 0
  }
}

proof fn sum_at_one_score(all: [Pair], score: Int, f: fn(Int, Int) -> Int) {
  spec weight = all.count(pair => pair.score == score)
  spec positives = all.sum(pair => if pair.score == score { pair.outcome } else { 0 })
  claim all.sum(pair => f(pair.score, pair.outcome))
    == all.filter(pair => pair.score != score).sum(pair => f(pair.score, pair.outcome))
      + positives * f(score, 1)
      + (weight - positives) * f(score, 0)

  if all.size > 0 { sum_at_one_score(all[..all.size - 1], score, f) }
}
