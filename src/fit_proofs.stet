part of fit

// This is what makes the blocks the isotonic fit. Take any `rival` answers that never fall as the
// score rises. Their squared error on the held pairs is at least that of the blocks' exact means.
pub proof fn has_least_squared_error(fit: Fit, rival: Answers, scale: Int) {
  require least_squares.is_exact(scale, fit.held().size)
  require every a in fit.held() {
    every b in fit.held() {
      if a.score < b.score { answer_for(rival, a.score) <= answer_for(rival, b.score) }
    }
  }

  spec own = tallies(fit.snapshot().blocks)
  claim fit.held().sum(pair => squared_error(pair.outcome, mean_at(own, scale, pair.score), scale))
    <= fit.held().sum(pair => squared_error(pair.outcome, answer_for(rival, pair.score), scale))

  points = tallies(fit.points())
  isotonic.fit_keeps_rules(points)
  least_squares.means_have_their_error(own, scale)
  sum_by_blocks(fit, (score, outcome) => squared_error(outcome, mean_at(own, scale, score), scale))

  least_squares.answers_have_their_error(points, scale, rival)
  sum_by_points(
    fit.points(),
    fit.held(),
    (score, outcome) => squared_error(outcome, answer_for(rival, score), scale),
  )

  prove every at in 1..points.size {
    answer_for(rival, points[at - 1].low) <= answer_for(rival, points[at].low)
  } by {
    point_has_a_pair(fit, at - 1)
    point_has_a_pair(fit, at)
  }

  least_squares.fit_has_least_error(points, scale, rival)
}

// A block counts just the held pairs whose scores are in its range. Since blocks don't overlap and
// their weights sum to the number of pairs, that leaves no pair out.
pub proof fn blocks_count_their_pairs(fit: Fit, block: Block) {
  require fit.snapshot().blocks.has(block)
  claim block.weight == fit.held().count(pair => block.low <= pair.score <= block.high)
  claim block.positives
    == fit.held().sum(pair => if block.low <= pair.score <= block.high { pair.outcome } else { 0 })

  pooled = fit_of(tallies(fit.points()))
  isotonic.blocks_are_apart(pooled)
  if fit.snapshot().blocks.find(block) is some(at) {
    prove pooled[at] == blocks.tally(block)
    sum_by_blocks(fit, (score, _) => if block.low <= score <= block.high { 1 } else { 0 })
    isotonic.sum_of_one_block(pooled, at, (score, _) => if block.low <= score <= block.high {
      1
    } else {
      0
    })

    sum_by_blocks(fit, (score, outcome) => if block.low <= score <= block.high {
      outcome
    } else {
      0
    })

    isotonic.sum_of_one_block(pooled, at, (score, outcome) => if block.low <= score <= block.high {
      outcome
    } else {
      0
    })
  }
}

// The same held pairs give the same blocks, in any order and however they're split into uploads.
pub proof fn order_is_ignored(a: Fit, b: Fit) {
  require is_permutation(a.held(), b.held())
  claim a.snapshot().blocks == b.snapshot().blocks
  claim if a.accepted == b.accepted and a.window == b.window { a.snapshot() == b.snapshot() }

  counts_decide_points(a.points(), b.points())
}

// A forgotten pair leaves no trace. `fresh` stands for a new server that was sent only the pairs
// that `fit` holds.
pub proof fn forgotten_pairs_leave_no_trace(fit: Fit, fresh: Fit, score: Score) {
  require fresh.window is none, fresh.history == fit.held()
  claim fit.snapshot().blocks == fresh.snapshot().blocks
  claim fit.snapshot().calibrate(score) == fresh.snapshot().calibrate(score)
  claim fit.snapshot().smoothed().calibrate(score) == fresh.snapshot().smoothed().calibrate(score)

  order_is_ignored(fit, fresh)
}

// A sum over the pairs can be worked out from the blocks, if it treats a block's scores alike.
proof fn sum_by_blocks(fit: Fit, f: fn(Int, Int) -> Int) {
  require isotonic.is_level(fit_of(tallies(fit.points())), f)
  claim fit.held().sum(pair => f(pair.score, pair.outcome))
    == sum_over(fit_of(tallies(fit.points())), f)

  sum_by_points(fit.points(), fit.held(), f)
  isotonic.fit_keeps_sum(tallies(fit.points()), f)
}

proof fn sum_by_points(points: [Block], all: [Pair], f: fn(Int, Int) -> Int) {
  require are_points(points), are_counts_of(points, all)
  claim all.sum(pair => f(pair.score, pair.outcome)) == sum_over(tallies(points), f)

  if points.last() is some(last) {
    rest = points[..points.size - 1]
    others = all.filter(pair => pair.score != last.low)
    prove weight_at(rest, last.low) == 0 and positives_at(rest, last.low) == 0
    prove are_counts_of(rest, others)
    sum_by_points(rest, others, f)
    sum_at_one_score(all, last.low, f)
  } else if all.first() is some(first) {
    prove weight_at(points, first.score) == 0
  }
}

proof fn sum_at_one_score(all: [Pair], score: Int, f: fn(Int, Int) -> Int) {
  spec weight = counts.count_at(all, score)
  spec positives = counts.outcomes_at(all, score)
  claim all.sum(pair => f(pair.score, pair.outcome))
    == all.filter(pair => pair.score != score).sum(pair => f(pair.score, pair.outcome))
      + positives * f(score, 1)
      + (weight - positives) * f(score, 0)

  if all.size > 0 { sum_at_one_score(all[..all.size - 1], score, f) }
}

proof fn point_has_a_pair(fit: Fit, at: Int) {
  require 0 <= at < fit.points().size
  claim any pair in fit.held() { pair.score == fit.points()[at].low }

  prove weight_at(fit.points(), fit.points()[at].low) >= 1
}

proof fn counts_decide_points(a: [Block], b: [Block]) {
  require are_points(a), are_points(b)
  require every score: Score {
    weight_at(a, score) == weight_at(b, score) and positives_at(a, score) == positives_at(b, score)
  }

  claim a == b

  last_point_stands_alone(a)
  last_point_stands_alone(b)
  if a.size > 0 and b.size > 0 { counts_decide_points(a[..a.size - 1], b[..b.size - 1]) }
}

proof fn last_point_stands_alone(points: [Block]) {
  require are_points(points)
  claim if points.last() is some(last) {
    weight_at(points, last.low) == last.weight
      and positives_at(points, last.low) == last.positives
      and every score: Score {
        if score > last.low { weight_at(points, score) == 0 }
      }
  }
}

proof fn weights_agree(all: [Block]) {
  claim isotonic.total_weight(tallies(all)) == total_weight(all)
}

proof fn counts_ignore_order(points: [Block], a: [Pair], b: [Pair]) {
  require is_permutation(a, b), are_counts_of(points, a)
  claim are_counts_of(points, b)
}

proof fn rest_are_counted(before: [Block], after: [Block], a: [Pair], gone: [Pair], b: [Pair]) {
  require are_counts_of(before, a + gone + b), differ_by(before, after, gone)
  claim are_counts_of(after, a + b)
}
