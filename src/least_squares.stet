// Why the textbook algorithm gives the isotonic fit: of all the ways to answer that never fall as
// the score rises, its means have the least squared error. None of this is built into the program.
//
// To keep to integers, an answer is counted in units of 1/`scale`.
import ./isotonic { Tally, fit_of, have_weight, is_lower, merged, pushed, sum_over, total_weight }

// The mean of up to `count` outcomes is a whole number of units.
pub spec fn is_exact(scale: Int, count: Int) -> Bool {
  scale >= 1 and every weight in 1..=count { scale % weight == 0 }
}

spec fn factorial(n: Int) -> Int {
  claim result >= 1

  if n <= 0 { 1 } else { n * factorial(n - 1) }
}

// So asking for an exact scale rules out no answers that are fractions, whatever their denominator.
pub proof fn exact_scale_exists(denominator: Int, count: Int) {
  require denominator >= 1
  decreases count
  claim is_exact(denominator * factorial(count), count)

  if count >= 1 { exact_scale_exists(denominator * count, count - 1) }
}

// An answer for each score. One that's left out gets 0.
pub type Answers = SpecMap<Int, Int>

pub spec fn answer_for(answers: Answers, score: Int) -> Int { answers.get(score) else 0 }

pub spec fn mean(tally: Tally, scale: Int) -> Int {
  if tally.weight >= 1 { scale * tally.positives / tally.weight } else { 0 }
}

// The mean of the block that `score` is in.
pub spec fn mean_at(fit: [Tally], scale: Int, score: Int) -> Int {
  if fit.first_where(block => block.low <= score <= block.high) is some(block) {
    mean(block, scale)
  } else {
    0
  }
}

pub spec fn squared_error(outcome: Int, answer: Int, scale: Int) -> Int {
  (scale * outcome - answer) * (scale * outcome - answer)
}

// The squared error of giving all of a tally's pairs one answer.
pub spec fn error(tally: Tally, scale: Int, answer: Int) -> Int {
  tally.positives * (scale - answer) * (scale - answer)
    + (tally.weight - tally.positives) * answer * answer
}

// No `answers` for the points that never fall have less error than the fit's means.
pub proof fn fit_has_least_error(points: [Tally], scale: Int, answers: Answers) {
  require have_weight(points), is_exact(scale, total_weight(points))
  require every at in 1..points.size {
    answer_for(answers, points[at - 1].low) <= answer_for(answers, points[at].low)
  }

  claim fit_of(points).sum(block => error(block, scale, mean(block, scale)))
    <= points.sum(point => error(point, scale, answer_for(answers, point.low)))

  if points.last() is some(last) {
    isotonic.fit_keeps_rules(points)
    capped_fit_is_better(
      points,
      scale,
      total_weight(points),
      answers,
      answer_for(answers, last.low),
    )
    cap_never_helps(fit_of(points), scale, total_weight(points), answer_for(answers, last.low))
  }
}

// Summing `error` over tallies is summing `squared_error` over their pairs.
pub proof fn answers_have_their_error(points: [Tally], scale: Int, answers: Answers) {
  claim sum_over(
    points,
    (score, outcome) => squared_error(outcome, answer_for(answers, score), scale),
  ) == points.sum(point => error(point, scale, answer_for(answers, point.low)))
}

pub proof fn means_have_their_error(fit: [Tally], scale: Int) {
  require isotonic.scores_rise(fit)
  claim isotonic.is_level(
    fit,
    (score, outcome) => squared_error(outcome, mean_at(fit, scale, score), scale),
  )
  claim sum_over(fit, (score, outcome) => squared_error(outcome, mean_at(fit, scale, score), scale))
    == fit.sum(block => error(block, scale, mean(block, scale)))

  prove every block in fit {
    every score in block.low..=block.high { mean_at(fit, scale, score) == mean(block, scale) }
  }
}

// The error if each block gets its mean, but no more than `cap` or the answer of the block after
// it.
spec fn capped_error(fit: [Tally], scale: Int, cap: Int) -> Int {
  last = fit.last() else return 0
  answer = min(mean(last, scale), cap)
  capped_error(fit[..fit.size - 1], scale, answer) + error(last, scale, answer)
}

// `scale` is exact for these tallies, however they're merged.
spec fn fits_scale(all: [Tally], scale: Int, count: Int) -> Bool {
  have_weight(all) and total_weight(all) <= count and is_exact(scale, count)
}

proof fn mean_is_exact(tally: Tally, scale: Int, count: Int) {
  require 1 <= tally.weight <= count, is_exact(scale, count)
  claim mean(tally, scale) * tally.weight == scale * tally.positives

  units = scale / tally.weight
  prove scale * tally.positives == units * tally.positives * tally.weight
}

proof fn means_compare(a: Tally, b: Tally, scale: Int, count: Int) {
  require 1 <= a.weight <= count, 1 <= b.weight <= count, is_exact(scale, count)
  claim is_lower(a, b) == (mean(a, scale) < mean(b, scale))

  // The two differences have the same sign, since weights and the scale are positive.
  mean_is_exact(a, scale, count)
  mean_is_exact(b, scale, count)
  prove (mean(b, scale) - mean(a, scale)) * (a.weight * b.weight)
    == scale * (b.positives * a.weight - a.positives * b.weight)
}

proof fn nearer_is_better(tally: Tally, scale: Int, count: Int, near: Int, far: Int) {
  require 1 <= tally.weight <= count, is_exact(scale, count)
  require far <= near <= mean(tally, scale) or mean(tally, scale) <= near <= far or near == far
  claim error(tally, scale, near) <= error(tally, scale, far)

  mean_is_exact(tally, scale, count)
  prove error(tally, scale, far) - error(tally, scale, near)
    == tally.weight * ((far - near) * (far + near - 2 * mean(tally, scale)))
}

proof fn cap_never_helps(fit: [Tally], scale: Int, count: Int, cap: Int) {
  require fits_scale(fit, scale, count)
  claim fit.sum(block => error(block, scale, mean(block, scale))) <= capped_error(fit, scale, cap)

  if fit.last() is some(last) {
    answer = min(mean(last, scale), cap)
    nearer_is_better(last, scale, count, mean(last, scale), answer)
    cap_never_helps(fit[..fit.size - 1], scale, count, answer)
  }
}

proof fn higher_cap_is_better(fit: [Tally], scale: Int, count: Int, lower: Int, higher: Int) {
  require fits_scale(fit, scale, count), lower <= higher
  claim capped_error(fit, scale, higher) <= capped_error(fit, scale, lower)

  if fit.last() is some(last) {
    (far, near) = (min(mean(last, scale), lower), min(mean(last, scale), higher))
    nearer_is_better(last, scale, count, near, far)
    higher_cap_is_better(fit[..fit.size - 1], scale, count, far, near)
  }
}

// Neighbors that are out of order lose nothing by sharing an answer, which is why merging is right.
proof fn push_is_better(fit: [Tally], next: Tally, scale: Int, count: Int, answer: Int, cap: Int) {
  require fits_scale(fit, scale, count),
    1 <= next.weight <= count - total_weight(fit),
    answer <= cap
  claim capped_error(pushed(fit, next), scale, cap)
    <= capped_error(fit, scale, answer) + error(next, scale, answer)

  if fit.last() is some(last) { means_compare(last, next, scale, count) }
  if fit.last() is some(last) and not is_lower(last, next) {
    shared_answer = min(mean(last, scale), answer)
    nearer_is_better(next, scale, count, shared_answer, answer)
    prove error(merged(last, next), scale, shared_answer)
      == error(last, scale, shared_answer) + error(next, scale, shared_answer)
    push_is_better(fit[..fit.size - 1], merged(last, next), scale, count, shared_answer, cap)
  } else {
    own_answer = min(mean(next, scale), cap)
    nearer_is_better(next, scale, count, own_answer, answer)
    if answer <= own_answer { higher_cap_is_better(fit, scale, count, answer, own_answer) }
  }
}

proof fn capped_fit_is_better(points: [Tally], scale: Int, count: Int, answers: Answers, cap: Int) {
  require fits_scale(points, scale, count)
  require every at in 1..points.size {
    answer_for(answers, points[at - 1].low) <= answer_for(answers, points[at].low)
  }

  require if points.last() is some(last) { answer_for(answers, last.low) <= cap }
  claim capped_error(fit_of(points), scale, cap)
    <= points.sum(point => error(point, scale, answer_for(answers, point.low)))

  if points.last() is some(last) {
    rest = points[..points.size - 1]
    isotonic.fit_keeps_rules(rest)
    capped_fit_is_better(rest, scale, count, answers, answer_for(answers, last.low))
    push_is_better(fit_of(rest), last, scale, count, answer_for(answers, last.low), cap)
  }
}
