// What an isotonic fit is, for claims to refer to. This is the textbook algorithm (pool adjacent
// violators) in exact arithmetic, and none of it is built into the program.
part isotonic_proofs

// A block whose numbers have no limit.
pub spec data Tally { low: Int, high: Int, weight: Int, positives: Int }

pub spec fn is_lower(a: Tally, b: Tally) -> Bool { a.positives * b.weight < b.positives * a.weight }

pub spec fn merged(a: Tally, b: Tally) -> Tally {
  Tally {
    low: a.low,
    high: b.high,
    weight: a.weight + b.weight,
    positives: a.positives + b.positives,
  }
}

// `next` goes on the end, and takes in each neighbor whose mean isn't lower than its own.
pub spec fn pushed(fit: [Tally], next: Tally) -> [Tally] {
  last = fit.last() else return [next]
  if is_lower(last, next) { fit + [next] } else { pushed(fit[..fit.size - 1], merged(last, next)) }
}

pub spec fn extended(fit: [Tally], more: [Tally]) -> [Tally] {
  last = more.last() else return fit
  pushed(extended(fit, more[..more.size - 1]), last)
}

pub spec fn fit_of(points: [Tally]) -> [Tally] { extended([], points) }

pub spec fn have_weight(all: [Tally]) -> Bool {
  every tally in all { tally.weight >= 1 }
}

pub spec fn means_rise(all: [Tally]) -> Bool {
  every at in 1..all.size { is_lower(all[at - 1], all[at]) }
}

pub spec fn scores_rise(all: [Tally]) -> Bool {
  (every tally in all { tally.low <= tally.high })
    and (every at in 1..all.size { all[at - 1].high < all[at].low })
}

// No earlier mean is higher than the one at `at`, and no later one is lower.
pub spec fn is_in_order(all: [Tally], at: Int) -> Bool {
  0 <= at < all.size
    and (every earlier in 0..at { not is_lower(all[at], all[earlier]) })
    and every later in at + 1..all.size { not is_lower(all[later], all[at]) }
}

// `tally` covers the point's scores, and has the same mean.
pub spec fn stands_for(tally: Tally, point: Tally) -> Bool {
  tally.low <= point.low
    and point.high <= tally.high
    and tally.positives * point.weight == point.positives * tally.weight
}

pub spec fn total_weight(all: [Tally]) -> Int { all.sum(tally => tally.weight) }

// The sum of `f(score, outcome)` over the tallies' pairs, with each taken to have its tally's
// lowest score.
pub spec fn sum_over(all: [Tally], f: fn(Int, Int) -> Int) -> Int {
  all.sum(
    tally => tally.positives * f(tally.low, 1) + (tally.weight - tally.positives) * f(tally.low, 0)
  )
}

// `f` treats all the scores in a tally's range alike.
pub spec fn is_level(all: [Tally], f: fn(Int, Int) -> Int) -> Bool {
  every tally in all {
    every score in tally.low..=tally.high {
      f(score, 0) == f(tally.low, 0) and f(score, 1) == f(tally.low, 1)
    }
  }
}
