part of isotonic

proof fn push_keeps_rules(fit: [Tally], next: Tally) {
  claim pushed(fit, next).size >= 1
  claim total_weight(pushed(fit, next)) == total_weight(fit) + next.weight
  claim if have_weight(fit) and next.weight >= 1 { have_weight(pushed(fit, next)) }
  claim if means_rise(fit) { means_rise(pushed(fit, next)) }
  claim pushed(fit, next)[pushed(fit, next).size - 1].high == next.high
  claim if scores_rise(fit + [next]) { scores_rise(pushed(fit, next)) }

  if fit.last() is some(last) { push_keeps_rules(fit[..fit.size - 1], merged(last, next)) }
}

pub proof fn fit_keeps_rules(points: [Tally]) {
  claim means_rise(fit_of(points))
  claim total_weight(fit_of(points)) == total_weight(points)
  claim if have_weight(points) { have_weight(fit_of(points)) }
  claim if scores_rise(points) { scores_rise(fit_of(points)) }
  claim fit_of(points).last()?.high == points.last()?.high

  if points.last() is some(last) {
    fit_keeps_rules(points[..points.size - 1])
    push_keeps_rules(fit_of(points[..points.size - 1]), last)
  }
}

// Two neighbors that are out of order end up in one block, whatever is before them.
proof fn violators_merge(fit: [Tally], a: Tally, b: Tally) {
  require have_weight(fit), a.weight >= 1, b.weight >= 1, not is_lower(a, b)
  claim pushed(pushed(fit, a), b) == pushed(fit, merged(a, b))

  if fit.last() is some(last) and not is_lower(last, a) {
    // A merged mean lies between its parts' means, so all three merge in either order.
    prove not is_lower(merged(last, a), b) and not is_lower(last, merged(a, b))
    violators_merge(fit[..fit.size - 1], merged(last, a), b)
  }
}

proof fn extend_keeps_weight(fit: [Tally], more: [Tally]) {
  require have_weight(fit), have_weight(more)
  claim have_weight(extended(fit, more))

  if more.last() is some(last) {
    extend_keeps_weight(fit, more[..more.size - 1])
    push_keeps_rules(extended(fit, more[..more.size - 1]), last)
  }
}

proof fn push_before_or_after(fit: [Tally], more: [Tally], next: Tally) {
  require have_weight(fit), have_weight(more), next.weight >= 1
  claim extended(fit, pushed(more, next)) == pushed(extended(fit, more), next)

  if more.last() is some(last) and not is_lower(last, next) {
    rest = more[..more.size - 1]
    push_before_or_after(fit, rest, merged(last, next))
    extend_keeps_weight(fit, rest)
    violators_merge(extended(fit, rest), last, next)
  }
}

// This is why the tree works: two halves' blocks pool into what all their points do.
pub proof fn halves_pool_alike(below: [Tally], above: [Tally]) {
  require have_weight(below), have_weight(above)
  claim extended(fit_of(below), fit_of(above)) == fit_of(below + above)

  if above.last() is some(last) {
    rest = above[..above.size - 1]
    halves_pool_alike(below, rest)
    push_before_or_after(fit_of(below), fit_of(rest), last)
  }
}

// Once a block goes on without a merge, so do the rising blocks after it.
pub proof fn rest_is_copied(fit: [Tally], more: [Tally], at: Int) {
  require means_rise(more), 0 <= at <= more.size
  require if at < more.size and extended(fit, more[..at]).last() is some(last) {
    is_lower(last, more[at])
  }

  claim extended(fit, more) == extended(fit, more[..at]) + more[at..]

  if at < more.size { rest_is_copied(fit, more[..more.size - 1], at) }
}

pub proof fn blocks_are_apart(fit: [Tally]) {
  require scores_rise(fit)
  claim every i in 0..fit.size {
    every j in i + 1..fit.size { fit[i].high < fit[j].low }
  }

  if fit.size > 0 { blocks_are_apart(fit[..fit.size - 1]) }
}

proof fn push_keeps_sum(fit: [Tally], next: Tally, f: fn(Int, Int) -> Int) {
  require scores_rise(fit + [next]), is_level(pushed(fit, next), f)
  claim is_level(fit, f) and is_level([next], f)
  claim sum_over(pushed(fit, next), f) == sum_over(fit, f) + sum_over([next], f)

  if fit.last() is some(last) and not is_lower(last, next) {
    push_keeps_sum(fit[..fit.size - 1], merged(last, next), f)
  }
}

pub proof fn fit_keeps_sum(points: [Tally], f: fn(Int, Int) -> Int) {
  require scores_rise(points), is_level(fit_of(points), f)
  claim sum_over(fit_of(points), f) == sum_over(points, f)

  if points.last() is some(last) {
    rest = points[..points.size - 1]
    fit_keeps_rules(rest)
    push_keeps_sum(fit_of(rest), last, f)
    fit_keeps_sum(rest, f)
  }
}

pub proof fn sum_of_one_block(fit: [Tally], at: Int, f: fn(Int, Int) -> Int) {
  require 0 <= at < fit.size
  require every other in 0..fit.size {
    if other != at { f(fit[other].low, 0) == 0 and f(fit[other].low, 1) == 0 }
  }

  claim sum_over(fit, f) == sum_over([fit[at]], f)
}

// Every block starts where one of the points does.
pub proof fn fit_starts_at_points(points: [Tally]) {
  claim every tally in fit_of(points) {
    any point in points { point.low == tally.low }
  }

  if points.last() is some(last) {
    fit_starts_at_points(points[..points.size - 1])
    push_keeps_starts(fit_of(points[..points.size - 1]), last)
  }
}

proof fn push_keeps_starts(fit: [Tally], next: Tally) {
  claim every tally in pushed(fit, next) {
    tally.low == next.low or any other in fit { other.low == tally.low }
  }

  if fit.last() is some(last) { push_keeps_starts(fit[..fit.size - 1], merged(last, next)) }
}

// Pooling changes only the means that are out of order.
pub proof fn point_in_order_keeps_mean(points: [Tally], at: Int) {
  require have_weight(points), scores_rise(points), 0 <= at < points.size, is_in_order(points, at)
  claim any tally in fit_of(points) { stands_for(tally, points[at]) }

  rest = points[..points.size - 1]
  fit_keeps_rules(rest)
  if at == rest.size {
    fit_stays_below(rest, points[at])
    push_from_below(fit_of(rest), points[at], points[at])
  } else {
    point_in_order_keeps_mean(rest, at)
    push_from_above(fit_of(rest), points[rest.size], points[at])
  }
}

proof fn fit_stays_below(points: [Tally], limit: Tally) {
  require every point in points { not is_lower(limit, point) }
  claim every tally in fit_of(points) { not is_lower(limit, tally) }

  if points.last() is some(last) {
    fit_stays_below(points[..points.size - 1], limit)
    push_stays_below(fit_of(points[..points.size - 1]), last, limit)
  }
}

proof fn push_stays_below(fit: [Tally], next: Tally, limit: Tally) {
  require not is_lower(limit, next), every tally in fit { not is_lower(limit, tally) }
  claim every tally in pushed(fit, next) { not is_lower(limit, tally) }

  if fit.last() is some(last) {
    push_stays_below(fit[..fit.size - 1], merged(last, next), limit)
  }
}

// With no higher mean before it, `next` only merges with equal ones.
proof fn push_from_below(fit: [Tally], next: Tally, point: Tally) {
  require have_weight(fit), next.weight >= 1, point.weight >= 1, scores_rise(fit + [next])
  require stands_for(next, point), every tally in fit { not is_lower(point, tally) }
  claim any tally in pushed(fit, next) { stands_for(tally, point) }

  if fit.last() is some(last) and not is_lower(last, next) {
    push_from_below(fit[..fit.size - 1], merged(last, next), point)
  }
}

// A mean that's no lower than the point's can't pull the point's block down.
proof fn push_from_above(fit: [Tally], next: Tally, point: Tally) {
  require have_weight(fit), next.weight >= 1, point.weight >= 1, scores_rise(fit + [next])
  require means_rise(fit), not is_lower(next, point), any tally in fit { stands_for(tally, point) }
  claim any tally in pushed(fit, next) { stands_for(tally, point) }

  if fit.last() is some(last) and not is_lower(last, next) and not stands_for(last, point) {
    push_from_above(fit[..fit.size - 1], merged(last, next), point)
  }
}
