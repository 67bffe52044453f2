// What it means for the fit's points to count some pairs, for claims to refer to. A point is a
// block of just one score. None of this is built into the program.
import ./blocks { Block }
import ./pairs { Pair, Score }

// Each is for a single score, and those scores rise.
pub spec fn are_points(all: [Block]) -> Bool {
  (every point in all { point.low == point.high })
    and (every i in 0..all.size {
      every j in i + 1..all.size { all[i].low < all[j].low }
    })
}

// `more` counts what `fewer` does, and each pair in `extra` once, at its own score and with its own
// outcome. Given the points from before and after a step, this says which pairs came or went.
pub spec fn differ_by(more: [Block], fewer: [Block], extra: [Pair]) -> Bool {
  total_weight(more) == total_weight(fewer) + extra.size
    and (every score: Score {
      weight_at(more, score) == weight_at(fewer, score) + count_at(extra, score)
    })
    and every score: Score {
      positives_at(more, score) == positives_at(fewer, score) + outcomes_at(extra, score)
    }
}

pub spec fn are_counts_of(points: [Block], all: [Pair]) -> Bool { differ_by(points, [], all) }

pub spec fn total_weight(points: [Block]) -> Int { points.sum(point => point.weight) }

pub spec fn weight_at(points: [Block], score: Int) -> Int {
  points.sum(point => if point.low == score { point.weight } else { 0 })
}

pub spec fn positives_at(points: [Block], score: Int) -> Int {
  points.sum(point => if point.low == score { point.positives } else { 0 })
}

pub spec fn count_at(all: [Pair], score: Int) -> Int { all.count(pair => pair.score == score) }

pub spec fn outcomes_at(all: [Pair], score: Int) -> Int {
  all.sum(pair => if pair.score == score { pair.outcome } else { 0 })
}
