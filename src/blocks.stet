// Blocks of pooled scores, and the step that keeps their means rising (pool adjacent violators).
import ./isotonic { Tally, extended, means_rise, pushed }
import ./pairs { Pair, Score }

pub type Probability = Decimal(9)

// All the pairs whose scores are from `low` to `high`. There are `weight` of them, and `positives`
// had the outcome 1.
pub data Block { low: Score, high: Score, weight: Int, positives: Int }
  where weight >= 1 and 0 <= positives <= weight

pub spec fn tally(block: Block) -> Tally {
  Tally { low: block.low, high: block.high, weight: block.weight, positives: block.positives }
}

pub spec fn tallies(all: [Block]) -> [Tally] { all.map(block => tally(block)) }

pub fn of_pair(pair: Pair) -> Block {
  Block { low: pair.score, high: pair.score, weight: 1, positives: pair.outcome }
}

// A block's exact mean in billionths, rounded to the nearest, and up from a half.
pub spec fn billionths(block: Block) -> Int {
  (2_000_000_000 * block.positives + block.weight) / (2 * block.weight)
}

pub fn Block.mean(self) -> Probability {
  claim result.units == billionths(self) and 0 <= result <= 1

  Probability.from_ratio(@positives, @weight, :half_up) else panic("a mean is at most 1")
}

// Compares the exact means, so that rounding never decides a merge.
fn Block.has_lower_mean(self, other: Block) -> Bool {
  i128(@positives) * other.weight < i128(other.positives) * @weight
}

pub fn Block.merged_with(self, next: Block) -> Block {
  Block {
    low: @low,
    high: next.high,
    weight: @weight + next.weight,
    positives: @positives + next.positives,
  }
}

pub fn Block.without(self, pair: Pair) -> Block {
  require @low <= pair.score <= @high

  Block { ..self, weight: @weight - 1, positives: @positives - pair.outcome }
}

// Puts `block` after the others, and merges it with its neighbors until the means rise again. Equal
// means are merged too, which changes no answer and keeps the list short.
pub fn push_pooled(edit pooled: List<Block>, block: Block) {
  claim tallies(pooled) == pushed(tallies(old pooled), tally(block))

  var top = block
  while pooled.last() is some(last) and not last.has_lower_mean(top) {
    invariant pushed(tallies(pooled), tally(top)) == pushed(tallies(old pooled), tally(block))

    prove tallies(pooled[..pooled.size - 1]) == tallies(pooled)[..pooled.size - 1]
    top = last.merged_with(top)
    _ = pooled.pop()
  }

  pooled.push(top)
}

// Pools more blocks onto the end of `pooled`. They have to be in order of score.
pub fn extend_pooled(edit pooled: List<Block>, more: [Block]) {
  claim tallies(pooled) == extended(tallies(old pooled), tallies(more))

  for block in more { push_pooled(edit pooled, block) }
}

// Does what `extend_pooled` does, for blocks that are pooled among themselves already. Merging can
// only happen where the two lists meet, so the rest is just copied.
pub fn join_pooled(edit pooled: List<Block>, more: [Block]) {
  proved require means_rise(tallies(more))
  claim tallies(pooled) == extended(tallies(old pooled), tallies(more))

  var at = 0
  while at < more.size and pooled.last() is some(last) and not last.has_lower_mean(more[at]) {
    invariant tallies(pooled) == extended(tallies(old pooled), tallies(more)[..at])

    push_pooled(edit pooled, more[at])
    at += 1
  }

  proof isotonic.rest_is_copied(tallies(old pooled), tallies(more), at)
  pooled.extend(more[at..])
}
