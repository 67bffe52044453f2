// Blocks of pooled scores, and the step that keeps their means rising (pool adjacent violators).
import ./pairs { Pair, Score }

pub type Probability = Decimal(9)

// All the pairs whose scores are from `low` to `high`. There are `weight` of them, and `positives`
// had the outcome 1.
pub data Block { low: Score, high: Score, weight: Int, positives: Int }
  where weight >= 1 and 0 <= positives <= weight

pub fn of_pair(pair: Pair) -> Block {
  Block { low: pair.score, high: pair.score, weight: 1, positives: pair.outcome }
}

pub fn Block.mean(self) -> Probability {
  Probability.from_ratio(@positives, @weight, :half_up) else panic("a mean is at most 1")
}

// Compares the exact means, so that rounding never decides a merge.
fn Block.has_lower_mean(self, other: Block) -> Bool {
  i128(@positives) * other.weight < i128(other.positives) * @weight
}

pub fn Block.merged_with(self, next: Block) -> Block {
  Block {
    low: @low,
    high: next.high,
    weight: @weight + next.weight,
    positives: @positives + next.positives,
  }
}

// Puts `block` after the others, and merges it with its neighbors until the means rise again. Equal
// means are merged too, which changes no answer and keeps the list short.
fn push_pooled(edit pooled: List<Block>, block: Block) {
  var top = block
  while pooled.last() is some(last) and not last.has_lower_mean(top) {
    top = last.merged_with(top)
    _ = pooled.pop()
  }

  pooled.push(top)
}

// Pools more blocks onto the end of `pooled`. They have to be in order of score.
pub fn extend_pooled(edit pooled: List<Block>, more: [Block]) {
  for block in more { push_pooled(edit pooled, block) }
}

// Does what `extend_pooled` does, for blocks that are pooled among themselves already. Merging can
// only happen where the two lists meet, so the rest is just copied.
pub fn join_pooled(edit pooled: List<Block>, more: [Block]) {
  var at = 0
  while at < more.size and pooled.last() is some(last) and not last.has_lower_mean(more[at]) {
    push_pooled(edit pooled, more[at])
    at += 1
  }

  pooled.extend(more[at..])
}
