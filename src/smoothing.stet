// Add-one smoothing, which keeps an answer away from 0 and 1.
import ./blocks { Block, Probability, tallies }
import ./isotonic { Tally, fit_of }

pub spec fn with_credit(block: Block) -> Tally {
  Tally {
    low: block.low,
    high: block.high,
    weight: block.weight + 2,
    positives: block.positives + 1,
  }
}

pub spec fn with_credits(all: [Block]) -> [Tally] { all.map(block => with_credit(block)) }

// Credits each block with one positive pair and one negative pair. That moves a small block's mean
// further than a large one's, so the means may no longer rise, and those that don't are pooled.
pub fn credit_and_pool(all: [Block]) -> List<Block> {
  claim tallies(result) == fit_of(with_credits(all))

  var pooled = List<Block>()
  pooled.reserve_exact(all.size)
  for block in all {
    credited = Block { ..block, weight: block.weight + 2, positives: block.positives + 1 }
    blocks.push_pooled(edit pooled, credited)
  }

  pooled
}

// Even a credited mean rounds to 0 or 1, once its block has two billion pairs.
pub fn short_of_certain(mean: Probability) -> Probability { mean.clamp(0.000000001, 0.999999999) }
