// A finished fit, which is all that questions are answered from.
import ./blocks { Block, Probability }
import ./pairs { Score }

// The fit of the first `accepted` pairs.
pub data Snapshot { accepted: Int = 0, blocks: List<Block> = [] }

// Returns the mean of the last block that starts at or below `score`, or of the first block if they
// all start above it. Returns none if there are no pairs yet.
pub fn Snapshot.calibrate(self, score: Score) -> Probability? {
  if @blocks.is_empty() { return none }
  started = @blocks.partition_point(block => block.low <= score)
  @blocks[max(started - 1, 0)].mean()
}
