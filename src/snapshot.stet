// A finished fit, which is all that questions are answered from.
import ./blocks { Block }

// The fit of the first `accepted` pairs.
pub data Snapshot { accepted: Int = 0, blocks: List<Block> = [] }
