// The isotonic fit of all the pairs so far. A new pair can split a block as well as merge two, so
// this keeps a point for each different score, which is a block of that score's pairs.
import ./blocks { Block }
import ./pairs { Pair }
import ./snapshot { Snapshot }

pub type Fit { pub readonly accepted: Int = 0, points: List<Block> = [] }

pub fn Fit.new() -> Fit { Fit {} }

pub fn Fit.add(edit self, pair: Pair) {
  add_to_points(edit @points, pair)
  @accepted += 1
}

pub fn Fit.snapshot(self) -> Snapshot {
  var pooled = List<Block>()
  blocks.extend_pooled(edit pooled, @points)
  Snapshot { accepted: @accepted, blocks: pooled }
}

fn add_to_points(edit points: List<Block>, pair: Pair) {
  at = points.partition_point(point => point.low < pair.score)
  if at < points.size and points[at].low == pair.score {
    points[at] = points[at].merged_with(blocks.of_pair(pair))
  } else {
    points.insert(at, blocks.of_pair(pair))
  }
}
