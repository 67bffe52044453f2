// Pairs in order of arrival, so that the oldest can be forgotten.
import ./pairs { Pair }

const max_chunk_size = 1000

// One long Deque would double in a single step, which could take a nearly full server past its
// limit, and it would keep that memory as it emptied. Chunks come and go one at a time.
pub type PairQueue {
  chunks: Deque<List<Pair>> = Deque(),
  start: Size = 0,  // how many of the first chunk's pairs have been popped
}
  claim every chunk in @chunks.items() { chunk.size > 0 }
  claim if @chunks.size > 0 { @start < @chunks[0].size } else { @start == 0 }

pub spec fn PairQueue.items(self) -> [Pair] {
  all = joined(@chunks.items())
  all[min(@start, all.size)..]
}

spec fn joined(chunks: [List<Pair>]) -> [Pair] { chunks.flat_map(chunk => chunk) }

proof fn split_at_ends(chunks: [List<Pair>]) {
  require chunks.size > 0
  claim joined(chunks) == chunks[0] + joined(chunks[1..])
  claim joined(chunks) == joined(chunks[..chunks.size - 1]) + chunks[chunks.size - 1]
}

pub fn PairQueue.new() -> PairQueue {
  claim result.items().is_empty()

  PairQueue {}
}

pub fn PairQueue.is_empty(self) -> Bool {
  claim result == @items().is_empty()

  proof if @chunks.size > 0 { split_at_ends(@chunks.items()) }
  @chunks.is_empty()
}

pub fn PairQueue.push(edit self, pair: Pair) {
  claim @items() == (old self).items() + [pair]

  spec before = @chunks.items()
  if edit @chunks.last() is some(chunk) and chunk.size < max_chunk_size {
    chunk.push(pair)
    prove identical(@chunks.items()[..before.size - 1], before[..before.size - 1])
  } else {
    var chunk = List<Pair>()
    chunk.reserve_exact(max_chunk_size)
    chunk.push(pair)
    @chunks.push_back(chunk)
  }

  proof if before.size > 0 { split_at_ends(before) }
}

pub fn PairQueue.extend(edit self, more: [Pair]) {
  claim @items() == (old self).items() + more

  for pair in more { @push(pair) }
}

// Removes and returns the oldest pair.
pub fn PairQueue.pop(edit self) -> Pair {
  proved require @items().size > 0
  claim (old self).items() == [result] + @items()

  proof split_at_ends(@chunks.items())
  pair = @chunks[0][@start]
  @start += 1
  if @start == @chunks[0].size {
    @chunks.pop_front()
    @start = 0
  }

  pair
}
