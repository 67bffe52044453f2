// Pairs in order of arrival, so that the oldest can be forgotten.
import ./pairs { Pair }

const max_chunk_size = 1024

// One long Deque would double in a single step, which could take a nearly full server past its
// limit, and it would keep that memory as it emptied. Chunks come and go one at a time.
pub type PairQueue { chunks: Deque<Deque<Pair>> = Deque() }
  claim every chunk in @chunks.items() { chunk.size > 0 }

pub spec fn PairQueue.items(self) -> [Pair] { joined(@chunks.items()) }

spec fn joined(chunks: [Deque<Pair>]) -> [Pair] { chunks.flat_map(chunk => chunk.items()) }

proof fn split_at_ends(chunks: [Deque<Pair>]) {
  require chunks.size > 0
  claim joined(chunks) == chunks[0].items() + joined(chunks[1..])
  claim joined(chunks) == joined(chunks[..chunks.size - 1]) + chunks[chunks.size - 1].items()
}

pub fn PairQueue.new() -> PairQueue {
  claim result.items().is_empty()

  PairQueue {}
}

fn PairQueue.push(edit self, pair: Pair) {
  claim @items() == (old self).items() + [pair]

  spec before = @chunks.items()
  if edit @chunks.last() is some(chunk) and chunk.size < max_chunk_size {
    chunk.push_back(pair)
    proof split_at_ends(before)
    prove identical(@chunks.items()[..before.size - 1], before[..before.size - 1])
  } else {
    @chunks.push_back(Deque.of([pair]))
  }
}

pub fn PairQueue.extend(edit self, more: [Pair]) {
  claim @items() == (old self).items() + more

  for pair in more { @push(pair) }
}

// Removes and returns the oldest pair.
pub fn PairQueue.pop(edit self) -> Pair {
  proved require @items().size > 0
  claim (old self).items() == [result] + @items()

  spec before = @chunks.items()
  proof split_at_ends(before)
  pair = @chunks[0].remove(0)
  proof split_at_ends(@chunks.items())
  prove identical(@chunks.items()[1..], before[1..])
  if @chunks[0].is_empty() { @chunks.pop_front() }
  pair
}
