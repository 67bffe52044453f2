fn numbered(number: Int) -> Pair { Pair { score: number, outcome: number % 2 } }

test "pairs leave in the order that they came, and take their chunks with them" {
  backlog = each(0, 1, max_chunk_size - 1, max_chunk_size, 2 * max_chunk_size + 1)
  passing = 3 * max_chunk_size
  var queue = PairQueue()
  for number in 0..backlog { queue.push(numbered(number)) }
  for number in 0..passing {
    queue.push(numbered(backlog + number))
    expect queue.pop() == numbered(number)
    expect queue.chunks.size <= backlog / max_chunk_size + 2
    expect queue.chunks.all(chunk => chunk.size <= max_chunk_size)
  }

  for number in passing..passing + backlog { expect queue.pop() == numbered(number) }
  expect queue.chunks.is_empty()
}
