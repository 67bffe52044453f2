// The claims on `parse_request` would hold if it refused every line, so these show that it doesn't.

test "every upload that has a pair is accepted" (first: Pair, rest: List<Pair>) {
  upload = [first] + rest
  words = upload.map(pair => "{pairs.score_text(pair.score)} {pair.outcome}")
  expect parse_request("ADD {words.join(" ")}") == :change(:upload(upload))
}

test "every query that has a score is accepted" (first: Score, rest: List<Score>) {
  scores = [first] + rest
  expect parse_request("QUERY {scores.map(pairs.score_text).join(" ")}")
    == :question(:query(scores))
}

test "every size of window is accepted" (size: WindowSize) {
  expect parse_request("WINDOW {size}") == :change(:resize(size))
}

test "every number to forget is accepted, however many zeros lead it" (last: u64) {
  zeros = "0".repeat(each(0, 1, 30))
  expect parse_request("FORGET {zeros}{last}") == :change(:forget(min(last, beyond_any_pair)))
}

expect parse_request("FORGET {"9".repeat(100)}") == :change(:forget(beyond_any_pair))
expect parse_request("FORGET {"9".repeat(100)}x") fails :bad_arguments

test "a question is known by its command, whatever mistakes follow" {
  questions = ["QUERY 1", "QUERY nan", " QUERY\t", "BLOCKS", "BLOCKS 1", "WINDOW", "WINDOW "]
  for line in questions { expect is_question(line) }

  others = ["ADD 1 1", "ADD QUERY", "WINDOW 3", "WINDOW x", "FORGET", "QUERYING", ""]
  for line in others { expect not is_question(line) }
}
