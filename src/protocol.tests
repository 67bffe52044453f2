// The claims on `parse_request` would hold if it refused every line, so these show that it doesn't.

test "every upload that has a pair is accepted" (first: Pair, rest: List<Pair>) {
  upload = [first] + rest
  words = upload.map(pair => "{pairs.score_text(pair.score)} {pair.outcome}")
  expect parse_request("ADD {words.join(" ")}") == :add(upload)
}

test "every query that has a score is accepted" (first: Score, rest: List<Score>) {
  scores = [first] + rest
  expect parse_request("QUERY {scores.map(pairs.score_text).join(" ")}") == :query(scores)
}
