expect parse_score("-0") == parse_score("0")
expect parse_score("0.50") == parse_score("5e-1")
expect parse_score("1.7976931348623157e308") == max_score
expect parse_score("-1.7976931348623157e308") == -max_score
expect parse_score("5e-324") == 1

test "only a finite number is a score" {
  expect parse_score(each("", "nan", "NaN", "inf", "-inf", "1e999", "0x1", "1,5", "high")) is none
}

test "scores are ordered as their numbers are" (a: F64, b: F64) {
  if not a.is_finite() or not b.is_finite() { return }
  score_a = parse_score("{a}") else panic("a finite number is a score")
  score_b = parse_score("{b}") else panic("a finite number is a score")
  expect (score_a < score_b) == (a < b)
}

test "a score's text reads back as the same score" (score: Score) {
  expect parse_score(score_text(score)) == score
}
