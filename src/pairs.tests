expect score_from_text("-0") == score_from_text("0")
expect score_from_text("0.50") == score_from_text("5e-1")
expect score_from_text("1.7976931348623157e308") == max_score
expect score_from_text("-1.7976931348623157e308") == -max_score
expect score_from_text("5e-324") == 1

test "only a finite number is a score" {
  expect score_from_text(each("", "nan", "NaN", "inf", "-inf", "1e999", "0x1", "1,5", "high"))
    is none
}

test "scores are ordered as their numbers are" (a: F64, b: F64) {
  if not a.is_finite() or not b.is_finite() { return }
  score_a = score_from_text("{a}") else panic("a finite number is a score")
  score_b = score_from_text("{b}") else panic("a finite number is a score")
  expect (score_a < score_b) == (a < b)
}

test "a score's text reads back as the same score" (score: Score) {
  expect score_from_text(score_text(score)) == score
}
