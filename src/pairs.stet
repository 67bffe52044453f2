// What clients upload: raw scores, each with its outcome.

pub const max_score = 0x7FEF_FFFF_FFFF_FFFF  // the bits of the largest finite F64

// A raw score is a finite F64. It's kept as its position among all of those, counted from zero, so
// scores compare as integers, there's no NaN, and -0 is the same score as 0.
pub type Score = Int where -max_score <= it <= max_score

pub type Outcome = Int where 0 <= it <= 1

pub data Pair { score: Score, outcome: Outcome }

pub fn score_from_text(text: Str) -> Score? {
  number = try text.to_float()
  distance = Int(number.abs().bits())
  Score.of(if number < 0.0 { -distance } else { distance })
}

// Returns the fewest significant digits that `score_from_text` reads as the same score.
pub fn score_text(score: Score) -> Text {
  magnitude = F64.from_bits(u64(score.abs()))
  "{if score < 0 { -magnitude } else { magnitude }}"
}
