// Fractions in lowest terms, for the scripts here and the tests in src/. No two are equal, so as
// the means of rising scores they make the most blocks that so many pairs can have.

pub data Fraction { positives: Int, weight: Int }

pub fn Fraction.value(self) -> F64 { F64(@positives) / F64(@weight) }

// The words that give `score` this mean in an `ADD` line, with a space before each.
pub fn Fraction.words_at(self, score: F64) -> Text {
  " {score} 1".repeat(@positives) + " {score} 0".repeat(@weight - @positives)
}

// Those above 0 and below 1, in order of weight and then of positives.
pub fn by_weight(max_weight: Int) -> List<Fraction> {
  var all = List<Fraction>()
  for weight in 2..=max_weight {
    for positives in 1..weight {
      if positives.gcd(weight) == 1 { all.push(Fraction { positives, weight }) }
    }
  }

  all
}

// The same in order of value, and then 1.
pub fn rising(max_weight: Int) -> List<Fraction> {
  by_weight(max_weight).sorted_by(Fraction.value) + [Fraction { positives: 1, weight: 1 }]
}
