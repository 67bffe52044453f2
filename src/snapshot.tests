import ./model
import ./pairs { Pair }

// Each count is a block's positives and weight. Returns each block's smoothed answer.
fn smoothed_answers(counts: [(Int, Int)]) -> List<Text> {
  all = List.filled_by(counts.size, at => {
    Block { low: at, high: at, weight: counts[at].1, positives: counts[at].0 }
  })

  held = all.sum(block => block.weight)
  snapshot = Snapshot(held, held, all).smoothed()
  all.filter_map(block => snapshot.calibrate(block.low)).map(probability => "{probability}")
}

// README.md's example
expect smoothed_answers([(0, 1), (1, 10), (3, 8), (1, 1)])
  == ["0.200000000", "0.200000000", "0.400000000", "0.666666667"]

test "blocks whose credited means would fall share an answer, and the others keep their own" {
  expect smoothed_answers([(0, 1), (1, 10), (1, 2)])
    == ["0.200000000", "0.200000000", "0.500000000"]
  expect smoothed_answers([(1, 2), (9, 10), (1, 1)])
    == ["0.500000000", "0.800000000", "0.800000000"]

  // The first two are in order, but the last two pool into 24 in 109, which is below the first.
  expect smoothed_answers([(0, 2), (1, 5), (21, 100)]) == List.filled(3, "0.221238938")
}

test "a smoothed answer isn't rounded to 0 or 1, however many pairs are held" {
  weight = each(1_999_999_998, 1_999_999_999, 2_000_000_000, 1 << 61)
  expect smoothed_answers([(0, weight), (weight, weight)]) == ["0.000000001", "0.999999999"]
}

type Count = Int where 0 <= it <= 30

// The counts are sorted so that most stay blocks of their own, with large ones beside small ones.
test "smoothed answers are the model's, at, between and beyond the blocks, and never fall" (
  counts: List<(Count, Count)>,
) {
  by_mean = counts.sorted_by(((ones, zeros)) => 1000 * ones / max(ones + zeros, 1))
  var all = List<Pair>()
  for at, (positives, negatives) in by_mean {
    all.grow_by(positives, Pair { score: 2 * at, outcome: 1 })
    all.grow_by(negatives, Pair { score: 2 * at, outcome: 0 })
  }

  fit = model.fit_of(all)
  snapshot = Snapshot(all.size, all.size, fit).smoothed()
  var answers = List<Probability>()
  for score in -1..2 * counts.size {
    answer = snapshot.calibrate(score)
    expected = if all.is_empty() { none } else { model.smoothed_answer(fit, score) }
    expect answer.map(probability => "{probability}") == expected
    if answer is some(probability) { answers.push(probability) }
  }

  expect answers.is_sorted()
}
