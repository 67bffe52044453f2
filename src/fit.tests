import ./model
import ./pairs { Outcome }

type FewScores = Int where -4 <= it <= 4  // so that pairs often tie

fn expect_to_follow_model(stream: [Pair]) {
  var fit = Fit()
  for at, pair in stream {
    fit.add(pair)
    expect fit.snapshot() == Snapshot { accepted: at + 1, blocks: model.fit_of(stream[..at + 1]) }
  }
}

expect Fit().snapshot() == Snapshot { accepted: 0, blocks: [] }

test "the fit is the model's after each pair" (stream: List<Pair>) {
  expect_to_follow_model(stream)
}

test "the fit is the model's when scores tie" (stream: List<(FewScores, Outcome)>) {
  expect_to_follow_model(stream.map(((score, outcome)) => Pair { score, outcome }))
}

test "answers are the model's, at, between and beyond the blocks" (
  stream: List<(FewScores, Outcome)>,
) {
  var fit = Fit()
  all = stream.map(((score, outcome)) => Pair { score: 2 * score, outcome })
  for pair in all { fit.add(pair) }

  for score in -9..=9 {
    answer = fit.snapshot().calibrate(score).map(probability => "{probability}")
    expect answer == if all.is_empty() { none } else { model.answer(model.fit_of(all), score) }
  }
}
