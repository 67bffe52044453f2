import random
import ./model
import ./pairs { Outcome }

type FewScores = Int where -4 <= it <= 4  // so that pairs often tie

fn expect_to_follow_model(stream: [Pair]) {
  var fit = Fit()
  for at, pair in stream {
    fit.add([pair])
    expect fit.snapshot() == Snapshot(at + 1, model.fit_of(stream[..at + 1]))
  }
}

expect Fit().snapshot() == Snapshot(0, [])

test "the fit is the model's after each pair" (stream: List<Pair>) {
  expect_to_follow_model(stream)
}

test "the fit is the model's when scores tie" (stream: List<(FewScores, Outcome)>) {
  expect_to_follow_model(stream.map(((score, outcome)) => Pair { score, outcome }))
}

test "answers are the model's, at, between and beyond the blocks" (
  stream: List<(FewScores, Outcome)>,
) {
  var fit = Fit()
  all = stream.map(((score, outcome)) => Pair { score: 2 * score, outcome })
  fit.add(all)

  for score in -9..=9 {
    answer = fit.snapshot().calibrate(score).map(probability => "{probability}")
    expect answer == if all.is_empty() { none } else { model.answer(model.fit_of(all), score) }
  }
}

fn Node.depth(self) -> Int {
  match @content {
    :leaf(_) => 0
    :branch(_, below, above) => 1 + max(below.depth(), above.depth())
  }
}

type Order = rising | falling | shuffled

// Generated lists are too short to fill a leaf, so these streams are made from a seed.
test "the fit is the model's over many leaves, and the tree stays shallow" {
  var rng = random.new(each(1, 2)), fit = Fit(), stream = List<Pair>()
  (first, gap) = each((-200, 1), (max_score - 399, 1), (-max_score, 1), (-(1 << 61), 1 << 54))
  order = each(Order.all)
  for count in 0..800 {
    rank = match order {
      :rising => count / 2
      :falling => 399 - count / 2
      :shuffled => rng.below(400)
    }

    pair = Pair { score: first + rank * gap, outcome: if rng.below(400) < rank { 1 } else { 0 } }
    stream.push(pair)
    if rng.below(20) == 0 {
      fit.add(stream[fit.accepted..])
      expect fit.snapshot().blocks == model.fit_of(stream)
    }
  }

  fit.add(stream[fit.accepted..])
  expect fit.snapshot() == Snapshot(800, model.fit_of(stream))
  expect 3 <= fit.root.depth() <= 64
}
