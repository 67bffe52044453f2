import random
import tasks
import /test/fractions
import ./meter
import ./model
import ./pairs { Outcome, max_score }

type FewScores = Int where -4 <= it <= 4  // so that pairs often tie

fn expect_to_follow_model(stream: [Pair]) {
  var fit = Fit()
  for at, pair in stream {
    fit.add([pair])
    expect fit.snapshot() == Snapshot(at + 1, at + 1, model.fit_of(stream[..at + 1]))
  }
}

expect Fit().snapshot() == Snapshot(0, 0, [])

test "the fit is the model's after each pair" (stream: List<Pair>) {
  expect_to_follow_model(stream)
}

test "the fit is the model's when scores tie" (stream: List<(FewScores, Outcome)>) {
  expect_to_follow_model(stream.map(((score, outcome)) => Pair { score, outcome }))
}

test "answers are the model's, at, between and beyond the blocks" (
  stream: List<(FewScores, Outcome)>,
) {
  var fit = Fit()
  all = stream.map(((score, outcome)) => Pair { score: 2 * score, outcome })
  fit.add(all)

  for score in -9..=9 {
    answer = fit.snapshot().calibrate(score).map(probability => "{probability}")
    expect answer == if all.is_empty() { none } else { model.answer(model.fit_of(all), score) }
  }
}

type Order = rising | falling | shuffled

// Generated lists are too short to fill a leaf, so these streams are made from a seed.
test "the fit is the model's over many leaves, and the tree stays shallow" {
  var rng = random.new(each(1, 2)), fit = Fit(), stream = List<Pair>()
  (first, gap) = each((-200, 1), (max_score - 399, 1), (-max_score, 1), (-(1 << 61), 1 << 54))
  order = each(Order.all)
  for count in 0..800 {
    rank = match order {
      :rising => count / 2
      :falling => 399 - count / 2
      :shuffled => rng.below(400)
    }

    pair = Pair { score: first + rank * gap, outcome: if rng.below(400) < rank { 1 } else { 0 } }
    stream.push(pair)
    if rng.below(20) == 0 {
      fit.add(stream[fit.accepted..])
      expect fit.snapshot().blocks == model.fit_of(stream)
    }
  }

  fit.add(stream[fit.accepted..])
  expect fit.snapshot() == Snapshot(800, 800, model.fit_of(stream))
  expect tree.depth(fit.root) >= 3
  tree.expect_balance(fit.root)
}

test "the tree stays balanced as a window's scores drift, jump and repeat" (seed: u64) {
  var rng = random.new(seed), fit = Fit(2000), stream = List<Pair>()
  for _ in 0..20 {
    (first, drift, width) = (rng.below(5000), rng.below(3) - 1, 1 << rng.below(13))
    upload = List.filled_by(rng.below(600), i => Pair {
      score: first + i * drift + rng.below(width),
      outcome: rng.below(2),
    })

    stream.extend(upload)
    fit.add(upload)
    tree.expect_balance(fit.root)
  }

  expect fit.snapshot().blocks == model.fit_of(stream.last_items(2000))
}

type SmallWindow = Int where 1 <= it <= 8

test "a window's fit is the model's of the latest pairs" (
  size: SmallWindow,
  uploads: List<List<(FewScores, Outcome)>>,
) {
  var fit = Fit(size), stream = List<Pair>()
  for upload in uploads {
    stream.extend(upload.map(((score, outcome)) => Pair { score, outcome }))
    fit.add(stream[fit.accepted..])

    held = stream.last_items(size)
    expect fit.snapshot() == Snapshot(stream.size, held.size, model.fit_of(held), size)
  }
}

test "a window's fit is the model's over many leaves, and the tree follows the scores" {
  var rng = random.new(1), fit = Fit(200), stream = List<Pair>()
  (first, gap) = each((-200, 1), (max_score - 1999, 1), (-(1 << 61), 1 << 51))
  order = each(Order.all)
  for count in 0..1500 {
    rank = rng.below(100) + match order {
      :rising => count
      :falling => 1500 - count
      :shuffled => count / 300 * 7 % 5 * 400  // The scores jump to another range now and then.
    }

    stream.push(Pair { score: first + rank * gap, outcome: rng.below(2) })
    if rng.below(30) == 0 {
      fit.add(stream[fit.accepted..])
      expect fit.snapshot().blocks == model.fit_of(stream.last_items(200))
      tree.expect_balance(fit.root)
    }
  }

  while fit.forgotten < fit.accepted {
    expect fit.forget(min(1 + rng.below(20), fit.accepted - fit.forgotten))
    expect fit.snapshot().blocks == model.fit_of(stream[fit.forgotten..fit.accepted])
    tree.expect_balance(fit.root)
  }
}

// Enough different scores, some of them repeated, that a drop has several ranges.
fn large_stream() -> List<Pair> {
  var rng = random.new(1)
  List.filled_by(50_000, _ => {
    score = rng.below(100_000)
    Pair { score, outcome: Int(rng.below(100_000) < score) }
  })
}

test "a drop in several ranges leaves the model's fit, and later pairs push out the right ones" {
  stream = large_stream()
  var fit = Fit(stream.size)
  fit.add(stream)
  count = each(4000, 30_000, 49_999, 50_000)
  expect fit.root.range_pivots(count).size >= 3

  expect fit.forget(count)
  held = stream[count..]
  expect fit.snapshot() == Snapshot(50_000, held.size, model.fit_of(held), 50_000)
  tree.expect_balance(fit.root)

  fit.add(stream[..count] + stream[..10])
  expect fit.snapshot().blocks == model.fit_of((held + stream[..count])[10..] + stream[..10])
}

test "a drop's turns are short, and it stops at whichever one it's canceled" {
  var fit = Fit(50_000)
  fit.add(large_stream())

  // These are in sorting the pairs into ranges, in removing them, and in pooling what's left.
  turns = each(1, 150, 205)
  tasks.cancel_when_with(
    edit fit,
    () => for _ in 0..turns {
      steps = meter.steps_during(() => { _ = tasks.yield_now() })
      expect steps < 500_000  // under a millisecond
    },
    lent => { expect not lent.forget(10_000) },
  )

  expect fit.snapshot() == Snapshot(50_000, 0, [], 50_000)
}

// An upload is let in until 70% of the memory is in use, so it has to fit in what's left. It may
// add three tenths to the fit, and 5 KB for each pair, which is what splitting a leaf can take.
test "an upload never makes the fit's memory jump, however its scores are spread" {
  (first, gap) = each((0, 1), (-2000, 1), (1 << 61, 1 << 20), (-(1 << 61), 1 << 50))
  is_falling = each(false, true)
  early_copies = each(1, 10)  // With more, the tree's levels all begin together, and grow in step.
  meter.tracking_memory(() => {
    var fit = Fit()

    // Each fraction gets a block of its own, with that mean.
    for fraction in fractions.by_weight(60) {
      weight = fraction.weight
      positives = if is_falling { weight - fraction.positives } else { fraction.positives }
      score = first + 4000 * positives / weight * gap
      size = weight * (if weight < 20 { early_copies } else { 1 })
      upload = List.filled_by(size, i => Pair { score, outcome: Int(i % weight < positives) })

      before = meter.memory_in_use()
      fit.add(upload)
      expect meter.memory_in_use() <= before * 13 / 10 + 5000 * upload.size
    }

    expect fit.snapshot().blocks.size == 1101
  })
}

test "a full window takes no more memory as pairs pass through, even in new ranges" {
  gap = each(0, 1, -1, 1 << 45)
  meter.tracking_memory(() => {
    var fit = Fit(1000)
    before = meter.memory_in_use()
    for start in 0..20_000 by 500 {
      fit.add(List.filled_by(500, i => Pair { score: (start + i) * gap, outcome: i % 2 }))
      expect meter.memory_in_use() - before < 200_000
    }
  })
}

test "forgetting gives memory back, though the pairs that are left span the same scores" {
  meter.tracking_memory(() => {
    var rng = random.new(1), fit = Fit(10_000)
    before = meter.memory_in_use()
    fit.add(List.filled_by(10_000, _ => Pair { score: rng.below(1 << 50), outcome: rng.below(2) }))
    for held in [4000, 2000, 1000, 0] {
      expect fit.forget(fit.accepted - fit.forgotten - held)
      end_chunks = if held > 0 { 32 << 10 } else { 0 }  // The queue's two may be nearly empty.
      expect meter.memory_in_use() - before < 110 * held + end_chunks + 2000
    }
  })
}

// What the fit takes for each pair that it holds, once `stream` has passed through.
fn bytes_per_pair(window: WindowSize?, stream: [Pair]) -> Int {
  meter.tracking_memory(() => {
    before = meter.memory_in_use()
    var fit = Fit(window)
    for upload in stream.chunks(500) { fit.add(upload) }
    (meter.memory_in_use() - before) / (fit.accepted - fit.forgotten)
  })
}

type ClusterSize = Int where 1 <= it <= 300
type GapBits = Int where 0 <= it <= 38

test "clustered scores take no more memory than even ones, or than README.md says" (
  cluster_size: ClusterSize,
  gap_bits: GapBits,
  thins_out: Bool,
  order: Order,
  has_window: Bool,
  seed: u64,
) {
  var rng = random.new(seed), even = List<Pair>(), clustered = List<Pair>()
  for count in 0..6000 {
    rank = match order {
      :rising => count
      :falling => 5999 - count
      :shuffled => count * 3709 % 6000
    }

    // In a cluster that thins out, each gap near its end is twice the one before.
    at = rank % cluster_size
    tail = if thins_out { (1 << 47) >> min(cluster_size - at, 48) } else { 0 }
    outcome = Int(rng.below(6000) < rank)
    even.push(Pair { score: rank << 48, outcome })
    clustered.push(Pair { score: ((rank / cluster_size) << 48) + (at << gap_bits) + tail, outcome })
  }

  window: WindowSize? = if has_window { 4000 } else { none }
  bytes = bytes_per_pair(window, clustered)
  expect bytes <= bytes_per_pair(window, even) * 11 / 10
  expect bytes <= 120
}
