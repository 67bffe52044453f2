import concurrency_check { Call, Timing }
import random
import runtime
import sim
import tasks
import /test/fractions
import ./meter
import ./model
import ./turns { pairs_per_turn }

with Changes = mailbox.new(), Published = Board()

type Step = change(Change) | look
type Seen = receipt(Receipt) | snapshot(Snapshot)

// Few scores, so that most uploads merge or split a block.
fn any_step(window: WindowSize?) -> Step {
  if Sim.below(3) == 0 { return :look }
  if window is not none and Sim.below(3) == 0 {
    return :change(
      if Sim.below(2) == 0 { :resize(1 + Sim.below(6)) } else { :forget(u64(Sim.below(9))) }
    )
  }

  size = 1 + Sim.below(3)
  :change(:upload(List.filled_by(size, _ => Pair { score: Sim.below(6), outcome: Sim.below(2) })))
}

fn take_step(step: Step) -> Seen? {
  match step {
    :change(change) => :receipt(mailbox.call(Changes, change) catch _ { return none })
    :look => :snapshot(Published.latest().value)
  }
}

// Runs three callers against the owner. They give up on some calls, as a connection that ends does.
fn run_callers(window: WindowSize?) -> List<Call<Step, Seen>> {
  pace = Timing { gaps: [0s, 0s, 1ms], cancel_one_in: 8, cancel_within: 1ms }
  calls = tasks.cancel_when(
    () => tasks.map_index(3, _ => {
      List.filled_by(4, _ => concurrency_check.call_or_unknown(any_step(window), pace, take_step))
    }),
    () => run(window),
  )
  concurrency_check.merge(calls)
}

fn is_published_fit_whole() -> Bool {
  snapshot = Published.latest()
  for at in 1..snapshot.blocks.size {
    (below, above) = (snapshot.blocks[at - 1], snapshot.blocks[at])
    if below.high >= above.low { return false }
    if below.positives * above.weight > above.positives * below.weight { return false }
  }

  snapshot.blocks.sum(block => block.weight) == snapshot.held
    and if snapshot.window is some(size) {
      snapshot.held <= size
    } else {
      snapshot.held == snapshot.accepted
    }
}

test "at every step, the published means rise and the weights add up" {
  _ = simulate(() => always(is_published_fit_whole, () => run_callers(none)))
}

test "at every step, a window's published means rise, its weights add up and it isn't overfull"
    with Published = Board(4) {
  _ = simulate(() => always(is_published_fit_whole, () => run_callers(4)))
}

fn fits(edit server: model.Server, call: Call<Step, Seen>) -> Bool {
  match call.request {
    :change(change) => call.result == :receipt(server.apply(change))
    :look => {
      held = server.held_pairs()
      expected = Snapshot(server.accepted, held.size, model.fit_of(held), server.window)
      call.result == :snapshot(expected)
    }
  }
}

test "receipts and snapshots fit one order of the calls, though some callers give up" {
  simulate(() => {
    expect concurrency_check.find_violation(model.Server {}, run_callers(none), fits) is none
  })
}

test "receipts and snapshots fit one order of the calls when callers also resize and forget"
    with Published = Board(4) {
  simulate(() => {
    server = model.Server { window: 4 }
    expect concurrency_check.find_violation(server, run_callers(4), fits) is none
  })
}

test "an upload that takes several turns is published whole" {
  size = 2 * pairs_per_turn + 1
  upload = List.filled_by(size, i => Pair { score: i, outcome: i % 2 })
  always(
    () => Published.latest().accepted % size == 0,
    () => {
      _ = tasks.cancel_when(
        () => tasks.map_index(2, _ => take_step(:change(:upload(upload)))),
        () => run(none),
      )
    },
  )
  expect Published.latest().blocks == model.fit_of(upload + upload)
}

test "an upload is all in or all out, at whichever turn memory runs short" {
  upload = List.filled_by(10 * pairs_per_turn, i => Pair { score: i % 50, outcome: i % 3 / 2 })
  turns = each(0..12)
  var fit = Fit(), receipt = Receipt.full
  if turns == 0 { runtime.simulate_memory_shortage(true) }
  tasks.all(
    () => { receipt = accept(edit fit, upload) },
    () => {
      for _ in 0..turns { _ = tasks.yield_now() }
      runtime.simulate_memory_shortage(true)
    },
  )
  expect receipt == if turns == 0 { :full } else { :accepted(upload.size) }

  // Only a later upload shows what the owner kept.
  runtime.simulate_memory_shortage(false)
  later = [Pair { score: 7, outcome: 1 }]
  kept = if turns == 0 { copy later[..] } else { upload + later }
  expect accept(edit fit, later) == :accepted(kept.size)
  expect Published.latest().blocks == model.fit_of(kept)
}

test "other tasks get a turn during a large upload, and see none of it" {
  upload = List.filled_by(1000, i => Pair { score: i, outcome: i % 2 })
  var turns = 0
  tasks.all(
    () => {
      while Published.latest().accepted == 0 and turns < 1000 {
        turns += 1
        _ = tasks.yield_now()
      }
    },
    () => {
      var fit = Fit()
      _ = accept(edit fit, upload)
    },
  )
  expect 9 <= turns < 1000
  expect Published.latest().accepted == 1000
}

fn numbered_pairs(count: Int) -> List<Pair> {
  List.filled_by(count, i => Pair { score: i, outcome: i % 2 })
}

test "other tasks get a turn while many pairs are dropped, and see none of it" {
  (change, accepted) = each(
    (Change.resize(10), 1000),
    (Change.forget(990), 1000),
    (Change.upload(numbered_pairs(1000)), 2000),
  )

  var fit = Fit(1000)
  _ = accept(edit fit, numbered_pairs(1000))
  before = Published.latest()
  tasks.all(
    () => { _ = apply(edit fit, change) },
    () => {
      var turns = 0
      while Published.latest().value == before.value and turns < 1000 {
        turns += 1
        _ = tasks.yield_now()
      }

      expect 9 <= turns < 1000
      expect Published.latest().accepted == accepted
      expect Published.latest().held == if change is :upload(_) { 1000 } else { 10 }
    },
  )
}

test "an owner that's canceled while it drops pairs ends, and publishes nothing more" {
  change = each(Change.resize(1), Change.forget(2000))
  tasks.cancel_when(
    () => {
      _ = take_step(:change(:upload(numbered_pairs(2000))))
      for _ in 0..10 { _ = tasks.yield_now() }
    },
    () => tasks.all(
      () => run(2000),
      () => {
        while Published.latest().accepted == 0 { _ = tasks.yield_now() }

        // These callers are still waiting when the owner is canceled.
        seen = tasks.uncanceled(
          5s,
          () => tasks.map([change, :upload(numbered_pairs(1))], next => take_step(:change(next))),
        )
        expect seen == [some(:receipt(:stopped)), none]
      },
    ),
  )

  expect Published.latest().value == Snapshot(2000, 2000, model.fit_of(numbered_pairs(2000)), 2000)
}

type GapBits = Int where 0 <= it <= 40
type Denominator = Int where 8 <= it <= 16

// Uploads are let in until 70% of the memory is in use, so a drop has to fit in what's left. These
// drops uncover many blocks in each cluster, which the older pairs above it had pooled into one.
test "a drop takes no more memory than a full server has left, however close the scores are" (
  gap_bits: GapBits,
  max_weight: Denominator,
  has_outliers: Bool,
  is_resize: Bool,
) {
  means = fractions.rising(max_weight)
  var older = List<Pair>(), newer = List<Pair>()
  for cluster in 0..8 {
    first = cluster << 52
    cover = Pair { score: first + (means.size << gap_bits), outcome: 0 }
    older.grow_by(2 * means.sum(mean => mean.weight), cover)
    for round in 0..max_weight {
      for at, mean in means {
        score = first + (at << gap_bits)
        if round < mean.weight {
          newer.push(Pair { score, outcome: Int(round < mean.positives) })
        }
      }
    }

    // These thin out with distance, so that no wide range around a cluster is empty.
    if has_outliers {
      for bits in gap_bits + 8..52 { newer.push(Pair { score: first + (1 << bits), outcome: 1 }) }
    }
  }

  change = if is_resize { Change.resize(newer.size) } else { Change.forget(u64(older.size)) }
  meter.tracking_memory(() => {
    var fit = Fit(1_000_000)
    _ = accept(edit fit, older + newer)
    room = meter.memory_in_use() * 13 / 10
    tasks.cancel_when(
      () => { _ = apply(edit fit, change) },
      () => while tasks.yield_now() { expect meter.memory_in_use() <= room },
    )

    expect meter.memory_in_use() <= room
    expect Published.latest().held == newer.size
  })
}

type Spread = one_score | few_scores | even | rising
type Thousands = Int where 0 <= it <= 20

fn spread_pairs(spread: Spread, count: Int) -> List<Pair> {
  var rng = random.new(u64(count))
  List.filled_by(count, i => {
    score = match spread {
      :one_score => 1 << 39
      :few_scores => rng.below(100) << 33
      :even => rng.below(1 << 40)
      :rising => i << 25
    }

    Pair { score, outcome: Int(rng.below(1 << 40) < score) }
  })
}

// A drop may take as long as uploading what it keeps, and a microsecond for each pair that it
// drops. These 600 steps are about a fifth of that, which leaves the rest for reading from memory.
test "a drop's work is at most an upload of what's kept, and a little for each dropped pair" (
  dropped_spread: Spread,
  dropped_thousands: Thousands,
  kept_spread: Spread,
  kept_thousands: Thousands,
  is_resize: Bool,
) {
  dropped = spread_pairs(dropped_spread, 1000 * dropped_thousands)
  kept = spread_pairs(kept_spread, 1000 * kept_thousands + 1)

  var fresh = Fit(1_000_000), fit = Fit(1_000_000)
  upload_steps = meter.steps_during(() => { _ = apply(edit fresh, :upload(kept)) })
  _ = accept(edit fit, dropped + kept)

  change = if is_resize { Change.resize(kept.size) } else { Change.forget(u64(dropped.size)) }
  drop_steps = meter.steps_during(() => { _ = apply(edit fit, change) })
  expect drop_steps <= upload_steps + 600 * dropped.size
  expect Published.latest().blocks == fresh.snapshot().blocks
}
