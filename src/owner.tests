import concurrency_check { Call, Timing }
import runtime
import sim
import ./model

with Uploads = mailbox.new(), Published = Board()

type Step = upload(List<Pair>) | look
type Seen = receipt(Receipt) | snapshot(Snapshot)

// Few scores, so that most uploads merge or split a block.
fn any_step() -> Step {
  if Sim.below(3) == 0 { return :look }
  size = 1 + Sim.below(3)
  :upload(List.filled_by(size, _ => Pair { score: Sim.below(6), outcome: Sim.below(2) }))
}

fn take_step(step: Step) -> Seen? {
  match step {
    :upload(pairs) => :receipt(mailbox.call(Uploads, pairs) catch _ { return none })
    :look => :snapshot(Published.latest().value)
  }
}

// Runs three callers against the owner. They give up on some calls, as a connection that ends does.
fn run_callers() -> List<Call<Step, Seen>> {
  pace = Timing { gaps: [0s, 0s, 1ms], cancel_one_in: 8, cancel_within: 1ms }
  calls = tasks.cancel_when(
    () => tasks.map_index(3, _ => {
      List.filled_by(4, _ => concurrency_check.call_or_unknown(any_step(), pace, take_step))
    }),
    () => run(none),
  )
  concurrency_check.merge(calls)
}

fn is_published_fit_whole() -> Bool {
  snapshot = Published.latest()
  for at in 1..snapshot.blocks.size {
    (below, above) = (snapshot.blocks[at - 1], snapshot.blocks[at])
    if below.high >= above.low { return false }
    if below.positives * above.weight > above.positives * below.weight { return false }
  }

  snapshot.blocks.sum(block => block.weight) == snapshot.accepted
}

test "at every step, the published means rise and the weights add up" {
  _ = simulate(() => always(is_published_fit_whole, run_callers))
}

fn fits(edit accepted: List<Pair>, call: Call<Step, Seen>) -> Bool {
  match call.request {
    :upload(pairs) => {
      accepted.extend(pairs)
      call.result == :receipt(:accepted(accepted.size))
    }
    :look => {
      call.result == :snapshot(Snapshot(accepted.size, model.fit_of(accepted)))
    }
  }
}

test "receipts and snapshots fit one order of the calls, though some callers give up" {
  simulate(() => {
    expect concurrency_check.find_violation(List<Pair>(), run_callers(), fits) is none
  })
}

test "an upload that takes several turns is published whole" {
  size = 2 * pairs_per_turn + 1
  upload = List.filled_by(size, i => Pair { score: i, outcome: i % 2 })
  always(
    () => Published.latest().accepted % size == 0,
    () => {
      _ = tasks.cancel_when(
        () => tasks.map_index(2, _ => take_step(:upload(upload))),
        () => run(none),
      )
    },
  )
  expect Published.latest().blocks == model.fit_of(upload + upload)
}

test "an upload is all in or all out, at whichever turn memory runs short" {
  upload = List.filled_by(10 * pairs_per_turn, i => Pair { score: i % 50, outcome: i % 3 / 2 })
  turns = each(0..12)
  var fit = Fit(), receipt = Receipt.full
  if turns == 0 { runtime.simulate_memory_shortage(true) }
  tasks.all(
    () => { receipt = accept(edit fit, upload) },
    () => {
      for _ in 0..turns { _ = tasks.yield_now() }
      runtime.simulate_memory_shortage(true)
    },
  )
  expect receipt == if turns == 0 { :full } else { :accepted(upload.size) }

  // Only a later upload shows what the owner kept.
  runtime.simulate_memory_shortage(false)
  later = [Pair { score: 7, outcome: 1 }]
  kept = if turns == 0 { copy later[..] } else { upload + later }
  expect accept(edit fit, later) == :accepted(kept.size)
  expect Published.latest().blocks == model.fit_of(kept)
}

test "other tasks get a turn during a large upload, and see none of it" {
  upload = List.filled_by(1000, i => Pair { score: i, outcome: i % 2 })
  var turns = 0
  tasks.all(
    () => {
      while Published.latest().accepted == 0 and turns < 1000 {
        turns += 1
        _ = tasks.yield_now()
      }
    },
    () => {
      var fit = Fit()
      _ = accept(edit fit, upload)
    },
  )
  expect 9 <= turns < 1000
  expect Published.latest().accepted == 1000
}
