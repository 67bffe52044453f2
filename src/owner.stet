// The one task that holds the fit. Connections send it their uploads, and it applies them in order
// of arrival. Questions don't wait for it: they read the last snapshot that it published.
import tasks
import server/config
import server/mailbox
import ./fit { Fit }
import ./pairs { Pair }
import ./snapshot { Snapshot }
import ./window { WindowSize }

const pairs_per_turn = 100  // about a millisecond of work on a large fit

// `accepted` has the number of pairs that the server has accepted, up to the end of this upload.
pub type Receipt = accepted(Int) | full

pub shared port Uploads = mailbox.Mailbox<List<Pair>, Receipt>
pub shared port Published = Board { latest, publish }

pub data Board { snapshot: Frozen<Snapshot> }

pub fn Board.new(window: WindowSize? = none) -> Board {
  Board { snapshot: Frozen.of(Snapshot(0, [], window: window)) }
}

pub fn Board.latest(self) -> Frozen<Snapshot> { @snapshot }

pub fn Board.publish(edit self, take snapshot: Frozen<Snapshot>) { @snapshot = snapshot }

// Serves `Uploads` until it's canceled.
pub fn run(window: WindowSize?) {
  claim Fit.new.calls.size == 1  // The fit never starts again.

  var fit = Fit(window)
  mailbox.serve(Uploads, upload => accept(edit fit, upload))
}

fn accept(edit fit: Fit, upload: [Pair]) -> Receipt {
  // An upload is refused only for lack of memory, and then it counts for nothing.
  claim (result is :full) == (config.has_memory_for_growth returned false)
  claim if result is :full { identical(fit, old fit) and Published.publish never called }

  // Any other is added whole. Its receipt is only made once that fit is published, and no other is.
  claim if result is :accepted(total) {
    fit.history == (old fit).history + upload
      and total == fit.history.size
      and Published.publish called
  }

  claim every Published.publish(snapshot) returned _ { snapshot.value == fit.snapshot() }

  if not config.has_memory_for_growth() { return :full }
  for some_pairs in upload.chunks(pairs_per_turn) {
    invariant fit.history + _rest.remaining().flat_map(chunk => chunk) == (old fit).history + upload

    fit.add(some_pairs)

    // Questions get their turn here. An upload that has begun is finished even after a cancel.
    _ = tasks.yield_now()
  }

  // This comes before the receipt goes out, so that a confirmed upload is in every later answer.
  Published.publish(Frozen.of(fit.snapshot()))
  :accepted(fit.accepted)
}
