// The one task that holds the fit. Connections send it their changes, and it applies them in order
// of arrival. Questions don't wait for it: they read the last snapshot that it published.
import server/config
import server/mailbox
import ./fit { Fit, forgotten_within }
import ./pairs { Pair }
import ./snapshot { Snapshot }
import ./turns { let_others_run }
import ./window { WindowReport, WindowSize }

// `forget` has the number of the last pair to forget, counted from 1.
pub type Change = upload(List<Pair>) | resize(WindowSize) | forget(u64)

pub type Receipt =
  | accepted(Int)  // the number of pairs that the server has accepted, up to the end of this upload
  | full
  | window(WindowReport)
  | no_window
  | too_far
  | stopped  // The owner was canceled partway, and has ended without publishing the change.

pub shared port Changes = mailbox.Mailbox<Change, Receipt>
pub shared port Published = Board { latest, publish }

// With `is_smooth`, each snapshot is smoothed as it's published, so a question does no more work.
pub data Board { snapshot: Frozen<Snapshot>, is_smooth: Bool = false }

pub fn Board.new(window: WindowSize? = none, is_smooth: Bool = false) -> Board {
  Board { snapshot: Frozen.of(Snapshot(0, 0, [], window)), is_smooth }
}

pub fn Board.latest(self) -> Frozen<Snapshot> { @snapshot }

pub fn Board.publish(edit self, take snapshot: Frozen<Snapshot>) {
  claim @snapshot.value == if @is_smooth { (old snapshot).smoothed() } else { (old snapshot).value }
  claim @is_smooth == old @is_smooth

  @snapshot = if @is_smooth { Frozen.of(snapshot.into_owned().smoothed()) } else { snapshot }
}

// Serves `Changes` until it's canceled.
pub fn run(window: WindowSize?) {
  claim Fit.new.calls.size == 1  // The fit never starts again.

  var fit = Fit(window)
  mailbox.serve(Changes, change => apply(edit fit, change))
}

fn apply(edit fit: Fit, change: Change) -> Receipt {
  match change {
    :upload(pairs) => accept(edit fit, pairs)
    :resize(size) => resize(edit fit, size)
    :forget(last) => forget(edit fit, last)
  }
}

fn accept(edit fit: Fit, upload: [Pair]) -> Receipt {
  // An upload is refused only for lack of memory, and then it counts for nothing.
  claim (result is :full) == (config.has_memory_for_growth returned false)
  claim if result is :full { identical(fit, old fit) and Published.publish never called }

  // Any other is added whole. Its receipt is only made once that fit is published, and no other is.
  claim if result is :accepted(total) {
    fit.history == (old fit).history + upload
      and total == fit.history.size
      and Published.publish called
  }

  claim every Published.publish(snapshot) returned _ { snapshot.value == fit.snapshot() }
  claim result is :full | :accepted(_)

  // It forgets just the pairs that no longer fit in the window.
  claim fit.window == (old fit).window
  claim fit.forgotten == forgotten_within(fit.window, fit.accepted, (old fit).forgotten)

  if not config.has_memory_for_growth() { return :full }
  fit.add(upload)

  // This comes before the receipt goes out, so that a confirmed upload is in every later answer.
  Published.publish(Frozen.of(fit.snapshot()))
  :accepted(fit.accepted)
}

fn resize(edit fit: Fit, size: WindowSize) -> Receipt {
  claim (result is :no_window) == ((old fit).window is none)
  claim (result is :stopped) == (let_others_run returned false)
  claim result is :window(_) | :no_window | :stopped
  claim if result is :no_window { identical(fit, old fit) }
  claim is_published_as(result, fit) and fit.history == (old fit).history

  // A smaller window forgets just what doesn't fit, and a larger one brings nothing back.
  claim if result is :window(_) {
    fit.window == size and fit.forgotten == max((old fit).forgotten, fit.accepted - size)
  }

  if fit.window is none { return :no_window }
  drop_and_publish(edit fit, fit.accepted - size, size)
}

fn forget(edit fit: Fit, last: u64) -> Receipt {
  claim (result is :no_window) == ((old fit).window is none)
  claim (result is :too_far) == ((old fit).window is not none and last > (old fit).accepted)
  claim (result is :stopped) == (let_others_run returned false)
  claim result is :window(_) | :no_window | :too_far | :stopped
  claim if result is :no_window | :too_far { identical(fit, old fit) }
  claim is_published_as(result, fit) and fit.history == (old fit).history

  claim if result is :window(_) {
    fit.window == (old fit).window and fit.forgotten == max((old fit).forgotten, Int(last))
  }

  size = fit.window else return :no_window
  if last > fit.accepted { return :too_far }
  drop_and_publish(edit fit, Int(last), size)
}

// A report describes the finished `fit`, which has been published, and no other has. With any other
// receipt, nothing was published.
spec fn is_published_as(receipt: Receipt, fit: Fit) -> Bool {
  if receipt is :window(report) {
    report.accepted == fit.history.size
      and report.held == fit.held().size
      and report.size == fit.window
      and Published.publish called
      and every Published.publish(snapshot) returned _ { snapshot.value == fit.snapshot() }
  } else {
    Published.publish never called
  }
}

// How `resize` and `forget` both end. It forgets the pairs numbered `last` or lower, and leaves the
// window with `size`.
fn drop_and_publish(edit fit: Fit, last: Int, size: WindowSize) -> Receipt {
  proved require fit.window is not none and last <= fit.accepted
  proved require fit.accepted - max(fit.forgotten, last) <= size
  claim result is :window(_) | :stopped
  claim (result is :stopped) == (let_others_run returned false)
  claim is_published_as(result, fit) and fit.history == (old fit).history
  claim if result is :window(_) {
    fit.window == size and fit.forgotten == max((old fit).forgotten, last)
  }

  // Unlike an upload, this could outlast a shutdown, so it stops at a cancel.
  if not fit.forget(max(last - fit.forgotten, 0)) { return :stopped }

  fit.resize(size)
  snapshot = fit.snapshot()
  report = snapshot.window_report() else panic("the fit has a window")
  Published.publish(Frozen.of(snapshot))
  :window(report)
}
