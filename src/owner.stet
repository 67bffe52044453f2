// The one task that holds the fit. Connections send it their uploads, and it applies them in order
// of arrival. Questions don't wait for it: they read the last snapshot that it published.
import server/config
import server/mailbox
import ./fit { Fit }
import ./pairs { Pair }
import ./snapshot { Snapshot }

const max_uploads_per_snapshot = 8

// `accepted` has the number of pairs that the server has accepted, up to the end of this upload.
pub type Receipt = accepted(Int) | full

pub shared port Uploads = mailbox.Mailbox<List<Pair>, Receipt>
pub shared port Published = Board { latest, publish }

pub data Board { snapshot: Frozen<Snapshot> = Frozen.of(Snapshot {}) }

pub fn Board.latest(self) -> Frozen<Snapshot> { @snapshot }

pub fn Board.publish(edit self, take snapshot: Frozen<Snapshot>) { @snapshot = snapshot }

// Serves `Uploads` until it's canceled.
pub fn run() {
  var fit = Fit()
  mailbox.serve_batches(Uploads, max_uploads_per_snapshot, uploads => {
    receipts = uploads.map(upload => accept(edit fit, upload))

    // This comes before the receipts go out, so that a confirmed upload is in every later answer.
    Published.publish(Frozen.of(fit.snapshot()))
    receipts
  })
}

fn accept(edit fit: Fit, upload: [Pair]) -> Receipt {
  if not config.has_memory_for_growth() { return :full }
  for pair in upload { fit.add(pair) }
  :accepted(fit.accepted)
}
