// The one task that holds the pairs. Connections send it their uploads, and it applies them in
// order of arrival.
import server/config
import server/mailbox
import ./pairs { Pair }

// `accepted` has the number of pairs that the server has accepted, up to the end of this upload.
pub type Receipt = accepted(Int) | full

pub shared port Uploads = mailbox.Mailbox<List<Pair>, Receipt>

// Serves `Uploads` until it's canceled.
pub fn run() {
  var accepted = List<Pair>()
  mailbox.serve(Uploads, upload => {
    if not config.has_memory_for_growth() { return :full }
    accepted.extend(upload)
    :accepted(accepted.size)
  })
}
