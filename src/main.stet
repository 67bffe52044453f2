// calibrate --listen HOST:PORT
//
// Keeps the isotonic fit of a stream of scores and outcomes, and turns raw scores into
// probabilities. README.md describes the protocol.
import cli
import net
import tasks
import server/listener
import server/mailbox
import ./fit
import ./owner { Board, Published, Uploads }
import ./talk

data Options is cli.Cli {
  listen: net.Address,  // where clients connect
}

// Only `accept` changes the fit or publishes it, so its claims cover every upload and snapshot.
claim never uses fit.Fit.add except [owner.accept]
claim never uses Published.publish except [owner.accept]

// The exit code is 2 for a bad option, and 1 for any other failure.
fn main() {
  Options { listen: address } = cli.read<Options>("calibrate")
  with Uploads = mailbox.new(), Published = Board {} {
    has_listened = listener.serve(
      address.host,
      address.port,
      talk.options,
      port => Console.line("listening on {address.line_with_port(port)}"),
      connection => talk.handle_connection(edit connection),
      talk.send_goodbye,
      background: owner.run,
    )
    if not has_listened { tasks.quit(1) }
  }
}
