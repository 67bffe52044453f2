// calibrate --listen HOST:PORT [--window SIZE] [--smooth]
//
// Keeps the isotonic fit of a stream of scores and outcomes, and turns raw scores into
// probabilities. README.md describes the protocol.
import cli
import net
import tasks
import server/listener
import server/mailbox
import ./fit
import ./owner { Board, Changes, Published }
import ./talk
import ./window { WindowSize }

// An Int option would also take a sign, which a size mustn't have.
data WindowOption { size: WindowSize }

WindowOption is Shown {
  fn text(self) -> Text { "{@size}" }
}

WindowOption is FromText {
  misfit = "must be a number from 1 to 1000000000"

  fn read(text: Str) -> WindowOption? { WindowOption { size: try window.parse_size(text) } }
}

data Options {
  listen: net.Address,    // where clients connect
  window: WindowOption?,  // hold only this many of the latest pairs
  smooth: Bool,           // never answer a query with 0 or 1
}

Options is cli.Cli { window as "--window SIZE" }

// Only these three change the fit or publish it, so their claims cover every change and snapshot.
claim never uses fit.Fit.add except [owner.accept]
claim never uses fit.Fit.forget except [owner.resize, owner.forget]
claim never uses fit.Fit.resize except [owner.resize, owner.forget]
claim never uses Published.publish except [owner.accept, owner.resize, owner.forget]

// The exit code is 2 for a bad option, and 1 for any other failure.
fn main() {
  options = cli.read<Options>("calibrate")
  (address, window_size) = (options.listen, options.window?.size)
  with Changes = mailbox.new(), Published = Board(window_size, options.smooth) {
    has_listened = listener.serve(
      address.host,
      address.port,
      talk.options,
      port => Console.line("listening on {address.line_with_port(port)}"),
      connection => talk.handle_connection(edit connection),
      talk.send_goodbye,
      background: () => owner.run(window_size),
    )
    if not has_listened { tasks.quit(1) }
  }
}
