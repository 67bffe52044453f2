// Handles one connection: it reads each line, parses it, and sends the reply.
import net
import tasks
import server/listener
import server/mailbox
import ./owner { Published, Uploads }
import ./pairs { Pair }
import ./protocol

const max_line_size = 65_536
const blocks_per_send = 500

pub const options: listener.Options = listener.Options {
  shutdown_timeout: 4s,
  limits: tasks.Limits { cpu: :per_slice(10s), memory: 8 << 20 },
  files_per_connection: 0,
  memory_per_connection: 1 << 20,  // the longest QUERY, with its scores and its reply
}

pub fn handle_connection(edit connection: listener.Connection) {
  loop {
    connection.mark_idle()  // A shutdown doesn't wait for a connection that is between requests.
    line = connection.read_line(max_line_size)
    request = protocol.parse_request(line) catch refusal {
      connection.send(protocol.refusal_line(refusal))

      // The client may be speaking some other protocol, so nothing more that it says is trusted.
      if refusal is :unknown_command { return }
      continue
    }

    match take request {
      :add(pairs) => connection.send(upload(pairs))
      :query(scores) => connection.send(protocol.query_reply(Published.latest().value, scores))
      :blocks => send_blocks(edit connection)
    }
  }
}

fn upload(take pairs: List<Pair>) -> Text {
  // If the owner doesn't answer, the pairs may or may not be in, so no reply would be true.
  receipt = mailbox.call(Uploads, pairs) catch _ { fail listener.EndReason.aborted }
  match receipt {
    :accepted(total) => "OK {total}\n"
    :full => protocol.refusal_line(:full)
  }
}

// The listing is sent in parts, and all come from one snapshot however slowly the client reads.
fn send_blocks(edit connection: listener.Connection) {
  snapshot = Published.latest()
  connection.send("OK {snapshot.accepted} {snapshot.blocks.size}\n")
  for some_blocks in snapshot.blocks.chunks(blocks_per_send) {
    connection.send(some_blocks.map(protocol.block_line).join(""))
  }
}

pub fn send_goodbye(socket: net.Conn, reason: listener.EndReason) {
  match reason {
    :full => _ = Net.write(socket, "ERR busy\n")
    :too_long => _ = Net.write(socket, "ERR too_long\n")
    :draining | :idle | :stopped(_) | :closed | :aborted => {}
  }
}
