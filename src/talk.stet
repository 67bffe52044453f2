// Handles one connection: it reads each line, and sends the reply. protocol.stet has all the
// wording.
import net
import tasks
import server/listener
import server/mailbox
import ./owner { Change, Changes, Published, Receipt }
import ./pairs { Score }
import ./protocol { Question }

const max_line_size = 65_536
const reply_part_size = 16_384

pub const options: listener.Options = listener.Options {
  shutdown_timeout: 2.6s,  // Requests get 2 s, since the listener keeps 0.6 s for last messages.
  limits: tasks.Limits { cpu: :per_slice(10s), memory: 8 << 20 },
  files_per_connection: 0,
  memory_per_connection: 1 << 20,  // the longest QUERY, while it's parsed
}

// Something has been sent and then flushed since every question was read, whatever code replied to
// it. An answer may be sent in parts, so there has also been a flush since the last of them.
spec fn are_answers_flushed() -> Bool {
  (after listener.Connection.read_line(_, _) returned line {
    if protocol.is_question(line) {
      not after listener.Connection.send(_, _) returned _ {
        not listener.Connection.flush returned _
      }
    }
  })
    and (after send_answers(_, _) returned _ { listener.Connection.flush returned _ })
    and (after send_blocks(_) returned _ { listener.Connection.flush returned _ })
    and after send_window(_) returned _ { listener.Connection.flush returned _ }
}

pub fn handle_connection(edit connection: listener.Connection) {
  // No finished answer is held back during a wait for the owner, who may have a long queue.
  claim before mailbox.call<Change, Receipt>(_, _, _) { are_answers_flushed() }

  var holds_answer = false  // whether a question's reply may still be unsent
  loop {
    invariant holds_answer or are_answers_flushed()
    invariant after listener.Connection.read_line(_, _) returned earlier {
      if protocol.is_question(earlier) { listener.Connection.send returned _ }
    }

    connection.mark_idle()  // A shutdown doesn't wait for a connection that is between requests.
    line = connection.read_line(max_line_size)

    // `send` holds replies back while more requests are waiting. Receipts may stay held, since a
    // write to a client that has sent its uploads and left would end this before they were all in.
    holds_answer = match take protocol.request_of(line) {
      :question(question) => {
        answer(edit connection, question)
        true
      }
      :bad_question(refusal) => {
        connection.send(protocol.refusal_line(refusal))
        true
      }
      :change(change) => {
        if holds_answer { connection.flush() }
        connection.send(submit(change))
        false
      }
      :bad_change(refusal) => {
        connection.send(protocol.refusal_line(refusal))
        holds_answer
      }
      // The client may be speaking some other protocol, so nothing more that it says is trusted.
      :unknown => return connection.send(protocol.refusal_line(:unknown_command))
    }
  }
}

fn submit(take change: Change) -> Text {
  // The change is handed over just once, and the client is told only what the owner said of it.
  // The replies are spelled out again here, so that a slip in protocol.stet can't change both.
  claim mailbox.call.calls.size == 1
  claim before mailbox.call<Change, Receipt>(_, request, _) { request == old change }
  claim if succeeds {
    any mailbox.call<Change, Receipt>(_, _, _) returned receipt {
      match receipt {
        :accepted(total) => result == "OK {total}\n"
        :full => result == "ERR full\n"
        :window(report) => result == "OK {report.accepted} {report.held} {report.size}\n"
        :no_window => result == "ERR no_window\n"
        :too_far => result == "ERR too_far\n"
        :stopped => false
      }
    }
  }

  // If the owner doesn't answer, the change may or may not be made, so no reply would be true.
  receipt = mailbox.call(Changes, change) catch _ { fail listener.EndReason.aborted }
  protocol.receipt_line(receipt) else fail listener.EndReason.aborted
}

fn answer(edit connection: listener.Connection, question: Question) {
  match question {
    :query(scores) => send_answers(edit connection, scores)
    :blocks => send_blocks(edit connection)
    :window => send_window(edit connection)
  }
}

fn send_answers(edit connection: listener.Connection, scores: [Score]) {
  claim Published.latest.calls.size == 1  // The whole reply comes from one snapshot.

  snapshot = Published.latest()
  var reply = protocol.start_answers(snapshot.accepted)
  for score in scores {
    probability =
      snapshot.calibrate(score) else return connection.send(protocol.refusal_line(:no_data))
    protocol.add_answer(edit reply, probability)
    send_if_long(edit connection, edit reply)
  }

  protocol.end_answers(edit reply)
  connection.send(reply)
}

fn send_blocks(edit connection: listener.Connection) {
  claim Published.latest.calls.size == 1  // The whole reply comes from one snapshot.

  snapshot = Published.latest()
  var reply = protocol.blocks_header(snapshot.accepted, snapshot.blocks.size)
  for block in snapshot.blocks {
    send_if_long(edit connection, edit reply)
    reply.add(protocol.block_line(block))
  }

  connection.send(reply)
}

fn send_window(edit connection: listener.Connection) {
  claim Published.latest.calls.size == 1  // The whole reply comes from one snapshot.

  snapshot = Published.latest()
  report = snapshot.window_report() else return connection.send(protocol.refusal_line(:no_window))
  connection.send(protocol.window_line(report))
}

// A long reply goes out in parts, so that a client that reads slowly holds little memory. The fit
// may change during a send, so a caller has to keep to the snapshot that it began with.
fn send_if_long(edit connection: listener.Connection, edit reply: Text) {
  if reply.size < reply_part_size { return }
  connection.send(reply)
  reply.clear()
}

pub fn send_goodbye(socket: net.Conn, reason: listener.EndReason) {
  match reason {
    :full => _ = Net.write(socket, protocol.busy_line)
    :too_long => _ = Net.write(socket, protocol.too_long_line)
    :draining | :idle | :stopped(_) | :closed | :aborted => {}
  }
}
