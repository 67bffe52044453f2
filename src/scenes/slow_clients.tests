// Clients that read slowly or go silent, and when they're closed.
import server/scenarios { wait, write_bytes, write_bytes_until }
import /src/main { send, with_server }
import /test/fractions

// Sends a query whose reply is too long to go out unread, and `then` after it. Returns what arrived
// before this client stopped reading.
pub fn stall(connection: Str, then: Str = "") -> Text {
  request = "QUERY{" 1".repeat(30_000)}\n{then}"
  write_bytes_until(connection, request, 0s, _ => true).bytes().utf8_lossy()
}

// The reply to that query, after just "ADD 1 1".
pub fn long_reply() -> Text { "OK 1{" 1.000000000".repeat(30_000)}\n" }

test "a long reply that's read slowly keeps to one snapshot, and holds nobody up" with scenarios {
  with_server(() => {
    _ = send("uploader", "ADD 1 1\n")
    start = stall("slow")
    wait(1s)
    expect send("uploader", "ADD 1 0\nQUERY 1\n") == "OK 2\nOK 2 0.500000000\n"

    expect start.size < 100_000
    expect start + send("slow", "") == long_reply()
  })
}

// Gives each fraction a block with that mean, at a score that takes many digits to print.
fn upload_many_blocks() {
  for group in fractions.by_weight(36).chunks_by(fraction => fraction.weight) {
    words = group.map(fraction => fraction.words_at(fraction.value() / 7e100))
    expect send("uploader", "ADD{words.join("")}\n").starts_with("OK")
  }
}

test "listings that are read slowly each keep to one snapshot" with scenarios {
  with_server(() => {
    upload_many_blocks()
    earlier = send("analyst", "BLOCKS\n")

    // The server has to wait partway through one of these.
    start = write_bytes_until("slow", "BLOCKS\n".repeat(10), 0s, _ => true).bytes()
    wait(1s)
    _ = send("uploader", "ADD -1 0 1 0\n")  // This adds a first block, and merges the last few.
    later = send("analyst", "BLOCKS\n")

    replies = start.utf8_lossy() + send("slow", "")
    begun = replies.count(earlier)
    expect 1 <= begun < 10
    expect replies == earlier.repeat(begun) + later.repeat(10 - begun)
  })
}

test "a long reply is written in parts, so that a slow reader holds little memory" with scenarios {
  with_server(() => {
    upload_many_blocks()
    request = each("BLOCKS\n", "QUERY{" 1".repeat(2000)}\n")
    earlier_writes = Net.write.calls.size
    expect send("a", request).size > 20_000
    expect Net.write.calls[earlier_writes..].all(call => call.args.bytes.size < 17_000)
  })
}

test "a connection that's silent for 60 s is closed" with scenarios {
  with_server(() => {
    // It's new, between requests, or partway through a line.
    _ = write_bytes_until("a", each("", "BLOCKS\n", "ADD 1 1"), 200ms, _ => false)
    wait(59s)
    expect not write_bytes("a", "", 200ms).is_closed()

    wait(1s)
    last = write_bytes("a", "", 200ms)
    expect last.is_closed() and last.bytes().is_empty()
    expect send("b", "BLOCKS\n") == "OK 0 0\n"
  })
}

test "each request gives a connection another 60 s" with scenarios {
  with_server(() => {
    for count in 1..=3 {
      expect send("a", "ADD 1 1\n") == "OK {count}\n"
      wait(59s)
      expect not write_bytes("a", "", 200ms).is_closed()
    }
  })
}

test "a connection that reads nothing of a reply for 60 s is closed" with scenarios {
  with_server(() => {
    _ = send("uploader", "ADD 1 1\n")
    (patient, late) = (stall("patient"), stall("late"))
    wait(59s)
    expect patient + send("patient", "") == long_reply()

    wait(2s)
    rest = write_bytes("late", "", 1s)
    expect rest.is_closed()
    expect late.size + rest.bytes().size < long_reply().size
  })
}
