import server/scenarios { write_bytes }
import ./blocks { Block }
import ./owner { Board }
import ./snapshot { Snapshot }

// Work takes no time in a scene, so an owner that never starts stands for one that's busy with
// other clients' uploads.
fn serve_with_busy_owner() -> u8 {
  snapshot = Snapshot(1, 1, [Block { low: 0, high: 0, weight: 1, positives: 1 }], window: 5)
  with Changes = mailbox.new(), Published = Board { snapshot: Frozen.of(snapshot) } {
    _ = listener.serve(
      "127.0.0.1",
      8090,
      options,
      _ => {},
      connection => handle_connection(edit connection),
      send_goodbye,
    )
  }

  0
}

test "an answer doesn't wait for a change that was sent after its question" with scenarios {
  (question, answer) = each(
    ("QUERY 0\n", "OK 1 1.000000000\n"),
    ("BLOCKS\n", "OK 1 1\n0 0 1 1 1.000000000\n"),
    ("WINDOW\n", "OK 1 1 5\n"),
  )
  change = each("ADD 1 1\n", "WINDOW 3\n", "FORGET 1\n")
  scenarios.run(serve_with_busy_owner, () => {
    expect write_bytes("a", "{question}{change}", 1s).bytes().utf8_lossy() == answer
  })
}

test "the error for a bad question doesn't wait for a change that was sent after it"
    with scenarios {
  (question, error) = each(
    ("QUERY nan\n", "ERR bad_score\n"),
    ("QUERY\n", "ERR bad_arguments\n"),
    ("BLOCKS 1\n", "ERR bad_arguments\n"),
  )
  scenarios.run(serve_with_busy_owner, () => {
    expect write_bytes("a", "{question}ADD 0.5 1\n", 1s).bytes().utf8_lossy() == error
  })
}

// A write to a client that has sent its uploads and left would end the connection too soon.
test "the error for a mistaken change is held with the receipts, unless an answer is waiting"
    with scenarios {
  (first, sent) = each(
    ("ADD nan 1\n", ""),
    ("WINDOW 0\n", ""),
    ("QUERY nan\nFORGET\n", "ERR bad_score\nERR bad_arguments\n"),
  )
  scenarios.run(serve_with_busy_owner, () => {
    expect write_bytes("a", "{first}ADD 0.5 1\n", 1s).bytes().utf8_lossy() == sent
  })
}
