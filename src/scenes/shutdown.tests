// What SIGTERM waits for.
import tasks
import server/scenarios { checkpoint, send_sigterm, wait, write_bytes_until }
import /src/main { send, with_server }
import ./slow_clients { long_reply, stall }

test "a shutdown lets the requests that have arrived finish" with scenarios {
  with_server(() => {
    _ = send("uploader", "ADD 1 1\n")
    start = stall("slow", then: "ADD 1 0\nQUERY 1\nADD 2 1")  // The last line is cut off.
    wait(1s)

    since = checkpoint()
    tasks.all(send_sigterm, () => {
      wait(1800ms)
      rest = write_bytes_until("slow", "", 5s, _ => false)
      expect start + rest.bytes().utf8_lossy() == long_reply() + "OK 2\nOK 2 0.500000000\n"
      expect rest.is_closed()
    })

    expect since.exit_codes() == [0]
  })
}

test "a shutdown waits 2 s for a client that doesn't read, and no longer" with scenarios {
  with_server(() => {
    _ = send("uploader", "ADD 1 1\n")
    _ = stall("slow")
    wait(1s)

    since = checkpoint()
    send_sigterm()
    expect since.exit_codes() == [0]
    elapsed_ms = checkpoint().at - since.at
    expect 2000 <= elapsed_ms < 2200
  })
}

test "a shutdown doesn't wait for an idle client" with scenarios {
  with_server(() => {
    expect send("a", "ADD 0.1 1\n") == "OK 1\n"
    since = checkpoint()
    send_sigterm()
    expect since.exit_codes() == [0]
    elapsed_ms = checkpoint().at - since.at
    expect elapsed_ms < 1000
  })
}
