// These tests run the real main on a simulated network and clock.
import concurrency_check { Call, Timing }
import runtime
import sim
import tasks
import server/scenarios {
  checkpoint, close, run_command, send_sigterm, wait, write_bytes, write_bytes_until,
}
import /test/fractions
import ./model
import ./owner { Change }
import ./pairs { Pair }
import ./protocol { Question }

// Starts a fresh server, with these options after its address.
pub fn with_server(options: Str = "", scenario: fn()) {
  scenarios.run(main, settings: "--listen 127.0.0.1:8090 {options}".words().list(), scenario)
}

// Sends text on the named connection, which stays open, and returns what arrives within a second.
pub fn send(connection: Str, text: Str) -> Text {
  write_bytes(connection, text, 1s).bytes().utf8_lossy()
}

test "every connection's pairs add to one count" with scenarios {
  with_server(() => {
    expect send("a", "ADD 0.2 0\nADD 0.9 1 -3 0 1e-7 0\r\n") == "OK 1\nOK 4\n"
    expect send("b", "ADD 0.2 1\n") == "OK 5\n"
  })
}

test "a pair that breaks the order merges its neighbors, and later pairs can part them"
    with scenarios {
  with_server(() => {
    expect send("analyst", "BLOCKS\n") == "OK 0 0\n"

    _ = send("a", "ADD -2.5 0 0.2 1 0.9 1\n")
    expect send("analyst", "BLOCKS\n").lines()
      == ["OK 3 2", "-2.5 -2.5 1 0 0.000000000", "0.2 0.9 2 2 1.000000000"]

    _ = send("a", "ADD 0.95 0\n")
    expect send("analyst", "BLOCKS\n").lines()
      == ["OK 4 2", "-2.5 -2.5 1 0 0.000000000", "0.2 0.95 3 2 0.666666667"]

    _ = send("a", "ADD 0.2 0 0.2 0\n")
    expect send("analyst", "BLOCKS\n").lines() == [
      "OK 6 3",
      "-2.5 -2.5 1 0 0.000000000",
      "0.2 0.2 3 1 0.333333333",
      "0.9 0.95 2 1 0.500000000",
    ]
  })
}

test "a score gets its block's mean, or that of the nearest block below" with scenarios {
  with_server(() => {
    _ = send("a", "ADD 1 1 2 0 2 0 3 0 5 1 6 1 7 0\n")
    expect send("b", "QUERY 1 2.5 3\n") == "OK 7 0.250000000 0.250000000 0.250000000\n"
    expect send("b", "QUERY 5 4.999\n") == "OK 7 0.666666667 0.250000000\n"
    expect send("b", "QUERY -1e308 1e308\n") == "OK 7 0.250000000 0.666666667\n"
  })
}

test "a score is the nearest float, however it's spelled, and is listed with the fewest digits"
    with scenarios {
  with_server(() => {
    _ = send("a", "ADD -0 0 0.0 0 0.10000000000000001 1 1e-1 0 -5e-324 0\n")
    _ = send("a", "ADD 1.7976931348623157e308 1\n")
    expect send("a", "BLOCKS\n").lines() == [
      "OK 6 3",
      "-5e-324 0 3 0 0.000000000",
      "0.1 0.1 2 1 0.500000000",
      "1.7976931348623157e+308 1.7976931348623157e+308 1 1 1.000000000",
    ]

    expect send("a", "QUERY 0.09999999999999999 0.1\n") == "OK 6 0.000000000 0.500000000\n"
  })
}

test "a query is refused until there's a pair to answer from" with scenarios {
  with_server(() => {
    expect send("a", "QUERY 0.5\nADD 0.1 1\nQUERY 0.5\n") == "ERR no_data\nOK 1\nOK 1 1.000000000\n"
    expect send("a", "QUERY\nQUERY 0.5 inf\n") == "ERR bad_arguments\nERR bad_score\n"
  })
}

test "an upload with a mistake is refused whole, and the connection goes on" with scenarios {
  with_server(() => {
    expect send("a", "ADD\nADD 0.1 1 0.2\n") == "ERR bad_arguments\nERR bad_arguments\n"
    expect send("a", "ADD 0.1 1 nan 0\n") == "ERR bad_score\n"
    expect send("a", "ADD 0.1 1 0.2 2\nADD 0.1 0.5\n") == "ERR bad_outcome\nERR bad_outcome\n"
    expect send("a", "BLOCKS all\nBLOCKS\n") == "ERR bad_arguments\nOK 0 0\n"
    expect send("a", "ADD 0.1 1\n") == "OK 1\n"
  })
}

test "an upload that's refused for memory leaves no trace once there's room again" with scenarios {
  with_server(() => {
    expect send("a", "ADD 1 0\n") == "OK 1\n"

    runtime.simulate_memory_shortage(true)
    expect send("a", "ADD{" 1 1".repeat(each(1, 1000))}\n") == "ERR full\n"
    expect send("a", "QUERY 1\n") == "OK 1 0.000000000\n"

    runtime.simulate_memory_shortage(false)
    expect send("a", "ADD 2 1\nBLOCKS\n").lines()
      == ["OK 2", "OK 2 2", "1 1 1 0 0.000000000", "2 2 1 1 1.000000000"]
  })
}

test "a window holds the latest pairs, and the count goes on" with scenarios {
  with_server("--window 4", () => {
    expect send("a", "WINDOW\n") == "OK 0 0 4\n"
    expect send("a", "ADD 0.1 0 0.4 1 0.6 0 0.9 1\nADD 0.7 0\n") == "OK 4\nOK 5\n"
    expect send("a", "BLOCKS\n").lines()
      == ["OK 5 2", "0.4 0.7 3 1 0.333333333", "0.9 0.9 1 1 1.000000000"]
    expect send("a", "QUERY 0.1\nWINDOW\n") == "OK 5 0.333333333\nOK 5 4 4\n"

    // This line is longer than the window.
    expect send("a", "ADD 9 0 8 1 1 0 2 0 3 1 4 1\nBLOCKS\n").lines()
      == ["OK 11", "OK 11 2", "1 2 2 0 0.000000000", "3 4 2 2 1.000000000"]
  })
}

test "a window can be resized and emptied, and forgotten pairs never return" with scenarios {
  with_server("--window 4", () => {
    _ = send("a", "ADD 0.1 0 0.4 1 0.6 0 0.9 1\nADD 0.7 0\n")
    expect send("a", "ADD 0.9 0\nBLOCKS\n").lines()
      == ["OK 6", "OK 6 2", "0.6 0.7 2 0 0.000000000", "0.9 0.9 2 1 0.500000000"]
    expect send("a", "WINDOW 2\nBLOCKS\n") == "OK 6 2 2\nOK 6 1\n0.7 0.9 2 0 0.000000000\n"
    expect send("a", "WINDOW 5\nBLOCKS\n") == "OK 6 2 5\nOK 6 1\n0.7 0.9 2 0 0.000000000\n"

    expect send("a", "FORGET 5\nFORGET 5\nFORGET 0\n") == "OK 6 1 5\n".repeat(3)
    expect send("a", "FORGET 7\nFORGET 99999999999999999999\n") == "ERR too_far\n".repeat(2)
    expect send("a", "FORGET 6\nQUERY 0.5\nBLOCKS\n") == "OK 6 0 5\nERR no_data\nOK 6 0\n"

    expect send("a", "ADD 9 0 1 0 2 1 3 0 4 1 5 1\nADD 6 1 7 2\n") == "OK 12\nERR bad_outcome\n"
    expect send("a", "BLOCKS\n").lines()
      == ["OK 12 3", "1 1 1 0 0.000000000", "2 3 2 1 0.500000000", "4 5 2 2 1.000000000"]

    mistakes = [
      "WINDOW 0", "WINDOW 1000000001", "WINDOW 2 3", "WINDOW +2", "FORGET", "FORGET -1",
      "FORGET 1.5", "FORGET +1", "FORGET 9 9",
    ]
    for line in mistakes { expect send("a", "{line}\n") == "ERR bad_arguments\n" }
    expect send("a", "WINDOW\n") == "OK 12 5 5\n"
  })
}

test "a server that's short of memory still resizes and forgets" with scenarios {
  with_server("--window 4", () => {
    _ = send("a", "ADD 1 0 2 0 3 1 4 1\n")
    runtime.simulate_memory_shortage(true)
    expect send("a", "WINDOW\nWINDOW 3\nWINDOW 9\nFORGET 2\n").lines()
      == ["OK 4 4 4", "OK 4 3 3", "OK 4 3 9", "OK 4 2 9"]
  })
}

test "a server without a window says so, and the connection goes on" with scenarios {
  with_server(() => {
    expect send("a", "WINDOW\nWINDOW 3\nFORGET 0\nFORGET 7\n") == "ERR no_window\n".repeat(4)
    expect send("a", "WINDOW x\nWINDOW 0\nFORGET\n") == "ERR bad_arguments\n".repeat(3)
    expect send("a", "ADD 0.5 1\n") == "OK 1\n"
    expect send("a", "FORGET 1\nQUERY 1\n") == "ERR no_window\nOK 1 1.000000000\n"
  })
}

test "a refused upload forgets nothing" with scenarios {
  with_server("--window 2", () => {
    expect send("a", "ADD 1 0 2 1\nADD 3 0 4 2\n") == "OK 2\nERR bad_outcome\n"
    runtime.simulate_memory_shortage(true)
    expect send("a", "ADD 3 0\n") == "ERR full\n"

    runtime.simulate_memory_shortage(false)
    expect send("a", "ADD 5 1\nBLOCKS\n") == "OK 3\nOK 3 1\n2 5 2 2 1.000000000\n"
  })
}

test "smoothing credits each block in a query's answers, and nowhere else" with scenarios {
  with_server("--smooth", () => {
    expect send("a", "QUERY 0.5\nBLOCKS\n") == "ERR no_data\nOK 0 0\n"
    expect send("a", "ADD 0.1 0 0.4 1 0.6 0 0.9 1\n") == "OK 4\n"
    expect send("a", "QUERY -5 0.1 0.3 0.5 0.7 0.9 2\n")
      == "OK 4 0.333333333 0.333333333 0.333333333 0.500000000 0.500000000 0.666666667 0.666666667\n"

    expect send("a", "ADD 0.1 0 0.2 0 0.9 1 0.5 0\n") == "OK 8\n"
    expect send("a", "QUERY 0.15 0.5 0.9\n") == "OK 8 0.200000000 0.400000000 0.750000000\n"
    expect send("a", "BLOCKS\n").lines()
      == ["OK 8 3", "0.1 0.2 3 0 0.000000000", "0.4 0.6 3 1 0.333333333", "0.9 0.9 2 2 1.000000000"]

    expect send("a", "WINDOW\n") == "ERR no_window\n"
  })
}

test "without smoothing, blocks of one outcome give answers of 0 and 1" with scenarios {
  with_server(() => {
    _ = send("a", "ADD 0.1 0 0.4 1 0.6 0 0.9 1\nADD 0.1 0 0.2 0 0.9 1 0.5 0\n")
    expect send("a", "QUERY 0.15 0.5 0.9\n") == "OK 8 0.000000000 0.333333333 1.000000000\n"
  })
}

test "smoothing follows a window, with the options in either order" with scenarios {
  with_server(each("--smooth --window 4", "--window 4 --smooth"), () => {
    expect send("a", "ADD 0.1 0 0.4 1 0.6 0 0.9 1 0.7 0\n") == "OK 5\n"
    expect send("a", "QUERY 0.1 0.9\n") == "OK 5 0.400000000 0.666666667\n"
    expect send("a", "FORGET 4\nQUERY 0.9\n") == "OK 5 1 4\nOK 5 0.333333333\n"
    expect send("a", "FORGET 5\nQUERY 0.9\n") == "OK 5 0 4\nERR no_data\n"
  })
}

test "blocks whose credited means would fall share one answer, and BLOCKS shows no pooling"
    with scenarios {
  with_server("--smooth", () => {
    expect send("a", "ADD 1 0 2 1\nADD{" 2 0".repeat(9)}\n") == "OK 2\nOK 11\n"
    expect send("a", "QUERY 1 2\n") == "OK 11 0.200000000 0.200000000\n"
    expect send("a", "BLOCKS\n").lines()
      == ["OK 11 2", "1 1 1 0 0.000000000", "2 2 10 1 0.100000000"]

    // A block that's in order with the others keeps its own credited mean.
    _ = send("a", "ADD 3 1\n")
    expect send("a", "QUERY 1 2 3\n") == "OK 12 0.200000000 0.200000000 0.666666667\n"
    expect send("a", "BLOCKS\n").lines()
      == ["OK 12 3", "1 1 1 0 0.000000000", "2 2 10 1 0.100000000", "3 3 1 1 1.000000000"]

    // Once the credited means are in order, each block has its own again.
    _ = send("a", "ADD{" 1 0".repeat(7)}\n")
    expect send("a", "QUERY 1 2 3\n") == "OK 19 0.100000000 0.166666667 0.666666667\n"
  })
}

test "a line that isn't a command closes the connection" with scenarios {
  with_server(() => {
    reply = write_bytes("a", "{each("HELLO", "add 1 1", "")}\nADD 0.1 1\n", 1s)
    expect reply.bytes() == "ERR unknown_command\n"
    expect reply.is_closed()
    expect send("b", "ADD 0.1 1\n") == "OK 1\n"
  })
}

test "a web page's request is closed with no reply, and its body isn't used" with scenarios {
  with_server(() => {
    reply = write_bytes("a", "POST / HTTP/1.1\r\nHost: x\r\n\r\nADD 1 1\n", 1s)
    expect reply.bytes().is_empty() and reply.is_closed()
    expect send("b", "BLOCKS\n") == "OK 0 0\n"
  })
}

test "a line that isn't UTF-8 is an unknown command, whatever it begins with" with scenarios {
  with_server(() => {
    reply = write_bytes("a", concat([each("", "ADD 1 1 ", "QUERY 1"), [0xFF], "\nADD 1 1\n"]), 1s)
    expect reply.bytes() == "ERR unknown_command\n"
    expect reply.is_closed()
    expect send("b", "BLOCKS\n") == "OK 0 0\n"
  })
}

test "any run of ASCII white space parts words" with scenarios {
  with_server(() => {
    gap = each("\t", "  ", " \t ", "\r", "{Char(u8(12))}")
    expect send("a", "ADD 1 0 2 1\n QUERY 1 2 \nBLOCKS \r\n".replace(" ", gap)).lines() == [
      "OK 2",
      "OK 2 0.000000000 1.000000000",
      "OK 2 2",
      "1 1 1 0 0.000000000",
      "2 2 1 1 1.000000000",
    ]
  })
}

test "a line may have 65,536 bytes, and no more" with scenarios {
  with_server(() => {
    longest = "ADD 1 1".pad_end(65_536)
    expect send("a", "{longest}\n") == "OK 1\n"

    reply = write_bytes("a", "{longest} \n", 1s)
    expect reply.bytes() == "ERR too_long\n"
    expect reply.is_closed()
  })
}

test "a line that's cut off counts for nothing" with scenarios {
  with_server(() => {
    expect send("a", "ADD 0.1 1 0.2 1") == ""
    close("a")
    expect send("b", "ADD 0.1 1\n") == "OK 1\n"
  })
}

test "clients that upload at once each get a different count" with scenarios {
  with_server(() => {
    replies = simulate(only: [], () => tasks.map_index(3, i => send("client-{i}", "ADD {i} 1\n")))
    expect replies.sorted() == ["OK 1\n", "OK 2\n", "OK 3\n"]
  })
}

// In these tests, a score is the whole number that's sent.
type Step = question(Question) | change(Change)

fn any_step() -> Step {
  size = 1 + Sim.below(3)
  match Sim.below(4) {
    0 => :question(:blocks)
    1 => :question(:query(List.filled_by(size, _ => Sim.below(8) - 1)))
    else => :change(:upload(List.filled_by(size, _ => Pair {
      score: Sim.below(6),
      outcome: Sim.below(2),
    })))
  }
}

fn any_step_with_window() -> Step {
  match Sim.below(6) {
    0 => :question(:window)
    1 => :change(:resize(1 + Sim.below(6)))
    2 => :change(:forget(u64(Sim.below(9))))
    else => any_step()
  }
}

fn request_line(step: Step) -> Text {
  match step {
    :question(:query(scores)) => "QUERY {scores.map(score => "{score}").join(" ")}\n"
    :question(:blocks) => "BLOCKS\n"
    :question(:window) => "WINDOW\n"
    :change(:upload(all)) => "ADD {all.map(pair => "{pair.score} {pair.outcome}").join(" ")}\n"
    :change(:resize(size)) => "WINDOW {size}\n"
    :change(:forget(last)) => "FORGET {last}\n"
  }
}

// What a server that took one request at a time would reply. It words the replies itself, so that a
// slip in protocol.stet shows.
fn model_reply(edit server: model.Server, step: Step) -> Text {
  match step {
    :question(question) => model_answer(edit server, question)
    :change(change) => receipt_line(server.apply(change))
  }
}

fn model_answer(edit server: model.Server, question: Question) -> Text {
  fit = model.fit_of(server.held_pairs())
  match question {
    :window => receipt_line(server.apply(:forget(0)))  // which only reports
    :query(_) if server.held.is_empty() => "ERR no_data\n"
    :query(scores) if server.is_smooth =>
      "OK {server.accepted} {scores.map(score => model.smoothed_answer(fit, score)).join(" ")}\n"
    :query(scores) =>
      "OK {server.accepted} {scores.map(score => model.answer(fit, score)).join(" ")}\n"
    :blocks => {
      var reply = "OK {server.accepted} {fit.size}\n"
      for block in fit {
        mean = model.answer(fit, block.low)
        reply.add("{block.low} {block.high} {block.weight} {block.positives} {mean}\n")
      }

      reply
    }
  }
}

fn receipt_line(receipt: owner.Receipt) -> Text {
  match receipt {
    :accepted(total) => "OK {total}\n"
    :window(report) => "OK {report.accepted} {report.held} {report.size}\n"
    else => "ERR {receipt}\n"
  }
}

fn run_client(name: Str, next_step: fn() -> Step) -> List<Call<Step, Text>> {
  pace = Timing { gaps: [0s, 0s, 1ms, 150ms] }
  List.filled_by(4, _ => {
    concurrency_check.call(next_step(), pace, step => send(name, request_line(step)))
  })
}

fn expect_one_order(start: model.Server, next_step: concurrent fn() -> Step) {
  simulate(only: [], () => {
    calls = concurrency_check.merge(tasks.map_index(3, i => run_client("client-{i}", next_step)))
    violation = concurrency_check.find_violation(start, calls, (server, call) => {
      call.result == model_reply(edit server, call.request)
    })

    expect violation is none
  })
}

test "replies during concurrent uploads fit one order of the requests" with scenarios {
  with_server(() => expect_one_order(model.Server {}, any_step))
}

test "replies fit one order of the requests when clients also resize the window and forget"
    with scenarios {
  with_server(
    "--window 4",
    () => expect_one_order(model.Server { window: 4 }, any_step_with_window),
  )
}

test "smoothed replies fit one order of concurrent uploads, resizes and forgets" with scenarios {
  with_server("--window 4 --smooth", () => {
    expect_one_order(model.Server { window: 4, is_smooth: true }, any_step_with_window)
  })
}

// Sends a query whose reply is too long to go out unread, and `then` after it. Returns what arrived
// before this client stopped reading.
fn stall(connection: Str, then: Str = "") -> Text {
  request = "QUERY{" 1".repeat(30_000)}\n{then}"
  write_bytes_until(connection, request, 0s, _ => true).bytes().utf8_lossy()
}

// The reply to that query, after just "ADD 1 1".
fn long_reply() -> Text { "OK 1{" 1.000000000".repeat(30_000)}\n" }

test "a long reply that's read slowly keeps to one snapshot, and holds nobody up" with scenarios {
  with_server(() => {
    _ = send("uploader", "ADD 1 1\n")
    start = stall("slow")
    wait(1s)
    expect send("uploader", "ADD 1 0\nQUERY 1\n") == "OK 2\nOK 2 0.500000000\n"

    expect start.size < 100_000
    expect start + send("slow", "") == long_reply()
  })
}

// Gives each fraction a block with that mean, at a score that takes many digits to print.
fn upload_many_blocks() {
  for group in fractions.by_weight(36).chunks_by(fraction => fraction.weight) {
    words = group.map(fraction => fraction.words_at(fraction.value() / 7e100))
    expect send("uploader", "ADD{words.join("")}\n").starts_with("OK")
  }
}

test "listings that are read slowly each keep to one snapshot" with scenarios {
  with_server(() => {
    upload_many_blocks()
    earlier = send("analyst", "BLOCKS\n")

    // The server has to wait partway through one of these.
    start = write_bytes_until("slow", "BLOCKS\n".repeat(10), 0s, _ => true).bytes()
    wait(1s)
    _ = send("uploader", "ADD -1 0 1 0\n")  // This adds a first block, and merges the last few.
    later = send("analyst", "BLOCKS\n")

    replies = start.utf8_lossy() + send("slow", "")
    begun = replies.count(earlier)
    expect 1 <= begun < 10
    expect replies == earlier.repeat(begun) + later.repeat(10 - begun)
  })
}

test "a long reply is written in parts, so that a slow reader holds little memory" with scenarios {
  with_server(() => {
    upload_many_blocks()
    request = each("BLOCKS\n", "QUERY{" 1".repeat(2000)}\n")
    earlier_writes = Net.write.calls.size
    expect send("a", request).size > 20_000
    expect Net.write.calls[earlier_writes..].all(call => call.args.bytes.size < 17_000)
  })
}

test "a connection that's silent for 60 s is closed" with scenarios {
  with_server(() => {
    // It's new, between requests, or partway through a line.
    _ = write_bytes_until("a", each("", "BLOCKS\n", "ADD 1 1"), 200ms, _ => false)
    wait(59s)
    expect not write_bytes("a", "", 200ms).is_closed()

    wait(1s)
    last = write_bytes("a", "", 200ms)
    expect last.is_closed() and last.bytes().is_empty()
    expect send("b", "BLOCKS\n") == "OK 0 0\n"
  })
}

test "each request gives a connection another 60 s" with scenarios {
  with_server(() => {
    for count in 1..=3 {
      expect send("a", "ADD 1 1\n") == "OK {count}\n"
      wait(59s)
      expect not write_bytes("a", "", 200ms).is_closed()
    }
  })
}

test "a connection that reads nothing of a reply for 60 s is closed" with scenarios {
  with_server(() => {
    _ = send("uploader", "ADD 1 1\n")
    (patient, late) = (stall("patient"), stall("late"))
    wait(59s)
    expect patient + send("patient", "") == long_reply()

    wait(2s)
    rest = write_bytes("late", "", 1s)
    expect rest.is_closed()
    expect late.size + rest.bytes().size < long_reply().size
  })
}

test "a shutdown lets the requests that have arrived finish" with scenarios {
  with_server(() => {
    _ = send("uploader", "ADD 1 1\n")
    start = stall("slow", then: "ADD 1 0\nQUERY 1\nADD 2 1")  // The last line is cut off.
    wait(1s)

    since = checkpoint()
    tasks.all(send_sigterm, () => {
      wait(1800ms)
      rest = write_bytes_until("slow", "", 5s, _ => false)
      expect start + rest.bytes().utf8_lossy() == long_reply() + "OK 2\nOK 2 0.500000000\n"
      expect rest.is_closed()
    })

    expect since.exit_codes() == [0]
  })
}

test "a shutdown waits 2 s for a client that doesn't read, and no longer" with scenarios {
  with_server(() => {
    _ = send("uploader", "ADD 1 1\n")
    _ = stall("slow")
    wait(1s)

    since = checkpoint()
    send_sigterm()
    expect since.exit_codes() == [0]
    elapsed_ms = checkpoint().at - since.at
    expect 2000 <= elapsed_ms < 2200
  })
}

test "a shutdown doesn't wait for an idle client" with scenarios {
  with_server(() => {
    expect send("a", "ADD 0.1 1\n") == "OK 1\n"
    since = checkpoint()
    send_sigterm()
    expect since.exit_codes() == [0]
    elapsed_ms = checkpoint().at - since.at
    expect elapsed_ms < 1000
  })
}

test "a server that can't start says so in its exit code" with scenarios {
  with_server(() => {
    expect run_command("--listen nowhere").exit_code == 2
    expect run_command("--listen 127.0.0.1:8090").exit_code == 1  // The port is taken.
  })
}

test "a window that isn't digits from 1 to a billion is a bad option" with scenarios {
  scenarios.run(main, autostart: false, () => {
    size = each("0", "ten", "1000000001", "+5", "-5", "1.5", "1_000", "''", "")
    earlier_listens = Net.listen.calls.size  // The scene has its own.
    expect run_command("--listen 127.0.0.1:8090 --window {size}").exit_code == 2
    expect Net.listen.calls.size == earlier_listens
  })
}

test "--smooth takes no value" with scenarios {
  scenarios.run(main, autostart: false, () => {
    option = each("--smooth 3", "--smooth true", "--smooth=3", "--smooth=true", "--smooth=false")
    earlier_listens = Net.listen.calls.size  // The scene has its own.
    expect run_command("--listen 127.0.0.1:8090 {option}").exit_code == 2
    expect Net.listen.calls.size == earlier_listens
  })
}
