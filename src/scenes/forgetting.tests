// What `--window`, `WINDOW` and `FORGET` do.
import runtime
import server/scenarios
import /src/main { send, with_server }

test "a window holds the latest pairs, and the count goes on" with scenarios {
  with_server("--window 4", () => {
    expect send("a", "WINDOW\n") == "OK 0 0 4\n"
    expect send("a", "ADD 0.1 0 0.4 1 0.6 0 0.9 1\nADD 0.7 0\n") == "OK 4\nOK 5\n"
    expect send("a", "BLOCKS\n").lines()
      == ["OK 5 2", "0.4 0.7 3 1 0.333333333", "0.9 0.9 1 1 1.000000000"]
    expect send("a", "QUERY 0.1\nWINDOW\n") == "OK 5 0.333333333\nOK 5 4 4\n"

    // This line is longer than the window.
    expect send("a", "ADD 9 0 8 1 1 0 2 0 3 1 4 1\nBLOCKS\n").lines()
      == ["OK 11", "OK 11 2", "1 2 2 0 0.000000000", "3 4 2 2 1.000000000"]
  })
}

test "a window drops a score's oldest pair first, and its numbers may have leading zeros"
    with scenarios {
  with_server("--window 003", () => {
    expect send("a", "ADD 1 1 1 0 1 0\nADD 2 1\n") == "OK 3\nOK 4\n"
    expect send("a", "BLOCKS\n").lines() == ["OK 4 2", "1 1 2 0 0.000000000", "2 2 1 1 1.000000000"]

    // The window has already pushed this pair out.
    expect send("a", "FORGET 01\n") == "OK 4 3 3\n"
    expect send("a", "WINDOW 0004\nADD 1 1\n") == "OK 4 3 4\nOK 5\n"
    expect send("a", "BLOCKS\n").lines() == ["OK 5 2", "1 1 3 1 0.333333333", "2 2 1 1 1.000000000"]
  })
}

test "a window can be resized and emptied, and forgotten pairs never return" with scenarios {
  with_server("--window 4", () => {
    _ = send("a", "ADD 0.1 0 0.4 1 0.6 0 0.9 1\nADD 0.7 0\n")
    expect send("a", "ADD 0.9 0\nBLOCKS\n").lines()
      == ["OK 6", "OK 6 2", "0.6 0.7 2 0 0.000000000", "0.9 0.9 2 1 0.500000000"]
    expect send("a", "WINDOW 2\nBLOCKS\n") == "OK 6 2 2\nOK 6 1\n0.7 0.9 2 0 0.000000000\n"
    expect send("a", "WINDOW 5\nBLOCKS\n") == "OK 6 2 5\nOK 6 1\n0.7 0.9 2 0 0.000000000\n"

    expect send("a", "FORGET 5\nFORGET 5\nFORGET 0\n") == "OK 6 1 5\n".repeat(3)
    expect send("a", "FORGET 7\nFORGET 99999999999999999999\n") == "ERR too_far\n".repeat(2)
    expect send("a", "FORGET 6\nQUERY 0.5\nBLOCKS\n") == "OK 6 0 5\nERR no_data\nOK 6 0\n"

    expect send("a", "ADD 9 0 1 0 2 1 3 0 4 1 5 1\nADD 6 1 7 2\n") == "OK 12\nERR bad_outcome\n"
    expect send("a", "BLOCKS\n").lines()
      == ["OK 12 3", "1 1 1 0 0.000000000", "2 3 2 1 0.500000000", "4 5 2 2 1.000000000"]

    mistakes = [
      "WINDOW 0", "WINDOW 1000000001", "WINDOW 2 3", "WINDOW +2", "FORGET", "FORGET -1",
      "FORGET 1.5", "FORGET +1", "FORGET 9 9",
    ]
    for line in mistakes { expect send("a", "{line}\n") == "ERR bad_arguments\n" }
    expect send("a", "WINDOW\n") == "OK 12 5 5\n"
  })
}

test "a refused upload forgets nothing" with scenarios {
  with_server("--window 2", () => {
    expect send("a", "ADD 1 0 2 1\nADD 3 0 4 2\n") == "OK 2\nERR bad_outcome\n"
    runtime.simulate_memory_shortage(true)
    expect send("a", "ADD 3 0\n") == "ERR full\n"

    runtime.simulate_memory_shortage(false)
    expect send("a", "ADD 5 1\nBLOCKS\n") == "OK 3\nOK 3 1\n2 5 2 2 1.000000000\n"
  })
}

test "a server that's short of memory still resizes and forgets" with scenarios {
  with_server("--window 4", () => {
    _ = send("a", "ADD 1 0 2 0 3 1 4 1\n")
    runtime.simulate_memory_shortage(true)
    expect send("a", "WINDOW\nWINDOW 3\nWINDOW 9\nFORGET 2\n").lines()
      == ["OK 4 4 4", "OK 4 3 3", "OK 4 3 9", "OK 4 2 9"]
  })
}

test "a server without a window says so, and the connection goes on" with scenarios {
  with_server(() => {
    expect send("a", "WINDOW\nWINDOW 3\nFORGET 0\nFORGET 7\n") == "ERR no_window\n".repeat(4)
    expect send("a", "WINDOW x\nWINDOW 0\nFORGET\n") == "ERR bad_arguments\n".repeat(3)
    expect send("a", "ADD 0.5 1\n") == "OK 1\n"
    expect send("a", "FORGET 1\nQUERY 1\n") == "ERR no_window\nOK 1 1.000000000\n"
  })
}
