// What `ADD`, `QUERY` and `BLOCKS` reply, and when an upload or a query is refused.
import runtime
import server/scenarios
import /src/main { send, with_server }

test "every connection's pairs add to one count" with scenarios {
  with_server(() => {
    expect send("a", "ADD 0.2 0\nADD 0.9 1 -3 0 1e-7 0\r\n") == "OK 1\nOK 4\n"
    expect send("b", "ADD 0.2 1\n") == "OK 5\n"
  })
}

test "a pair that breaks the order merges its neighbors, and later pairs can part them"
    with scenarios {
  with_server(() => {
    expect send("analyst", "BLOCKS\n") == "OK 0 0\n"

    _ = send("a", "ADD -2.5 0 0.2 1 0.9 1\n")
    expect send("analyst", "BLOCKS\n").lines()
      == ["OK 3 2", "-2.5 -2.5 1 0 0.000000000", "0.2 0.9 2 2 1.000000000"]

    _ = send("a", "ADD 0.95 0\n")
    expect send("analyst", "BLOCKS\n").lines()
      == ["OK 4 2", "-2.5 -2.5 1 0 0.000000000", "0.2 0.95 3 2 0.666666667"]

    _ = send("a", "ADD 0.2 0 0.2 0\n")
    expect send("analyst", "BLOCKS\n").lines() == [
      "OK 6 3",
      "-2.5 -2.5 1 0 0.000000000",
      "0.2 0.2 3 1 0.333333333",
      "0.9 0.95 2 1 0.500000000",
    ]
  })
}

test "a score gets its block's mean, or that of the nearest block below" with scenarios {
  with_server(() => {
    _ = send("a", "ADD 1 1 2 0 2 0 3 0 5 1 6 1 7 0\n")
    expect send("b", "QUERY 1 2.5 3\n") == "OK 7 0.250000000 0.250000000 0.250000000\n"
    expect send("b", "QUERY 5 4.999\n") == "OK 7 0.666666667 0.250000000\n"
    expect send("b", "QUERY -1e308 1e308\n") == "OK 7 0.250000000 0.666666667\n"
  })
}

test "a mean that ends in a half is rounded up" with scenarios {
  with_server(() => {
    _ = send("a", "ADD 1 1{" 1 0".repeat(1023)}\n")
    expect send("a", "QUERY 1\n") == "OK 1024 0.000976563\n"
  })
}

test "a query is refused until there's a pair to answer from" with scenarios {
  with_server(() => {
    expect send("a", "QUERY 0.5\nADD 0.1 1\nQUERY 0.5\n") == "ERR no_data\nOK 1\nOK 1 1.000000000\n"
    expect send("a", "QUERY\nQUERY 0.5 inf\n") == "ERR bad_arguments\nERR bad_score\n"
  })
}

test "an upload that's refused for memory leaves no trace once there's room again" with scenarios {
  with_server(() => {
    expect send("a", "ADD 1 0\n") == "OK 1\n"

    runtime.simulate_memory_shortage(true)
    expect send("a", "ADD{" 1 1".repeat(each(1, 1000))}\n") == "ERR full\n"
    expect send("a", "QUERY 1\n") == "OK 1 0.000000000\n"

    runtime.simulate_memory_shortage(false)
    expect send("a", "ADD 2 1\nBLOCKS\n").lines()
      == ["OK 2", "OK 2 2", "1 1 1 0 0.000000000", "2 2 1 1 1.000000000"]
  })
}
