// What `--smooth` does, with and without a window.
import server/scenarios
import /src/main { send, with_server }

test "smoothing credits each block in a query's answers, and nowhere else" with scenarios {
  with_server("--smooth", () => {
    expect send("a", "QUERY 0.5\nBLOCKS\n") == "ERR no_data\nOK 0 0\n"
    expect send("a", "ADD 0.1 0 0.4 1 0.6 0 0.9 1\n") == "OK 4\n"
    expect send("a", "QUERY -5 0.1 0.3 0.5 0.7 0.9 2\n")
      == "OK 4 0.333333333 0.333333333 0.333333333 0.500000000 0.500000000 0.666666667 0.666666667\n"

    expect send("a", "ADD 0.1 0 0.2 0 0.9 1 0.5 0\n") == "OK 8\n"
    expect send("a", "QUERY 0.15 0.5 0.9\n") == "OK 8 0.200000000 0.400000000 0.750000000\n"
    expect send("a", "BLOCKS\n").lines()
      == ["OK 8 3", "0.1 0.2 3 0 0.000000000", "0.4 0.6 3 1 0.333333333", "0.9 0.9 2 2 1.000000000"]

    expect send("a", "WINDOW\n") == "ERR no_window\n"
  })
}

test "without smoothing, blocks of one outcome give answers of 0 and 1" with scenarios {
  with_server(() => {
    _ = send("a", "ADD 0.1 0 0.4 1 0.6 0 0.9 1\nADD 0.1 0 0.2 0 0.9 1 0.5 0\n")
    expect send("a", "QUERY 0.15 0.5 0.9\n") == "OK 8 0.000000000 0.333333333 1.000000000\n"
  })
}

test "a smoothed answer that ends in a half is rounded up" with scenarios {
  with_server("--smooth", () => {
    _ = send("a", "ADD{" 1 0".repeat(1022)}\n")
    expect send("a", "QUERY 1\n") == "OK 1022 0.000976563\n"
  })
}

test "blocks whose credited means would fall share one answer, and BLOCKS shows no pooling"
    with scenarios {
  with_server("--smooth", () => {
    expect send("a", "ADD 1 0 2 1\nADD{" 2 0".repeat(9)}\n") == "OK 2\nOK 11\n"
    expect send("a", "QUERY 1 2\n") == "OK 11 0.200000000 0.200000000\n"
    expect send("a", "BLOCKS\n").lines()
      == ["OK 11 2", "1 1 1 0 0.000000000", "2 2 10 1 0.100000000"]

    // A block that's in order with the others keeps its own credited mean.
    _ = send("a", "ADD 3 1\n")
    expect send("a", "QUERY 1 2 3\n") == "OK 12 0.200000000 0.200000000 0.666666667\n"
    expect send("a", "BLOCKS\n").lines()
      == ["OK 12 3", "1 1 1 0 0.000000000", "2 2 10 1 0.100000000", "3 3 1 1 1.000000000"]

    // Once the credited means are in order, each block has its own again.
    _ = send("a", "ADD{" 1 0".repeat(7)}\n")
    expect send("a", "QUERY 1 2 3\n") == "OK 19 0.100000000 0.166666667 0.666666667\n"
  })
}

test "smoothing follows a window, with the options in either order" with scenarios {
  with_server(each("--smooth --window 4", "--window 4 --smooth"), () => {
    expect send("a", "ADD 0.1 0 0.4 1 0.6 0 0.9 1 0.7 0\n") == "OK 5\n"
    expect send("a", "QUERY 0.1 0.9\n") == "OK 5 0.400000000 0.666666667\n"
    expect send("a", "FORGET 4\nQUERY 0.9\n") == "OK 5 1 4\nOK 5 0.333333333\n"
    expect send("a", "FORGET 5\nQUERY 0.9\n") == "OK 5 0 4\nERR no_data\n"
  })
}

test "a drop undoes the pooling of credited blocks" with scenarios {
  with_server("--window 20 --smooth", () => {
    _ = send("a", "ADD 1 0 2 1{" 2 0".repeat(9)}\n")
    expect send("a", "QUERY 1 2\n") == "OK 11 0.200000000 0.200000000\n"
    expect send("a", "FORGET 1\nQUERY 1 2\n") == "OK 11 10 20\nOK 11 0.166666667 0.166666667\n"
    expect send("a", "WINDOW 9\nQUERY 1 2\n") == "OK 11 9 9\nOK 11 0.090909091 0.090909091\n"
  })
}

test "large drops of scattered scores leave the right blocks and smoothed answers" with scenarios {
  with_server("--window 100000 --smooth", () => {
    for start in 0..100_000 by 1000 {
      var line = "ADD"
      for number in start + 1..=start + 1000 {
        score = number * 7919 % 100_000
        line.add(" {score} {Int(score >= 50_000)}")
      }

      expect send("a", "{line}\n") == "OK {start + 1000}\n"
    }

    expect send("a", "FORGET 60000\n") == "OK 100000 40000 100000\n"
    expect send("a", "BLOCKS\n").lines()
      == ["OK 100000 2", "0 49997 19997 0 0.000000000", "50001 99999 20003 20003 1.000000000"]
    expect send("a", "QUERY 0 99999\n") == "OK 100000 0.000050003 0.999950012\n"
    expect send("a", "WINDOW 3\n") == "OK 100000 3 3\n"
    expect send("a", "QUERY 0 99999\n") == "OK 100000 0.333333333 0.750000000\n"
  })
}
