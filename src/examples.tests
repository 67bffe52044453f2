// Worked examples, each with the exact replies of a fresh server.
import server/scenarios
import ./main { send, with_server }

test "the first mistake from the left picks the error" with scenarios {
  with_server(() => {
    expect send("a", "ADD nan 2\n") == "ERR bad_score\n"
    expect send("a", "ADD 1 2 nan 0\nADD 1 2 3\nADD 1 1.0\n") == "ERR bad_outcome\n".repeat(3)
    expect send("a", "ADD nan\n") == "ERR bad_arguments\n"
    expect send("a", "QUERY nan\n") == "ERR bad_score\n"
    expect send("a", "BLOCKS\n") == "OK 0 0\n"
  })
}

test "a score may underflow, or have a plus sign, a bare point or a capital E" with scenarios {
  with_server(() => {
    expect send("a", "ADD 1e-400 0 .5 0 +0.5 1 5. 1 1E21 1\n") == "OK 5\n"
    expect send("a", "BLOCKS\n").lines()
      == ["OK 5 3", "0 0 1 0 0.000000000", "0.5 0.5 2 1 0.500000000", "5 1e+21 2 2 1.000000000"]
    expect send("a", "QUERY -1e-400 5E-1 +5\n") == "OK 5 0.000000000 0.500000000 1.000000000\n"
  })
}

test "a mean that ends in a half is rounded up" with scenarios {
  with_server(() => {
    _ = send("a", "ADD 1 1{" 1 0".repeat(1023)}\n")
    expect send("a", "QUERY 1\n") == "OK 1024 0.000976563\n"
  })
}

test "a smoothed answer that ends in a half is rounded up" with scenarios {
  with_server("--smooth", () => {
    _ = send("a", "ADD{" 1 0".repeat(1022)}\n")
    expect send("a", "QUERY 1\n") == "OK 1022 0.000976563\n"
  })
}

test "a window drops a score's oldest pair first, and its numbers may have leading zeros"
    with scenarios {
  with_server("--window 003", () => {
    expect send("a", "ADD 1 1 1 0 1 0\nADD 2 1\n") == "OK 3\nOK 4\n"
    expect send("a", "BLOCKS\n").lines() == ["OK 4 2", "1 1 2 0 0.000000000", "2 2 1 1 1.000000000"]

    // The window has already pushed this pair out.
    expect send("a", "FORGET 01\n") == "OK 4 3 3\n"
    expect send("a", "WINDOW 0004\nADD 1 1\n") == "OK 4 3 4\nOK 5\n"
    expect send("a", "BLOCKS\n").lines() == ["OK 5 2", "1 1 3 1 0.333333333", "2 2 1 1 1.000000000"]
  })
}

test "a drop undoes the pooling of credited blocks" with scenarios {
  with_server("--window 20 --smooth", () => {
    _ = send("a", "ADD 1 0 2 1{" 2 0".repeat(9)}\n")
    expect send("a", "QUERY 1 2\n") == "OK 11 0.200000000 0.200000000\n"
    expect send("a", "FORGET 1\nQUERY 1 2\n") == "OK 11 10 20\nOK 11 0.166666667 0.166666667\n"
    expect send("a", "WINDOW 9\nQUERY 1 2\n") == "OK 11 9 9\nOK 11 0.090909091 0.090909091\n"
  })
}

test "large drops of scattered scores leave the right blocks and smoothed answers" with scenarios {
  with_server("--window 100000 --smooth", () => {
    for start in 0..100_000 by 1000 {
      var line = "ADD"
      for number in start + 1..=start + 1000 {
        score = number * 7919 % 100_000
        line.add(" {score} {Int(score >= 50_000)}")
      }

      expect send("a", "{line}\n") == "OK {start + 1000}\n"
    }

    expect send("a", "FORGET 60000\n") == "OK 100000 40000 100000\n"
    expect send("a", "BLOCKS\n").lines()
      == ["OK 100000 2", "0 49997 19997 0 0.000000000", "50001 99999 20003 20003 1.000000000"]
    expect send("a", "QUERY 0 99999\n") == "OK 100000 0.000050003 0.999950012\n"
    expect send("a", "WINDOW 3\n") == "OK 100000 3 3\n"
    expect send("a", "QUERY 0 99999\n") == "OK 100000 0.333333333 0.750000000\n"
  })
}
