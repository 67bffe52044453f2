// How a line is read: its words, its scores, its mistakes and its end.
import server/scenarios { close, write_bytes }
import /src/main { send, with_server }

test "any run of ASCII white space parts words" with scenarios {
  with_server(() => {
    gap = each("\t", "  ", " \t ", "\r", "{Char(u8(12))}")
    expect send("a", "ADD 1 0 2 1\n QUERY 1 2 \nBLOCKS \r\n".replace(" ", gap)).lines() == [
      "OK 2",
      "OK 2 0.000000000 1.000000000",
      "OK 2 2",
      "1 1 1 0 0.000000000",
      "2 2 1 1 1.000000000",
    ]
  })
}

test "a score is the nearest float, however it's spelled, and is listed with the fewest digits"
    with scenarios {
  with_server(() => {
    _ = send("a", "ADD -0 0 0.0 0 0.10000000000000001 1 1e-1 0 -5e-324 0\n")
    _ = send("a", "ADD 1.7976931348623157e308 1\n")
    expect send("a", "BLOCKS\n").lines() == [
      "OK 6 3",
      "-5e-324 0 3 0 0.000000000",
      "0.1 0.1 2 1 0.500000000",
      "1.7976931348623157e+308 1.7976931348623157e+308 1 1 1.000000000",
    ]

    expect send("a", "QUERY 0.09999999999999999 0.1\n") == "OK 6 0.000000000 0.500000000\n"
  })
}

test "a score may underflow, or have a plus sign, a bare point or a capital E" with scenarios {
  with_server(() => {
    expect send("a", "ADD 1e-400 0 .5 0 +0.5 1 5. 1 1E21 1\n") == "OK 5\n"
    expect send("a", "BLOCKS\n").lines()
      == ["OK 5 3", "0 0 1 0 0.000000000", "0.5 0.5 2 1 0.500000000", "5 1e+21 2 2 1.000000000"]
    expect send("a", "QUERY -1e-400 5E-1 +5\n") == "OK 5 0.000000000 0.500000000 1.000000000\n"
  })
}

test "an upload with a mistake is refused whole, and the connection goes on" with scenarios {
  with_server(() => {
    expect send("a", "ADD\nADD 0.1 1 0.2\n") == "ERR bad_arguments\nERR bad_arguments\n"
    expect send("a", "ADD 0.1 1 nan 0\n") == "ERR bad_score\n"
    expect send("a", "ADD 0.1 1 0.2 2\nADD 0.1 0.5\n") == "ERR bad_outcome\nERR bad_outcome\n"
    expect send("a", "BLOCKS all\nBLOCKS\n") == "ERR bad_arguments\nOK 0 0\n"
    expect send("a", "ADD 0.1 1\n") == "OK 1\n"
  })
}

test "the first mistake from the left picks the error" with scenarios {
  with_server(() => {
    expect send("a", "ADD nan 2\n") == "ERR bad_score\n"
    expect send("a", "ADD 1 2 nan 0\nADD 1 2 3\nADD 1 1.0\n") == "ERR bad_outcome\n".repeat(3)
    expect send("a", "ADD nan\n") == "ERR bad_arguments\n"
    expect send("a", "QUERY nan\n") == "ERR bad_score\n"
    expect send("a", "BLOCKS\n") == "OK 0 0\n"
  })
}

test "a line that isn't a command closes the connection" with scenarios {
  with_server(() => {
    reply = write_bytes("a", "{each("HELLO", "add 1 1", "")}\nADD 0.1 1\n", 1s)
    expect reply.bytes() == "ERR unknown_command\n"
    expect reply.is_closed()
    expect send("b", "ADD 0.1 1\n") == "OK 1\n"
  })
}

test "a line that isn't UTF-8 is an unknown command, whatever it begins with" with scenarios {
  with_server(() => {
    reply = write_bytes("a", concat([each("", "ADD 1 1 ", "QUERY 1"), [0xFF], "\nADD 1 1\n"]), 1s)
    expect reply.bytes() == "ERR unknown_command\n"
    expect reply.is_closed()
    expect send("b", "BLOCKS\n") == "OK 0 0\n"
  })
}

test "a web page's request is closed with no reply, and its body isn't used" with scenarios {
  with_server(() => {
    reply = write_bytes("a", "POST / HTTP/1.1\r\nHost: x\r\n\r\nADD 1 1\n", 1s)
    expect reply.bytes().is_empty() and reply.is_closed()
    expect send("b", "BLOCKS\n") == "OK 0 0\n"
  })
}

test "a line may have 65,536 bytes, and no more" with scenarios {
  with_server(() => {
    longest = "ADD 1 1".pad_end(65_536)
    expect send("a", "{longest}\n") == "OK 1\n"

    reply = write_bytes("a", "{longest} \n", 1s)
    expect reply.bytes() == "ERR too_long\n"
    expect reply.is_closed()
  })
}

test "a line that's cut off counts for nothing" with scenarios {
  with_server(() => {
    expect send("a", "ADD 0.1 1 0.2 1") == ""
    close("a")
    expect send("b", "ADD 0.1 1\n") == "OK 1\n"
  })
}
