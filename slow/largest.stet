// The checks that take too long for the gate, or that time an optimized build. After `stet build`,
// run them with `PROGRAM=tmp/main PORT=7071 stet run slow/largest.stet`.
import /test/harness { Client, with_server }
import /test/window_memory

fn main() {
  with_server("1G", check_emptying, window: 3_000_000)
  with_server("1G", check_shrinking, window: 3_000_000)
  with_server("192M", () => window_memory.check_broken_ties(1e-12), window: 1_000_000)
}

fn check_emptying() {
  var client = Client()
  client.upload_even_pairs(3_000_000)

  sent = Clock.monotonic()
  client.expect_reply("FORGET 3000000", "OK 3000000 0 3000000")
  if Clock.monotonic() - sent > 3s { panic("the FORGET took {Clock.monotonic() - sent}") }

  client.expect_reply("QUERY 0.5", "ERR no_data")
  client.expect_reply("ADD 0.5 1", "OK 3000001")
}

fn check_shrinking() {
  var client = Client(), analyst = Client()
  client.upload_even_pairs(3_000_000)
  client.expect_reply("ADD 0.1 0 0.4 1 0.6 0 0.9 1", "OK 3000004")

  sent = Clock.monotonic()
  client.send("WINDOW 4\n")
  loop {
    asked = Clock.monotonic()
    report = analyst.ask("WINDOW")
    if Clock.monotonic() - asked > 100ms { panic("a question waited for the drop") }
    if report == "OK 3000004 4 4" { break }
    if report != "OK 3000004 3000000 3000000" { panic("unexpected report {report}") }
  }

  if client.read_line() != "OK 3000004 4 4" { panic("the drop wasn't confirmed") }
  if Clock.monotonic() - sent > 3s { panic("the drop took {Clock.monotonic() - sent}") }

  client.expect_listing("OK 3000004 3", [
    "0.1 0.1 1 0 0.000000000",
    "0.4 0.6 2 1 0.500000000",
    "0.9 0.9 1 1 1.000000000",
  ])
}
