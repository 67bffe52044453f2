// Checks that the built server answers questions, and refuses bad ones, while it drops many pairs.
import random
import ./harness { Client, random_upload, with_server }

fn main() {
  with_server("1G", check_dropping_a_million, window: 1_000_000)
  with_server("1G", () => check_error("QUERY nan", "ERR bad_score"), window: 1_000_000)
  with_server("1G", () => check_error("QUERY", "ERR bad_arguments"), window: 1_000_000)
  with_server("1G", () => check_error("BLOCKS 1", "ERR bad_arguments"), window: 1_000_000)
}

// Questions are answered while a million pairs are dropped, and from the fit as it was before.
fn check_dropping_a_million() {
  var client = Client(), analyst = Client(), rng = random.new(1)
  started = Clock.monotonic()
  for lines in 1..=1010 {
    client.expect_reply(random_upload(edit rng, power: 2), "OK {lines * 1000}")
  }

  before = analyst.ask("QUERY 0.5")

  sent = Clock.monotonic()
  client.send("FORGET 1010000\n")
  var answers = 0
  loop {
    asked = Clock.monotonic()
    (answer, report) = (analyst.ask("QUERY 0.5"), analyst.ask("WINDOW"))
    if Clock.monotonic() - asked > 1s { panic("a question waited for the FORGET") }
    if answer != before and answer != "ERR no_data" { panic("unexpected answer {answer}") }
    if report == "OK 1010000 0 1000000" { break }
    if report != "OK 1010000 1000000 1000000" { panic("unexpected report {report}") }
    answers += 1
  }

  if answers < 20 { panic("only {answers} questions were answered meanwhile") }
  if client.read_line() != "OK 1010000 0 1000000" { panic("the FORGET wasn't confirmed") }

  // The uploads show how fast this machine and this build are.
  taken = Clock.monotonic() - sent
  if taken > (sent - started) / 4 { panic("the FORGET took {taken}") }
}

// A bad question is refused at once, though a change comes right after it.
fn check_error(question: Str, error: Str) {
  var client = Client(), asker = Client(), analyst = Client()
  client.upload_even_pairs(1_000_000)
  client.send("FORGET 500000\n")
  analyst.expect_reply("WINDOW", "OK 1000000 1000000 1000000")

  asker.expect_reply("{question}\nADD 0.5 1", error)
  if analyst.ask("WINDOW") != "OK 1000000 1000000 1000000" { panic("the error came too late") }

  if asker.read_line() != "OK 1000001" { panic("the upload wasn't confirmed") }
  if client.read_line() != "OK 1000000 500000 1000000" { panic("the FORGET wasn't confirmed") }
}
