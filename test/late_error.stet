// Checks that the built server refuses a bad question at once, though a change comes right after
// it.
import ./harness { Client, with_server }

fn main() {
  with_server("1G", () => check_error("QUERY nan", "ERR bad_score"), window: 1_000_000)
  with_server("1G", () => check_error("QUERY", "ERR bad_arguments"), window: 1_000_000)
  with_server("1G", () => check_error("BLOCKS 1", "ERR bad_arguments"), window: 1_000_000)
}

fn check_error(question: Str, error: Str) {
  var client = Client(), asker = Client(), analyst = Client()
  client.upload_even_pairs(1_000_000)
  client.send("FORGET 500000\n")
  analyst.expect_reply("WINDOW", "OK 1000000 1000000 1000000")

  asker.expect_reply("{question}\nADD 0.5 1", error)
  if analyst.ask("WINDOW") != "OK 1000000 1000000 1000000" { panic("the error came too late") }

  if asker.read_line() != "OK 1000001" { panic("the upload wasn't confirmed") }
  if client.read_line() != "OK 1000000 500000 1000000" { panic("the FORGET wasn't confirmed") }
}
