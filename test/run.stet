// Checks the built server on real sockets, at the largest sizes and with no room left. PROGRAM
// is its path, and PORT is a free port.
import random
import tasks
import ./fractions
import ./harness { Client, integer, number, random_upload, with_server }

fn main() {
  with_server("1G", check_longest_lines)
  with_server("1G", check_unread_receipts)
  with_server("1G", check_many_clients)
  with_server("1G", check_long_listing)
  with_server("48M", check_full_memory)
  with_server("22M", check_full_of_blocks)
  with_server("48M", check_busy)
  with_server("64M", check_moving_scores, window: 100_000)
  with_server("64M", check_room_after_forgetting, window: 5_000_000)
  with_server("48M", check_full_of_one_score, window: 1_000_000_000)
  with_server("1G", check_dropping_a_million, window: 1_000_000)
  with_server("1G", check_smoothing_large_blocks, is_smooth: true)
  with_server("22M", check_full_of_blocks, is_smooth: true)
}

fn check_longest_lines() {
  var client = Client()
  client.expect_reply("ADD" + " 1 1".repeat(16_383), "OK 16383")
  client.expect_reply("QUERY" + " 1".repeat(32_765), "OK 16383" + " 1.000000000".repeat(32_765))
}

// A client that leaves can't count on its uploads, but a few that arrived together aren't dropped
// for a receipt that couldn't be sent.
fn check_unread_receipts() {
  send_and_leave("ADD 1 1\n".repeat(100))

  var client = Client()
  for _ in 0..100 {
    if client.ask("QUERY 1") == "OK 100 1.000000000" { return }
    _ = tasks.sleep(100ms)
  }

  panic("uploads were dropped")
}

fn send_and_leave(requests: Str) {
  var client = Client()
  client.send(requests)
}

// Fifty clients upload half a million pairs in all, and ask questions in between.
fn check_many_clients() {
  _ = tasks.map_index(50, seed => {
    var client = Client(), rng = random.new(u64(seed))
    for _ in 0..10 {
      confirmed = integer(client.ask(random_upload(edit rng, power: 2)).trim_prefix("OK "))
      if client.check_blocks() < confirmed { panic("a confirmed upload is missing") }
    }
  })

  var client = Client()
  if client.check_blocks() != 500_000 { panic("pairs were lost or counted twice") }
  for tenths in 0..=10 {
    score = F64(tenths) / 10.0
    answer = number(client.ask("QUERY {score}").trim_prefix("OK 500000 "))
    if (answer - score * score).abs() > 0.05 { panic("{score} was calibrated as {answer}") }
  }
}

fn check_long_listing() {
  var client = Client(), accepted = 0
  all = fractions.by_weight(150)
  for fraction in all {
    accepted += fraction.weight
    client.expect_reply("ADD" + fraction.words_at(fraction.value()), "OK {accepted}")
  }

  if client.check_blocks() != accepted { panic("pairs were lost or counted twice") }
  client.expect_reply("BLOCKS", "OK {accepted} {all.size}")
}

fn fill_with_random_pairs(
  edit client: Client,
  edit rng: random.Rng,
  accepted: Int = 0,
) -> (Text, Int) {
  client.fill(5000, accepted, _ => random_upload(edit rng, power: 2))
}

fn check_full_memory() {
  var client = Client(), rng = random.new(1)
  (_, accepted) = fill_with_random_pairs(edit client, edit rng)

  var analyst = Client()
  if analyst.check_blocks() != accepted { panic("a refused upload was counted") }
  if not analyst.ask("QUERY" + " 1".repeat(32_765)).starts_with("OK {accepted} ") {
    panic("a full server didn't answer")
  }
}

// Every level of the fit's tree holds all of these blocks, and some 30,000 of them fill the memory.
fn check_full_of_blocks() {
  var client = Client()
  all = fractions.by_weight(400)
  (_, accepted) =
    client.fill(all.size, at => "ADD" + all[at].words_at(0.9 + 1e-9 * all[at].value()))

  var analyst = Client()
  if analyst.check_blocks() != accepted { panic("pairs were lost or counted twice") }
  analyst.expect_reply("QUERY {0.9 + 1e-9 / 2.0}", "OK {accepted} 0.500000000")
}

// This much memory has room for a few dozen connections.
fn check_busy() {
  var clients = List<Client>()
  loop {
    var client = Client()
    reply = client.ask("BLOCKS")
    if reply == "ERR busy" {
      client.expect_closed()
      break
    }

    if reply != "OK 0 0" or clients.size > 100 { panic("unexpected reply {reply}") }
    clients.push(client)
  }

  if clients.size < 10 { panic("there was room for only {clients.size} connections") }
  for at in 0..clients.size { clients[at].expect_reply("ADD 1 1", "OK {at + 1}") }

  // A client that leaves makes room for another.
  _ = clients.remove(0)
  for _ in 0..100 {
    var client = Client()
    if client.ask("QUERY 1") == "OK {clients.size + 1} 1.000000000" { return }
    _ = tasks.sleep(100ms)
  }

  panic("a connection's room wasn't given back")
}

// Twenty windows' worth of pairs pass through, and no score comes twice.
fn check_moving_scores() {
  var client = Client()
  for start in 0..2_000_000 by 1000 {
    var line = "ADD"
    for score in start + 1..=start + 1000 {
      line.add(" {score} {if score > 1_950_000 { 1 } else { 0 }}")
    }

    client.expect_reply(line, "OK {start + 1000}")
  }

  client.expect_listing("OK 2000000 2", [
    "1900001 1950000 50000 0 0.000000000",
    "1950001 2000000 50000 50000 1.000000000",
  ])
}

fn check_room_after_forgetting() {
  var client = Client(), rng = random.new(1)
  (refused, first) = fill_with_random_pairs(edit client, edit rng)
  client.expect_reply("WINDOW", "OK {first} {first} 5000000")
  client.expect_reply("FORGET {first}", "OK {first} 0 5000000")
  client.expect_reply(refused, "OK {first + 1000}")

  // Nearly all of the room comes back, and so does most of it when only some pairs are forgotten.
  (_, second) = fill_with_random_pairs(edit client, edit rng, first + 1000)
  if second - first < first * 9 / 10 { panic("{second - first} pairs fit in the room of {first}") }

  half = (second - first) / 2
  client.expect_reply("WINDOW {half}", "OK {second} {half} {half}")
  client.expect_reply("WINDOW 5000000", "OK {second} {half} 5000000")
  (_, third) = fill_with_random_pairs(edit client, edit rng, second)
  if third - second < half / 2 { panic("{third - second} pairs fit in the room of {half}") }
}

// With one score, the window's queue is all that grows.
fn check_full_of_one_score() {
  var client = Client()
  longest = "ADD" + " 1 1".repeat(16_383)
  (_, accepted) = client.fill(5_000_000.ceil_div(16_383), _ => longest)

  client.expect_reply("WINDOW 1", "OK {accepted} 1 1")
  client.expect_reply(longest, "OK {accepted + 16_383}")
  client.expect_reply("WINDOW", "OK {accepted + 16_383} 1 1")
}

// Questions are answered while a million pairs are dropped, and from the fit as it was before.
fn check_dropping_a_million() {
  var client = Client(), analyst = Client(), rng = random.new(1)
  started = Clock.monotonic()
  for lines in 1..=1010 {
    client.expect_reply(random_upload(edit rng, power: 2), "OK {lines * 1000}")
  }

  before = analyst.ask("QUERY 0.5")

  sent = Clock.monotonic()
  client.send("FORGET 1010000\n")
  var answers = 0
  loop {
    asked = Clock.monotonic()
    (answer, report) = (analyst.ask("QUERY 0.5"), analyst.ask("WINDOW"))
    if Clock.monotonic() - asked > 1s { panic("a question waited for the FORGET") }
    if answer != before and answer != "ERR no_data" { panic("unexpected answer {answer}") }
    if report == "OK 1010000 0 1000000" { break }
    if report != "OK 1010000 1000000 1000000" { panic("unexpected report {report}") }
    answers += 1
  }

  if answers < 20 { panic("only {answers} questions were answered meanwhile") }
  if client.read_line() != "OK 1010000 0 1000000" { panic("the FORGET wasn't confirmed") }

  // The uploads show how fast this machine and this build are.
  taken = Clock.monotonic() - sent
  if taken > (sent - started) / 4 { panic("the FORGET took {taken}") }
}

fn check_smoothing_large_blocks() {
  var client = Client()
  for lines in 1..=101 {
    pair = if lines <= 100 { " 1 0" } else { " 2 1" }
    client.expect_reply("ADD" + pair.repeat(1000), "OK {lines * 1000}")
  }

  client.expect_reply("QUERY 1 2", "OK 101000 0.000010000 0.999001996")
  client.expect_reply("QUERY" + " 2".repeat(32_765), "OK 101000" + " 0.999001996".repeat(32_765))
}
