// Checks the built server with a client that leaves early, with many clients, and with too many.
import random
import tasks
import ./harness { Client, integer, number, random_upload, with_server }

fn main() {
  with_server("1G", check_unread_receipts)
  with_server("1G", check_many_clients)
  with_server("48M", check_busy)
}

// A client that leaves can't count on its uploads, but a few that arrived together aren't dropped
// for a receipt that couldn't be sent.
fn check_unread_receipts() {
  send_and_leave("ADD 1 1\n".repeat(100))

  var client = Client()
  for _ in 0..100 {
    if client.ask("QUERY 1") == "OK 100 1.000000000" { return }
    _ = tasks.sleep(100ms)
  }

  panic("uploads were dropped")
}

fn send_and_leave(requests: Str) {
  var client = Client()
  client.send(requests)
}

// Fifty clients upload half a million pairs in all, and ask questions in between.
fn check_many_clients() {
  _ = tasks.map_index(50, seed => {
    var client = Client(), rng = random.new(u64(seed))
    for _ in 0..10 {
      confirmed = integer(client.ask(random_upload(edit rng, power: 2)).trim_prefix("OK "))
      if client.check_blocks() < confirmed { panic("a confirmed upload is missing") }
    }
  })

  var client = Client()
  if client.check_blocks() != 500_000 { panic("pairs were lost or counted twice") }
  for tenths in 0..=10 {
    score = F64(tenths) / 10.0
    answer = number(client.ask("QUERY {score}").trim_prefix("OK 500000 "))
    if (answer - score * score).abs() > 0.05 { panic("{score} was calibrated as {answer}") }
  }
}

// This much memory has room for a few dozen connections.
fn check_busy() {
  var clients = List<Client>()
  loop {
    var client = Client()
    reply = client.ask("BLOCKS")
    if reply == "ERR busy" {
      client.expect_closed()
      break
    }

    if reply != "OK 0 0" or clients.size > 100 { panic("unexpected reply {reply}") }
    clients.push(client)
  }

  if clients.size < 10 { panic("there was room for only {clients.size} connections") }
  for at in 0..clients.size { clients[at].expect_reply("ADD 1 1", "OK {at + 1}") }

  // A client that leaves makes room for another.
  _ = clients.remove(0)
  for _ in 0..100 {
    var client = Client()
    if client.ask("QUERY 1") == "OK {clients.size + 1} 1.000000000" { return }
    _ = tasks.sleep(100ms)
  }

  panic("a connection's room wasn't given back")
}
