// Checks the built server on real sockets, at the largest sizes and with no room left. PROGRAM
// is its path, and PORT is a free port.
import exec
import net
import random
import settings
import tasks
import server/listener

fn main() {
  with_server("1G", check_longest_lines)
  with_server("1G", check_unread_receipts)
  with_server("1G", check_many_clients)
  with_server("1G", check_long_listing)
  with_server("48M", check_full_memory)
  with_server("22M", check_full_of_blocks)
  with_server("48M", check_busy)
}

fn with_server<E>(memory: Literal, check: fn() fails E) {
  program = Env.get("PROGRAM") else panic("PROGRAM isn't set")
  command = exec.any_program(program, ["--listen", "127.0.0.1:{port()}"])
  limit = exec.EnvVar { name: "STET_MEMORY", value: "{memory}" }
  start = exec.Start { output: :pipe, error: :inherit, settings: [limit] }
  :started(server) = exec.start(command, start) else panic("the server didn't start")
  if Exec.stream(server, :output)?.next() is none { panic("the server didn't start") }

  check()
  if exec.stop(server, :term, 10s) is not :exited(0) { panic("the server didn't stop cleanly") }
}

fn port() -> net.Port { settings.port("PORT") else panic("PORT isn't set") }

type Client { socket: net.Conn, connection: listener.Connection }

fn Client.new() -> Client {
  socket = net.connect("127.0.0.1", port())
  connection = listener.wrap_outgoing(socket.id(), 30s)
  Client { socket, connection }
}

fn Client.read_line(edit self) -> Text { @connection.read_line(1 << 20).utf8_lossy() }

fn Client.ask(edit self, request: Str) -> Text {
  @connection.send("{request}\n")
  @read_line()
}

fn Client.expect_reply(edit self, request: Str, expected: Str) {
  reply = @ask(request)
  if reply != expected {
    panic("expected {expected.first_bytes(80)}, got {reply.first_bytes(80)}")
  }
}

fn Client.expect_closed(edit self) {
  line = @read_line() catch :closed { return }
  panic("expected the connection to close, got {line.first_bytes(80)}")
}

// Asks for the blocks, checks the rules, and returns how many pairs they hold.
fn Client.check_blocks(edit self) -> Int {
  header = @ask("BLOCKS")
  ["OK", accepted, count] = header.words().list() else panic("bad header {header}")
  var total = 0, last_mean = -1.0
  for _ in 0..integer(count) {
    line = @read_line()
    [_, _, weight, _, mean] = line.words().list() else panic("bad block {line}")
    if number(mean) < last_mean { panic("a mean fell") }
    last_mean = number(mean)
    total += integer(weight)
  }

  if total != integer(accepted) { panic("the weights sum to {total}, and not {accepted}") }
  total
}

fn integer(word: Str) -> Int { word.to_int() else panic("{word} isn't an integer") }

fn number(word: Str) -> F64 { word.to_float() else panic("{word} isn't a number") }

// A thousand pairs, in which a score's true probability is its square.
fn random_upload(edit rng: random.Rng) -> Text {
  var line = "ADD"
  for _ in 0..1000 {
    score = rng.float()
    line.add(" {score} {if rng.float() < score * score { 1 } else { 0 }}")
  }

  line
}

fn check_longest_lines() {
  var client = Client()
  client.expect_reply("ADD" + " 1 1".repeat(16_383), "OK 16383")
  client.expect_reply("QUERY" + " 1".repeat(32_765), "OK 16383" + " 1.000000000".repeat(32_765))
}

// A client that leaves can't count on its uploads, but a few that arrived together aren't dropped
// for a receipt that couldn't be sent.
fn check_unread_receipts() {
  send_and_leave("ADD 1 1\n".repeat(100))

  var client = Client()
  for _ in 0..100 {
    if client.ask("QUERY 1") == "OK 100 1.000000000" { return }
    _ = tasks.sleep(100ms)
  }

  panic("uploads were dropped")
}

fn send_and_leave(requests: Str) {
  var client = Client()
  client.connection.send(requests)
  client.connection.flush()
}

// Fifty clients upload half a million pairs in all, and ask questions in between.
fn check_many_clients() {
  _ = tasks.map_index(50, seed => {
    var client = Client(), rng = random.new(u64(seed))
    for _ in 0..10 {
      confirmed = integer(client.ask(random_upload(edit rng)).trim_prefix("OK "))
      if client.check_blocks() < confirmed { panic("a confirmed upload is missing") }
    }
  })

  var client = Client()
  if client.check_blocks() != 500_000 { panic("pairs were lost or counted twice") }
  for tenths in 0..=10 {
    score = F64(tenths) / 10.0
    answer = number(client.ask("QUERY {score}").trim_prefix("OK 500000 "))
    if (answer - score * score).abs() > 0.05 { panic("{score} was calibrated as {answer}") }
  }
}

fn upload_at(score: F64, positives: Int, weight: Int) -> Text {
  "ADD" + " {score} 1".repeat(positives) + " {score} 0".repeat(weight - positives)
}

// Each fraction as a score with that mean gives the most blocks that so many pairs can have.
fn check_long_listing() {
  var client = Client(), accepted = 0, count = 0
  for weight in 2..=150 {
    for positives in 1..weight {
      if positives.gcd(weight) != 1 { continue }
      score = F64(positives) / F64(weight)
      accepted += weight
      count += 1
      client.expect_reply(upload_at(score, positives, weight), "OK {accepted}")
    }
  }

  if client.check_blocks() != accepted { panic("pairs were lost or counted twice") }
  client.expect_reply("BLOCKS", "OK {accepted} {count}")
}

fn check_full_memory() {
  var client = Client(), rng = random.new(1), accepted = 0
  loop {
    reply = client.ask(random_upload(edit rng))
    if reply == "ERR full" { break }
    accepted += 1000
    if reply != "OK {accepted}" or accepted > 5_000_000 { panic("unexpected reply {reply}") }
  }

  var analyst = Client()
  if analyst.check_blocks() != accepted { panic("a refused upload was counted") }
  if not analyst.ask("QUERY" + " 1".repeat(32_765)).starts_with("OK {accepted} ") {
    panic("a full server didn't answer")
  }
}

// Scores that are close together make the fit's tree deep, and every level holds all their blocks.
fn check_full_of_blocks() {
  var client = Client(), accepted = 0
  for weight in 2..=250 {
    for positives in 1..weight {
      if positives.gcd(weight) != 1 { continue }
      score = 0.9 + 1e-9 * F64(positives) / F64(weight)
      reply = client.ask(upload_at(score, positives, weight))
      if reply == "ERR full" {
        var analyst = Client()
        if analyst.check_blocks() != accepted { panic("pairs were lost or counted twice") }
        analyst.expect_reply("QUERY {0.9 + 1e-9 / 2.0}", "OK {accepted} 0.500000000")
        return
      }

      accepted += weight
      if reply != "OK {accepted}" { panic("unexpected reply {reply}") }
    }
  }

  panic("the memory never filled")
}

// This much memory has room for a few dozen connections.
fn check_busy() {
  var clients = List<Client>()
  loop {
    var client = Client()
    reply = client.ask("BLOCKS")
    if reply == "ERR busy" {
      client.expect_closed()
      break
    }

    if reply != "OK 0 0" or clients.size > 100 { panic("unexpected reply {reply}") }
    clients.push(client)
  }

  if clients.size < 10 { panic("there was room for only {clients.size} connections") }
  for at in 0..clients.size { clients[at].expect_reply("ADD 1 1", "OK {at + 1}") }

  // A client that leaves makes room for another.
  _ = clients.remove(0)
  for _ in 0..100 {
    var client = Client()
    if client.ask("QUERY 1") == "OK {clients.size + 1} 1.000000000" { return }
    _ = tasks.sleep(100ms)
  }

  panic("a connection's room wasn't given back")
}
