// Starts the built server for the scripts beside this file, and talks to it. PROGRAM is its path,
// and PORT is a free port.
import exec
import net
import random
import settings
import server/listener

pub fn with_server<E>(
  memory: Literal,
  check: fn() fails E,
  window: Int? = none,
  is_smooth: Bool = false,
) {
  program = Env.get("PROGRAM") else panic("PROGRAM isn't set")
  var options: List<Text> = ["--listen", "127.0.0.1:{port()}"]
  if window is some(size) { options.append(["--window", "{size}"]) }
  if is_smooth { options.push("--smooth") }
  command = exec.any_program(program, options)

  limit = exec.EnvVar { name: "STET_MEMORY", value: "{memory}" }
  start = exec.Start { output: :pipe, error: :inherit, settings: [limit] }
  :started(server) = exec.start(command, start) else panic("the server didn't start")
  if Exec.stream(server, :output)?.next() is none { panic("the server didn't start") }

  check()
  if exec.stop(server, :term, 10s) is not :exited(0) { panic("the server didn't stop cleanly") }
}

fn port() -> net.Port { settings.port("PORT") else panic("PORT isn't set") }

pub type Client { socket: net.Conn, connection: listener.Connection }

pub fn Client.new() -> Client {
  socket = net.connect("127.0.0.1", port())
  connection = listener.wrap_outgoing(socket.id(), 30s)
  Client { socket, connection }
}

pub fn Client.read_line(edit self) -> Text { @connection.read_line(1 << 20).utf8_lossy() }

pub fn Client.send(edit self, requests: Str) {
  @connection.send(requests)
  @connection.flush()
}

pub fn Client.ask(edit self, request: Str) -> Text {
  @connection.send("{request}\n")
  @read_line()
}

pub fn Client.expect_reply(edit self, request: Str, expected: Str) {
  reply = @ask(request)
  if reply != expected {
    panic("expected {expected.first_bytes(80)}, got {reply.first_bytes(80)}")
  }
}

pub fn Client.expect_closed(edit self) {
  line = @read_line() catch :closed { return }
  panic("expected the connection to close, got {line.first_bytes(80)}")
}

pub fn Client.expect_listing(edit self, header: Str, blocks: [Str]) {
  @expect_reply("BLOCKS", header)
  for expected in blocks {
    if @read_line() != expected { panic("a block isn't {expected}") }
  }
}

// Asks for the blocks, checks the rules, and returns how many pairs they hold.
pub fn Client.check_blocks(edit self) -> Int {
  header = @ask("BLOCKS")
  ["OK", accepted, count] = header.words().list() else panic("bad header {header}")
  var total = 0, last_mean = -1.0
  for _ in 0..integer(count) {
    line = @read_line()
    [_, _, weight, _, mean] = line.words().list() else panic("bad block {line}")
    if number(mean) < last_mean { panic("a mean fell") }
    last_mean = number(mean)
    total += integer(weight)
  }

  if total != integer(accepted) { panic("the weights sum to {total}, and not {accepted}") }
  total
}

pub fn integer(word: Str) -> Int { word.to_int() else panic("{word} isn't an integer") }

pub fn number(word: Str) -> F64 { word.to_float() else panic("{word} isn't a number") }

// An `ADD` of a thousand pairs with scores from `draw_score`, which is even from 0 to 1 unless it's
// given. A pair is positive with the probability of its score raised to `power`.
pub fn random_upload(
  edit rng: random.Rng,
  power: Int = 1,
  draw_score: fn(edit random.Rng) -> F64 = even_score,
) -> Text {
  var line = "ADD"
  for _ in 0..1000 {
    score = draw_score(edit rng)
    line.add(" {score} {Int(rng.float() < score.powi(power))}")
  }

  line
}

pub fn even_score(edit rng: random.Rng) -> F64 { rng.float() }

// Sends `upload_at(0)`, `upload_at(1)` and so on, until the server is full. Returns the line that
// it refused, and its count of pairs, which was `accepted` at first.
pub fn Client.fill(
  edit self,
  max_uploads: Int,
  accepted: Int = 0,
  upload_at: fn(Int) -> Text,
) -> (Text, Int) {
  var count = accepted
  for at in 0..max_uploads {
    line = upload_at(at)
    reply = @ask(line)
    if reply == "ERR full" { return (line, count) }
    count += line.words().count() / 2
    if reply != "OK {count}" { panic("unexpected reply {reply}") }
  }

  panic("the memory never filled")
}

// Sends a fresh server `count` pairs whose scores are drawn evenly from 0 to 1.
pub fn Client.upload_even_pairs(edit self, count: Int) {
  var rng = random.new(1)
  for accepted in 1000..=count by 1000 { @expect_reply(random_upload(edit rng), "OK {accepted}") }
}
