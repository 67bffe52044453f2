// Checks that the built server refuses uploads once its memory is full, goes on answering, and has
// room again after a drop.
import random
import ./fractions
import ./harness { Client, random_upload, with_server }

fn main() {
  with_server("48M", check_full_memory)
  with_server("22M", check_full_of_blocks)
  with_server("22M", check_full_of_blocks, is_smooth: true)
  with_server("64M", check_room_after_forgetting, window: 5_000_000)
  with_server("48M", check_full_of_one_score, window: 1_000_000_000)
}

fn fill_with_random_pairs(
  edit client: Client,
  edit rng: random.Rng,
  accepted: Int = 0,
) -> (Text, Int) {
  client.fill(5000, accepted, _ => random_upload(edit rng, power: 2))
}

fn check_full_memory() {
  var client = Client(), rng = random.new(1)
  (_, accepted) = fill_with_random_pairs(edit client, edit rng)

  var analyst = Client()
  if analyst.check_blocks() != accepted { panic("a refused upload was counted") }
  if not analyst.ask("QUERY" + " 1".repeat(32_765)).starts_with("OK {accepted} ") {
    panic("a full server didn't answer")
  }
}

// Every level of the fit's tree holds all of these blocks, and some 30,000 of them fill the memory.
fn check_full_of_blocks() {
  var client = Client()
  all = fractions.by_weight(400)
  (_, accepted) =
    client.fill(all.size, at => "ADD" + all[at].words_at(0.9 + 1e-9 * all[at].value()))

  var analyst = Client()
  if analyst.check_blocks() != accepted { panic("pairs were lost or counted twice") }
  analyst.expect_reply("QUERY {0.9 + 1e-9 / 2.0}", "OK {accepted} 0.500000000")
}

fn check_room_after_forgetting() {
  var client = Client(), rng = random.new(1)
  (refused, first) = fill_with_random_pairs(edit client, edit rng)
  client.expect_reply("WINDOW", "OK {first} {first} 5000000")
  client.expect_reply("FORGET {first}", "OK {first} 0 5000000")
  client.expect_reply(refused, "OK {first + 1000}")

  // Nearly all of the room comes back, and so does most of it when only some pairs are forgotten.
  (_, second) = fill_with_random_pairs(edit client, edit rng, first + 1000)
  if second - first < first * 9 / 10 { panic("{second - first} pairs fit in the room of {first}") }

  half = (second - first) / 2
  client.expect_reply("WINDOW {half}", "OK {second} {half} {half}")
  client.expect_reply("WINDOW 5000000", "OK {second} {half} 5000000")
  (_, third) = fill_with_random_pairs(edit client, edit rng, second)
  if third - second < half / 2 { panic("{third - second} pairs fit in the room of {half}") }
}

// With one score, the window's queue is all that grows.
fn check_full_of_one_score() {
  var client = Client()
  longest = "ADD" + " 1 1".repeat(16_383)
  (_, accepted) = client.fill(5_000_000.ceil_div(16_383), _ => longest)

  client.expect_reply("WINDOW 1", "OK {accepted} 1 1")
  client.expect_reply(longest, "OK {accepted + 16_383}")
  client.expect_reply("WINDOW", "OK {accepted + 16_383} 1 1")
}
