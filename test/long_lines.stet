// Checks the built server on the longest requests and replies.
import ./fractions
import ./harness { Client, with_server }

fn main() {
  with_server("1G", check_longest_lines)
  with_server("1G", check_long_listing)
  with_server("1G", check_smoothing_large_blocks, is_smooth: true)
}

fn check_longest_lines() {
  var client = Client()
  client.expect_reply("ADD" + " 1 1".repeat(16_383), "OK 16383")
  client.expect_reply("QUERY" + " 1".repeat(32_765), "OK 16383" + " 1.000000000".repeat(32_765))
}

fn check_long_listing() {
  var client = Client(), accepted = 0
  all = fractions.by_weight(150)
  for fraction in all {
    accepted += fraction.weight
    client.expect_reply("ADD" + fraction.words_at(fraction.value()), "OK {accepted}")
  }

  if client.check_blocks() != accepted { panic("pairs were lost or counted twice") }
  client.expect_reply("BLOCKS", "OK {accepted} {all.size}")
}

fn check_smoothing_large_blocks() {
  var client = Client()
  for lines in 1..=101 {
    pair = if lines <= 100 { " 1 0" } else { " 2 1" }
    client.expect_reply("ADD" + pair.repeat(1000), "OK {lines * 1000}")
  }

  client.expect_reply("QUERY 1 2", "OK 101000 0.000010000 0.999001996")
  client.expect_reply("QUERY" + " 2".repeat(32_765), "OK 101000" + " 0.999001996".repeat(32_765))
}
