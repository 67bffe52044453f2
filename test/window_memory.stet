// Checks that the built server's window stays within the memory limit, when its scores are tightly
// clustered or keep moving.
import random
import ./fractions
import ./harness { Client, random_upload, with_server }

fn main() {
  size = 1_000_000_000
  with_server("128M", () => check_uncovering_blocks("FORGET 1800000", size), window: size)
  with_server("128M", () => check_uncovering_blocks("WINDOW 738000", 738_000), window: size)
  with_server("192M", () => check_broken_ties(1e-9), window: 1_000_000)
  with_server("64M", check_moving_scores, window: 100_000)
}

fn float_above(whole: Int, steps: Int) -> F64 { F64.from_bits(F64(whole).bits() + u64(steps)) }

// Each cluster has 64 rising means. Older pairs just above it pool those into one block, until
// `request` drops them.
fn check_uncovering_blocks(request: Str, size_after: Int) {
  means = fractions.rising(14)
  var client = Client()
  for cluster in 1..=1200 {
    line = "ADD" + " {float_above(cluster, 65)} 0".repeat(1500)
    client.expect_reply(line, "OK {cluster * 1500}")
  }

  for cluster in 1..=1200 {
    var line = "ADD"
    for round in 0..14 {
      for at, mean in means {
        if round < mean.weight {
          line.add(" {float_above(cluster, at)} {Int(round < mean.positives)}")
        }
      }
    }

    client.expect_reply(line, "OK {1_800_000 + cluster * 615}")
  }

  client.expect_reply(request, "OK 2538000 738000 {size_after}")

  var analyst = Client()
  analyst.expect_reply("QUERY 1 600 2000", "OK 2538000 0.071428571 0.500813008 1.000000000")
  analyst.expect_reply("BLOCKS", "OK 2538000 65")
}

// Each score is rounded to four places, and up to `spread` is added to break its ties.
pub fn check_broken_ties(spread: F64) {
  var client = Client(), rng = random.new(1)
  for lines in 1..=3000 {
    line =
      random_upload(edit rng, draw_score: r => F64(r.below(10_000)) / 10_000.0 + spread * r.float())
    client.expect_reply(line, "OK {lines * 1000}")
  }

  client.expect_reply("WINDOW", "OK 3000000 1000000 1000000")
}

// Twenty windows' worth of pairs pass through, and no score comes twice.
fn check_moving_scores() {
  var client = Client()
  for start in 0..2_000_000 by 1000 {
    var line = "ADD"
    for score in start + 1..=start + 1000 {
      line.add(" {score} {if score > 1_950_000 { 1 } else { 0 }}")
    }

    client.expect_reply(line, "OK {start + 1000}")
  }

  client.expect_listing("OK 2000000 2", [
    "1900001 1950000 50000 0 0.000000000",
    "1950001 2000000 50000 50000 1.000000000",
  ])
}
