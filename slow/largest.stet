// The checks that take too long for the gate. After `stet build`, run them with
// PROGRAM=tmp/main PORT=7071 stet run slow/largest.stet
import /test/harness { with_server }
import /test/memory

fn main() {
  with_server("192M", () => memory.check_broken_ties(1e-12), window: 1_000_000)
}
