// Measures the memory that a test's own work takes.
import runtime
import tasks

const limit = 1 << 30

pub fn measure<R: Copy + Owned>(work: fn() -> R) -> R {
  tasks.isolated(limits: tasks.Limits { memory: limit }, work)
}

// This only works inside `measure`.
pub fn in_use() -> Int {
  limit - (runtime.read(:memory_left) else panic("the test has a memory limit"))
}
