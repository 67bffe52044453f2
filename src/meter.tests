// Measures the memory and the steps that a test's own work takes.
import runtime
import tasks

const limit = 1 << 30

pub fn tracking_memory<R: Copy + Owned>(work: fn() -> R) -> R {
  tasks.isolated(limits: tasks.Limits { memory: limit }, work)
}

// This only works inside `tracking_memory`.
pub fn memory_in_use() -> Int {
  limit - (runtime.read(:memory_left) else panic("the test has a memory limit"))
}

// If `work` waits, this includes the steps that other tasks take meanwhile.
pub fn steps_during(work: fn()) -> Int {
  before = steps_so_far()
  work()
  steps_so_far() - before
}

fn steps_so_far() -> Int { runtime.read(:test_steps) else panic("this is a test") }
