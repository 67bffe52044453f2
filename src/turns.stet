// Tasks share one core, so the fit does long work in turns, and questions are answered in between.
import tasks

pub const pairs_per_turn = 100  // about a millisecond of work on a large fit

// Ends a turn, and returns false if the task has been canceled. Claims name this, since they can't
// name `tasks.yield_now` itself.
pub fn let_others_run() -> Bool { tasks.yield_now() }
