// The size of a window, which is the most pairs that a server holds.

pub type WindowSize = Int where 1 <= it <= 1_000_000_000
