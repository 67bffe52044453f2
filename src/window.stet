// The size of a window, which is the most pairs that a server holds.

const max_window_size = 1_000_000_000

pub type WindowSize = Int where 1 <= it <= max_window_size

// What a client is told of the window, all from one moment.
pub data WindowReport { accepted: Int, held: Int, size: WindowSize }

pub fn parse_size(text: Str) -> WindowSize? { WindowSize.of(try text.bytes.parse_digits(10)) }
