// The size of a window, which is the most pairs that a server holds.

const max_window_size = 1_000_000_000

pub type WindowSize = Int where 1 <= it <= max_window_size

pub fn parse_size(text: Str) -> WindowSize? { WindowSize.of(try text.bytes.parse_digits(10)) }
