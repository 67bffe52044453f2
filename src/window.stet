// The size of a window, which is the most pairs that a server holds.

const max_window_size = 1_000_000_000

pub type WindowSize = Int where 1 <= it <= max_window_size

// What a client is told of the window, all from one moment.
pub data WindowReport { accepted: Int, held: Int, size: WindowSize }

// Whether a server may hold `held` of its `accepted` pairs. Without a window, it holds them all.
pub spec fn window_allows(window: WindowSize?, accepted: Int, held: Int) -> Bool {
  if window is some(size) { held <= size and held <= accepted } else { held == accepted }
}

pub fn parse_size(text: Str) -> WindowSize? { WindowSize.of(try text.bytes.parse_digits(10)) }
