// The passage is worked out in ticks, which are tenths of a second since its start.

pub const per_second = 10
pub const ms_each = 100

pub const longest_passage = 144_000  // One watch of four hours.
pub type Tick = Int where 0 <= it <= longest_passage

// The ticks from `start` up to, but not including, `end`.
pub data Span { start: Int, end: Int }

// Writes milliseconds as seconds, such as 2.5 or 10.
pub fn ms_as_seconds(ms: Int) -> Text {
  "{ms / 1000}.{(ms % 1000).zero_pad(3)}".without_trailing_zeros()
}

pub fn as_seconds(ticks: Int) -> Text { ms_as_seconds(ticks * ms_each) }

expect ms_as_seconds(1250) == "1.25"
expect as_seconds(100) == "10"
expect as_seconds(0) == "0"

// Writes a time as a stopwatch does, such as 1:05 or 1:05.3.
pub fn as_clock(tick: Int) -> Text {
  seconds = tick / per_second
  whole = "{seconds / 60}:{(seconds % 60).zero_pad(2)}"
  if tick % per_second == 0 { whole } else { "{whole}.{tick % per_second}" }
}

expect as_clock(650) == "1:05"
expect as_clock(7) == "0:00.7"
