// The passage is worked out in ticks, which are tenths of a second since its start.

pub const per_second = 10
pub const ms_each = 100

// Writes milliseconds as seconds, such as 2.5 or 10.
pub fn ms_as_seconds(ms: Int) -> Text {
  "{ms / 1000}.{(ms % 1000).zero_pad(3)}".without_trailing_zeros()
}

pub fn as_seconds(ticks: Int) -> Text { ms_as_seconds(ticks * ms_each) }

expect ms_as_seconds(1250) == "1.25"
expect as_seconds(100) == "10"
expect as_seconds(0) == "0"
