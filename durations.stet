// Turns times into numbers of samples, and has the times that several detectors go by.

// Samples per second, from a telephone line's rate to the highest that recorders offer.
pub type SampleRate = Int where 8_000 <= it <= 384_000

// A sound that's no longer than this is too brief to be speech. A longer one may be a consonant,
// such as the release of a "t", so it takes more to show that it's a click.
pub const max_brief_ms = 3

// A longer burst is a consonant such as "s", or else static, which is found another way.
pub const max_burst_ms = 30

// Returns how many whole samples fit in a number of milliseconds.
pub fn samples_in(milliseconds: u16, rate: SampleRate) -> Size { Int(milliseconds) * rate / 1000 }

// The same for a number of microseconds. The name of such a time ends in `_us`.
pub fn samples_in_micros(microseconds: u16, rate: SampleRate) -> Size {
  Int(microseconds) * rate / 1_000_000
}
