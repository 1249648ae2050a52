// A number of seconds: how it's read from a line or an option, and how it's printed.

// A duration, to the nanosecond.
pub type Seconds = SignedSeconds where it >= 0
pub type SignedSeconds = Decimal(9)

// How far seconds go, as a line's mistake and an option's each say it. `most` is rounded.
const most = "9.2e9"
const places = "9 decimal places"
pub const expected_in_line = "expected seconds from 0 to {most}, with up to {places}"
const expected_in_option = "has to be a number of seconds up to {most}, with at most {places}"

pub fn parse(text: Str) -> Seconds? { Seconds.of(try SignedSeconds.read(text)) }

// The value of `--night` or `--max-seconds`.
pub type Length = GivenSeconds where it > 0

// An option's seconds. A plain Decimal's message would blame too large a value on its decimals.
pub type GivenSeconds = Decimal(9)

pub GivenSeconds is Shown, FromText {
  misfit = expected_in_option
  fn text(self) -> Text { "{SignedSeconds.units(@units)}" }
  fn read(text: Str) -> GivenSeconds? { GivenSeconds.units((try SignedSeconds.read(text)).units) }
}

pub fn seconds_of(length: Length?) -> Seconds? {
  claim result?.units == length?.units

  Seconds.units((try length).units)
}

// It takes nanoseconds, since a total of durations may not fit in Seconds.
pub fn seconds_text(total_nanoseconds: i128) -> Text {
  billion = 1_000_000_000
  fraction = Int(total_nanoseconds % billion)
  "{total_nanoseconds / billion}.{fraction.zero_pad(9)}".without_trailing_zeros()
}
