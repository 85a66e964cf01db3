// Reads a capture's times, and finds the samples that they fall on. None of this is approximate.
import ../sample_rate { SampleRate }
import ./fault { Fault }

// A time is a number of femtoseconds.
pub const places_in_second = 15
const one_second: i128 = 1_000_000_000_000_000
const max_time = 10_000_000_000 * one_second
pub type Time = i128 where -max_time <= it <= max_time

const max_sample = 1_000_000_000_000_000

const digits = ascii_set("0123456789")
const exponent_marks = ascii_set("eE")

// Reads a number of seconds, which may have a sign and an exponent.
pub fn parse_seconds(text: [u8]) -> Time {
  (sign, unsigned) = split_sign(text)
  mark = unsigned.find_in(exponent_marks) else unsigned.size
  (whole, fraction) = unsigned[..mark].cut('.')
  exponent = if mark == unsigned.size { 0 } else { parse_exponent(unsigned[mark + 1..]) }
  sign * from_digits(whole, fraction else [], places_in_second + exponent)
}

// An exponent that's too large to hold has the same effect as the largest that isn't.
fn parse_exponent(text: [u8]) -> Int {
  (sign, unsigned) = split_sign(text)
  sign * (unsigned.parse_size_clamped() else fail Fault.bad_time)
}

fn split_sign(text: [u8]) -> (Int, [u8]) {
  if text.strip_prefix("-") is some(rest) {
    (-1, rest)
  } else {
    (1, text.strip_prefix("+") else text)
  }
}

// Moves a decimal point so many places to the right, and drops the digits that are left after it.
pub fn from_digits(whole: [u8], fraction: [u8], places: Int) -> Time {
  count = whole.size + fraction.size
  if count == 0 or whole.skip(0, digits) + fraction.skip(0, digits) < count { fail Fault.bad_time }

  var total: i128 = 0
  for at in 0..whole.size + places {
    // No number of zeros would change it, and an exponent can ask for billions.
    if at >= count and total == 0 { break }
    digit = if at < whole.size {
      whole[at]
    } else if at < count {
      fraction[at - whole.size]
    } else {
      '0'
    }

    total = 10 * total + (digit - '0')
    if total > max_time { fail Fault.distant }
  }

  total
}

pub type Timeline { rate: SampleRate, first: Time? = none, last: Time = -max_time }
  claim if @first is some(time) { time <= @last }

pub fn Timeline.new(rate: SampleRate) -> Timeline { Timeline { rate } }

// Takes the capture's next time, and returns its sample.
pub fn Timeline.advance(edit self, time: Time) -> Size {
  // It's (time - first time) * rate, to the nearest, with halves going up.
  spec exact = (time - ((old @first) else time)) * (old @rate)
  claim if succeeds {
    (2 * result - 1) * one_second <= 2 * exact < (2 * result + 1) * one_second
  }

  claim if succeeds {
    @first == ((old @first) else time) and @last == time and @rate == old @rate
  }

  // It refuses just the times that go backward, or fall past sample 10^15.
  claim fails == (time < old @last or 2 * exact >= 2_000_000_000_000_001 * one_second)

  if time < @last { fail Fault.backward }
  first = @first else time
  sample = nearest_sample(time - first, @rate) else fail Fault.late
  (@first, @last) = (first, time)
  sample
}

// A later time never falls on an earlier sample, which would put the edges out of order.
pub proof fn samples_keep_their_order(timeline: Timeline, earlier: Time, later: Time) {
  claim if both_samples(timeline, earlier, later) returns (first, second) { first <= second }
}

// It's only for that proof.
fn both_samples(before: Timeline, earlier: Time, later: Time) -> (Size, Size) {
  var timeline = before
  first = timeline.advance(earlier)
  (first, timeline.advance(later))
}

// Returns none if it's past the last sample that a capture may have.
fn nearest_sample(elapsed: i128, rate: SampleRate) -> Size? {
  scaled = try elapsed.checked_mul(rate)
  if scaled >= max_sample * one_second + one_second / 2 { return none }
  Size((scaled + one_second / 2) / one_second)
}
