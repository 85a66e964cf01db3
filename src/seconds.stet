// Shows a sample's position as a time in seconds. None of this is approximate.
import ./sample_rate { SampleRate }

const micros_in_second = 1_000_000

// At a low rate, this can be too large for an Int.
fn micros_at(sample: Size, rate: SampleRate) -> i128 {
  // It's the sample over the rate, to the nearest microsecond, with halves going up.
  claim (2 * result - 1) * rate <= 2 * sample * 1_000_000 < (2 * result + 1) * rate

  (2 * i128(sample) * micros_in_second + rate) / (2 * i128(rate))
}

// Returns a sample's time, as in 0.001667.
pub fn time_text(sample: Size, rate: SampleRate) -> Text {
  // The digits are those microseconds, with a point before the last six.
  spec exact = micros_at(sample, rate)
  claim result == "{Int(exact / 1_000_000)}.{Int(exact % 1_000_000).zero_pad(6)}"

  micros = micros_at(sample, rate)
  "{Int(micros / micros_in_second)}.{Int(micros % micros_in_second).zero_pad(6)}"
}

// Whether a time says just which sample it's of. At higher rates, several samples share one.
pub fn has_time_for_each_sample(rate: SampleRate) -> Bool { rate <= micros_in_second }

// Rule 2. There, a time doesn't lose its sample: no other sample is as close to it.
pub proof fn time_gives_its_sample(sample: Size, rate: SampleRate) {
  spec scaled = micros_at(sample, rate) * rate
  claim if has_time_for_each_sample(rate) {
    (2 * sample - 1) * 1_000_000 < 2 * scaled < (2 * sample + 1) * 1_000_000
  }
}
