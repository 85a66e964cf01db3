// Shows a sample's position as a time in seconds. None of this is approximate.
import ./report { SampleRate }

const micros_in_second = 1_000_000

// At a low rate, this can be too large for an Int.
fn micros_at(sample: Size, rate: SampleRate) -> i128 {
  // It's the sample over the rate, to the nearest microsecond, with halves going up.
  claim (2 * result - 1) * rate <= 2 * sample * 1_000_000 < (2 * result + 1) * rate

  (2 * i128(sample) * micros_in_second + rate) / (2 * i128(rate))
}

// Returns a sample's time, as in 0.001667.
pub fn time_text(sample: Size, rate: SampleRate) -> Text {
  micros = micros_at(sample, rate)
  "{Int(micros / micros_in_second)}.{Int(micros % micros_in_second).zero_pad(6)}"
}

// Whether a time says just which sample it's of. At higher rates, several samples share one.
pub fn has_time_for_each_sample(rate: SampleRate) -> Bool { rate <= micros_in_second }
