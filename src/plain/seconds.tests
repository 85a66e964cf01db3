// The plain version of ../seconds.stet, which works as one would on paper.
import ./report { SampleRate }

// Long division gives six decimals, and the seventh says whether to round up.
pub fn time_text(sample: Size, rate: SampleRate) -> Text {
  var whole = sample / rate, decimals = 0, rest = i128(sample % rate)
  for _ in 0..6 {
    decimals = 10 * decimals + Int(10 * rest / rate)
    rest = 10 * rest % rate
  }

  if 10 * rest / rate >= 5 { decimals += 1 }
  if decimals == 1_000_000 { (whole, decimals) = (whole + 1, 0) }
  "{whole}.{decimals.zero_pad(6)}"
}
