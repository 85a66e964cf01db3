// A speed in bits per second, as the user wrote it.
import big { Integer }
import ./sample_rate { SampleRate }
import ./settings { BitTime, Samples, ticks_per_sample }

// It's `digits` over ten to the power of `places`, so that no number of decimals is rounded.
pub type Baud { digits: Integer, places: Size }

Baud is Shown {
  fn text(self) -> Text {
    digits = @digits.decimal().pad_start(@places + 1, '0')
    point = digits.size - @places
    if @places == 0 { digits } else { "{digits[..point]}.{digits[point..]}" }
  }
}

pub Baud is FromText {
  misfit = "must be a number, such as 9600 or 45.45"

  fn read(text: Str) -> Baud? {
    (whole, decimals) = text.cut('.')
    fraction = decimals else ""
    digits = whole + fraction
    if not digits.bytes.all(byte => byte.is_digit()) { return none }
    Baud { digits: try Integer.parse_decimal(digits, digits.size), places: fraction.size }
  }
}

// Returns the rate over the baud, to the nearest thousandth, or none if that's out of range.
pub fn Baud.bit_time(self, rate: SampleRate) -> BitTime? {
  spec exact = big.power(10, @places) * rate * 1000
  spec digits = @digits.value()
  claim if digits > 0 and result is some(samples) {
    (2 * samples.units - 1) * digits <= 2 * exact < (2 * samples.units + 1) * digits
  }

  claim if digits >= 0 {
    (result is not none) == (3999 * digits <= 2 * exact < 2_000_000_000_001 * digits)
  }

  ticks = Integer.from_int(10).pow(@places).mul_int(rate).mul_int(ticks_per_sample)
  units = try ticks.div_rounded(@digits, :half_up)
  BitTime.of(Samples.units(try units.to_int()))
}
