// Fits a straight line, by least squares, to lengths that are known both in bits and in samples.
//
// The slope is the bit time. The intercept takes up what's the same at every length, such as a
// driver that's slower to rise than to fall.

pub data Line { slope: F64, intercept: F64 }

pub type LineFit {
  count: F64 = 0.0,
  bits: F64 = 0.0,
  samples: F64 = 0.0,
  bits_squared: F64 = 0.0,
  products: F64 = 0.0,
}

pub fn LineFit.new() -> LineFit { LineFit {} }

pub fn LineFit.add(edit self, bits: F64, samples: F64, weight: F64 = 1.0) {
  @count += weight
  @bits += weight * bits
  @samples += weight * samples
  @bits_squared += weight * bits * bits
  @products += weight * bits * samples
}

// Returns none unless the lengths have at least two different numbers of bits.
pub fn LineFit.line(self) -> Line? {
  spread = @count * @bits_squared - @bits * @bits
  if spread <= 0.0 { return none }
  slope = (@count * @products - @bits * @samples) / spread
  Line { slope, intercept: (@samples - slope * @bits) / @count }
}

test "a line through points" {
  var fit = LineFit()
  fit.add(1.0, 12.0, weight: 3.0)
  expect fit.line() is none
  fit.add(3.0, 32.0)
  expect fit.line() == Line { slope: 10.0, intercept: 2.0 }
}
