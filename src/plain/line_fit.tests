// The plain version of ../line_fit.stet, which the tuned one has to agree with.

pub data Line { slope: F64, intercept: F64 }

pub type LineFit {
  count: F64 = 0.0,
  bits: F64 = 0.0,
  samples: F64 = 0.0,
  bits_squared: F64 = 0.0,
  products: F64 = 0.0,
}

pub fn LineFit.new() -> LineFit { LineFit {} }

pub fn LineFit.add(edit self, bits: F64, samples: F64, weight: F64 = 1.0) {
  @count += weight
  @bits += weight * bits
  @samples += weight * samples
  @bits_squared += weight * bits * bits
  @products += weight * bits * samples
}

// Returns none unless the lengths have at least two different numbers of bits.
pub fn LineFit.line(self) -> Line? {
  spread = @count * @bits_squared - @bits * @bits
  if spread <= 0.0 { return none }
  slope = (@count * @products - @bits * @samples) / spread
  Line { slope, intercept: (@samples - slope * @bits) / @count }
}
