// Fits a straight line, by least squares, to lengths that are known both in bits and in samples.
//
// The slope is the bit time. The intercept takes up what's the same at every length, such as a
// driver that's slower to rise than to fall.
//
// It fits n lines at once, one in each lane of a vector.

pub data Lines<n> { slopes: [F64; n], intercepts: [F64; n] }

pub type LineFit<n> {
  count: [F64; n] = [0.0; n],
  bits: [F64; n] = [0.0; n],
  samples: [F64; n] = [0.0; n],
  bits_squared: [F64; n] = [0.0; n],
  products: [F64; n] = [0.0; n],
}

pub inline fn LineFit.new<n>() -> LineFit<n> { LineFit {} }

// A lane ignores a point whose weight is 0.
pub inline fn LineFit.add<n>(edit self, lane: Size, bits: F64, samples: F64, weight: F64) {
  @count[lane] += weight
  @bits[lane] += weight * bits
  @samples[lane] += weight * samples
  @bits_squared[lane] += weight * bits * bits
  @products[lane] += weight * bits * samples
}

// Leaves a lane's line as it was, unless its lengths have at least two different numbers of bits.
pub inline fn LineFit.update<n>(self, edit lines: Lines<n>) {
  for k in 0..n {
    spread = @count[k] * @bits_squared[k] - @bits[k] * @bits[k]
    slope = (@count[k] * @products[k] - @bits[k] * @samples[k]) / spread
    intercept = (@samples[k] - slope * @bits[k]) / @count[k]
    lines.slopes[k] = if spread <= 0.0 { lines.slopes[k] } else { slope }
    lines.intercepts[k] = if spread <= 0.0 { lines.intercepts[k] } else { intercept }
  }
}

test "a line through points" {
  unknown = Lines { slopes: [0.0], intercepts: [0.0] }
  var fit = LineFit<1>.new(), lines = copy unknown
  fit.add(0, 1.0, 12.0, weight: 3.0)
  fit.update(edit lines)
  expect lines == unknown
  fit.add(0, 3.0, 32.0, weight: 1.0)
  fit.update(edit lines)
  expect lines == Lines { slopes: [10.0], intercepts: [2.0] }
}
