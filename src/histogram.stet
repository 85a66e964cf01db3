// Estimates the bit time from a histogram of run lengths.
//
// Only runs at the active level are counted. A run at the idle level may end in a gap of any
// length, but an active one lies inside a word, so it lasts a whole number of bits, from one to
// ten. A peak in the histogram is therefore one of ten multiples of the bit time, and each is tried
// in turn.
import ./frame
import ./line_fit { LineFit, Lines }
import ./settings { BitTime, Polarity, bit_time_near }
import ./stretch { Stretch }
import ./tolerance { is_duplicate_speed }

// A stop bit ends every active run.
const max_run_bits = frame.max_length - 1

// The bank needs four samples to a bit, and an estimate can be a sample short.
const min_bit_time = 3.0

// Each doubling of the length has this many bits' worth of bins, so a bin is at most 3% wide.
const bin_precision = 6

// How many guesses are refined at once.
const width = 8

// `length` is the average of the bin's runs.
type Bin { count: F64, length: F64 }

// A guess is that a peak has this many bits.
type Guess { bit_time: F64, peak_bits: F64 }

// Returns each bit time that most of the runs are multiples of, slowest first.
pub fn bit_times(stretch: Stretch, idle: Polarity) -> List<BitTime> {
  bins = active_runs(stretch, idle)
  var guesses = [Guess { bit_time: 1.0, peak_bits: 1.0 }; 3 * width], guess_count = 0
  for peak in peaks(bins) {
    for peak_bits in 1..=max_run_bits {
      bit_time = peak / F64(peak_bits)
      if bit_time < min_bit_time { break }
      guesses[guess_count] = Guess { bit_time, peak_bits: F64(peak_bits) }
      guess_count += 1
    }
  }

  var found = List<BitTime>()
  for first in 0..guess_count by width {
    slopes = likely_slopes(bins, guesses[first..first + width])
    for slope in slopes.first_items(guess_count - first) {
      if slope < min_bit_time { continue }
      bit_time = bit_time_near(slope) else continue

      // Two guesses can settle on the same answer.
      if not found.any(other => is_duplicate_speed(bit_time, other)) { found.push(bit_time) }
    }
  }

  found.sort_by(bit_time => -bit_time.units)
  found
}

// Returns the lengths of the tallest peak, which is the least likely to be noise, and of the
// longest one that's at least a third as tall, which suffers least from rounding.
fn peaks(bins: [Bin]) -> List<F64> {
  heights = bins.map(bin => height_around(bins, bin.length))
  tallest = heights.find_max_by(height => height) else return []
  longest = heights.find_last_where(height => 3.0 * height >= heights[tallest]) else tallest
  var lengths: List<F64> = [bins[tallest].length]
  if longest != tallest { lengths.push(bins[longest].length) }
  lengths
}

// Returns the bins that aren't empty, shortest first.
fn active_runs(stretch: Stretch, idle: Polarity) -> List<Bin> {
  edges = stretch.edges
  first_end = 1 + Int(stretch.was_high != (idle is :high))

  // A mask for each doubling says which of its bins are used, and so where each is in the list.
  var used = [u64(0); 64], last_doubling = 0
  for i in first_end..edges.size by 2 {
    (doubling, mask) = bin_of(edges[i] - edges[i - 1])
    used[doubling] |= mask
    last_doubling = max(last_doubling, doubling)
  }

  var first_bins = [u16(0); 64], bin_count = 0
  for doubling in 0..=last_doubling {
    first_bins[doubling] = u16(bin_count)
    bin_count += used[doubling].count_ones()
  }

  var sums = List.filled(bin_count, (0, 0))
  for i in first_end..edges.size by 2 {
    length = edges[i] - edges[i - 1]
    (doubling, mask) = bin_of(length)
    edit sum = sums[Int(first_bins[doubling]) + (used[doubling] & (mask - 1)).count_ones()]
    sum = (sum.0 + 1, sum.1 + length)
  }

  sums.map(((count, total)) => Bin { count: F64(count), length: F64(total) / F64(count) })
}

inline fn bin_of(length: Size) -> (Int, u64) {
  doubling = max(u64(length).bit_width() - bin_precision, 0)
  (doubling, u64(1) << (length >> doubling))
}

// Jitter and sampling spread one length over several bins, so a peak includes its neighbors.
fn height_around(bins: [Bin], length: F64) -> F64 {
  reach = max(length / 8.0, 1.0)
  var height = 0.0
  for bin in bins {
    height += bin.count * F64(Int((bin.length - length).abs() <= reach))
  }

  height
}

// Returns the bit time that each guess leads to, or 0 if that doesn't explain most of the runs.
simd fn likely_slopes(bins: [Bin], guesses: [Guess]) -> [F64; width] {
  require guesses.size == width

  var run_count = 0.0
  for bin in bins { run_count += bin.count }
  lines = refine(bins, run_count, guesses)

  // On average, the runs have to be within a sixth of a bit of a length that a word can hold. Runs
  // of random lengths are a quarter of a bit out.
  var errors = [0.0; width], slopes = [0.0; width]
  for bin in bins {
    for k in 0..width {
      bits = bits_in(bin, lines, k)
      whole = bits.round()
      is_possible = (1.0 <= whole) & (whole <= F64(max_run_bits))
      errors[k] += bin.count * if is_possible { (bits - whole).abs() } else { 0.5 }
    }
  }

  for k in 0..width {
    slopes[k] = if 6.0 * errors[k] <= run_count { lines.slopes[k] } else { 0.0 }
  }

  slopes
}

// A rough guess can only tell how many bits the short runs have. Those give a better guess, which
// reaches further.
inline fn refine(bins: [Bin], run_count: F64, guesses: [Guess]) -> Lines<width> {
  var lines = Lines { slopes: [0.0; width], intercepts: [0.0; width] }
  var peak_bits = [0.0; width], origin_weights = [0.0; width]
  for k in 0..width {
    (lines.slopes[k], peak_bits[k]) = (guesses[k].bit_time, guesses[k].peak_bits)
  }

  // Made-up runs of no length pull the line toward the origin. With few samples to a bit they pull
  // hard, since an intercept would then come from rounding more than from the driver.
  for k in 0..width {
    pull = 8.0 / lines.slopes[k]
    origin_weights[k] = 1.0 + run_count * (pull * pull)
  }

  for reach in [1.0, 2.0, 3.0, 5.0, F64(max_run_bits)] {
    var fit = LineFit<width>.new(), reaches = [0.0; width]
    for k in 0..width {
      fit.add(k, 0.0, 0.0, origin_weights[k])
      reaches[k] = if reach < peak_bits[k] { 0.0 } else { reach }
    }

    for bin in bins {
      for k in 0..width {
        bits = bits_in(bin, lines, k).round()
        is_reached = (1.0 <= bits) & (bits <= reaches[k])
        fit.add(
          k,
          if is_reached { bits } else { 0.0 },
          bin.length,
          if is_reached { bin.count } else { 0.0 },
        )
      }
    }

    fit.update(edit lines)
  }

  lines
}

inline fn bits_in(bin: Bin, lines: Lines<width>, lane: Size) -> F64 {
  (bin.length - lines.intercepts[lane]) / lines.slopes[lane]
}
