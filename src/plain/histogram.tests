// The plain version of ../histogram.stet, which the tuned one has to agree with.
import math
import ./edges { Edge }
import ../frame
import ./line_fit { Line, LineFit }
import ../settings { BitTime, Polarity, bit_time_near, is_within }

// A stop bit ends every active run.
const max_run_bits = frame.max_length - 1

// The bank needs four samples to a bit, and an estimate can be a sample short.
const min_bit_time = 3.0

// Each doubling of the length has this many bits' worth of bins, so a bin is at most 3% wide.
const bin_precision = 6

type Bin { index: Int, count: F64 = 0.0, total_length: F64 = 0.0 }

fn Bin.length(self) -> F64 { @total_length / @count }

// Returns each bit time that most of the runs are multiples of, slowest first.
pub fn bit_times(edges: [Edge], idle: Polarity) -> List<BitTime> {
  bins = active_runs(edges, idle)
  var found = List<BitTime>()
  for peak in peaks(bins) {
    for peak_bits in 1..=max_run_bits {
      guess = peak / F64(peak_bits)
      if guess < min_bit_time { break }
      line = refine(bins, guess, peak_bits)
      if line.slope < min_bit_time or not explains_most(bins, line) { continue }
      bit_time = bit_time_near(line.slope) else continue

      // Two guesses can settle on the same answer.
      if not found.any(other => is_within(bit_time, other, percent: 2)) { found.push(bit_time) }
    }
  }

  found.sorted_by(bit_time => -bit_time.units)
}

// Returns the lengths of the tallest peak, which is the least likely to be noise, and of the
// longest one that's at least a third as tall, which suffers least from rounding.
fn peaks(bins: [Bin]) -> List<F64> {
  heights = bins.map(bin => height_around(bins, bin.length()))
  tallest = heights.find_max_by(height => height) else return []
  longest = heights.find_last_where(height => 3.0 * height >= heights[tallest]) else tallest
  var lengths: List<F64> = [bins[tallest].length()]
  if longest != tallest { lengths.push(bins[longest].length()) }
  lengths
}

// Returns the bins that aren't empty, shortest first.
fn active_runs(edges: [Edge], idle: Polarity) -> List<Bin> {
  var bins = List<Bin>()
  for i in 1..edges.size {
    if edges[i].is_high != (idle is :high) { continue }
    length = edges[i].at - edges[i - 1].at
    index = bin_index(length)
    at = bins.partition_point(bin => bin.index < index)
    if at == bins.size or bins[at].index != index { bins.insert(at, Bin { index }) }
    bins[at].count += 1.0
    bins[at].total_length += F64(length)
  }

  bins
}

fn bin_index(length: Int) -> Int {
  shift = max(u64(length).bit_width() - bin_precision, 0)
  (shift << bin_precision) + (length >> shift)
}

// Jitter and sampling spread one length over several bins, so a peak includes its neighbors.
fn height_around(bins: [Bin], length: F64) -> F64 {
  reach = max(length / 8.0, 1.0)
  var height = 0.0
  for bin in bins {
    if (bin.length() - length).abs() <= reach { height += bin.count }
  }

  height
}

// A rough guess can only tell how many bits the short runs have. Those give a better guess, which
// reaches further.
fn refine(bins: [Bin], guess: F64, peak_bits: Int) -> Line {
  // Made-up runs of no length pull the line toward the origin. With few samples to a bit they pull
  // hard, since an intercept would then come from rounding more than from the driver.
  origin_weight = 1.0 + math.sum(bins.map(bin => bin.count)) * (8.0 / guess).powi(2)
  var line = Line { slope: guess, intercept: 0.0 }
  for reach in [1, 2, 3, 5, max_run_bits] {
    if reach < peak_bits { continue }

    var fit = LineFit()
    fit.add(0.0, 0.0, origin_weight)
    for bin in bins {
      bits = bits_in(bin, line).round()
      if 1.0 <= bits <= F64(reach) { fit.add(bits, bin.length(), bin.count) }
    }

    line = fit.line() else line
  }

  line
}

fn bits_in(bin: Bin, line: Line) -> F64 { (bin.length() - line.intercept) / line.slope }

// Whether the runs are, on average, within a sixth of a bit of a length that a word can hold. Runs
// of random lengths are a quarter of a bit out.
fn explains_most(bins: [Bin], line: Line) -> Bool {
  var error = 0.0, count = 0.0
  for bin in bins {
    bits = bits_in(bin, line)
    is_possible = 1.0 <= bits.round() <= F64(max_run_bits)
    error += bin.count * if is_possible { (bits - bits.round()).abs() } else { 0.5 }
    count += bin.count
  }

  6.0 * error <= count
}
