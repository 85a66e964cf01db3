// Runs many receivers over one stretch, sixteen at a time, each in one lane of a vector.
//
// They give exactly the answers of a `Receiver`. Their numbers are floats, since those need no
// division, but each is small enough to be held exactly: in an F32 on a fast wire, or else an F64.
import ./frame { max_length, min_length }
import ./settings { BitTime, Polarity, Settings, ticks_per_sample }
import ./stretch { Score, Stretch }

pub const width = 16

// Each step waits for the one before. Where it has little to do, there's time for a second vector.
const double = 2 * width

// Up to here, a word lasts under 2^22 ticks, which leaves an F32 two bits for quarters of a tick.
const slowest_for_f32: BitTime = 256

// A longer stretch could have sums that an F32 would round.
const max_edges = 1 << 16

pub type Length = Int where min_length <= it <= max_length

// Shapes of one length find the same words, so one lane does for all of them.
pub data Framing { bit_time: BitTime, length: Length }

pub fn framing_of(settings: Settings) -> Framing {
  Framing { bit_time: settings.bit_time, length: settings.shape.length() }
}

// A stretch as receivers of one polarity see it. From the first edge that can start a word, it's a
// run at the active level, then one at the idle level, and so on. The last is ended by no edge.
pub type Wire {
  pub readonly stretch: Stretch,
  pub readonly idle: Polarity,
  first_edge: Size,
  runs: List<F32>,
}

pub fn Wire.new(stretch: Stretch, idle: Polarity) -> Wire {
  require stretch.edges.size <= max_edges

  first_edge = min(Int(stretch.was_high != (idle is :high)), stretch.edges.size)
  Wire { stretch, idle, first_edge, runs: runs_of<F32>(stretch, first_edge) }
}

simd fn runs_of<T: Float + Ordered>(stretch: Stretch, first_edge: Size) -> List<T> {
  edges = stretch.edges[first_edge..]
  var runs = List<T>()
  runs.reserve(edges.size)
  for i in 1..edges.size { runs.push(T(F64(edges[i] - edges[i - 1]))) }
  if edges.last() is some(last) { runs.push(T(stretch.end - last)) }
  runs
}

fn fits_f32(row: [Framing]) -> Bool { row.all(framing => framing.bit_time <= slowest_for_f32) }

// What a framing made of a wire. `odd_words` have an odd number of zeros before their stop bits.
pub data Tally {
  words: Size,
  odd_words: Size,
  bad_stops: Size,
  timing_mistakes: Size,
  is_cut_short: Bool,
}

pub fn Tally.score(self, settings: Settings) -> Score {
  shape = settings.shape
  odd_is_good = (shape.length() % 2 == 0) == (shape.parity is :even)
  bad_parity = if not shape.has_parity() {
    0
  } else if odd_is_good {
    @words - @odd_words
  } else {
    @odd_words
  }

  Score {
    settings,
    words: @words,
    mistakes: bad_parity + @bad_stops + @timing_mistakes,
    timing_mistakes: @timing_mistakes,
    is_cut_short: @is_cut_short,
  }
}

pub fn Wire.tallies(self, framings: [Framing]) -> List<Tally> {
  var tallies = List<Tally>()
  tallies.reserve(framings.size)
  for row in framings.chunks(width) {
    if fits_f32(row) {
      add_tallies(@runs, row, edit tallies)
    } else {
      add_tallies(runs_of<F64>(@stretch, @first_edge), row, edit tallies)
    }
  }

  tallies
}

simd fn add_tallies<T: Float + Ordered>(runs: [T], row: [Framing], edit tallies: List<Tally>) {
  var lanes = Lanes<T, width>.new(row)
  cut_short = whole(lanes.receive(runs))
  (starts, glitches, strays) = (whole(lanes.starts), whole(lanes.glitches), whole(lanes.strays))
  (odd_words, bad_ends) = (whole(lanes.odd_words), whole(lanes.bad_ends))
  for k in 0..row.size {
    tallies.push(Tally {
      words: if runs.is_empty() { 0 } else { starts[k] - glitches[k] - cut_short[k] },
      odd_words: odd_words[k],
      bad_stops: bad_ends[k] - glitches[k],
      timing_mistakes: glitches[k] + strays[k],
      is_cut_short: cut_short[k] == 1,
    })
  }
}

// Replaces `counts` with each framing's mistakes, apart from parity. That's half a tally's work.
pub fn Wire.count_mistakes(self, framings: [Framing], edit counts: List<i32>) {
  counts.clear()
  for row in framings.chunks(double) {
    counts.extend(
      if fits_f32(row) {
        count_mistakes(@runs, row)
      } else {
        count_mistakes(runs_of<F64>(@stretch, @first_edge), row)
      }
    )
  }

  counts.truncate(framings.size)
}

simd fn count_mistakes<T: Float + Ordered>(runs: [T], row: [Framing]) -> [i32; double] {
  var lanes = Lanes<T, double>.new(row), mistakes = [T(0); double]
  _ = lanes.receive(runs)
  for k in 0..double { mistakes[k] = lanes.bad_ends[k] + lanes.strays[k] }
  whole(mistakes)
}

// For each framing, returns the edge that starts its first word with a stray edge, or else 0.
pub fn Wire.first_strays(self, framings: [Framing]) -> List<Size> {
  framings.chunks(double).list().flat_map(row => {
    found = if fits_f32(row) {
      first_strays(@runs, row)
    } else {
      first_strays(runs_of<F64>(@stretch, @first_edge), row)
    }

    found.map(run => run.map(index => Size(@first_edge + index)) else 0)
  })
}

simd fn first_strays<T: Float + Ordered>(runs: [T], row: [Framing]) -> List<Size?> {
  var lanes = Lanes<T, double>.new(row), first_runs = [T(0); double]
  for i in 0..(runs.size - 1) / 2 {
    lanes.return_to_idle(runs[2 * i])
    lanes.leave_idle(runs[2 * i + 1])
    var clean: u32 = 0
    for k in 0..double {
      is_clean = lanes.strays[k] == 0.0
      first_runs[k] = if is_clean & (lanes.offset[k] == 0.0) { T(2 * i + 2) } else { first_runs[k] }
      clean |= if is_clean { u32(1) << k } else { 0 }
    }

    if clean == 0 { break }
  }

  if ends_idle(runs) { lanes.return_to_idle(runs[runs.size - 2]) }
  (strays, found) = (whole(lanes.strays), whole(first_runs))
  List.filled_by(row.size, k => if strays[k] > 0 { Size(found[k]) } else { none })
}

// For each bit of a frame, and each lane, the number of edges that began the bit, and the sum of
// their offsets in samples from their start edges.
pub data BitEdges { counts: [[F64; width]; max_length], totals: [[F64; width]; max_length] }

pub fn Wire.bit_edges(self, row: [Framing]) -> BitEdges {
  require 1 <= row.size <= width

  if fits_f32(row) {
    bit_edges(@runs, row)
  } else {
    bit_edges(runs_of<F64>(@stretch, @first_edge), row)
  }
}

simd fn bit_edges<T: Float + Ordered>(runs: [T], row: [Framing]) -> BitEdges {
  var lanes = Lanes<T, width>.new(row), bins = Bins<T>.new(lanes)
  pair_count = (runs.size - 1) / 2
  for first in 0..pair_count by max_packed / 2 {
    for i in first..min(first + max_packed / 2, pair_count) {
      lanes.return_to_idle(runs[2 * i])
      bins.add(lanes)
      lanes.leave_idle(runs[2 * i + 1])
      bins.add(lanes)
    }

    bins.unpack()
  }

  if ends_idle(runs) {
    lanes.return_to_idle(runs[runs.size - 2])
    bins.add(lanes)
    bins.unpack()
  }

  var counts = [[0.0; width]; max_length], totals = [[0.0; width]; max_length]
  for k in 0..width {
    counts[0][k] = if runs.is_empty() { 0.0 } else { F64(lanes.starts[k] - lanes.glitches[k]) }
  }

  samples = widened(bins.samples)
  for bit in 1..max_length {
    (row_counts, errors) = (widened(bins.counts[bit]), widened(bins.errors[bit]))
    counts[bit] = row_counts
    for k in 0..width {
      totals[bit][k] = errors[k] + row_counts[k] * F64(bit) * samples[k]
    }
  }

  BitEdges { counts, totals }
}

inline fn widened<T: Float + Ordered>(row: [T; width]) -> [F64; width] {
  var wide = [0.0; width]
  for k in 0..width { wide[k] = F64(row[k]) }
  wide
}

// The most edges that a packed sum can take.
const max_packed = 128

// An edge's error is its offset less a whole number of `samples` for each bit, which keeps it
// small. So one packed sum can hold both the count, in its high bits, and the errors.
type Bins<T: Float + Ordered> {
  samples: [T; width],
  packed: [[T; width]; max_length],
  counts: [[T; width]; max_length],
  errors: [[T; width]; max_length],
}

inline fn Bins.new<T: Float + Ordered>(lanes: Lanes<T, width>) -> Bins<T> {
  empty = [[T(0); width]; max_length]
  var samples = [T(0); width]
  for k in 0..width {
    samples[k] = rounded_product(lanes.bit_ticks[k], 1.0 / T(ticks_per_sample))
  }

  Bins { samples, packed: empty, counts: empty, errors: empty }
}

inline fn packed_one<T: Float + Ordered>() -> T { 1.0 / T.epsilon() / T(max_packed) }

inline fn Bins.add<T: Float + Ordered>(edit self, lanes: Lanes<T, width>) {
  var edge = [T(0); width]
  for k in 0..width {
    edge[k] = (-lanes.bit[k]).mul_add(@samples[k], lanes.offset[k] + packed_one<T>())
  }

  for bit in 1..max_length {
    for k in 0..width {
      @packed[bit][k] = if lanes.bit[k] == T(bit) {
        @packed[bit][k] + edge[k]
      } else {
        @packed[bit][k]
      }
    }
  }
}

inline fn Bins.unpack<T: Float + Ordered>(edit self) {
  for bit in 1..max_length {
    for k in 0..width {
      count = rounded_product(@packed[bit][k], 1.0 / packed_one<T>())
      @counts[bit][k] += count
      @errors[bit][k] += (-count).mul_add(packed_one<T>(), @packed[bit][k])
      @packed[bit][k] = 0.0
    }
  }
}

type Lanes<T: Float + Ordered, n> {
  bit_ticks: [T; n],
  bits_per_tick: [T; n],
  tolerance: [T; n],
  stop_bit: [T; n],
  // These are in samples. An edge before the middle of the start bit ends a glitch.
  middle: [T; n],
  span: [T; n],
  // The last edge's offset from its start edge, and its bit. Between words they're the span and 0.
  offset: [T; n],
  bit: [T; n],
  // The zeros in the word so far, less the last edge's bit while the wire is active.
  zeros: [T; n],
  starts: [T; n],
  glitches: [T; n],
  strays: [T; n],
  // These are the glitches and the bad stop bits together.
  bad_ends: [T; n],
  odd_words: [T; n],
}

// They begin just after a start edge. Spare lanes repeat the first framing.
inline fn Lanes.new<T: Float + Ordered, n>(row: [Framing]) -> Lanes<T, n> {
  var units = [0; n], lengths = [0; n]
  if row.size == n {
    for k in 0..n {
      (units[k], lengths[k]) = (row[k].bit_time.units, row[k].length)
    }
  } else {
    (units, lengths) = ([row[0].bit_time.units; n], [Int(row[0].length); n])
    for k, framing in row {
      (units[k], lengths[k]) = (framing.bit_time.units, framing.length)
    }
  }

  var bit_ticks = [T(0); n], stop_bit = [T(0); n]
  for k in 0..n {
    (bit_ticks[k], stop_bit[k]) = (T(F64(units[k])), T(F64(lengths[k])) - 1.0)
  }

  zero = [T(0); n]
  var lanes = Lanes {
    bit_ticks,
    stop_bit,
    bits_per_tick: zero,
    tolerance: zero,
    middle: zero,
    span: zero,
    offset: zero,
    bit: zero,
    zeros: zero,
    starts: [T(1); n],
    glitches: zero,
    strays: zero,
    bad_ends: zero,
    odd_words: zero,
  }

  for k in 0..n {
    half = (bit_ticks[k] * 0.5).floor()
    lanes.bits_per_tick[k] = 1.0 / bit_ticks[k]
    lanes.tolerance[k] = (bit_ticks[k] * 0.25).floor() + T(ticks_per_sample / 2) + 0.5
    lanes.middle[k] = ((bit_ticks[k] - half) / T(ticks_per_sample)).ceil()
    lanes.span[k] = (((stop_bit[k] + 1.0) * bit_ticks[k] - half) / T(ticks_per_sample)).ceil()
  }

  lanes
}

// Returns the nearest bit to an offset, and whether an edge there is stray. The quarter of a tick
// rounds a tie upward, and is more than the error in `bits_per_tick`.
inline fn Lanes.place<T: Float + Ordered, n>(self, k: Size, offset: T) -> (T, Bool) {
  ticks = offset.mul_add(T(ticks_per_sample), 0.25)
  bit = rounded_product(ticks, @bits_per_tick[k])
  (bit, ((-bit).mul_add(@bit_ticks[k], ticks).abs() > @tolerance[k]) | (bit == @bit[k]))
}

inline fn Lanes.return_to_idle<T: Float + Ordered, n>(edit self, run: T) {
  for k in 0..n {
    offset = @offset[k] + run
    (bit, is_stray) = @place(k, offset)
    is_inside = (offset >= @middle[k]) & (offset < @span[k])
    @glitches[k] = counted(@glitches[k], offset < @middle[k])
    @bad_ends[k] = counted(@bad_ends[k], not is_inside)
    @strays[k] = counted(@strays[k], is_inside & is_stray)
    @zeros[k] += if bit < @stop_bit[k] { bit } else { @stop_bit[k] }
    @offset[k] = if is_inside { offset } else { @span[k] }
    @bit[k] = if is_inside { bit } else { 0.0 }
  }
}

inline fn Lanes.leave_idle<T: Float + Ordered, n>(edit self, run: T) {
  for k in 0..n {
    offset = @offset[k] + run
    (bit, is_stray) = @place(k, offset)
    is_inside = offset < @span[k]
    @starts[k] = counted(@starts[k], not is_inside)
    @strays[k] = counted(@strays[k], is_inside & is_stray)
    @odd_words[k] = if is_inside { @odd_words[k] } else { plus_if_odd(@odd_words[k], @zeros[k]) }
    @zeros[k] = if is_inside { @zeros[k] - bit } else { 0.0 }
    @offset[k] = if is_inside { offset } else { 0.0 }
    @bit[k] = if is_inside { bit } else { 0.0 }
  }
}

// Takes all the runs, and returns 1 for each lane whose last word is cut short.
inline fn Lanes.receive<T: Float + Ordered, n>(edit self, runs: [T]) -> [T; n] {
  for i in 0..(runs.size - 1) / 2 {
    @return_to_idle(runs[2 * i])
    @leave_idle(runs[2 * i + 1])
  }

  if ends_idle(runs) { @return_to_idle(runs[runs.size - 2]) }

  var cut_short = [T(0); n]
  run = runs.last() else return cut_short
  active = T(runs.size % 2)
  for k in 0..n {
    is_cut = @offset[k] + run < @span[k]
    zeros = active.mul_add(@stop_bit[k], @zeros[k])
    cut_short[k] = counted(T(0), is_cut)
    @bad_ends[k] = if is_cut { @bad_ends[k] } else { @bad_ends[k] + active }
    @odd_words[k] = if is_cut { @odd_words[k] } else { plus_if_odd(@odd_words[k], zeros) }
  }

  cut_short
}

inline fn ends_idle<T: Float + Ordered>(runs: [T]) -> Bool { runs.size > 0 and runs.size % 2 == 0 }

inline fn counted<T: Float + Ordered>(count: T, is_so: Bool) -> T {
  if is_so { count + 1.0 } else { count }
}

inline fn plus_if_odd<T: Float + Ordered>(count: T, number: T) -> T {
  left = rounded_product(number, 0.5).mul_add(-2.0, number)
  left.mul_add(left, count)
}

// A float this large has no fraction, so adding it rounds to the nearest whole number.
inline fn rounded_product<T: Float + Ordered>(a: T, b: T) -> T {
  large = 1.5 / T.epsilon()
  a.mul_add(b, large) - large
}

// Converts counts of edges or words. The range is only there because a conversion needs one.
inline fn whole<T: Float + Ordered, n>(counts: [T; n]) -> [i32; n] {
  var numbers = [i32(0); n]
  for k in 0..n {
    numbers[k] = i32(F32(counts[k]).to_int_clamped(0, max_edges))
  }

  numbers
}
