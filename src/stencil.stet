// Reads a run of good words straight from the samples, where a few machine words hold a whole word.
//
// Masks say where a good word may have edges, and which samples are its bits. At the first word
// that doesn't fit them, this stops and leaves the rest to the receiver.
part train

import ./edges { next_edge, steady }
import ./frame { Shape }
import ./grid { Batch, batch_size }
import ./receiver { on_time_offsets, span_of }
import ./settings { BitTime, Settings }

// Eight bytes hold this many samples after any one in the first byte.
const part_samples = 56

// Any faster, and there'd be no sample between the places for one bit's edge and the next one's.
const fastest: BitTime = 4
const slowest: BitTime = 56

// How many words are checked at once.
pub const row_size = 32

type Span = Int where 0 <= it < 1024

pub type Stencil {
  shape: Shape,
  idles_high: Bool,
  parts: List<Part>,
  // These are in samples. The span ends after the middle of the stop bit.
  half_bit: Span,
  span: Span,
  last_part_span: Rotation,
  // The period of the last batch's words, if they kept to one.
  period: Period? = none,
}

// Some of a word's samples, from an offset on. Bit i of a mask is for an edge i + 1 samples later.
type Part {
  offset: Span,
  // All the edges that the part covers, those that are on time, and the first of those for each
  // bit.
  covered: u64 = 0,
  on_time: u64 = 0,
  earliest: u64 = 0,
  taps: List<Tap> = [],
}

// The rotation that moves the middle of a bit to its place in the frame.
type Tap { rotation: Rotation, bit_mask: u64 }
type Rotation = Int where 0 <= it < 64

// Without `needs_values`, it only reads the bits that can make a word bad.
pub fn stencil_for(settings: Settings, needs_values: Bool) -> Stencil? {
  Settings { bit_time, shape, .. } = settings
  if not (fastest <= bit_time <= slowest) { return none }

  var parts = List<Part>(), part = Part { offset: 0 }, middle = 0
  for bit in 0..shape.length() {
    previous = replace(edit middle, span_of(bit + 1, bit_time) - 1)

    // The last part leaves room for a train to see the next start edge, after two stop bits.
    is_last = bit == shape.length() - 1
    if middle + (if is_last { 8 } else { 0 }) > part.offset + part_samples {
      parts.push(replace(edit part, Part { offset: previous }))
    }

    part.covered = ones(middle - part.offset)
    if bit == 0 { continue }

    (first, end) = on_time_offsets(bit, bit_time)
    part.on_time |= ones(min(end, middle) - 1 - part.offset) & ~ones(first - 1 - part.offset)
    part.earliest |= u64(1) << (first - 1 - part.offset)
    if needs_values or shape.has_parity() or bit == shape.length() - 1 {
      part.taps.push(Tap {
        rotation: (bit + part.offset - middle).floor_mod(64),
        bit_mask: u64(1) << bit,
      })
    }
  }

  parts.push(part)
  Stencil {
    shape,
    idles_high: settings.idles_high(),
    parts,
    half_bit: span_of(1, bit_time) - 1,
    span: middle + 1,
    last_part_span: middle + 1 - part.offset,
  }
}

fn ones(count: Int) -> u64 { (u64(1) << count) - 1 }

// Reads up to `most` words, from the start edge at the sample `start` of a piece. Returns the start
// of the first word that it left.
pub fn Stencil.read_good_words(
  edit self,
  piece: [u8],
  start: Size,
  most: Size,
  edit batch: Batch,
) -> Size {
  require most > 0, most % group_size == 0

  if @period is some(period) {
    room = min(@room_for_train(piece, start, period), most)
    if room > 0 {
      after_train = @read_train(piece, start, period, room, edit batch)
      if batch.count < room { @period = none }
      if batch.count == most { @period = @average_period(after_train - start, most) }
      return after_train
    }
  }

  next_start = @read_scattered(piece, start, most, edit batch)
  if batch.count == most
      and @average_period(next_start - start, most) is some(average)
      and keeps_to(average, batch.starts[..most]) {
    @period = average
  }

  next_start
}

simd fn Stencil.read_scattered(
  self,
  piece: [u8],
  start: Size,
  most: Size,
  edit batch: Batch,
) -> Size {
  require most <= batch_size

  (count, next_start) = @find_starts(piece, start, edit batch.starts[..most])
  batch.count = count
  var loaded = [u64(0); row_size]
  for first in 0..count by row_size {
    var row = Row {}
    for part in @parts {
      for k, word_start in batch.starts[first..min(first + row_size, count)] {
        at = word_start + part.offset
        loaded[k] = piece.load_le64(at >> 3) >> (at & 7)
      }

      row.add(part, loaded)
    }

    bad = @decode(row, edit batch.values[first..first + row_size])
    if bad != 0 {
      batch.count = min(first + bad.trailing_zeros(), count)
      break
    }
  }

  if batch.count < count { batch.starts[batch.count] } else { next_start }
}

// Finds where the words start, if they're all good. It only counts a word once it has found the
// next, and returns the count and that next start.
inline fn Stencil.find_starts(self, piece: [u8], first: Size, edit starts: [Int]) -> (Size, Size) {
  idle = steady(@idles_high)
  limit = 8 * piece.size - 2 * @span - 128
  var count: Size = 0, start = first
  while count < starts.size and start < limit {
    // The samples after a word are loaded a word early, supposing that there's no long gap. That
    // way, finding one start doesn't have to wait for the load that the previous start leads to.
    var active = piece.load_le64((start + @span) >> 3) ^ idle, skipped = (start + @span) & 7
    while count < starts.size and start < limit {
      gap = (active >> skipped).trailing_zeros()
      if gap > part_samples { break }
      starts[count] = start
      count += 1
      soonest_end = start + 2 * @span
      active = piece.load_le64(soonest_end >> 3) ^ idle
      skipped = (soonest_end & 7) + gap
      start += @span + gap
    }

    if count == starts.size or start >= limit { break }
    next = next_edge(piece, start + @span, @idles_high) else break
    starts[count] = replace(edit start, next)
    count += 1
  }

  (count, start)
}

// A word in each lane. Its faults are the edges that aren't surely on time.
type Row { frames: [u64; row_size] = [0; row_size], faults: [u64; row_size] = [0; row_size] }

inline fn Row.add(edit self, part: Part, samples: [u64; row_size]) {
  for k in 0..row_size {
    changed = (samples[k] ^ (samples[k] >> 1)) & part.covered

    // The subtraction clears the first on-time edge of every bit at once.
    @faults[k] |= changed & (((changed | ~part.on_time) -% part.earliest) | ~part.on_time)
  }

  for tap in part.taps {
    for k in 0..row_size {
      @frames[k] |= samples[k].rotate_left(tap.rotation) & tap.bit_mask
    }
  }
}

// Returns a mask of the words that aren't surely good.
inline fn Stencil.decode(self, row: Row, edit values: [u8]) -> u32 {
  require values.size == row_size

  // A word with a fault is given a bad stop bit.
  inverted = steady(not @idles_high)
  var frames = [u16(0); row_size], bad: u32 = 0
  for k in 0..row_size {
    frames[k] = u16.wrap(if row.faults[k] == 0 { row.frames[k] ^ inverted } else { 0 })
  }

  for k in 0..row_size {
    contents = @shape.decode(frames[k])
    bad |= if contents.has_bad_parity | contents.has_bad_stop { u32(1) << k } else { 0 }
    values[k] = contents.value
  }

  bad
}
