// Reads a run of good words straight from the samples, where a few machine words hold a whole word.
//
// Masks say where a good word may have edges, and which samples are its bits. At the first word
// that doesn't fit them, this stops and leaves the rest to the receiver.
part train, proofs/stencil, proofs/train

import ./edges { next_edge, steady }
import ./grid { Batch, batch_size }
import ./model {
  Whole, bit_near, contents_at, is_edge, is_good_word, is_high_at, is_idle_at, is_on_time,
  is_piece_of, is_start_edge, is_well_timed, word_span,
}
import ./receiver { on_time_offsets, span_of }
import ./settings { BitTime, Settings }

// Eight bytes hold this many samples after any one in the first byte.
const part_samples = 56

// Any faster, and there'd be no sample between the places for one bit's edge and the next one's.
const fastest: BitTime = 4
const slowest: BitTime = 56

// How many words are checked at once.
pub const row_size = 32

type Span = Int where 0 <= it < 1024

pub type Stencil {
  pub readonly settings: Settings,
  pub readonly has_values: Bool,
  parts: List<Part>,
  // These are in samples. The span ends after the middle of the stop bit.
  half_bit: Span,
  span: Span,
  last_part_span: Rotation,
  // The period of the last batch's words, if they kept to one.
  period: Period? = none,
}
  claim @span == word_span(@settings)
    and are_parts_for(@settings, @has_values, @parts, @settings.shape.length())
  claim @parts.size > 0 and @parts[@parts.size - 1].offset + @last_part_span == @span
  claim every part in @parts { part.offset < @span }
  claim if @period is some(period) { suits_a_train(@span, period) }

// Some of a word's samples, from an offset on. Bit i of a mask is for an edge i + 1 samples later.
type Part {
  offset: Span,
  // All the edges that the part covers, those that are on time, and the first of those for each
  // bit.
  covered: u64 = 0,
  on_time: u64 = 0,
  earliest: u64 = 0,
  taps: List<Tap> = [],
}

// The rotation that moves the middle of a bit to its place in the frame.
type Tap { rotation: Rotation, bit_mask: u64 }
type Rotation = Int where 0 <= it < 64

// Without `needs_values`, it only reads the bits that can make a word bad.
pub fn stencil_for(settings: Settings, needs_values: Bool) -> Stencil? {
  claim if result is some(pattern) {
    pattern.settings == settings and pattern.has_values == needs_values
  }

  Settings { bit_time, shape, .. } = settings
  if not (fastest <= bit_time <= slowest) { return none }

  var parts = List<Part>(), part = Part { offset: 0 }, middle = 0
  for bit in 0..shape.length() {
    invariant middle == middle_before(bit_time, bit) and ends_at(part, middle)
    invariant are_parts_for(settings, needs_values, parts + [part], bit)

    previous = replace(edit middle, span_of(bit + 1, bit_time) - 1)

    // The last part leaves room for a train to see the next start edge, after two stop bits.
    is_last = bit == shape.length() - 1
    if middle + (if is_last { 8 } else { 0 }) > part.offset + part_samples {
      parts.push(replace(edit part, Part { offset: previous }))
    }

    spec before = part
    part.add_bit(settings, needs_values, bit, middle)
    proof one_more_bit_is_read(settings, needs_values, parts, before, part, bit)
  }

  parts.push(part)
  Stencil {
    settings,
    has_values: needs_values,
    parts,
    half_bit: span_of(1, bit_time) - 1,
    span: middle + 1,
    last_part_span: middle + 1 - part.offset,
  }
}

// Makes a part reach to the middle of one more bit.
fn Part.add_bit(edit self, settings: Settings, needs_values: Bool, bit: Int, middle: Int) {
  proved require 0 <= bit < settings.shape.length() and fastest <= settings.bit_time <= slowest
  proved require middle == model.middle(settings.bit_time, bit) and middle <= @offset + part_samples
  proved require ends_at(self, middle_before(settings.bit_time, bit))
  claim ends_at(self, middle)
    and goes_on_from(self, old self, middle_before(settings.bit_time, bit))
  claim reads_bit(self, settings, needs_values, bit)
  claim every tap in @taps {
    (old @taps).has(tap) or is_tap_for(tap, settings, @offset, bit)
  }

  proof bit_has_room(settings.bit_time, bit)
  @covered = ones(middle - @offset)
  if bit == 0 { return }

  (first, end) = on_time_offsets(bit, settings.bit_time)
  proof marking_a_range(@on_time, first - 1 - @offset, min(end, middle) - 1 - @offset)
  @on_time |= ones(min(end, middle) - 1 - @offset) & ~ones(first - 1 - @offset)
  @earliest |= u64(1) << (first - 1 - @offset)
  if needs_values or settings.shape.has_parity() or bit == settings.shape.length() - 1 {
    @taps.push(Tap { rotation: (bit + @offset - middle).floor_mod(64), bit_mask: u64(1) << bit })
    prove is_tap_for(@taps[@taps.size - 1], settings, @offset, bit)
  }
}

fn ones(count: Int) -> u64 { (u64(1) << count) - 1 }

// It passed no bad word and skipped nothing, and each word has its true start and value.
pub spec fn Stencil.has_read(
  self,
  wire: [u8],
  batch: Batch,
  origin: Int,
  first: Int,
  next: Int,
) -> Bool {
  batch.is_from(wire, @settings, origin, first, next)
    and (not @has_values or batch.has_the_values(wire, @settings, origin))
}

// Reads up to `most` words, from the start edge at the sample `start` of a piece. Returns the start
// of the first word that it left. Only the claims need `origin`, which is where the piece begins.
pub fn Stencil.read_good_words(
  edit self,
  piece: [u8],
  start: Size,
  most: Size,
  edit batch: Batch,
  origin: Size = 0,
  wire: Whole = model.unnamed(),
) -> Size {
  require most > 0, most % group_size == 0
  claim @settings == old @settings and @has_values == old @has_values
  claim if is_piece_of(wire, piece, origin) and is_start_edge(wire, @settings, origin + start) {
    @has_read(wire, batch, origin, start, result) and result <= max(start, 8 * piece.size - 1)
  }

  if @period is some(period) {
    room = min(@room_for_train(piece, start, period), most)
    if room > 0 {
      after_train = @read_train(piece, start, period, room, edit batch, origin, wire)
      if batch.count < room { @period = none }
      if batch.count == most { @period = @average_period(after_train - start, most) }
      return after_train
    }
  }

  next_start = @read_scattered(piece, start, most, edit batch, origin, wire)
  if batch.count == most
      and @average_period(next_start - start, most) is some(average)
      and keeps_to(average, batch.starts[..most]) {
    @period = average
  }

  next_start
}

simd fn Stencil.read_scattered(
  self,
  piece: [u8],
  start: Size,
  most: Size,
  edit batch: Batch,
  origin: Size,
  wire: Whole,
) -> Size {
  require most <= batch_size
  spec applies = is_piece_of(wire, piece, origin)
  claim if applies and is_start_edge(wire, @settings, origin + start) {
    @has_read(wire, batch, origin, start, result)
  }

  claim batch.count <= most and result <= max(start, 8 * piece.size - 1)

  (count, next_start) = @find_starts(piece, start, edit batch.starts[..most], origin, wire)
  batch.count = count
  var loaded = [u64(0); row_size]
  for i in 0..count.ceil_div(row_size) {
    first = i * row_size
    spec words = Words { wire, origin, starts: batch.starts[first..min(first + row_size, count)] }
    var row = Row {}
    for done, part in @parts {
      invariant if applies { words.are_in(row, self, done) }

      for k, word_start in batch.starts[first..min(first + row_size, count)] {
        // Each lane so far has this part of its word.
        invariant if applies { words.are_loaded(loaded, k, part.offset) }

        at = word_start + part.offset
        loaded[k] = piece.load_le64(at >> 3) >> (at & 7)
        proof if applies { shifted_load_has_samples(wire, piece, origin, at) }
      }

      spec before = row
      row.add(part, loaded)
      proof if applies { words.take_a_part(self, done, before, loaded, row) }
    }

    bad = @decode(row, edit batch.values[first..first + row_size])
    proof if applies {
      words.are_sure(self, row, batch, first, bad.trailing_zeros())
    }

    if bad != 0 {
      batch.count = min(first + bad.trailing_zeros(), count)
      break
    }
  }

  next = if batch.count < count { batch.starts[batch.count] } else { next_start }
  proof if applies and is_start_edge(wire, @settings, origin + start) {
    sure_words_are_good(wire, self, batch, origin, next, batch.count)
  }

  next
}

// Finds where the words start, if they're all good. It only counts a word once it has found the
// next, and returns the count and that next start.
inline fn Stencil.find_starts(
  self,
  piece: [u8],
  first: Size,
  edit starts: [Int],
  origin: Size,
  wire: Whole,
) -> (Size, Size) {
  spec applies = is_piece_of(wire, piece, origin)
  claim @are_starts(wire, applies, origin, first, starts, result.0, result.1, 8 * piece.size)

  idle = steady(@settings.idles_high())
  limit = 8 * piece.size - 2 * @span - 128
  var count: Size = 0, start = first
  while count < starts.size and start < limit {
    // The samples after a word are loaded a word early, supposing that there's no long gap. That
    // way, finding one start doesn't have to wait for the load that the previous start leads to.
    var active = piece.load_le64((start + @span) >> 3) ^ idle, skipped = (start + @span) & 7
    spec var base = (start + @span) >> 3
    while count < starts.size and start < limit {
      invariant @are_starts(wire, applies, origin, first, starts, count, start, 8 * piece.size)
      invariant 0 <= skipped < 64
        and 0 <= base
        and base + 8 <= piece.size
        and 8 * base + skipped == start + @span
      invariant active == piece.load_le64(base) ^ idle

      gap = (active >> skipped).trailing_zeros()
      if gap > part_samples { break }
      proof if applies {
        shifted_load_has_samples(wire, piece, origin, 8 * base)
        idle_run_ends_at_the_next(
          wire,
          @settings,
          origin + 8 * base,
          piece.load_le64(base),
          skipped,
        )
      }

      starts[count] = start
      count += 1
      soonest_end = start + 2 * @span
      active = piece.load_le64(soonest_end >> 3) ^ idle
      spec base = soonest_end >> 3
      skipped = (soonest_end & 7) + gap
      start += @span + gap
    }

    if count == starts.size or start >= limit { break }
    next = next_edge(piece, start + @span, @settings.idles_high()) else break
    proof if applies {
      edge_in_the_piece_is_next(wire, @settings, piece, origin, start + @span, next)
    }

    starts[count] = replace(edit start, next)
    count += 1
  }

  (count, start)
}

// A word in each lane. Its faults are the edges that aren't surely on time.
type Row { frames: [u64; row_size] = [0; row_size], faults: [u64; row_size] = [0; row_size] }

inline fn Row.add(edit self, part: Part, samples: [u64; row_size]) {
  claim @has_added(old self, part, samples)

  for k in 0..row_size { @faults[k] |= part.faults_in(samples[k]) }
  for i, tap in part.taps {
    invariant every k in 0..row_size {
      @frames[k] == tapped(old @frames[k], part.taps, i, samples[k])
    }

    for k in 0..row_size {
      @frames[k] |= samples[k].rotate_left(tap.rotation) & tap.bit_mask
    }
  }
}

inline fn Part.faults_in(self, samples: u64) -> u64 {
  changed = (samples ^ (samples >> 1)) & @covered

  // The subtraction clears the first on-time edge of every bit at once.
  changed & (((changed | ~@on_time) -% @earliest) | ~@on_time)
}

// Returns a mask of the words that aren't surely good.
inline fn Stencil.decode(self, row: Row, edit values: [u8]) -> u32 {
  require values.size == row_size
  claim every k in 0..min(result.trailing_zeros(), row_size) {
    @passes(row.faults[k], row.frames[k], values[k])
  }

  // A word with a fault is given a bad stop bit.
  inverted = steady(not @settings.idles_high())
  var frames = [u16(0); row_size], bad: u32 = 0
  for k in 0..row_size {
    frames[k] = u16.wrap(if row.faults[k] == 0 { row.frames[k] ^ inverted } else { 0 })
  }

  for k in 0..row_size {
    invariant every j in 0..k {
      has_bit32(bad, j) or @passes(row.faults[j], row.frames[j], values[j])
    }

    contents = @settings.shape.decode(frames[k])
    bad |= if contents.has_bad_parity | contents.has_bad_stop { u32(1) << k } else { 0 }
    values[k] = contents.value
  }

  bad
}
