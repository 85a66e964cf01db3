// Why a word that fits the masks is one that the model finds good.
part of stencil

// What the masks are.

// The edges that count for a bit are after this offset, and up to the bit's middle.
spec fn middle_before(bit_time: BitTime, bit: Int) -> Int {
  if bit == 0 { 0 } else { model.middle(bit_time, bit - 1) }
}

spec fn is_needed(settings: Settings, needs_values: Bool, bit: Int) -> Bool {
  bit > 0 and (needs_values or settings.shape.has_parity() or bit == settings.shape.length() - 1)
}

spec fn is_tap_for(tap: Tap, settings: Settings, offset: Int, bit: Int) -> Bool {
  source = model.middle(settings.bit_time, bit) - offset
  0 <= bit <= 10
    and 0 <= source <= part_samples
    and tap.bit_mask == u64(1) <<% bit
    and tap.rotation == (bit - source).floor_mod(64)
}

// The sample just before the bit's is in the range too, since the subtraction mustn't borrow there.
spec fn reads_bit(part: Part, settings: Settings, needs_values: Bool, bit: Int) -> Bool {
  if not (0 <= bit <= 10) { return false }
  middle = model.middle(settings.bit_time, bit)
  (low, high) = (middle_before(settings.bit_time, bit) - part.offset, middle - part.offset)
  (first, end) = if bit == 0 { (middle + 1, 0) } else { on_time_offsets(bit, settings.bit_time) }
  0 <= low <= high <= part_samples
    and (every k in low..high { has_bit(part.covered, k) })
    and (every k in low - 1..high {
      has_bit(part.on_time, k) == (first <= part.offset + k + 1 < min(end, middle))
        and has_bit(part.earliest, k) == (part.offset + k + 1 == first)
    })
    and (not is_needed(settings, needs_values, bit)
      or any tap in part.taps { is_tap_for(tap, settings, part.offset, bit) })
}

spec fn has_true_taps(part: Part, settings: Settings) -> Bool {
  every tap in part.taps {
    any bit in 0..11 { is_tap_for(tap, settings, part.offset, bit) }
  }
}

spec fn are_parts_for(settings: Settings, needs_values: Bool, parts: [Part], bits: Int) -> Bool {
  opaque
  (every part in parts { has_true_taps(part, settings) }) and every bit in 0..bits {
    any part in parts { reads_bit(part, settings, needs_values, bit) }
  }
}

// A part that's being built has nothing for the edges from this offset on.
spec fn ends_at(part: Part, offset: Int) -> Bool {
  part.offset <= offset <= part.offset + part_samples and every k in offset - part.offset - 1..64 {
    not has_bit(part.on_time, k) and not has_bit(part.earliest, k)
  }
}

spec fn goes_on_from(part: Part, before: Part, offset: Int) -> Bool {
  part.offset == before.offset
    and (every tap in before.taps { part.taps.has(tap) })
    and every k in 0..offset - part.offset {
      has_bit(part.covered, k)
        and has_bit(part.on_time, k) == has_bit(before.on_time, k)
        and has_bit(part.earliest, k) == has_bit(before.earliest, k)
    }
}

proof fn bit_has_room(bit_time: BitTime, bit: Int) {
  require fastest <= bit_time <= slowest, 0 <= bit <= 10

  spec middle = model.middle(bit_time, bit)
  claim span_of(bit + 1, bit_time) - 1 == middle
  claim 0 <= middle_before(bit_time, bit) < middle <= middle_before(bit_time, bit) + part_samples
  claim bit == 0
    or middle_before(bit_time, bit)
      < on_time_offsets(bit, bit_time).0
      < min(middle, on_time_offsets(bit, bit_time).1)
}

proof fn marking_a_range(mask: u64, first: Int, end: Int) {
  require 0 <= first < 64, 0 <= end < 64

  claim every k in 0..64 {
    has_bit(mask | (ones(end) & ~ones(first)), k) == (has_bit(mask, k) or first <= k < end)
  }
}

proof fn one_more_bit_is_read(
  settings: Settings,
  needs_values: Bool,
  parts: [Part],
  before: Part,
  after: Part,
  bit: Int,
) {
  require 0 <= bit <= 10, are_parts_for(settings, needs_values, parts + [before], bit)
  require goes_on_from(after, before, middle_before(settings.bit_time, bit)),
    reads_bit(after, settings, needs_values, bit)
  require every tap in after.taps {
    before.taps.has(tap) or is_tap_for(tap, settings, after.offset, bit)
  }

  claim are_parts_for(settings, needs_values, parts + [after], bit + 1)

  prove every earlier in 0..bit {
    if reads_bit(before, settings, needs_values, earlier) {
      reads_bit(after, settings, needs_values, earlier)
    }
  } by {
    model.middles_are_in_order(settings.bit_time, earlier, bit - 1)
  }
}

// What they show about one word.

spec fn are_samples(wire: [u8], at: Int, samples: u64, count: Int) -> Bool {
  opaque
  0 <= at
    and at + count <= 8 * wire.size
    and every k in 0..count { has_bit(samples, k) == is_high_at(wire, at + k) }
}

spec fn tapped(frame: u64, taps: [Tap], count: Int, samples: u64) -> u64 {
  decreases max(count, 0)

  if count <= 0 or count > taps.size { return frame }
  tapped(frame, taps, count - 1, samples)
    | (samples.rotate_left(taps[count - 1].rotation) & taps[count - 1].bit_mask)
}

spec fn is_high_bit(wire: [u8], settings: Settings, start: Int, bit: Int) -> Bool {
  is_high_at(wire, start + model.middle(settings.bit_time, bit))
}

// At most one edge counts for the bit, and it's on time. None counts for the start bit.
spec fn is_bit_timed(wire: [u8], bit_time: BitTime, start: Int, bit: Int) -> Bool {
  opaque
  first = start + middle_before(bit_time, bit) + 1
  every at in first..start + model.middle(bit_time, bit) + 1 {
    if is_edge(wire, at) {
      bit > 0 and is_on_time(bit_time, at - start) and model.has_no_edges(wire, first, at)
    }
  }
}

// What a lane holds once it has taken the first so many parts of a word.
spec fn has_taken(
  wire: [u8],
  pattern: Stencil,
  start: Int,
  done: Int,
  faults: u64,
  frame: u64,
) -> Bool {
  opaque
  settings = pattern.settings
  (every bit in 0..11 {
    if has_bit(frame, bit) { is_high_bit(wire, settings, start, bit) }
  })
    and every i in 0..min(done, pattern.parts.size) {
      every bit in 0..11 {
        if reads_bit(pattern.parts[i], settings, pattern.has_values, bit) {
          (faults != 0 or is_bit_timed(wire, settings.bit_time, start, bit))
            and (not is_needed(settings, pattern.has_values, bit)
              or has_bit(frame, bit) == is_high_bit(wire, settings, start, bit))
        }
      }
    }
}

spec fn Stencil.passes(self, faults: u64, frame: u64, value: u8) -> Bool {
  contents = @settings.shape.decode(u16.wrap(frame ^ steady(not @settings.idles_high())))
  faults == 0
    and not contents.has_bad_parity
    and not contents.has_bad_stop
    and contents.value == value
}

// The word is good, if it does begin with a start edge.
spec fn Stencil.is_sure_of(self, wire: [u8], start: Int, value: u8) -> Bool {
  is_sure(wire, @settings, start)
    and (not @has_values or value == contents_at(wire, @settings, start).value)
}

spec fn is_sure(wire: [u8], settings: Settings, start: Int) -> Bool {
  opaque
  is_well_timed(wire, settings.bit_time, start, start + word_span(settings))
    and not contents_at(wire, settings, start).has_bad_parity
    and not contents_at(wire, settings, start).has_bad_stop
}

proof fn shifted_load_has_samples(wire: [u8], piece: [u8], origin: Int, at: Int) {
  require is_piece_of(wire, piece, origin), 0 <= at < 1 << 60, (at >> 3) + 8 <= piece.size

  spec samples = piece.load_le64(at >> 3) >> (at & 7)
  claim are_samples(wire, origin + at, samples, part_samples + 1)
  claim at % 8 != 0 or are_samples(wire, origin + at, piece.load_le64(at >> 3), 64)

  model.loaded_bits_are_samples(piece, at >> 3)
}

proof fn second_edge_is_a_fault(changed: u64, on_time: u64, earliest: u64, j: Int, k: Int) {
  require 0 <= j < k < 63, has_bit(changed, j), has_bit(changed, k)
  require earliest & ones(k + 1) & ~ones(j + 1) == 0
  require not has_bit(earliest, j)
    or j == 0
    or (not has_bit(on_time, j - 1) and not has_bit(earliest, j - 1))

  claim changed & (((changed | ~on_time) -% earliest) | ~on_time) != 0 by bits
}

proof fn empty_range(mask: u64, first: Int, end: Int) {
  require 0 <= first < 64, 0 <= end < 64, every k in first..end { not has_bit(mask, k) }

  claim mask & ones(end) & ~ones(first) == 0
}

proof fn faultless_bit_is_timed(
  wire: [u8],
  settings: Settings,
  needs_values: Bool,
  start: Int,
  part: Part,
  samples: u64,
  bit: Int,
) {
  require reads_bit(part, settings, needs_values, bit), part.faults_in(samples) == 0
  require are_samples(wire, start + part.offset, samples, part_samples + 1)

  claim is_bit_timed(wire, settings.bit_time, start, bit)

  bit_time = settings.bit_time
  (base, changed) = (start + part.offset + 1, (samples ^ (samples >> 1)) & part.covered)
  (first, end) = (start + middle_before(bit_time, bit) + 1, start + model.middle(bit_time, bit) + 1)
  prove every at in first..end {
    if is_edge(wire, at) {
      has_bit(changed, at - base) and has_bit(part.on_time, at - base)
    }
  } by {
    prove has_bit(samples, at - base) == is_high_at(wire, at - 1)
      and has_bit(samples, at - base + 1) == is_high_at(wire, at)
  }

  prove every at in first..end {
    if is_edge(wire, at) {
      bit > 0 and is_on_time(bit_time, at - start) and model.has_no_edges(wire, first, at)
    }
  } by {
    prove has_bit(part.on_time, at - base) and bit > 0
    receiver.on_time_offsets_are_the_models(at - start, bit_time, bit)
    prove every other in first..at { not is_edge(wire, other) } by {
      prove has_bit(changed, other - base) and has_bit(part.on_time, other - base)
      empty_range(part.earliest, other - base + 1, at - base + 1)
      prove not has_bit(part.earliest, other - base)
        or (not has_bit(part.on_time, other - base - 1)
          and not has_bit(part.earliest, other - base - 1))
      second_edge_is_a_fault(changed, part.on_time, part.earliest, other - base, at - base)
    }
  }
}

proof fn tapping(frame: u64, samples: u64, source: Int, bit: Int, rotation: Rotation) {
  require 0 <= source < 64, 0 <= bit <= 10, rotation == (bit - source).floor_mod(64)

  claim every k in 0..11 {
    has_bit(frame | (samples.rotate_left(rotation) & (u64(1) <<% bit)), k)
      == (has_bit(frame, k) or (k == bit and has_bit(samples, source)))
  }

  prove rotation == (bit + 64 - source) & 63
}

proof fn taps_read_their_bits(
  wire: [u8],
  settings: Settings,
  start: Int,
  part: Part,
  samples: u64,
  frame: u64,
  count: Int,
) {
  require has_true_taps(part, settings), 0 <= count <= part.taps.size
  require are_samples(wire, start + part.offset, samples, part_samples + 1)
  decreases count

  spec after = tapped(frame, part.taps, count, samples)
  claim every bit in 0..11 {
    has_bit(after, bit)
      == (has_bit(frame, bit)
        or (is_high_bit(wire, settings, start, bit)
          and any i in 0..count { is_tap_for(part.taps[i], settings, part.offset, bit) }))
  }

  if count > 0 {
    taps_read_their_bits(wire, settings, start, part, samples, frame, count - 1)
    tap = part.taps[count - 1]
    own = tap.bit_mask.trailing_zeros()
    prove every bit in 0..11 { (u64(1) <<% bit).trailing_zeros() == bit }
    source = model.middle(settings.bit_time, own) - part.offset
    tapping(tapped(frame, part.taps, count - 1, samples), samples, source, own, tap.rotation)
  }
}

proof fn part_is_taken(
  wire: [u8],
  pattern: Stencil,
  start: Int,
  done: Int,
  faults: u64,
  frame: u64,
  samples: u64,
) {
  require 0 <= done < pattern.parts.size, has_taken(wire, pattern, start, done, faults, frame)

  spec part = pattern.parts[done]

  require are_samples(wire, start + part.offset, samples, part_samples + 1)

  spec new_faults = faults | part.faults_in(samples)
  spec new_frame = tapped(frame, part.taps, part.taps.size, samples)
  claim has_taken(wire, pattern, start, done + 1, new_faults, new_frame)

  settings = pattern.settings

  taps_read_their_bits(wire, settings, start, part, samples, frame, part.taps.size)
  prove new_faults != 0 or (faults == 0 and part.faults_in(samples) == 0)
  prove every bit in 0..11 {
    if reads_bit(part, settings, pattern.has_values, bit) and new_faults == 0 {
      is_bit_timed(wire, settings.bit_time, start, bit)
    }
  } by {
    faultless_bit_is_timed(wire, settings, pattern.has_values, start, part, samples, bit)
  }
}

proof fn timed_bits_make_a_timed_word(wire: [u8], settings: Settings, start: Int) {
  require every bit in 0..settings.shape.length() {
    is_bit_timed(wire, settings.bit_time, start, bit)
  }

  claim is_well_timed(wire, settings.bit_time, start, start + word_span(settings))

  (bit_time, end) = (settings.bit_time, start + word_span(settings))
  prove every at in start + 1..end {
    if is_edge(wire, at) {
      is_on_time(bit_time, at - start) and every other in start..at {
        if is_edge(wire, other) {
          bit_near(bit_time, other - start) != bit_near(bit_time, at - start)
        }
      }
    }
  } by {
    bit = bit_near(bit_time, at - start)
    model.bits_end_at_their_middles(bit_time, at - start, settings.shape.length() - 1)
    if bit > 0 {
      model.bits_end_at_their_middles(bit_time, at - start, bit - 1)
    }
  }
}

proof fn passing_lane_is_sure(
  wire: [u8],
  pattern: Stencil,
  start: Int,
  faults: u64,
  frame: u64,
  value: u8,
) {
  require has_taken(wire, pattern, start, pattern.parts.size, faults, frame),
    pattern.passes(faults, frame, value)

  claim pattern.is_sure_of(wire, start, value)

  (settings, length) = (pattern.settings, pattern.settings.shape.length())
  bits = u16.wrap(frame ^ steady(not settings.idles_high()))
  prove every bit in 0..length {
    is_bit_timed(wire, settings.bit_time, start, bit)
      and (not is_needed(settings, pattern.has_values, bit)
        or has_bit(bits, bit) == model.is_one(wire, settings, start, bit))
  }

  timed_bits_make_a_timed_word(wire, settings, start)
  if pattern.has_values or settings.shape.has_parity() {
    model.frame_has_contents(wire, settings, start, bits)
  }
}

// What they show about a row.

// Where the word in each lane starts, counting from `origin`.
spec data Words { wire: [u8], origin: Int, starts: [Int] }

spec fn Words.are_in(self, row: Row, pattern: Stencil, done: Int) -> Bool {
  every k in 0..min(@starts.size, row_size) {
    has_taken(@wire, pattern, @origin + @starts[k], done, row.faults[k], row.frames[k])
  }
}

spec fn Words.are_loaded(self, samples: [u64; row_size], lanes: Int, offset: Int) -> Bool {
  every k in 0..min(min(@starts.size, row_size), lanes) {
    are_samples(@wire, @origin + @starts[k] + offset, samples[k], part_samples + 1)
  }
}

spec fn Row.has_added(self, before: Row, part: Part, samples: [u64; row_size]) -> Bool {
  every k in 0..row_size {
    @faults[k] == before.faults[k] | part.faults_in(samples[k])
      and @frames[k] == tapped(before.frames[k], part.taps, part.taps.size, samples[k])
  }
}

proof fn Words.take_a_part(
  self,
  pattern: Stencil,
  done: Int,
  before: Row,
  samples: [u64; row_size],
  after: Row,
) {
  require 0 <= done < pattern.parts.size, @are_in(before, pattern, done)
  require @are_loaded(samples, row_size, pattern.parts[done].offset),
    after.has_added(before, pattern.parts[done], samples)

  claim @are_in(after, pattern, done + 1)

  prove every k in 0..min(@starts.size, row_size) {
    has_taken(@wire, pattern, @origin + @starts[k], done + 1, after.faults[k], after.frames[k])
  } by {
    part_is_taken(
      @wire,
      pattern,
      @origin + @starts[k],
      done,
      before.faults[k],
      before.frames[k],
      samples[k],
    )
  }
}

// They're a batch's words from `first` on, and so many lanes passed.
proof fn Words.are_sure(self, pattern: Stencil, row: Row, batch: Batch, first: Int, passed: Int) {
  spec count = min(min(@starts.size, row_size), passed)

  require 0 <= first, first + row_size <= batch_size, @are_in(row, pattern, pattern.parts.size)
  require every k in 0..count { batch.starts[first + k] == @starts[k] }
  require every k in 0..count {
    pattern.passes(row.faults[k], row.frames[k], batch.values[first..first + row_size][k])
  }

  claim every j in first..first + count {
    pattern.is_sure_of(@wire, @origin + batch.starts[j], batch.values[j])
  } by {
    k = j - first
    passing_lane_is_sure(
      @wire,
      pattern,
      @origin + @starts[k],
      row.faults[k],
      row.frames[k],
      batch.values[j],
    )
  }
}

// Where the words start.

// The first sample that isn't idle, from `from` on, is `next`.
spec fn is_next(wire: [u8], settings: Settings, from: Int, next: Int) -> Bool {
  opaque
  from <= next < 8 * wire.size
    and not is_idle_at(wire, settings, next)
    and every at in from..next { is_idle_at(wire, settings, at) }
}

// Each start is the first sample that isn't idle after the word before. None is past `end`.
spec fn Stencil.are_starts(
  self,
  wire: [u8],
  applies: Bool,
  origin: Int,
  first: Int,
  starts: [Int],
  count: Int,
  next: Int,
  end: Int,
) -> Bool {
  0 <= count <= starts.size
    and (if count == 0 { next } else { starts[0] }) == first
    and next <= max(first, end - 1)
    and every i in 0..count {
      starts[i] < end
        and (not applies
          or is_next(
            wire,
            @settings,
            origin + starts[i] + @span,
            origin + if i + 1 < count { starts[i + 1] } else { next },
          ))
    }
}

proof fn idle_run_by_bit(samples: u64, is_high: Bool, skipped: Int) {
  require 0 <= skipped < 64

  spec run = ((samples ^ steady(is_high)) >> skipped).trailing_zeros()
  claim run == 64 or (skipped + run < 64 and has_bit(samples, skipped + run) != is_high) by bits
  claim every k in 0..64 {
    if skipped <= k < skipped + run { has_bit(samples, k) == is_high }
  } by bits
}

proof fn idle_run_ends_at_the_next(
  wire: [u8],
  settings: Settings,
  at: Int,
  samples: u64,
  skipped: Int,
) {
  require are_samples(wire, at, samples, 64), 0 <= skipped < 64

  spec run = ((samples ^ steady(settings.idles_high())) >> skipped).trailing_zeros()
  claim run == 64 or is_next(wire, settings, at + skipped, at + skipped + run)

  idle_run_by_bit(samples, settings.idles_high(), skipped)
}

proof fn edge_in_the_piece_is_next(
  wire: [u8],
  settings: Settings,
  piece: [u8],
  origin: Int,
  from: Int,
  next: Int,
) {
  require is_piece_of(wire, piece, origin), 0 <= from <= next < 8 * piece.size
  require is_high_at(piece, next) != settings.idles_high(),
    every at in from..next { is_high_at(piece, at) == settings.idles_high() }

  claim is_next(wire, settings, origin + from, origin + next)
}

proof fn sure_word_is_good(wire: [u8], settings: Settings, start: Int, next: Int) {
  require is_start_edge(wire, settings, start), is_sure(wire, settings, start)
  require is_next(wire, settings, start + word_span(settings), next)

  claim is_good_word(wire, settings, start, next) and is_start_edge(wire, settings, next)

  model.stop_bit_is_read_at_its_middle(wire, settings, start)
  model.word_is_good(wire, settings, start, next)
}

proof fn sure_words_are_good(
  wire: [u8],
  pattern: Stencil,
  batch: Batch,
  origin: Int,
  next: Int,
  count: Int,
) {
  spec settings = pattern.settings

  require 0 <= count <= batch.count <= batch_size,
    is_start_edge(wire, settings, origin + batch.position(0, next))
  require every i in 0..batch.count {
    pattern.is_sure_of(wire, origin + batch.starts[i], batch.values[i])
      and is_next(
        wire,
        settings,
        origin + batch.starts[i] + pattern.span,
        origin + batch.position(i + 1, next),
      )
  }

  decreases count

  claim is_start_edge(wire, settings, origin + batch.position(count, next))
  claim every i in 0..count {
    is_good_word(wire, settings, origin + batch.starts[i], origin + batch.position(i + 1, next))
  }

  if count > 0 {
    sure_words_are_good(wire, pattern, batch, origin, next, count - 1)
    sure_word_is_good(
      wire,
      settings,
      origin + batch.starts[count - 1],
      origin + batch.position(count, next),
    )
  }
}
