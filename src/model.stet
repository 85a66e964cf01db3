// What a recording means, a sample at a time. It's only for claims, and is never built.
//
// The scanner, the receiver and the fast readers are each proved against this, so it's what a
// reviewer has to agree with. A `wire` is a whole recording.
part proofs/model

import ./frame { Contents, Shape }
import ./receiver { Kind, Reading }
import ./settings { BitTime, Settings, ticks_per_sample }

// A function takes this so that its claims can name the recording. It costs nothing, and a caller
// that has no use for those claims leaves it out. They hold for any recording that the other
// arguments are true of, which is a condition that they name `applies`.
pub type Whole = ProofOnly<List<u8>>

pub inline fn unnamed() -> Whole { proof_only([]) }

pub spec fn is_high_at(wire: [u8], at: Int) -> Bool {
  opaque
  0 <= at < 8 * wire.size and has_bit(wire[at / 8], at % 8)
}

pub spec fn is_edge(wire: [u8], at: Int) -> Bool {
  0 < at < 8 * wire.size and is_high_at(wire, at) != is_high_at(wire, at - 1)
}

// Whether a piece is the recording's bytes from the sample `origin` on.
pub spec fn is_piece_of(wire: [u8], piece: [u8], origin: Int) -> Bool {
  origin % 8 == 0 and appears_at(wire, piece, origin / 8)
}

pub spec fn has_no_edges(wire: [u8], first: Int, end: Int) -> Bool {
  every at in first..end { not is_edge(wire, at) }
}

pub spec fn edges_between(wire: [u8], first: Int, end: Int) -> [Int] {
  decreases max(end - first, 0)

  if end <= first { return [] }
  edges_between(wire, first, end - 1) + if is_edge(wire, end - 1) { [end - 1] } else { [] }
}

// Where one of some edges is, with `end` after the last.
pub spec fn position_in(edges: [Int], end: Int, index: Int) -> Int {
  if 0 <= index < edges.size { edges[index] } else { end }
}

// Whether these are exactly the edges from the first of them up to `end`, after the level
// `was_high`.
pub spec fn are_its_edges(wire: [u8], edges: [Int], was_high: Bool, end: Int) -> Bool {
  end <= 8 * wire.size and every i in 0..edges.size {
    is_edge(wire, edges[i])
      and is_high_at(wire, edges[i]) == (was_high != (i % 2 == 0))
      and edges[i] < position_in(edges, end, i + 1)
      and has_no_edges(wire, edges[i] + 1, position_in(edges, end, i + 1))
  }
}

// Returns the last edge before a position, or 0.
pub spec fn edge_before(wire: [u8], at: Int) -> Int {
  decreases max(at, 0)

  if at <= 0 { 0 } else if is_edge(wire, at - 1) { at - 1 } else { edge_before(wire, at - 1) }
}

pub spec fn is_idle_at(wire: [u8], settings: Settings, at: Int) -> Bool {
  is_high_at(wire, at) == (settings.idle is :high)
}

pub spec fn is_start_edge(wire: [u8], settings: Settings, at: Int) -> Bool {
  is_edge(wire, at) and not is_idle_at(wire, settings, at)
}

// A bit is read at the last sample before its middle. Offsets count from the start edge.
pub spec fn middle(bit_time: BitTime, bit: Int) -> Int {
  opaque
  ((2 * bit + 1) * bit_time.units - 1) / (2 * ticks_per_sample)
}

// A word is over once its stop bit has been read.
pub spec fn word_span(settings: Settings) -> Int {
  middle(settings.bit_time, settings.shape.length() - 1) + 1
}

// A first sample that isn't idle begins a word, unless the wire stays at that level through the
// middle of the stop bit or to the end of the recording. Then the device was off.
pub spec fn has_word_at_0(wire: [u8], settings: Settings) -> Bool {
  not is_idle_at(wire, settings, 0) and not has_no_edges(wire, 1, word_span(settings))
}

pub spec fn can_start_word(wire: [u8], settings: Settings, at: Int) -> Bool {
  if at == 0 { has_word_at_0(wire, settings) } else { is_start_edge(wire, settings, at) }
}

// Returns the bit whose beginning is nearest to an offset.
pub spec fn bit_near(bit_time: BitTime, offset: Int) -> Int {
  opaque
  (2 * ticks_per_sample * offset + bit_time.units) / (2 * bit_time.units)
}

// It's within a quarter of a bit and half a sample of that beginning.
pub spec fn is_on_time(bit_time: BitTime, offset: Int) -> Bool {
  opaque
  error = offset * ticks_per_sample - bit_near(bit_time, offset) * bit_time.units
  4 * max(error, -error) <= bit_time.units + 2 * ticks_per_sample
}

// An edge is stray if it isn't on time, or if the one before it began the same bit.
pub spec fn is_stray(wire: [u8], bit_time: BitTime, start: Int, at: Int) -> Bool {
  is_edge(wire, at)
    and (not is_on_time(bit_time, at - start)
      or bit_near(bit_time, edge_before(wire, at) - start) == bit_near(bit_time, at - start))
}

pub spec fn strays_before(wire: [u8], bit_time: BitTime, start: Int, end: Int) -> Int {
  decreases max(end - start, 0)
  claim result >= 0

  if end <= start + 1 { return 0 }
  strays_before(wire, bit_time, start, end - 1) + Int(is_stray(wire, bit_time, start, end - 1))
}

pub spec fn is_one(wire: [u8], settings: Settings, start: Int, bit: Int) -> Bool {
  is_idle_at(wire, settings, start + middle(settings.bit_time, bit))
}

// Returns the first so many bits of a word's frame.
pub spec fn frame_at(wire: [u8], settings: Settings, start: Int, length: Int) -> u16 {
  require 0 <= length <= 16
  decreases length
  claim every bit in 0..16 {
    has_bit(result, bit) == (bit < length and is_one(wire, settings, start, bit))
  }

  if length == 0 { return 0 }
  frame_at(wire, settings, start, length - 1)
    | if is_one(wire, settings, start, length - 1) { u16(1) << (length - 1) } else { 0 }
}

pub spec fn contents_at(wire: [u8], settings: Settings, start: Int) -> Contents {
  settings.shape.decode(frame_at(wire, settings, start, settings.shape.length()))
}

// A Reading, with no limit on its numbers.
pub spec data SpecReading {
  start: Int,
  kind: Kind = :word,
  value: u8 = 0,
  has_no_start_edge: Bool = false,
  has_bad_parity: Bool = false,
  has_bad_stop: Bool = false,
  stray_edges: Int = 0,
}

pub spec fn SpecReading.mistakes(self) -> Int {
  Int(@has_bad_parity) + Int(@has_bad_stop) + max(@stray_edges, 0) + Int(@kind is :glitch)
}

pub spec fn SpecReading.is_good_word(self) -> Bool {
  @kind is :word and @mistakes() == 0 and not @has_no_start_edge
}

pub spec fn as_spec(reading: Reading) -> SpecReading {
  Reading { start, kind, value, has_no_start_edge, has_bad_parity, has_bad_stop, stray_edges } =
    reading
  SpecReading { start, kind, value, has_no_start_edge, has_bad_parity, has_bad_stop, stray_edges }
}

// Words with no flags, whose starts count from `origin`.
pub spec fn good_words(values: [u8], starts: [Int], origin: Int) -> [SpecReading] {
  range_list(0, min(values.size, starts.size))
    .map(i => SpecReading { start: origin + starts[i], value: values[i] })
}

// Returns what's read from where a word can start.
pub spec fn reading_at(wire: [u8], settings: Settings, start: Int) -> SpecReading {
  opaque
  has_no_start_edge = start == 0
  if not has_no_edges(wire, start + 1, start + middle(settings.bit_time, 0) + 1) {
    return SpecReading { start, kind: :glitch, has_no_start_edge }
  }

  end = start + word_span(settings)
  stray_edges = strays_before(wire, settings.bit_time, start, end)
  if end > 8 * wire.size {
    return SpecReading { start, kind: :cut_short, has_no_start_edge, stray_edges }
  }

  Contents { value, has_bad_parity, has_bad_stop } = contents_at(wire, settings, start)
  SpecReading { start, value, has_no_start_edge, has_bad_parity, has_bad_stop, stray_edges }
}

// Returns all that's read by a receiver that's waiting for a word at a position.
pub spec fn readings_from(wire: [u8], settings: Settings, at: Int) -> [SpecReading] {
  opaque

  decreases max(8 * wire.size - at, 0)

  if at >= 8 * wire.size { return [] }
  if not can_start_word(wire, settings, at) { return readings_from(wire, settings, at + 1) }
  reading = reading_at(wire, settings, at)
  length = if reading.kind is :glitch { 1 } else { max(word_span(settings), 1) }
  [reading] + readings_from(wire, settings, at + length)
}

// Rule 10. A reading at sample 0 never passes for a good word, and no other gets its flag.
pub proof fn just_sample_0_has_no_start_edge(wire: [u8], settings: Settings, at: Int) {
  decreases max(8 * wire.size - at, 0)

  claim every reading in readings_from(wire, settings, at) {
    reading.has_no_start_edge == (reading.start == 0)
      and (reading.start != 0 or not reading.is_good_word())
  }

  if at < 8 * wire.size {
    just_sample_0_has_no_start_edge(wire, settings, at + 1)
    just_sample_0_has_no_start_edge(wire, settings, at + max(word_span(settings), 1))
  }
}
