// Facts about the model that several proofs use.
part of model

pub proof fn bits_end_at_their_middles(bit_time: BitTime, offset: Int, bit: Int) {
  require offset >= 0, 0 <= bit <= 11

  claim (bit_near(bit_time, offset) <= bit) == (offset <= middle(bit_time, bit))
}

pub proof fn middles_are_in_order(bit_time: BitTime, earlier: Int, later: Int) {
  require 0 <= earlier <= later <= 11

  claim 0 <= middle(bit_time, earlier) <= middle(bit_time, later)
}

pub proof fn bits_are_in_order(bit_time: BitTime, earlier: Int, later: Int) {
  require 0 <= earlier <= later

  claim 0 <= bit_near(bit_time, earlier) <= bit_near(bit_time, later)
  claim bit_near(bit_time, 0) == 0
}

pub proof fn level_holds(wire: [u8], first: Int, last: Int) {
  require 0 <= first <= last < 8 * wire.size, has_no_edges(wire, first + 1, last + 1)
  decreases last - first

  claim every at in first..last + 1 { is_high_at(wire, at) == is_high_at(wire, first) }

  if first < last { level_holds(wire, first, last - 1) }
}

// Where there are no edges, nothing happens.
pub proof fn quiet_samples_add_nothing(
  wire: [u8],
  settings: Settings,
  start: Int,
  first: Int,
  end: Int,
) {
  require 0 <= first <= end, has_no_edges(wire, first, end)
  require first > 0 or not has_word_at_0(wire, settings)
  decreases end - first

  claim readings_from(wire, settings, first) == readings_from(wire, settings, end)
  claim edge_before(wire, first) == edge_before(wire, end)
  claim strays_before(wire, settings.bit_time, start, first)
    == strays_before(wire, settings.bit_time, start, end)

  if first < end {
    quiet_samples_add_nothing(wire, settings, start, first, end - 1)
  }
}

// Any frame that has a word's bits after the start bit has its contents.
pub proof fn frame_has_contents(wire: [u8], settings: Settings, start: Int, bits: u16) {
  require every bit in 1..settings.shape.length() {
    has_bit(bits, bit) == is_one(wire, settings, start, bit)
  }

  claim settings.shape.decode(bits) == contents_at(wire, settings, start)

  other_bits_are_ignored(
    settings.shape,
    bits,
    frame_at(wire, settings, start, settings.shape.length()),
  )
}

proof fn other_bits_are_ignored(shape: Shape, a: u16, b: u16) {
  require every bit in 1..11 {
    if bit < shape.length() { has_bit(a, bit) == has_bit(b, bit) }
  }

  claim shape.decode(a) == shape.decode(b)
}

// Each edge of a word, up to a position, is on time for a bit of its own.
pub spec fn is_well_timed(wire: [u8], bit_time: BitTime, start: Int, end: Int) -> Bool {
  opaque
  every at in start + 1..end {
    if is_edge(wire, at) {
      is_on_time(bit_time, at - start) and every other in start..at {
        if is_edge(wire, other) {
          bit_near(bit_time, other - start) != bit_near(bit_time, at - start)
        }
      }
    }
  }
}

pub proof fn edge_before_is_the_last(wire: [u8], first: Int, at: Int) {
  require first < at, is_edge(wire, first)
  decreases at - first

  claim first <= edge_before(wire, at) < at and is_edge(wire, edge_before(wire, at))

  if not is_edge(wire, at - 1) { edge_before_is_the_last(wire, first, at - 1) }
}

proof fn good_timing_has_no_strays(wire: [u8], bit_time: BitTime, start: Int, end: Int, at: Int) {
  require is_edge(wire, start), is_well_timed(wire, bit_time, start, end), at <= end
  decreases max(at - start, 0)

  claim strays_before(wire, bit_time, start, at) == 0

  if at > start + 1 {
    good_timing_has_no_strays(wire, bit_time, start, end, at - 1)
    edge_before_is_the_last(wire, start, at - 1)
  }
}

pub spec fn word_with(start: Int, contents: Contents) -> SpecReading {
  Contents { value, has_bad_parity, has_bad_stop } = contents
  SpecReading { start, value, has_bad_parity, has_bad_stop }
}

pub proof fn well_timed_word_is_read(wire: [u8], settings: Settings, start: Int) {
  spec end = start + word_span(settings)

  require is_start_edge(wire, settings, start), end <= 8 * wire.size
  require is_well_timed(wire, settings.bit_time, start, end)

  claim readings_from(wire, settings, start)
    == [word_with(start, contents_at(wire, settings, start))] + readings_from(wire, settings, end)

  bit_time = settings.bit_time
  middles_are_in_order(bit_time, 0, settings.shape.length() - 1)
  bits_are_in_order(bit_time, 0, 0)
  good_timing_has_no_strays(wire, bit_time, start, end, end)
  prove every at in start + 1..start + middle(bit_time, 0) + 1 { not is_edge(wire, at) }

  unfold reading_at(wire, settings, start)
}

// A receiver that's waiting passes over the rest of a bad stop bit, and the idle time after it.
pub proof fn only_start_edges_matter(wire: [u8], settings: Settings, first: Int, end: Int) {
  require first <= end, every at in first..end { not can_start_word(wire, settings, at) }
  decreases end - first

  claim readings_from(wire, settings, first) == readings_from(wire, settings, end)

  if first < end { only_start_edges_matter(wire, settings, first + 1, end) }
}

pub proof fn loaded_bits_are_samples(bytes: [u8], offset: Int) {
  require 0 <= offset, offset + 8 <= bytes.size

  claim every k in 0..64 {
    has_bit(bytes.load_le64(offset), k) == is_high_at(bytes, 8 * offset + k)
  }
}

pub proof fn piece_has_its_samples(wire: [u8], piece: [u8], offset: Int, at: Int) {
  require appears_at(wire, piece, offset), 0 <= at < 8 * piece.size

  claim is_high_at(piece, at) == is_high_at(wire, 8 * offset + at)
}

// The word at `start` has no flags, and the next thing that's read is at the start edge `next`.
pub spec fn is_good_word(wire: [u8], settings: Settings, start: Int, next: Int) -> Bool {
  opaque
  start < next
    and is_start_edge(wire, settings, next)
    and readings_from(wire, settings, start)
      == [SpecReading { start, value: contents_at(wire, settings, start).value }]
        + readings_from(wire, settings, next)
}

pub proof fn word_is_good(wire: [u8], settings: Settings, start: Int, next: Int) {
  spec end = start + word_span(settings)

  require is_start_edge(wire, settings, start), is_well_timed(wire, settings.bit_time, start, end)
  require not contents_at(wire, settings, start).has_bad_parity,
    not contents_at(wire, settings, start).has_bad_stop
  require end <= next, has_no_edges(wire, end, next), is_start_edge(wire, settings, next)

  claim is_good_word(wire, settings, start, next)

  well_timed_word_is_read(wire, settings, start)
  only_start_edges_matter(wire, settings, end, next)
}

pub proof fn stop_bit_is_read_at_its_middle(wire: [u8], settings: Settings, start: Int) {
  claim contents_at(wire, settings, start).has_bad_stop
    == not is_idle_at(wire, settings, start + word_span(settings) - 1)
}

pub proof fn edges_are_in_order(wire: [u8], edges: [Int], was_high: Bool, end: Int, first: Int) {
  require are_its_edges(wire, edges, was_high, end), 0 <= first <= edges.size
  decreases edges.size - first

  claim every i in first..edges.size { edges[i] < end }

  if first < edges.size { edges_are_in_order(wire, edges, was_high, end, first + 1) }
}
