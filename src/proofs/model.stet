// Facts about the model that several proofs use.
part of model

pub proof fn bits_end_at_their_middles(bit_time: BitTime, offset: Int, bit: Int) {
  require offset >= 0, 0 <= bit <= 11

  claim (bit_near(bit_time, offset) <= bit) == (offset <= middle(bit_time, bit))

  unfold bit_near(bit_time, offset)
  unfold middle(bit_time, bit)
  cases bit
}

pub proof fn middles_are_in_order(bit_time: BitTime, earlier: Int, later: Int) {
  require 0 <= earlier <= later <= 11

  claim 0 <= middle(bit_time, earlier) <= middle(bit_time, later)

  unfold middle(bit_time, earlier)
  unfold middle(bit_time, later)
}

pub proof fn bits_are_in_order(bit_time: BitTime, earlier: Int, later: Int) {
  require 0 <= earlier <= later

  claim 0 <= bit_near(bit_time, earlier) <= bit_near(bit_time, later)
  claim bit_near(bit_time, 0) == 0

  unfold bit_near(bit_time, 0)
  unfold bit_near(bit_time, earlier)
  unfold bit_near(bit_time, later)
}

pub proof fn level_holds(wire: [u8], first: Int, last: Int) {
  require 0 <= first <= last < 8 * wire.size, has_no_edges(wire, first + 1, last + 1)
  decreases last - first

  claim every at in first..last + 1 { is_high_at(wire, at) == is_high_at(wire, first) }

  if first < last {
    level_holds(wire, first, last - 1)
    prove not is_edge(wire, last)
  }
}

// Where there are no edges, nothing happens.
pub proof fn quiet_samples_add_nothing(
  wire: [u8],
  settings: Settings,
  start: Int,
  first: Int,
  end: Int,
) {
  require 0 <= first <= end, has_no_edges(wire, first, end)
  decreases end - first

  claim readings_from(wire, settings, first) == readings_from(wire, settings, end)
  claim edge_before(wire, first) == edge_before(wire, end)
  claim strays_before(wire, settings.bit_time, start, first)
    == strays_before(wire, settings.bit_time, start, end)

  if first < end {
    quiet_samples_add_nothing(wire, settings, start, first, end - 1)
    prove not is_edge(wire, end - 1)
    unfold readings_from(wire, settings, end - 1)
    unfold readings_from(wire, settings, end)
  }
}

// Any frame that has a word's bits after the start bit has its contents.
pub proof fn frame_has_contents(wire: [u8], settings: Settings, start: Int, bits: u16) {
  require every bit in 1..settings.shape.length() {
    has_bit(bits, bit) == is_one(wire, settings, start, bit)
  }

  claim settings.shape.decode(bits) == contents_at(wire, settings, start)

  other_bits_are_ignored(
    settings.shape,
    bits,
    frame_at(wire, settings, start, settings.shape.length()),
  )
}

proof fn other_bits_are_ignored(shape: Shape, a: u16, b: u16) {
  require every bit in 1..11 {
    if bit < shape.length() { has_bit(a, bit) == has_bit(b, bit) }
  }

  claim shape.decode(a) == shape.decode(b)
}
