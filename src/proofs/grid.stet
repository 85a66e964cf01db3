// Why a word whose marks add up is one that the model finds good.
part of grid

// An edge at this offset is on time for one of a word's bits, and this is that bit's mark.
spec fn is_mark_of(settings: Settings, offset: Int, mark: u32) -> Bool {
  bit = bit_near(settings.bit_time, offset)
  1 <= bit < settings.shape.length()
    and is_on_time(settings.bit_time, offset)
    and mark == one_edge | (u32(1) <<% bit)
}

spec fn is_sound(settings: Settings, shift: Shift, cell: Int, mark: u32) -> Bool {
  opaque
  mark == one_edge
    or (cell < last_cell and every offset: Size {
      if offset >> shift == cell { is_mark_of(settings, offset, mark) }
    })
}

proof fn whole_cells(first: Size, end: Size, span: Size, shift: Int, cell: Int) {
  require 0 <= shift < 50, (first + (1 << shift) - 1) >> shift <= cell < end >> shift

  claim every offset: Size {
    if offset >> shift == cell { first <= offset < end }
  }

  claim 0 <= cell << shift < end and (cell << shift) >> shift == cell
  claim if end <= span { cell < span >> shift }
}

proof fn marking_is_sound(settings: Settings, shift: Int, bit: Int, cell: Int, mark: u32) {
  spec offsets = on_time_offsets(bit, settings.bit_time)

  require 0 <= shift < 50, word_span(settings) <= 1 << 56, word_span(settings) >> shift <= last_cell
  require 1 <= bit < settings.shape.length(), is_sound(settings, shift, cell, mark)
  require (offsets.0 + (1 << shift) - 1) >> shift <= cell < offsets.1 >> shift

  claim is_sound(settings, shift, cell, mark | (u32(1) << bit))

  marked = mark | (u32(1) << bit)
  whole_cells(offsets.0, offsets.1, word_span(settings), shift, cell)
  offset_in_cell = Size(cell << shift)
  receiver.on_time_offsets_are_the_models(offset_in_cell, settings.bit_time, bit)
  prove mark == one_edge or is_mark_of(settings, offset_in_cell, mark)
  prove marked == one_edge | (u32(1) <<% bit)
  prove every offset: Size {
    if offset >> shift == cell { is_mark_of(settings, offset, marked) }
  } by {
    receiver.on_time_offsets_are_the_models(offset, settings.bit_time, bit)
  }
}

// How many of a sum's edges have no bit of their own.
spec fn lost_edges(sum: u32) -> Int { Int(sum >> 16) - u16.wrap(sum).count_ones() }

// The sum is for a word's edges before a position. If none was lost, it tells all about them.
spec fn is_sum_of(wire: [u8], settings: Settings, start: Int, end: Int, sum: u32) -> Bool {
  opaque
  start < end
    and is_start_edge(wire, settings, start)
    and lost_edges(sum) >= 0
    and (lost_edges(sum) > 0 or are_flips_of(wire, settings, start, end, u16.wrap(sum)))
}

spec fn are_flips_of(wire: [u8], settings: Settings, start: Int, end: Int, flips: u16) -> Bool {
  opaque
  bit_time = settings.bit_time
  is_well_timed(wire, bit_time, start, end)
    and has_no_edges(wire, start + word_span(settings), end)
    and (every at in start + 1..end {
      if is_edge(wire, at) { has_bit(flips, bit_near(bit_time, at - start)) }
    })
    and every bit in 0..settings.shape.length() {
      has_bit(frame_of(flips), bit)
        == is_idle_at(wire, settings, min(start + middle(bit_time, bit), end - 1))
    }
}

spec fn is_whole_sum(wire: [u8], settings: Settings, start: Int, next: Int, sum: u32) -> Bool {
  is_sum_of(wire, settings, start, next, sum)
    and next >= start + word_span(settings)
    and is_start_edge(wire, settings, next)
}

spec fn passes(settings: Settings, sum: u32, value: u8) -> Bool {
  contents = settings.shape.decode(frame_of(u16.wrap(sum)))
  lost_edges(sum) == 0 and not contents.has_bad_parity and contents.value == value
}

proof fn adding_a_mark(sum: u32, bit: Int) {
  require 1 <= bit <= 10

  spec mark = one_edge | (u32(1) <<% bit)
  spec flips = u16.wrap(sum)
  claim if sum + mark <= u32.max_value() {
    lost_edges(sum +% mark) >= lost_edges(sum) + Int(has_bit(flips, bit))
  } by bits

  claim has_bit(flips, bit) or u16.wrap(sum +% mark) == flips | (u16(1) <<% bit) by bits
}

proof fn adding_a_flip(flips: u16, bit: Int) {
  require 0 <= bit < 16, not has_bit(flips, bit)

  claim frame_of(flips | (u16(1) <<% bit)) == frame_of(flips) ^ (u16.max_value() <<% bit)
  claim every k in 0..16 {
    has_bit(flips | (u16(1) <<% bit), k) == (k == bit or has_bit(flips, k))
  }
}

proof fn sum_waits(wire: [u8], settings: Settings, start: Int, first: Int, end: Int, sum: u32) {
  require is_sum_of(wire, settings, start, first, sum),
    first <= end <= 8 * wire.size,
    has_no_edges(wire, first, end)

  claim is_sum_of(wire, settings, start, end, sum)

  if lost_edges(sum) == 0 {
    model.level_holds(wire, first - 1, end - 1)
    prove is_well_timed(wire, settings.bit_time, start, end)
  }
}

proof fn edge_is_flipped(wire: [u8], settings: Settings, start: Int, edge: Int, flips: u16) {
  spec bit = bit_near(settings.bit_time, edge - start)

  require start < edge, is_edge(wire, edge), are_flips_of(wire, settings, start, edge, flips)
  require 1 <= bit < settings.shape.length(),
    is_on_time(settings.bit_time, edge - start),
    not has_bit(flips, bit)

  claim are_flips_of(wire, settings, start, edge + 1, flips | (u16(1) <<% bit))

  (bit_time, added) = (settings.bit_time, flips | (u16(1) <<% bit))
  adding_a_flip(flips, bit)
  prove is_well_timed(wire, bit_time, start, edge + 1)
}

proof fn edge_is_summed(
  wire: [u8],
  settings: Settings,
  start: Int,
  edge: Int,
  sum: u32,
  mark: u32,
) {
  require is_sum_of(wire, settings, start, edge, sum),
    is_edge(wire, edge),
    sum + mark <= u32.max_value()
  require mark == one_edge or is_mark_of(settings, edge - start, mark)

  claim is_sum_of(wire, settings, start, edge + 1, sum +% mark)

  if mark != one_edge {
    adding_a_mark(sum, bit_near(settings.bit_time, edge - start))
    if lost_edges(sum +% mark) == 0 { edge_is_flipped(wire, settings, start, edge, u16.wrap(sum)) }
  }
}

// This is one pass of the loop, from the edge `last` to `next`.
proof fn pair_of_edges_is_summed(
  grid: Grid,
  wire: [u8],
  start: Int,
  last: Int,
  idle: Int,
  next: Int,
  sum: u32,
) {
  spec settings = grid.settings

  require 0 <= start <= last < idle < next < 1 << 56,
    is_sum_of(wire, settings, start, last + 1, sum)
  require has_no_edges(wire, last + 1, idle), is_edge(wire, idle)
  require has_no_edges(wire, idle + 1, next), is_start_edge(wire, settings, next)

  spec with_one = sum + grid.mark(idle - start)
  spec with_both = with_one + grid.mark(next - start)
  claim if with_one <= u32.max_value() { is_sum_of(wire, settings, start, next, u32(with_one)) }
  claim if with_both <= u32.max_value() {
    is_sum_of(wire, settings, start, next + 1, u32(with_both))
  }

  claim is_sum_of(wire, settings, next, next + 1, 0)

  sum_waits(wire, settings, start, last + 1, idle, sum)
  if with_one <= u32.max_value() {
    edge_is_summed(wire, settings, start, idle, sum, grid.mark(idle - start))
    sum_waits(wire, settings, start, idle + 1, next, u32(with_one))
    if with_both <= u32.max_value() {
      edge_is_summed(wire, settings, start, next, u32(with_one), grid.mark(next - start))
    }
  }
}

proof fn passing_sum_is_a_good_word(
  wire: [u8],
  settings: Settings,
  start: Int,
  next: Int,
  sum: u32,
  value: u8,
) {
  require is_whole_sum(wire, settings, start, next, sum), passes(settings, sum, value)

  claim is_good_word(wire, settings, start, next)
    and value == contents_at(wire, settings, start).value

  (bit_time, last, end) =
    (settings.bit_time, settings.shape.length() - 1, start + word_span(settings))
  unfold is_sum_of(wire, settings, start, next, sum)
  unfold are_flips_of(wire, settings, start, next, u16.wrap(sum))
  model.middles_are_in_order(bit_time, 0, last)

  model.frame_has_contents(wire, settings, start, frame_of(u16.wrap(sum)))
  model.level_holds(wire, end - 1, next - 1)

  model.word_is_good(wire, settings, start, next)
}
