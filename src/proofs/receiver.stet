// Why a receiver, which only looks at edges, reads what the model does.
part of receiver

// Whether its state is right for having taken the edges before a position.
pub spec fn Receiver.has_reached(self, wire: [u8], at: Int) -> Bool {
  if @is_in_word {
    is_following(self, wire, at)
  } else {
    at > 0 or not has_word_at_0(wire, @settings)
  }
}

spec fn is_following(receiver: Receiver, wire: [u8], at: Int) -> Bool {
  opaque
  Receiver { settings, start, .. } = receiver
  bit_time = settings.bit_time
  start < at <= 8 * wire.size
    and can_start_word(wire, settings, start)
    and has_no_edges(wire, start + 1, min(at, start + middle(bit_time, 0) + 1))
    and has_no_edges(wire, start + word_span(settings), at)
    and receiver.stray_edges == strays_before(wire, bit_time, start, at)
    and receiver.last_bit == bit_near(bit_time, edge_before(wire, at) - start)
    // A bit that's still to be read is taken to be at the latest level.
    and every bit in 0..settings.shape.length() {
      has_bit(receiver.frame, bit)
        == is_idle_at(wire, settings, min(start + middle(bit_time, bit), at - 1))
    }
}

pub proof fn span_ends_at_a_middle(length: Int, bit_time: BitTime) {
  require 1 <= length <= 11

  claim span_of(length, bit_time) == middle(bit_time, length - 1) + 1
}

pub proof fn waiting_changes_nothing(receiver: Receiver, wire: [u8], first: Int, end: Int) {
  require 0 <= first <= end <= 8 * wire.size, has_no_edges(wire, first, end)
  require receiver.has_reached(wire, first)

  claim receiver.has_reached(wire, end)
  claim receiver.to_come(wire, end) == receiver.to_come(wire, first)

  model.quiet_samples_add_nothing(wire, receiver.settings, receiver.start, first, end)
  if receiver.is_in_word {
    unfold is_following(receiver, wire, first)
    model.level_holds(wire, first - 1, end - 1)
  }
}

proof fn first_edge_settles_sample_0(receiver: Receiver, wire: [u8], first: Stretch) {
  require first.begins(wire), receiver.is_in_word == first.has_word_at_0(receiver.settings)
  require receiver.start == 0,
    receiver.frame == 0,
    receiver.last_bit == 0,
    receiver.stray_edges == 0

  spec edge = first.position(0)
  claim receiver.has_reached(wire, edge)
  claim receiver.to_come(wire, edge) == readings_from(wire, receiver.settings, 0)

  settings = receiver.settings
  model.level_holds(wire, 0, edge - 1)
  span_ends_at_a_middle(settings.shape.length(), settings.bit_time)
  model.quiet_samples_add_nothing(wire, settings, 0, 1, edge)
}

proof fn edge_may_start_a_word(wire: [u8], settings: Settings, edge: Int) {
  require is_edge(wire, edge)

  claim is_start_edge(wire, settings, edge)
    or readings_from(wire, settings, edge) == readings_from(wire, settings, edge + 1)
}

proof fn word_is_a_glitch(receiver: Receiver, wire: [u8], edge: Int) {
  require is_following(receiver, wire, edge), is_edge(wire, edge)
  require bit_near(receiver.settings.bit_time, edge - receiver.start) == 0

  claim readings_from(wire, receiver.settings, receiver.start)
    == [
      SpecReading { start: receiver.start, kind: :glitch, has_no_start_edge: receiver.start == 0 },
    ] + readings_from(wire, receiver.settings, edge + 1)

  Receiver { settings, start, .. } = receiver
  model.level_holds(wire, start, edge - 1)
  model.quiet_samples_add_nothing(wire, settings, start, start + 1, edge)
}

proof fn edge_is_inside_the_word(before: Receiver, after: Receiver, wire: [u8], edge: Int) {
  spec bit = bit_near(before.settings.bit_time, edge - before.start)

  require is_following(before, wire, edge), is_edge(wire, edge)
  require edge - before.start < before.span, bit > 0
  require after.settings == before.settings, after.start == before.start, after.last_bit == bit
  require after.stray_edges
    == before.stray_edges
      + Int(not is_on_time(before.settings.bit_time, edge - before.start) or bit == before.last_bit)
  require if bit < 16 { after.frame == before.frame ^ (u16.max_value() <<% bit) }

  claim is_following(after, wire, edge + 1)

  Receiver { settings, start, .. } = before
  unfold is_following(before, wire, edge)
  prove every other in 0..settings.shape.length() {
    has_bit(after.frame, other)
      == is_idle_at(wire, settings, min(start + middle(settings.bit_time, other), edge))
  } by {
    model.bits_end_at_their_middles(settings.bit_time, edge - start, other)
  }
}

proof fn word_is_complete(receiver: Receiver, wire: [u8], at: Int) {
  require is_following(receiver, wire, at), at - receiver.start >= receiver.span

  claim readings_from(wire, receiver.settings, receiver.start)
    == [as_spec(receiver.word())] + readings_from(wire, receiver.settings, at)

  Receiver { settings, start, .. } = receiver
  last = settings.shape.length() - 1
  model.middles_are_in_order(settings.bit_time, 0, last)

  model.frame_has_contents(wire, settings, start, receiver.frame)
  model.quiet_samples_add_nothing(wire, settings, start, start + receiver.span, at)
}

proof fn word_is_cut_short(receiver: Receiver, wire: [u8]) {
  require is_following(receiver, wire, 8 * wire.size),
    8 * wire.size - receiver.start < receiver.span

  claim readings_from(wire, receiver.settings, receiver.start) == [
    SpecReading {
      start: receiver.start,
      kind: :cut_short,
      has_no_start_edge: receiver.start == 0,
      stray_edges: receiver.stray_edges,
    },
  ]
  claim readings_from(wire, receiver.settings, 8 * wire.size) == []

  Receiver { settings, start, .. } = receiver
  end = start + receiver.span
  model.quiet_samples_add_nothing(wire, settings, start, 8 * wire.size, end)
}

pub proof fn on_time_offsets_are_the_models(offset: Int, bit_time: BitTime, bit: Int) {
  require 1 <= bit <= 10
  require on_time_offsets(bit, bit_time).0 <= offset < on_time_offsets(bit, bit_time).1

  claim 0 < offset <= middle(bit_time, bit)
    and bit_near(bit_time, offset) == bit
    and is_on_time(bit_time, offset)
}
