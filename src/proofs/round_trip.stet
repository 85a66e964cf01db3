part of round_trip

proof fn bit_keeps_its_place(settings: Settings, word: Sent, bit: Int) {
  require word.time > 0, 0 <= bit <= 11

  spec offset = first_sample(settings, word, bit) - first_sample(settings, word, 0)
  claim first_sample(settings, word, 0) > 0 and offset >= 0
  claim bit_near(settings.bit_time, offset) == bit and model.is_on_time(settings.bit_time, offset)

  unfold first_sample(settings, word, bit)
  unfold first_sample(settings, word, 0)
  unfold bit_near(settings.bit_time, offset)
  unfold model.is_on_time(settings.bit_time, offset)
  cases bit
}

proof fn middle_is_inside_its_bit(settings: Settings, word: Sent, bit: Int) {
  require word.time > 0, 0 <= bit < 11

  claim first_sample(settings, word, bit)
    <= first_sample(settings, word, 0) + middle(settings.bit_time, bit)
    < first_sample(settings, word, bit + 1)

  start = first_sample(settings, word, 0)
  bit_keeps_its_place(settings, word, bit)
  bit_keeps_its_place(settings, word, bit + 1)
  model.bits_end_at_their_middles(settings.bit_time, first_sample(settings, word, bit) - start, bit)
  model.bits_end_at_their_middles(
    settings.bit_time,
    first_sample(settings, word, bit + 1) - start,
    bit,
  )
}

// An edge among the first so many bits is where the nearest one begins.
proof fn edge_begins_a_bit(
  wire: [u8],
  settings: Settings,
  word: Sent,
  next: Int,
  at: Int,
  bits: Int,
) {
  spec start = first_sample(settings, word, 0)

  require has_word(wire, settings, word, next), 0 <= bits <= settings.shape.length()
  require is_edge(wire, at), start <= at < first_sample(settings, word, bits)
  decreases bits

  claim at == first_sample(settings, word, bit_near(settings.bit_time, at - start))
  claim model.is_on_time(settings.bit_time, at - start)

  if at < first_sample(settings, word, bits - 1) {
    edge_begins_a_bit(wire, settings, word, next, at, bits - 1)
  } else {
    bit_keeps_its_place(settings, word, bits - 1)
    prove is_idle_at(wire, settings, at) == has_bit(word.frame, bits - 1)
    prove is_idle_at(wire, settings, at - 1) != has_bit(word.frame, bits - 1)
    prove at == first_sample(settings, word, bits - 1)
  }
}

proof fn word_is_read_as_sent(wire: [u8], settings: Settings, word: Sent, next: Int) {
  require has_word(wire, settings, word, next)

  spec start = first_sample(settings, word, 0)
  claim readings_from(wire, settings, start)
    == [word_with(start, settings.shape.decode(word.frame))] + readings_from(wire, settings, next)

  (bit_time, length, end) =
    (settings.bit_time, settings.shape.length(), start + model.word_span(settings))
  bit_keeps_its_place(settings, word, 0)
  middle_is_inside_its_bit(settings, word, 0)
  middle_is_inside_its_bit(settings, word, length - 1)
  model.middles_are_in_order(bit_time, 0, length - 1)
  prove not is_idle_at(wire, settings, start)
  prove every at in start..end {
    if is_edge(wire, at) {
      at == first_sample(settings, word, bit_near(bit_time, at - start))
        and model.is_on_time(bit_time, at - start)
    }
  } by {
    edge_begins_a_bit(wire, settings, word, next, at, length)
  }

  prove model.is_well_timed(wire, bit_time, start, end) by {
    unfold model.is_well_timed(wire, bit_time, start, end)
  }

  model.well_timed_word_is_read(wire, settings, start)

  prove every bit in 1..length {
    has_bit(word.frame, bit) == model.is_one(wire, settings, start, bit)
  } by {
    middle_is_inside_its_bit(settings, word, bit)
  }

  model.frame_has_contents(wire, settings, start, word.frame)
  prove every at in end..next { not model.is_start_edge(wire, settings, at) } by {
    if at < first_sample(settings, word, length) {
      prove is_idle_at(wire, settings, at) == has_bit(word.frame, length - 1)
      prove is_idle_at(wire, settings, at - 1) == has_bit(word.frame, length - 1)
    }
  }

  model.only_start_edges_matter(wire, settings, end, next)
}

proof fn rest_is_read_as_sent(wire: [u8], settings: Settings, words: [Sent], first: Int) {
  require is_recording_of(wire, settings, words), 0 <= first <= words.size
  decreases words.size - first

  spec readings = readings_from(wire, settings, start_of(wire, settings, words, first))
  claim readings.size == words.size - first
  claim every i in first..words.size {
    readings[i - first]
      == word_with(first_sample(settings, words[i], 0), settings.shape.decode(words[i].frame))
  }

  if first == words.size {
    unfold readings_from(wire, settings, 8 * wire.size)
  } else {
    word_is_read_as_sent(wire, settings, words[first], start_of(wire, settings, words, first + 1))
    rest_is_read_as_sent(wire, settings, words, first + 1)
  }
}
