// Why sampling leaves each bit where the model looks for it.
part of round_trip

proof fn bit_keeps_its_place(settings: Settings, word: Sent, bit: Int) {
  require word.time > 0, 0 <= bit <= 11

  spec offset = first_sample(settings, word, bit) - first_sample(settings, word, 0)
  claim first_sample(settings, word, 0) > 0 and offset >= 0
  claim bit_near(settings.bit_time, offset) == bit and model.is_on_time(settings.bit_time, offset)
}

proof fn middle_is_inside_its_bit(settings: Settings, word: Sent, bit: Int) {
  require word.time > 0, 0 <= bit < 11

  claim first_sample(settings, word, bit)
    <= first_sample(settings, word, 0) + middle(settings.bit_time, bit)
    < first_sample(settings, word, bit + 1)
}

// An edge among the first so many bits is where the nearest one begins.
proof fn edge_begins_a_bit(
  wire: [u8],
  settings: Settings,
  word: Sent,
  next: Int,
  at: Int,
  bits: Int,
) {
  spec start = first_sample(settings, word, 0)

  require has_word(wire, settings, word, next), 0 <= bits <= settings.shape.length()
  require is_edge(wire, at), start <= at < first_sample(settings, word, bits)
  decreases bits

  claim at == first_sample(settings, word, bit_near(settings.bit_time, at - start))
  claim model.is_on_time(settings.bit_time, at - start)

  if at < first_sample(settings, word, bits - 1) {
    edge_begins_a_bit(wire, settings, word, next, at, bits - 1)
  } else {
    bit_keeps_its_place(settings, word, bits - 1)
  }
}

proof fn word_is_read_as_sent(wire: [u8], settings: Settings, word: Sent, next: Int) {
  require has_word(wire, settings, word, next)

  spec start = first_sample(settings, word, 0)
  claim readings_from(wire, settings, start)
    == [word_with(start, settings.shape.decode(word.frame))] + readings_from(wire, settings, next)

  (bit_time, length) = (settings.bit_time, settings.shape.length())
  end = start + model.word_span(settings)
  middle_is_inside_its_bit(settings, word, length - 1)
  prove every at in start..end {
    if is_edge(wire, at) {
      at == first_sample(settings, word, bit_near(bit_time, at - start))
        and model.is_on_time(bit_time, at - start)
    }
  } by {
    edge_begins_a_bit(wire, settings, word, next, at, length)
  }

  model.well_timed_word_is_read(wire, settings, start)
  model.frame_has_contents(wire, settings, start, word.frame)
  model.only_start_edges_matter(wire, settings, end, next)
}

proof fn rest_is_read_as_sent(wire: [u8], settings: Settings, words: [Sent], first: Int) {
  require is_recording_of(wire, settings, words), 0 <= first <= words.size
  decreases words.size - first

  spec readings = readings_from(wire, settings, start_of(wire, settings, words, first))
  claim readings.size == words.size - first
  claim every i in first..words.size {
    readings[i - first]
      == word_with(first_sample(settings, words[i], 0), settings.shape.decode(words[i].frame))
  }

  if first < words.size {
    word_is_read_as_sent(wire, settings, words[first], start_of(wire, settings, words, first + 1))
    rest_is_read_as_sent(wire, settings, words, first + 1)
  }
}
