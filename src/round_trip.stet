// Proves that what a device sent is what the model reads, given the true settings.
part proofs/round_trip

import ./frame
import ./model { SpecReading, bit_near, is_edge, is_idle_at, middle, readings_from, word_with }
import ./settings { Settings, ticks_per_sample }

// A frame, which may be damaged, and the time in ticks at which it begins.
pub spec data Sent { time: Int, frame: u16 }

// Returns the first sample that's taken once one of a word's bits has begun.
pub spec fn first_sample(settings: Settings, word: Sent, bit: Int) -> Int {
  opaque
  (word.time + bit * settings.bit_time.units).ceil_div(ticks_per_sample)
}

pub spec fn is_idle_over(wire: [u8], settings: Settings, first: Int, end: Int) -> Bool {
  every at in first..end { is_idle_at(wire, settings, at) }
}

// The wire is idle just before the word, has each of its bits in turn, and is idle up to `next`.
pub spec fn has_word(wire: [u8], settings: Settings, word: Sent, next: Int) -> Bool {
  (start, length) = (first_sample(settings, word, 0), settings.shape.length())
  word.time > 0
    and not has_bit(word.frame, 0)
    and is_idle_at(wire, settings, start - 1)
    and first_sample(settings, word, length) <= next <= 8 * wire.size
    and is_idle_over(wire, settings, first_sample(settings, word, length), next)
    and every bit in 0..length {
      every at in first_sample(settings, word, bit)..first_sample(settings, word, bit + 1) {
        is_idle_at(wire, settings, at) == has_bit(word.frame, bit)
      }
    }
}

// The recording's end comes after the last word.
pub spec fn start_of(wire: [u8], settings: Settings, words: [Sent], index: Int) -> Int {
  if 0 <= index < words.size { first_sample(settings, words[index], 0) } else { 8 * wire.size }
}

// The words may begin at any times, with any gaps between them. No edge has jitter.
pub spec fn is_recording_of(wire: [u8], settings: Settings, words: [Sent]) -> Bool {
  is_idle_over(wire, settings, 0, start_of(wire, settings, words, 0)) and every i in 0..words.size {
    has_word(wire, settings, words[i], start_of(wire, settings, words, i + 1))
  }
}

// Rule 2. Each word is read once, at the first sample of its start bit, and is flagged for just
// what `Shape.decode` finds wrong with the frame that was sent.
pub proof fn every_word_is_read_as_sent(wire: [u8], settings: Settings, words: [Sent]) {
  require is_recording_of(wire, settings, words)

  spec readings = readings_from(wire, settings, 0)
  claim readings.size == words.size
  claim every i in 0..words.size {
    readings[i]
      == word_with(first_sample(settings, words[i], 0), settings.shape.decode(words[i].frame))
  }

  rest_is_read_as_sent(wire, settings, words, 0)
  model.only_start_edges_matter(wire, settings, 0, start_of(wire, settings, words, 0))
}

// Rule 1. A clean recording gives exactly the bytes that were sent, and no flags.
pub proof fn clean_recording_gives_its_bytes(
  wire: [u8],
  settings: Settings,
  words: [Sent],
  bytes: [u8],
) {
  require is_recording_of(wire, settings, words), words.size == bytes.size
  require every i in 0..bytes.size {
    settings.shape.can_carry(bytes[i]) and words[i].frame == settings.shape.encode(bytes[i])
  }

  spec readings = readings_from(wire, settings, 0)
  claim readings.size == bytes.size
  claim every i in 0..bytes.size {
    readings[i] == SpecReading { start: first_sample(settings, words[i], 0), value: bytes[i] }
  } by {
    frame.decoding_undoes_encoding(settings.shape, bytes[i])
  }

  every_word_is_read_as_sent(wire, settings, words)
}

const letter_a: [u8] = [0xff, 0, 0xff, 0, 0, 0, 0, 0, 0xff, 0, 0xff, 0xff]

// That's the recording which test/run.sh expects of `make`, so those rules are about real ones.
pub proof fn the_letter_a_is_such_a_recording() {
  spec wire = letter_a
  spec settings = Settings { bit_time: 8, shape: frame.usual_shape, idle: :high }
  spec word = Sent { time: 8000, frame: 0b1_01000001_0 }
  claim is_recording_of(wire, settings, [word])
}
