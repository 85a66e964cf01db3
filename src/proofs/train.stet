// Why a train's words are the ones that `read_scattered` would have found.
part of stencil

spec fn suits_a_train(span: Int, period: Int) -> Bool {
  span <= max_span and period <= (span + 32) << fraction_bits
}

// The furthest into its window that a word can start. All its parts are then inside too.
const last_start = 7 + (group_size - 1) * max_span + Int(max_lead)

// Where the search for a word's start edge begins.
spec fn predicted(base: Int, period: Int, word: Int) -> Int {
  opaque
  base + word * period / (1 << fraction_bits)
}

spec fn is_near(start: Int, prediction: Int) -> Bool {
  prediction <= start <= prediction + max_lead
}

spec fn lane_start(
  origins: [Int; row_size / group_size],
  starts: [u64; row_size],
  lane: Int,
) -> Int {
  if 0 <= lane < row_size { 8 * origins[lane / group_size] + Int(starts[lane]) } else { 0 }
}

spec fn words_at(
  wire: [u8],
  origin: Int,
  origins: [Int; row_size / group_size],
  starts: [u64; row_size],
) -> Words {
  Words {
    wire,
    origin,
    starts: range_list(0, row_size).map(lane => lane_start(origins, starts, lane)),
  }
}

spec fn Words.are_picked(
  self,
  samples: [u64; row_size],
  lanes: Int,
  offset: Int,
  end: Int,
) -> Bool {
  every k in 0..min(min(@starts.size, row_size), lanes) {
    is_picked(@wire, @origin, @starts[k] + offset, samples[k], end)
  }
}

spec fn is_window_at(piece: [u8], offset: Int, window: Window) -> Bool {
  0 <= offset
    and offset + window_bytes <= piece.size
    and every k in 0..window_bytes / 8 { window[k] == piece.load_le64(offset + 8 * k) }
}

// They're the 64 samples from `at` on, in a piece that has `end` of them.
spec fn is_picked(wire: [u8], origin: Int, at: Int, samples: u64, end: Int) -> Bool {
  at + 64 <= end and are_samples(wire, origin + at, samples, 64)
}

// Either the follower is where the next word starts, or no edge was seen.
spec fn Stencil.may_follow(
  self,
  wire: [u8],
  origin: Int,
  start: Int,
  follower: Int,
  end: Int,
) -> Bool {
  follower - start == @span + 64
    or (follower < end and is_next(wire, @settings, origin + start + @span, origin + follower))
}

proof fn search_begins_where_predicted(base: Int, period: Period, word: Int, k: Int, at: Int) {
  spec distance = word * period
  spec middle = base + (distance >> fraction_bits)
  spec phase = ((middle & 7) << fraction_bits) + (distance & ((1 << fraction_bits) - 1))

  require 0 <= word <= batch_size, 0 <= k < group_size, -1024 <= base <= 1 << 56
  require at == ((phase + k * period) >> fraction_bits) & 1023

  claim at + max_lead <= last_start and 8 * (middle >> 3) + at == predicted(base, period, word + k)
}

proof fn predictions_are_a_period_apart(base: Int, period: Period, word: Int) {
  require word >= 0

  claim predicted(base, period, word + 1) - predicted(base, period, word)
    <= period / (1 << fraction_bits) + 1
}

proof fn window_has_samples(
  wire: [u8],
  piece: [u8],
  origin: Int,
  offset: Int,
  window: Window,
  at: u64,
) {
  require is_piece_of(wire, piece, origin),
    is_window_at(piece, offset, window),
    at + 64 < 8 * window_bytes

  claim is_picked(wire, origin, 8 * offset + at, samples_at(window, at), 8 * piece.size)

  (index, shift) = (Int(at) / 64, Int(at) % 64)
  model.loaded_bits_are_samples(piece, offset + 8 * index)
  model.loaded_bits_are_samples(piece, offset + 8 * (index + 1))
  prove every k in 0..64 {
    has_bit(samples_at(window, at), k) == is_high_at(wire, origin + 8 * offset + at + k)
  }
}

proof fn follower_is_next(
  wire: [u8],
  pattern: Stencil,
  origin: Int,
  start: Int,
  samples: u64,
  end: Int,
) {
  spec at = start + pattern.parts[pattern.parts.size - 1].offset

  require is_picked(wire, origin, at, samples, end)

  claim pattern.may_follow(
    wire,
    origin,
    start,
    start + pattern.span + pattern.idle_run(samples, pattern.last_part_span),
    end,
  )

  idle_run_by_bit(samples, pattern.settings.idles_high(), pattern.last_part_span)
}
