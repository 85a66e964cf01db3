// Reads words that come at a steady period, as they do from a device that's kept busy.
//
// Their starts can be predicted, so no word waits for the one before it, and eight at a time are
// picked out of two vectors of samples. Each prediction is checked: a word only counts if the first
// edge after it is where the next was taken to start.
part of stencil

// A period is in samples, with this many bits of fraction.
const fraction_bits = 16

// A group of words is picked from one window, which needs room for a machine word past their end.
const group_size = 8
const window_bytes = 128
const max_span = 116
const max_period = max_span << fraction_bits

// The most samples that are searched for a start edge.
const max_lead: u64 = 15

type Period = Int where 0 < it <= max_period
type Window = [u64; window_bytes / 8]

// Returns none if the words are too long or too far apart for a train.
fn Stencil.average_period(self, samples: Size, words: Size) -> Period? {
  claim if result is some(period) { suits_a_train(@span, period) }

  if @span > max_span or samples > words * (@span + 32) { return none }
  Period.of((samples << fraction_bits) / words)
}

fn keeps_to(period: Period, starts: [Int]) -> Bool {
  for i in 0..starts.size by group_size {
    if (starts[0] + ((i * period) >> fraction_bits) - starts[i]).abs() > 2 { return false }
  }

  true
}

// How many words from `start` on, in whole groups, have their windows inside the piece.
fn Stencil.room_for_train(self, piece: [u8], start: Size, period: Period) -> Size {
  claim result % group_size == 0

  room = 8 * (piece.size - window_bytes) - start
  if room < 0 or start < @half_bit { return 0 }
  ((min(room, 1 << 20) << fraction_bits) / (group_size * period) + 1) * group_size
}

// It's like `read_scattered`, but there has to be room for `most` words.
simd fn Stencil.read_train(
  self,
  piece: [u8],
  start: Size,
  period: Period,
  most: Size,
  edit batch: Batch,
  origin: Size = 0,
  wire: Whole = model.unnamed(),
) -> Size {
  require 0 < most <= batch_size
  proved require most % group_size == 0 and suits_a_train(@span, period)
  spec applies = is_piece_of(wire, piece, origin)
  claim if applies and is_start_edge(wire, @settings, origin + start) {
    @has_read(wire, batch, origin, start, result) and result <= max(start, 8 * piece.size - 1)
  }

  var steps = [u64(0); group_size], followers = [0; batch_size]
  for k in 0..group_size { steps[k] = u64(k * period) }
  var count = most
  spec base = start - @half_bit
  for i in 0..most.ceil_div(row_size) {
    invariant count == most
    invariant if applies {
      every j in 0..min(i * row_size, most) {
        @is_sure_of(wire, origin + batch.starts[j], batch.values[j])
          and @may_follow(wire, origin, batch.starts[j], followers[j], 8 * piece.size)
      }
    }

    first = i * row_size
    var origins = [0; row_size / group_size]
    var starts = [u64(0); row_size]
    var samples = [u64(0); row_size]

    // The search for each start edge begins in the middle of the stop bit before it.
    for group in 0..row_size / group_size {
      word = min(first + group * group_size, most - group_size)
      distance = word * period
      middle = start - @half_bit + (distance >> fraction_bits)
      origins[group] = middle >> 3
      phase = u64(((middle & 7) << fraction_bits) + (distance & ((1 << fraction_bits) - 1)))
      window = window_at(piece, origins[group])
      for k in 0..group_size {
        invariant every lane in 0..group * group_size + k {
          starts[lane] <= last_start
            and (first + lane >= most
              or is_near(lane_start(origins, starts, lane), predicted(base, period, first + lane)))
        }

        at = ((phase + steps[k]) >> fraction_bits) & 1023
        proof search_begins_where_predicted(base, period, word, k, at)
        starts[group * group_size + k] = at + min(@idle_run(samples_at(window, at), 0), max_lead)
      }
    }

    row = @read_row(piece, origins, starts, edit samples, origin, wire)
    for group in 0..row_size / group_size {
      invariant every j in 0..min(first + group * group_size, most) {
        is_near(batch.starts[j], predicted(base, period, j))
      }

      invariant every lane in 0..group * group_size {
        first + lane < batch_size
          and batch.starts[first + lane] == lane_start(origins, starts, lane)
      }

      invariant if applies {
        every j in 0..min(first + group * group_size, most) {
          (j >= first or @is_sure_of(wire, origin + batch.starts[j], batch.values[j]))
            and @may_follow(wire, origin, batch.starts[j], followers[j], 8 * piece.size)
        }
      }

      for k in 0..group_size {
        invariant if applies {
          every j in 0..min(first + group * group_size + k, most) {
            (j >= first or @is_sure_of(wire, origin + batch.starts[j], batch.values[j]))
              and @may_follow(wire, origin, batch.starts[j], followers[j], 8 * piece.size)
          }
        }

        lane = group * group_size + k
        word_start = 8 * origins[group] + Int(starts[lane])
        batch.starts[first + lane] = word_start
        followers[first + lane] =
          word_start + @span + Int(@idle_run(samples[lane], @last_part_span))
        proof if applies {
          follower_is_next(wire, self, origin, word_start, samples[lane], 8 * piece.size)
        }
      }
    }

    bad = @decode(row, edit batch.values[first..first + row_size])
    proof if applies {
      words_at(wire, origin, origins, starts)
        .are_sure(self, row, batch, first, bad.trailing_zeros())
    }

    if bad != 0 {
      count = min(first + bad.trailing_zeros(), most)
      break
    }
  }

  if batch.starts[0] != start { count = 0 }
  spec checked = count
  for i in 1..count {
    invariant count == checked and every j in 1..i { batch.starts[j] == followers[j - 1] }

    if batch.starts[i] != followers[i - 1] {
      count = i
      break
    }
  }

  // A run of 64 only means that no edge was seen. Words a period apart never have such a gap.
  prove every j in 0..count - 1 {
    followers[j] == batch.starts[j + 1] and followers[j] - batch.starts[j] != @span + 64
  } by {
    predictions_are_a_period_apart(base, period, j)
  }

  if count > 0 and followers[count - 1] - batch.starts[count - 1] == @span + 64 { count -= 1 }
  batch.count = count
  next = if count == 0 { start } else { followers[count - 1] }
  proof if applies and is_start_edge(wire, @settings, origin + start) {
    sure_words_are_good(wire, self, batch, origin, next, count)
  }

  next
}

// Puts a word in each lane, given where its group's window is and where it starts in that. It
// leaves each word's last part in `samples`.
inline fn Stencil.read_row(
  self,
  piece: [u8],
  origins: [Int; row_size / group_size],
  starts: [u64; row_size],
  edit samples: [u64; row_size],
  origin: Size,
  wire: Whole,
) -> Row {
  proved require @span <= max_span and every start in starts { start <= last_start }
  spec applies = is_piece_of(wire, piece, origin)
  spec words = words_at(wire, origin, origins, starts)
  spec end = 8 * piece.size
  claim if applies { words.are_in(result, self, @parts.size) }
  claim if applies {
    words.are_picked(samples, row_size, @parts[@parts.size - 1].offset, end)
  }

  var row = Row {}
  for done, part in @parts {
    // Each lane has taken the earlier parts of its word.
    invariant if applies { words.are_in(row, self, done) }
    invariant if applies and done > 0 {
      words.are_picked(samples, row_size, @parts[done - 1].offset, end)
    }

    for group in 0..row_size / group_size {
      invariant if applies {
        words.are_picked(samples, group * group_size, part.offset, end)
      }

      window = window_at(piece, origins[group])
      for k in 0..group_size {
        invariant if applies {
          words.are_picked(samples, group * group_size + k, part.offset, end)
        }

        at = starts[group * group_size + k] + u64(part.offset)
        samples[group * group_size + k] = samples_at(window, at)
        proof if applies {
          window_has_samples(wire, piece, origin, origins[group], window, at)
        }
      }
    }

    spec before = row
    row.add(part, samples)
    proof if applies { words.take_a_part(self, done, before, samples, row) }
  }

  row
}

inline fn window_at(piece: [u8], offset: Int) -> Window {
  claim is_window_at(piece, offset, result)

  bytes = piece[offset..offset + window_bytes]
  var window = [u64(0); window_bytes / 8]
  for k in 0..window_bytes / 8 { window[k] = bytes.load_le64(8 * k) }
  window
}

// Returns 64 samples from any position on.
inline fn samples_at(window: Window, at: u64) -> u64 {
  (index, shift) = (at >> 6, Int(at & 63))
  (window[Int(index & 15)] >> shift) | ((window[Int((index + 1) & 15)] <<% 1) <<% (63 - shift))
}

// Counts the idle samples after the first `skipped`.
inline fn Stencil.idle_run(self, samples: u64, skipped: Rotation) -> u64 {
  u64(((samples ^ steady(@settings.idles_high())) >> skipped).trailing_zeros())
}
