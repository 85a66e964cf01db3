// Reads words that come at a steady period, as they do from a device that's kept busy.
//
// Their starts can be predicted, so no word waits for the one before it, and eight at a time are
// picked out of two vectors of samples. Each prediction is checked: a word only counts if the first
// edge after it is where the next was taken to start.
part of stencil

// A period is in samples, with this many bits of fraction.
const fraction_bits = 16

// A group of words is picked from one window, which needs room for a machine word past their end.
const group_size = 8
const window_bytes = 128
const max_period = 116 << fraction_bits

// The most samples that are searched for a start edge.
const max_lead: u64 = 15

type Period = Int where 0 < it <= max_period
type Window = [u64; window_bytes / 8]

// Returns none if the words are too long or too far apart for a train.
fn Stencil.average_period(self, samples: Size, words: Size) -> Period? {
  if samples > words * (@span + 32) { return none }
  Period.of((samples << fraction_bits) / words)
}

fn keeps_to(period: Period, starts: [Int]) -> Bool {
  for i in 0..starts.size by group_size {
    if (starts[0] + ((i * period) >> fraction_bits) - starts[i]).abs() > 2 { return false }
  }

  true
}

// How many words from `start` on, in whole groups, have their windows inside the piece.
fn Stencil.room_for_train(self, piece: [u8], start: Size, period: Period) -> Size {
  room = 8 * (piece.size - window_bytes) - start
  if room < 0 or start < @half_bit { return 0 }
  ((min(room, 1 << 20) << fraction_bits) / (group_size * period) + 1) * group_size
}

// It's like `read_scattered`, but there has to be room for `most` words.
simd fn Stencil.read_train(
  self,
  piece: [u8],
  start: Size,
  period: Period,
  most: Size,
  edit batch: Batch,
) -> Size {
  require 0 < most <= batch_size

  var steps = [u64(0); group_size], followers = [0; batch_size]
  for k in 0..group_size { steps[k] = u64(k * period) }
  var count = most
  for first in 0..most by row_size {
    var origins = [0; row_size / group_size]
    var starts = [u64(0); row_size]
    var samples = [u64(0); row_size]

    // The search for each start edge begins in the middle of the stop bit before it.
    for group in 0..row_size / group_size {
      distance = min(first + group * group_size, most - group_size) * period
      middle = start - @half_bit + (distance >> fraction_bits)
      origins[group] = middle >> 3
      phase = u64(((middle & 7) << fraction_bits) + (distance & ((1 << fraction_bits) - 1)))
      window = window_at(piece, origins[group])
      for k in 0..group_size {
        at = ((phase + steps[k]) >> fraction_bits) & 1023
        starts[group * group_size + k] = at + min(@idle_run(samples_at(window, at), 0), max_lead)
      }
    }

    var row = Row {}
    for part in @parts {
      for group in 0..row_size / group_size {
        window = window_at(piece, origins[group])
        for k in 0..group_size {
          samples[group * group_size + k] =
            samples_at(window, starts[group * group_size + k] + u64(part.offset))
        }
      }

      row.add(part, samples)
    }

    for group in 0..row_size / group_size {
      for k in 0..group_size {
        lane = group * group_size + k
        word_start = 8 * origins[group] + Int(starts[lane])
        batch.starts[first + lane] = word_start
        followers[first + lane] =
          word_start + @span + Int(@idle_run(samples[lane], @last_part_span))
      }
    }

    bad = @decode(row, edit batch.values[first..first + row_size])
    if bad != 0 {
      count = min(first + bad.trailing_zeros(), most)
      break
    }
  }

  if batch.starts[0] != start { count = 0 }
  for i in 1..count {
    if batch.starts[i] != followers[i - 1] {
      count = i
      break
    }
  }

  // A run of 64 only means that no edge was seen. Words a period apart never have such a gap.
  if count > 0 and followers[count - 1] - batch.starts[count - 1] == @span + 64 { count -= 1 }
  batch.count = count
  if count == 0 { start } else { followers[count - 1] }
}

inline fn window_at(piece: [u8], offset: Int) -> Window {
  bytes = piece[offset..offset + window_bytes]
  var window = [u64(0); window_bytes / 8]
  for k in 0..window_bytes / 8 { window[k] = bytes.load_le64(8 * k) }
  window
}

// Returns 64 samples from any position on.
inline fn samples_at(window: Window, at: u64) -> u64 {
  (index, shift) = (at >> 6, Int(at & 63))
  (window[Int(index & 15)] >> shift) | ((window[Int((index + 1) & 15)] <<% 1) <<% (63 - shift))
}

// Counts the idle samples after the first `skipped`.
inline fn Stencil.idle_run(self, samples: u64, skipped: Rotation) -> u64 {
  u64(((samples ^ steady(@settings.idles_high())) >> skipped).trailing_zeros())
}
