// A capture that has a byte for each sample, and a channel in each bit.
import ../edges { steady }
import ./levels { Levels, Step }

pub type ChannelBit = Int where 0 <= it <= 7

pub fn bit_named(channel: Str) -> ChannelBit? { ChannelBit.of(try channel.parse_digits(10)) }

// Adds the next samples.
pub fn add_samples(piece: [u8], bit: ChannelBit, edit levels: Levels) {
  origin = levels.end
  var at: Size = 0
  while at < piece.size {
    is_high = (piece[at] >> bit) & 1 == 1
    levels.add(Step { sample: origin + at, is_high })
    at = end_of_run(piece, at, bit, is_high)
    levels.add(Step { sample: origin + at - 1 })
  }
}

// Passes over the samples that stay at one level, a machine word at a time where it can.
fn end_of_run(piece: [u8], start: Size, bit: ChannelBit, is_high: Bool) -> Size {
  require start <= piece.size
  claim start <= result <= piece.size
  claim every at in start..result { has_bit(piece[at], bit) == is_high }
  claim result == piece.size or has_bit(piece[result], bit) != is_high

  var at = start
  while at + 8 <= piece.size {
    others = other_samples(piece[at..at + 8], bit, is_high)
    if others != 0 { return at + others.trailing_zeros() / 8 }
    at += 8
  }

  while at < piece.size and ((piece[at] >> bit) & 1 == 1) == is_high { at += 1 }
  at
}

// Returns a byte for each of eight samples, which is 1 unless it's at the given level.
inline fn other_samples(samples: [u8], bit: ChannelBit, is_high: Bool) -> u64 {
  require samples.size == 8
  claim every k in 0..8 {
    if 8 * k <= result.trailing_zeros() {
      (has_bit(samples[k], bit) == is_high) == (k < result.trailing_zeros() / 8)
    }
  }

  ((samples.load_le64(0) ^ steady(is_high)) >> bit) & 0x0101_0101_0101_0101
}
