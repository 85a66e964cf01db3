// A capture that has a byte for each sample, and a channel in each bit.
import ../edges { steady }
import ./levels { Levels, Step }

pub type ChannelBit = Int where 0 <= it <= 7

pub fn bit_named(channel: Str) -> ChannelBit? { ChannelBit.of(try channel.parse_digits(10)) }

// Adds the next samples.
pub fn add_samples(piece: [u8], bit: ChannelBit, edit levels: Levels) {
  origin = levels.end
  var at: Size = 0
  while at < piece.size {
    is_high = (piece[at] >> bit) & 1 == 1
    levels.add(Step { sample: origin + at, is_high })
    at = end_of_run(piece, at, bit, is_high)
    levels.add(Step { sample: origin + at - 1 })
  }
}

// Passes over the samples that stay at one level, a machine word at a time where it can.
fn end_of_run(piece: [u8], start: Size, bit: ChannelBit, is_high: Bool) -> Size {
  lowest_bits: u64 = 0x0101_0101_0101_0101
  var at = start
  while at + 8 <= piece.size {
    others = ((piece.load_le64(at) ^ steady(is_high)) >> bit) & lowest_bits
    if others != 0 { return at + others.trailing_zeros() / 8 }
    at += 8
  }

  while at < piece.size and ((piece[at] >> bit) & 1 == 1) == is_high { at += 1 }
  at
}
