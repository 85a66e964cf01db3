// Writes a wire out as an analyzer would, with other channels that do as they like.
import random

// Each sample is true if it's high.
pub data Wire { samples: List<Bool> }

pub fn Wire.of(bits: [u8]) -> Wire {
  Wire { samples: List.filled_by(8 * bits.size, at => (bits[at / 8] >> (at % 8)) & 1 == 1) }
}

// Often drops some samples from either end.
pub fn Wire.any_part(self, edit rng: random.Rng) -> Wire {
  end = @samples.size - rng.below(2) * rng.below(@samples.size / 2 + 1)
  start = rng.below(2) * rng.below(end / 4 + 1)
  Wire { samples: copy @samples[start..end] }
}

// Returns its packed bits, and how many times the last sample was repeated to fill a byte.
pub fn Wire.packed(self) -> (List<u8>, Size) {
  var bits = List.filled(@samples.size.ceil_div(8), u8(0))
  for at in 0..8 * bits.size {
    if @samples[min(at, @samples.size - 1)] { bits[at / 8] |= u8(1) << (at % 8) }
  }

  padding = 8 * bits.size - @samples.size
  (bits, padding)
}

pub fn as_bytes(wire: Wire, bit: Int, edit rng: random.Rng) -> List<u8> {
  mask = u8(1) << bit
  var bytes = rng.bytes(wire.samples.size)
  for at, edit byte in bytes {
    byte = if wire.samples[at] { byte | mask } else { byte & ~mask }
  }

  bytes
}
