// Reads one channel of a logic analyzer's capture, from pieces of any size.
import ./levels { Levels }
import ./sample_bytes { ChannelBit, add_samples }

pub type Capture { bit: ChannelBit, pub levels: Levels = Levels() }

pub fn Capture.of_bytes(bit: ChannelBit) -> Capture { Capture { bit } }

pub fn Capture.add(edit self, piece: [u8]) { add_samples(piece, @bit, edit @levels) }
