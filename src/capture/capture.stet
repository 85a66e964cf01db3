// Reads one channel of a logic analyzer's capture, from pieces of any size.
import ../sample_rate { SampleRate }
import ./csv { Csv }
import ./levels { Levels }
import ./sample_bytes { ChannelBit, add_samples }
import ./text { TextCapture }
import ./times { Timeline }
import ./vcd { Vcd }

// After a failure, `levels` has all that came before the bad line, and nothing more may be added.
pub type Capture { kind: Kind, pub levels: Levels = Levels() }

type Kind = bytes(ChannelBit) | text(TextCapture)

pub fn Capture.of_bytes(bit: ChannelBit) -> Capture { Capture { kind: :bytes(bit) } }

pub fn Capture.of_csv(take channel: List<u8>?, rate: SampleRate) -> Capture {
  Capture { kind: :text(TextCapture(:csv(Csv(channel, Timeline(rate))))) }
}

pub fn Capture.of_vcd(take channel: List<u8>?, rate: SampleRate) -> Capture {
  Capture { kind: :text(TextCapture(:vcd(Vcd(channel, Timeline(rate))))) }
}

pub fn Capture.add(edit self, piece: [u8]) {
  match edit @kind {
    :bytes(bit) => add_samples(piece, bit, edit @levels)
    :text(lines) => lines.add(piece, edit @levels)
  }
}

pub fn Capture.finish(edit self) {
  if edit @kind is :text(lines) { lines.finish(edit @levels) }
}
