// Writes a wire out as an analyzer would, with other channels that do as they like.
import random

// Each sample is true if it's high.
pub data Waveform { samples: List<Bool> }

pub fn Waveform.of(bits: [u8]) -> Waveform {
  Waveform { samples: List.filled_by(8 * bits.size, at => (bits[at / 8] >> (at % 8)) & 1 == 1) }
}

// Often drops some samples from either end.
pub fn Waveform.any_part(self, edit rng: random.Rng) -> Waveform {
  end = @samples.size - rng.below(2) * rng.below(@samples.size / 2 + 1)
  start = rng.below(2) * rng.below(end / 4 + 1)
  Waveform { samples: copy @samples[start..end] }
}

// Returns its packed bits, and how many times the last sample was repeated to fill a byte.
pub fn Waveform.packed(self) -> (List<u8>, Size) {
  var bits = List.filled(@samples.size.ceil_div(8), u8(0))
  for at in 0..8 * bits.size {
    if @samples[min(at, @samples.size - 1)] { bits[at / 8] |= u8(1) << (at % 8) }
  }

  padding = 8 * bits.size - @samples.size
  (bits, padding)
}

pub fn as_bytes(waveform: Waveform, bit: Int, edit rng: random.Rng) -> List<u8> {
  mask = u8(1) << bit
  var bytes = rng.bytes(waveform.samples.size)
  for at, edit byte in bytes {
    byte = if waveform.samples[at] { byte | mask } else { byte & ~mask }
  }

  bytes
}

// A time in nanoseconds, and the wire's level from then on.
data Entry { time: Int, is_high: Bool }

// The wire has a sample each microsecond, from time 0. Each later time is anywhere that rounds to
// its sample. Some entries change nothing, and some are overruled by the next.
fn Waveform.entries(self, edit rng: random.Rng) -> List<Entry> {
  var entries = List<Entry>()
  for at, is_high in @samples {
    is_needed = at == 0 or at == @samples.size - 1 or is_high != @samples[at - 1]
    if not is_needed and rng.below(200) > 0 { continue }
    time = if at == 0 {
      0
    } else {
      1000 * at + [-500, 0, 499, rng.below(1000) - 500][rng.below(4)]
    }

    if rng.below(10) == 0 { entries.push(Entry { time, is_high: not is_high }) }
    entries.push(Entry { time, is_high })
  }

  entries
}

fn one_of(choices: [Str], edit rng: random.Rng) -> Text { choices[rng.below(choices.size)] }

// The wire is the column RX.
pub fn as_csv(waveform: Waveform, edit rng: random.Rng) -> Text {
  origin = [0, -1_234_567, 1_799_314_249_000_000_321][rng.below(3)]
  ending = one_of(["\n", "\r\n"], edit rng)
  var text = one_of(["", "\u{feff}", "; Made up\n"], edit rng) + "Time [s], \"TX\", \"RX\", Volts"
  for entry in waveform.entries(edit rng) {
    time = origin + entry.time
    (sign, size) = (if time < 0 { "-" } else { "" }, time.abs())
    fixed = "{sign}{size / 1_000_000_000}.{(size % 1_000_000_000).zero_pad(9)}"
    seconds = one_of([fixed, "{fixed}0000009", "{time}e-9", " \"{time}000E-12\" "], edit rng)
    other = one_of(["0", "1", "", "3.3", "\"1,0\"", "#"], edit rng)
    text.add("{ending}{seconds},{other},{Int(entry.is_high)},{other}")
    if rng.below(20) == 0 { text.add(ending + one_of(["", "# 0,0,0,0", ";"], edit rng)) }
  }

  text + one_of(["", ending], edit rng)
}

// Any value that a simulator may give a variable other than the wire, and then its code.
fn other_change(edit rng: random.Rng) -> Text {
  letters = "01xzuwlh-XZUWLH".char_list()
  digits = List.filled_by(rng.between(1, 8), _ => "{letters[rng.below(letters.size)]}").join("")
  string = one_of(["IDLE", "", "#0", "0#1", "$end", "a\\040b", "é"], edit rng)
  value = one_of([digits[..1], "b{digits} ", "B{digits} ", "s{string} ", "S{string} "], edit rng)
  value + one_of(["!", "$", "#2", "s", "#"], edit rng)
}

// The wire is top.uart.rx.
pub fn as_vcd(waveform: Waveform, edit rng: random.Rng) -> Text {
  (timescale, units_in_ns) = [("1 ns", 1), ("100ps", 10), ("1 fs", 1_000_000)][rng.below(3)]
  origin = [0, 1_799_314_249_000_000_321][rng.below(2)]
  var text = "$version 1 $end $timescale {timescale} $end $scope module top $end "
    + "$var wire 1 ! rx $end $scope module uart $end $var wire 1 #1 rx $end "
    + "$var reg 8 $ data [7:0] $end $upscope $end $upscope $end $enddefinitions $end "
  for entry in waveform.entries(edit rng) {
    other = one_of(["", "0!", "1!", "x#1", "b1z0 $", "1#11", "$comment #0 0#1 $end"], edit rng)
    change = one_of(["{Int(entry.is_high)}#1", "b{Int(entry.is_high)} #1"], edit rng)
    text.add("#{i128(origin + entry.time) * units_in_ns} {change} {other} ")
    text.add("{other_change(edit rng)} ")
  }

  var spaced = ""
  for word in text.words() {
    spaced.add(word + one_of([" ", " ", "\n", "\r\n", "\t"], edit rng))
  }

  spaced
}
