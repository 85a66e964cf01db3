// The plain version of ../listing.stet, which the tuned one has to agree with.
import ./receiver { Reading }
import ./report { SampleRate }
import ./seconds { time_text }

const row_length = 16
const position_width = 12
const hex_digits: [u8] = "0123456789abcdef"

// The caller writes out `output` and `remarks` from time to time, and then clears them.
//
// A raw listing has only the decoded bytes in its output, and all its other lines in its remarks.
pub type Listing {
  is_raw: Bool,
  // With this, positions are shown as times in seconds.
  pub readonly time_rate: SampleRate?,
  pub readonly output: List<u8> = [],
  pub readonly remarks: List<Text> = [],
  pub readonly has_trouble: Bool = false,
  // The good words that are waiting to fill a row, and where the first of them starts.
  row: List<u8> = [],
  row_start: Size = 0,
}

pub fn Listing.new(is_raw: Bool, time_rate: SampleRate?) -> Listing {
  Listing { is_raw, time_rate }
}

pub fn Listing.clear(edit self) {
  @output.clear()
  @remarks.clear()
}

pub fn Listing.add(edit self, reading: Reading) {
  if @is_raw and reading.kind is :word { @output.push(reading.value) }
  if not reading.is_good_word() {
    @warn(@flag(reading))
  } else if not @is_raw {
    if @row.is_empty() { @row_start = reading.start }
    @row.push(reading.value)
    if @row.size == row_length { @end_row() }
  }
}

pub fn Listing.say(edit self, line: Str) {
  @end_row()
  if @is_raw {
    @remarks.push(line)
  } else {
    @output.extend(line)
    @output.push('\n')
  }
}

pub fn Listing.warn(edit self, line: Str) {
  @has_trouble = true
  @say(line)
}

pub fn Listing.end_row(edit self) {
  if @row.is_empty() { return }

  // Each word takes three columns in hex, and then one as a character.
  var cells = [u8(' '); 4 * row_length + 3]
  for i, value in @row {
    cells[3 * i + 2] = hex_digits[value >> 4]
    cells[3 * i + 3] = hex_digits[value & 15]
    cells[3 * row_length + 3 + i] = if value is ' '..='~' { value } else { '.' }
  }

  @output.extend(@position(@row_start))
  @output.extend(cells[..3 * row_length + 3 + @row.size])
  @output.push('\n')
  @row.clear()
}

fn Listing.position(self, sample: Size) -> Text {
  shown = if @time_rate is some(rate) { time_text(sample, rate) } else { "{sample}" }
  shown.pad_start(position_width)
}

fn Listing.flag(self, reading: Reading) -> Text {
  var faults = List<Str>()
  if reading.has_no_start_edge { faults.push("no start edge") }
  if reading.has_bad_parity { faults.push("bad parity") }
  if reading.has_bad_stop { faults.push("bad stop bit") }
  if reading.stray_edges > 0 { faults.push("bad timing") }
  if reading.kind is :glitch { faults.push("glitch") }
  if reading.kind is :cut_short { faults.push("cut short") }
  value = if reading.kind is :word { reading.value.hex(2) } else { "--" }
  line = "{@position(reading.start)}  {value}  ! {faults.join(", ")}"
  shares_its_time = @time_rate is some(rate) and rate > 1_000_000
  needs_sample = shares_its_time and (reading.has_bad_stop or reading.has_bad_parity)
  if needs_sample { "{line} (sample {reading.start})" } else { line }
}
