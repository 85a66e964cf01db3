// Lays out what was read, for a person or for another program.
import ./model { as_spec }
import ./readings { Readings }
import ./receiver { Reading }
import ./seconds { time_text }
import ./unit { Unit }

const row_length = 16
const position_width = 12
const hex_digits: [u8] = "0123456789abcdef"

// After its position, a row has three columns for each word in hex, and then one for each as a
// character.
const text_column = 3 * row_length + 3
const full_row_size = position_width + text_column + row_length + 1

// A narrow position fits its column.
const first_wide_position = 1_000_000_000_000
type Narrow = Int where 0 <= it < first_wide_position

// The caller writes out `output` and `remarks` from time to time, and then clears them.
//
// A raw listing has only the decoded bytes in its output, and all its other lines in its remarks.
pub type Listing {
  is_raw: Bool,
  pub readonly unit: Unit,
  pub readonly output: List<u8> = [],
  pub readonly remarks: List<Text> = [],
  pub readonly has_trouble: Bool = false,
  // The good words that are waiting to fill a row, and where the first of them starts.
  row: List<u8> = [],
  row_start: Size = 0,
}

pub fn Listing.new(is_raw: Bool, unit: Unit = :samples) -> Listing { Listing { is_raw, unit } }

pub fn Listing.clear(edit self) {
  @output.clear()
  @remarks.clear()
}

pub fn Listing.add(edit self, reading: Reading) {
  claim @has_trouble == (old @has_trouble or not reading.is_good_word())

  if @is_raw and reading.kind is :word { @output.push(reading.value) }
  if not reading.is_good_word() {
    if @is_raw { return @warn(flag(reading, @unit)) }
    @has_trouble = true
    @end_row()
    add_flag(reading, @unit, edit @output)
    @output.push('\n')
  } else if not @is_raw {
    if @row.is_empty() { @row_start = reading.start }
    @row.push(reading.value)
    if @row.size == row_length { @end_row() }
  }
}

pub fn Listing.add_all(edit self, readings: Readings) {
  // Each reading that has anything wrong with it gets a line, and is noted as trouble.
  claim every reading in readings.list() {
    if not reading.is_good_word() {
      @has_trouble and any add_flag(shown) returned _ { as_spec(shown) == reading }
    }
  }

  proof readings.bad_readings_are_flagged()
  var first = 0
  for i, flagged in readings.flagged {
    invariant every earlier in readings.flagged[..i] {
      earlier.reading.is_good_word()
        or (@has_trouble and any add_flag(shown) returned _ { shown == earlier.reading })
    }

    @add_good_words(readings, first, flagged.index)
    @add(flagged.reading)
    first = flagged.index + 1
  }

  @add_good_words(readings, first, readings.size())
}

fn Listing.add_good_words(edit self, readings: Readings, first: Size, end: Size) {
  if first == end { return }
  if @is_raw { return @output.extend(readings.values[first..end]) }

  last_start = readings.start_of(end - 1)
  var at = first
  while at < end {
    row_count = (end - at) / row_length
    start = readings.start_of(at)
    if @row.is_empty()
        and row_count > 0
        and @unit is :samples
        and last_start < min(start + (1 << 32), first_wide_position) {
      size = @output.size
      @output.grow_by(row_count * full_row_size, 0)
      write_full_rows(readings.values[at..], readings.low_starts[at..], start, edit @output[size..])
      at += row_count * row_length
    } else {
      @add(Reading { start, value: readings.values[at] })
      at += 1
    }
  }
}

// What one column of a full row shows, and of which word. These begin at the first hex digit.
type Cell = high_digit | low_digit | space | character

const cell_kinds: [u8; 64] = by_column(column => Int(cell_at(column).0))
const cell_words: [u8; 64] = by_column(column => cell_at(column).1)

fn by_column(value_at: fn(Size) -> Int) -> [u8; 64] {
  var values = [u8(0); 64]
  for column in 0..64 { values[column] = u8(value_at(column)) }
  values
}

fn cell_at(column: Size) -> (Cell, Int) {
  if column > 3 * row_length { return (:character, column - 3 * row_length - 1) }
  if column == 3 * row_length { (:space, 0) } else { (Cell.all[column % 3], column / 3) }
}

// Fills `output` with rows, whose first word is at `start`. Nearly all of a row is one vector.
simd fn write_full_rows(values: [u8], low_starts: [u32], start: Size, edit output: [u8]) {
  var words = [u8(0); row_length], cells = [u8(0); 64]
  for i in 0..output.size / full_row_size {
    at = i * row_length
    row_values = values[at..at + row_length]
    for k in 0..row_length { words[k] = row_values[k] }
    for k in 0..64 { cells[k] = words[cell_words[k] & 15] }
    for k in 0..64 {
      kind = cell_kinds[k]
      digit = hex_digit(if kind == u8(Int(Cell.high_digit)) { cells[k] >> 4 } else { cells[k] })
      shown = if kind == u8(Int(Cell.character)) { printable(cells[k]) } else { digit }
      cells[k] = if kind == u8(Int(Cell.space)) { ' ' } else { shown }
    }

    edit row = output[i * full_row_size..][..full_row_size]
    write_position(start + Int(low_starts[at] -% low_starts[0]), edit row)
    for k in 0..64 { row[position_width + 2 + k] = cells[k] }
    row[full_row_size - 2] = printable(row_values[row_length - 1])
    row[full_row_size - 1] = '\n'
  }
}

inline fn hex_digit(value: u8) -> u8 { hex_digits[value & 15] }

inline fn printable(value: u8) -> u8 {
  if value -% ' ' <= '~' - ' ' { value } else { '.' }
}

// Each number's digits, one in a byte, with the first in the lowest.
const three_digits: [u32; 1000] = list_digits()

fn list_digits() -> [u32; 1000] {
  var digits = [u32(0); 1000]
  for n in 0..1000 {
    digits[n] = u32((n / 100) | ((n / 10 % 10) << 8) | ((n % 10) << 16))
  }

  digits
}

// Writes a position in its column, and four spaces after it.
inline fn write_position(position: Narrow, edit row: [u8]) {
  require row.size >= 16

  millions = u32(position / 1_000_000)
  ones = u32(position % 1_000_000)
  third = u64(three_digits[ones / 1000])
  high =
    u64(three_digits[millions / 1000]) | (u64(three_digits[millions % 1000]) << 24) | (third <<% 48)
  low = (third >> 16) | (u64(three_digits[ones % 1000]) << 8)

  // A digit is a space with one more bit, which is set from the first digit that isn't 0.
  spaces: u64 = 0x2020_2020_2020_2020
  low_shown = if high == 0 { from_lowest_bit(low | (1 << 24)) } else { u64.max_value() }
  row.store_le64(0, high | spaces | (from_lowest_bit(high) & (spaces >> 1)))
  row.store_le64(8, low | spaces | (low_shown & 0x1010_1010))
}

inline fn from_lowest_bit(bits: u64) -> u64 { bits | (0 -% bits) }

pub fn Listing.say(edit self, line: Str) {
  @end_row()
  if @is_raw {
    @remarks.push(line)
  } else {
    @output.extend(line)
    @output.push('\n')
  }
}

pub fn Listing.warn(edit self, line: Str) {
  @has_trouble = true
  @say(line)
}

pub fn Listing.end_row(edit self) {
  if @row.is_empty() { return }

  var cells = [u8(' '); text_column + row_length]
  for i, value in @row {
    cells[3 * i + 2] = hex_digit(value >> 4)
    cells[3 * i + 3] = hex_digit(value)
    cells[text_column + i] = printable(value)
  }

  add_position(@row_start, @unit, edit @output)
  @output.extend(cells[..text_column + @row.size])
  @output.push('\n')
  @row.clear()
}

fn add_position(sample: Size, unit: Unit, edit line: List<u8>) {
  match unit {
    :seconds(rate) => line.extend(time_text(sample, rate).pad_start(position_width))
    :samples if sample >= first_wide_position => line.extend_number(sample, 10)
    :samples => {
      var column = [u8(0); 16]
      write_position(sample, edit column)
      line.extend(column[..position_width])
    }
  }
}

fn add_flag(reading: Reading, unit: Unit, edit line: List<u8>) {
  add_position(reading.start, unit, edit line)
  if reading.kind is :word {
    line.extend([' ', ' ', hex_digit(reading.value >> 4), hex_digit(reading.value), ' ', ' ', '!'])
  } else {
    line.extend("  --  !")
  }

  // There's always a fault, and the last one's comma is taken off.
  if reading.has_no_start_edge { line.extend(" no start edge,") }
  if reading.has_bad_parity { line.extend(" bad parity,") }
  if reading.has_bad_stop { line.extend(" bad stop bit,") }
  if reading.stray_edges > 0 { line.extend(" bad timing,") }
  if reading.kind is :glitch { line.extend(" glitch,") }
  if reading.kind is :cut_short { line.extend(" cut short,") }
  _ = line.pop()

  // Rule 2. These words need their exact sample, even where a time can't give it.
  if (reading.has_bad_parity or reading.has_bad_stop) and not unit.is_exact() {
    line.extend(" (sample {reading.start})")
  }
}

fn flag(reading: Reading, unit: Unit = :samples) -> Text {
  var line = List<u8>()
  line.reserve(full_row_size)
  add_flag(reading, unit, edit line)
  line.into_text() else panic("it's all ASCII")
}
