// A capture whose rows have a time, and then a field for each channel.
import ./choice { Choice }
import ./fault { Fault }
import ./levels { Step }
import ./times { Timeline, parse_seconds }

const blanks = ascii_set(" \t")
const padding = ascii_set(" \t\"")

pub type Csv { wanted: List<u8>?, timeline: Timeline, columns: Columns? = none }

data Columns { count: Size, chosen: Size }

pub fn Csv.new(take wanted: List<u8>?, timeline: Timeline) -> Csv { Csv { wanted, timeline } }

pub fn Csv.has_header(self) -> Bool { @columns is not none }

// Returns none unless the line is a row.
pub fn Csv.read_line(edit self, line: [u8]) -> Step? {
  if line.has('\r') { return @read_line(line.replace("\r", "")) }
  text = line.trim_chars(blanks)
  if text.first() is none | some(';' | '#') { return none }
  columns = @columns else {
    @columns = read_header(text, @wanted)
    return none
  }

  (time, level) = time_and_level(text, columns)
  is_high = match level.trim_chars(padding) {
    ['0'] => false
    ['1'] => true
    else => fail Fault.bad_level
  }

  Step { sample: @timeline.advance(parse_seconds(time.trim_chars(padding))), is_high }
}

fn read_header(line: [u8], wanted: List<u8>?) -> Columns {
  names = quoted_fields(line).map(field => field.trim_chars(padding))
  if names[0].to_float() is not none { fail Fault.no_header }
  var choice = Choice<Size>(wanted)
  for column in 1..names.size { choice.offer(column, [], [names[column]]) }
  Columns { count: names.size, chosen: choice.id() }
}

// The other channels may hold stray quotes, so quotes only count if there are too many commas.
fn time_and_level(row: [u8], columns: Columns) -> ([u8], [u8]) {
  var fields = row.split(',').list()
  if fields.size > columns.count { fields = quoted_fields(row) }
  if fields.size != columns.count { fail Fault.field_count }
  (fields[0], fields[columns.chosen])
}

// Splits a line at its commas, apart from those inside a quoted field.
fn quoted_fields(line: [u8]) -> List<[u8]> {
  var fields = List<[u8]>(), start = 0, first = line.skip(0, blanks), is_inside = false
  for at, byte in line {
    if byte == '"' and line[first] == '"' { is_inside = not is_inside }
    if byte == ',' and not is_inside {
      fields.push(line[start..at])
      (start, first) = (at + 1, line.skip(at + 1, blanks))
    }
  }

  fields.push(line[start..])
  fields
}
