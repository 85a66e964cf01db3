// Writes what a device sends as a plain capture, so that a test can show the bytes and not the
// edges.
import ../bench { record, scanned }
import ../make { Plan }
import ../settings { Polarity }

// Returns the times of the edges, with the first start bit at `start`. The bit time has the same
// unit.
pub fn edges_of(plan: Plan, values: [u8], start: Int) -> List<Int> {
  // With no margin, the first edge is recorded a sample late, and the rest are on time.
  scanner = scanned(record(Plan { ..plan, margin: 0.0 }, values).samples)
  [start] + scanner.stretch().edges[1..].map(edge => start + edge)
}

// The wire begins high.
pub fn level_at(time: Int, edges: [Int]) -> Int { 1 - edges.count(edge => edge <= time) % 2 }

// Returns a 0 or a 1 for each sample, which is a capture in bytes.
pub fn digits_of(edges: [Int], size: Size) -> Text {
  List.filled_by(size, at => "{level_at(at, edges)}").join("")
}

// Returns a row for each time at which a channel has an edge. Times are in `unit`s of nanoseconds.
pub fn csv_rows(channels: [List<Int>], unit: Int = 1) -> Text {
  var rows = ""
  for time in Set.of(channels.join([])).keys().sorted() {
    rows.add("{time * unit / 1_000_000_000}.{(time * unit % 1_000_000_000).zero_pad(9)}")
    for edges in channels { rows.add(",{level_at(time, edges)}") }
    rows.add("\n")
  }

  rows
}

// Returns a line for each edge of the variable with this code.
pub fn vcd_lines(edges: [Int], code: Str, idle: Polarity = :high) -> Text {
  first = Int(idle is :low)
  List.filled_by(edges.size, i => "#{edges[i]} {(first + i) % 2}{code}\n").join("")
}

// Returns a whole vcd of one variable. Times are in microseconds.
pub fn vcd_of(edges: [Int], last_time: Int) -> Text {
  "$timescale 1 us $end\n$var wire 1 ! tx $end\n$enddefinitions $end\n#0 1!\n"
    + "{vcd_lines(edges, "!")}#{last_time}\n"
}
