// A capture that's text, which is read a line at a time up to the first bad one.
import streams { LineReader, LineTooLong }
import ./csv { Csv }
import ./fault { Fault }
import ./levels { Levels }
import ./vcd { Vcd }

const max_line_bytes = 65_536
const byte_order_mark: [u8] = [0xef, 0xbb, 0xbf]

// The lines before this one are a capture in their own right, unless `is_in_header`.
pub data BadLine { number: Size, fault: Fault, is_in_header: Bool }

// The capture ends before its header does.
pub data NoHeader {}

pub type Parser = csv(Csv) | vcd(Vcd)

fn Parser.has_header(self) -> Bool {
  match self {
    :csv(csv) => csv.has_header()
    :vcd(vcd) => vcd.has_header()
  }
}

pub type TextCapture {
  parser: Parser,
  header_lines: Size = 0,
  // Its limit counts a line's ending too.
  lines: LineReader = LineReader.new_fail_fast(byte_order_mark.size + max_line_bytes + "\r\n".size),
}

pub fn TextCapture.new(take parser: Parser) -> TextCapture { TextCapture { parser } }

pub fn TextCapture.add(edit self, piece: [u8], edit levels: Levels) {
  @read_lines(copy piece, is_last: false, edit levels)
}

pub fn TextCapture.finish(edit self, edit levels: Levels) {
  @read_lines([], is_last: true, edit levels)
  if not @parser.has_header() { fail NoHeader {} }
  if @parser is :vcd(vcd) and vcd.unfinished_line() is some(number) {
    fail @bad_line(number, :unfinished)
  }
}

fn TextCapture.read_lines(edit self, take piece: List<u8>, is_last: Bool, edit levels: Levels) {
  loop {
    number = @lines.number + 1
    if not @parser.has_header() { @header_lines = number }
    has_line = @lines.next_from_buffer(edit piece, is_last) catch LineTooLong(_) {
      fail @bad_line(number, :too_long)
    }

    if not has_line { return }
    @read_line(number, edit levels) catch Fault(fault) { fail @bad_line(number, fault) }
  }
}

fn TextCapture.read_line(edit self, number: Size, edit levels: Levels) {
  var line = @lines.line()
  if number == 1 { line = line.strip_prefix(byte_order_mark) else line }
  if line.size > max_line_bytes { fail Fault.too_long }
  match edit @parser {
    :csv(csv) => if csv.read_line(line) is some(step) { levels.add(step) }
    :vcd(vcd) => vcd.read_line(line, number, edit levels)
  }
}

fn TextCapture.bad_line(self, number: Size, fault: Fault) -> BadLine {
  BadLine { number, fault, is_in_header: number <= @header_lines }
}
