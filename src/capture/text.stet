// A capture that's text, which is read a line at a time up to the first bad one.
import streams { LineReader, LineTooLong }
import ./csv { Csv }
import ./fault { Fault }
import ./levels { Levels }

const max_line_bytes = 65_536
const byte_order_mark: [u8] = [0xef, 0xbb, 0xbf]

// The lines before this one are a capture in their own right, unless `is_in_header`.
pub data BadLine { number: Size, fault: Fault, is_in_header: Bool }

// The capture ends before its header does.
pub data NoHeader {}

pub type TextCapture {
  csv: Csv,
  // Its limit counts a line's ending too.
  lines: LineReader = LineReader.new_fail_fast(byte_order_mark.size + max_line_bytes + "\r\n".size),
}

pub fn TextCapture.new(take csv: Csv) -> TextCapture { TextCapture { csv } }

pub fn TextCapture.add(edit self, piece: [u8], edit levels: Levels) {
  @read_lines(copy piece, is_last: false, edit levels)
}

pub fn TextCapture.finish(edit self, edit levels: Levels) {
  @read_lines([], is_last: true, edit levels)
  if not @csv.has_header() { fail NoHeader {} }
}

fn TextCapture.read_lines(edit self, take piece: List<u8>, is_last: Bool, edit levels: Levels) {
  loop {
    (number, is_in_header) = (@lines.number + 1, not @csv.has_header())
    has_line = @lines.next_from_buffer(edit piece, is_last) catch LineTooLong(_) {
      fail BadLine { number, fault: :too_long, is_in_header }
    }

    if not has_line { return }
    @read_line(edit levels) catch Fault(fault) { fail BadLine { number, fault, is_in_header } }
  }
}

fn TextCapture.read_line(edit self, edit levels: Levels) {
  var line = @lines.line()
  if @lines.number == 1 { line = line.strip_prefix(byte_order_mark) else line }
  if line.size > max_line_bytes { fail Fault.too_long }
  if @csv.read_line(line) is some(step) { levels.add(step) }
}
