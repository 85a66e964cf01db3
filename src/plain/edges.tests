// The plain version of ../edges.stet, which the tuned one has to agree with.

// `at` is the position of the first sample that has the new level.
pub data Edge { at: Size, is_high: Bool }

pub type Scanner { pub readonly sample_count: Size = 0, is_high: Bool = false }

pub fn Scanner.new() -> Scanner { Scanner {} }

// Adds the edges in the next piece of a recording. Pieces can have any size.
pub fn Scanner.scan(edit self, piece: [u8], edit edges: List<Edge>) {
  if piece.is_empty() { return }
  if @sample_count == 0 { @is_high = piece[0] & 1 == 1 }

  var offset = skip_steady(piece, 0, @is_high)
  while offset + 8 <= piece.size {
    @add_edges(changes(piece.load_le64(offset), @is_high), offset, edit edges)
    offset = skip_steady(piece, offset + 8, @is_high)
  }

  for last in offset..piece.size {
    @add_edges(changes(piece[last], @is_high) & 0xff, last, edit edges)
  }

  @sample_count += 8 * piece.size
}

// Passes over the machine words in which all 64 samples stay at one level.
fn skip_steady(piece: [u8], start: Size, is_high: Bool) -> Size {
  steady = if is_high { u64.max_value() } else { 0 }
  var offset = start
  while offset + 8 <= piece.size and piece.load_le64(offset) == steady { offset += 8 }
  offset
}

// Returns a 1 for each sample that differs from the one before it.
fn changes(samples: u64, was_high: Bool) -> u64 {
  samples ^ ((samples <<% 1) | if was_high { 1 } else { 0 })
}

inline fn Scanner.add_edges(edit self, changed: u64, offset: Size, edit edges: List<Edge>) {
  first_sample = @sample_count + 8 * offset
  var left = changed
  while left != 0 {
    @is_high = not @is_high
    edges.push(Edge { at: first_sample + left.trailing_zeros(), is_high: @is_high })
    left &= left - 1
  }
}
