// Turns a recording's samples into edges.
//
// A recording has one bit for each sample, and 1 is high. The earliest sample in a byte is its
// lowest bit.
import masks
import ./stretch { Stretch }

// A block has 64 machine words, so one mask can say which of them have edges.
const block_size = 512
const page_size = 8 * block_size

// How far past its last edge a machine word may write.
const overrun = 8

pub type Scanner {
  sample_count: Size = 0,
  is_high: Bool = false,
  // Only the first `count` are edges. The rest is room for more.
  edges: List<Int> = [],
  count: Size = 0,
  // These choose the fastest loop, supposing that the next samples are like the last.
  is_sparse: Bool = false,
  density: Density = :single,
}

// How many edges a machine word has on average, if it has any.
type Density = single | few | many

pub fn Scanner.new() -> Scanner { Scanner {} }

// Returns a scanner that begins at this byte of a recording, given the level just before it.
pub fn Scanner.at(offset: Size, is_high: Bool) -> Scanner {
  Scanner { sample_count: 8 * offset, is_high }
}

// Returns the edges that have been found and not yet dropped.
pub fn Scanner.stretch(self) -> Stretch {
  Stretch { edges: @edges[..@count], was_high: @is_high != (@count % 2 == 1), end: @sample_count }
}

pub fn Scanner.drop_first(edit self, count: Size) {
  if count == 0 { return }
  @count -= count
  @edges.copy_items(count, 0, @count)
}

// Adds the edges in the next piece of a recording. Pieces can have any size. It stops soon after
// it holds `enough` edges, and returns how many bytes it took.
pub simd fn Scanner.scan(edit self, piece: [u8], enough: Int = Int.max_value()) -> Size {
  if piece.is_empty() { return 0 }
  if @sample_count == 0 { @is_high = piece[0] & 1 == 1 }

  var offset: Size = 0, changed = [u64(0); page_size / 8], busy_words = [0; page_size / 8 + overrun]
  while offset + block_size <= piece.size {
    (known, is_page) = (@count, @is_sparse and offset + page_size <= piece.size)
    size = if is_page { page_size } else { block_size }
    if is_page {
      @add_page(piece[offset..offset + page_size], edit changed, edit busy_words)
    } else {
      @add_block(piece[offset..offset + block_size], edit changed[..64])
    }

    @is_sparse = 32 * (@count - known) < size
    @is_high = piece[offset + size - 1] >= 0x80
    @sample_count += 8 * size
    offset += size
    if @count >= enough { return offset }
  }

  for samples in piece[offset..] {
    @edges.grow_to(@count + 8, 0)
    @count =
      put_edges<1>(changes(samples, steady(@is_high)) & 0xff, @sample_count, edit @edges, @count)
    @is_high = samples >= 0x80
    @sample_count += 8
  }

  piece.size
}

// Passes each row of eight machine words in a block, with the word before each.
inline fn each_row(block: [u8], before: u64, visit: fn(Size, [u64; 8], [u64; 8])) {
  require block.size == block_size

  var last = [before; 8], samples = [u64(0); 8], previous = [u64(0); 8]
  for row in 0..8 {
    for k in 0..8 { samples[k] = block.load_le64(64 * row + 8 * k) }
    for k in 0..8 {
      previous[k] = if k == 0 { last[7] } else { samples[(k + 7) % 8] }
    }

    visit(row, samples, previous)
    last = samples
  }
}

// Returns a mask of the machine words that have edges. The others are idle, and cost nothing more.
inline fn find_changes(block: [u8], before: u64, edit changed: [u64]) -> u64 {
  require block.size == block_size, changed.size == 64

  var busy: u64 = 0
  each_row(block, before, (row, samples, previous) => {
    var row_busy: u8 = 0, row_changed = [u64(0); 8]
    for k in 0..8 { row_changed[k] = changes(samples[k], previous[k]) }
    for k in 0..8 { changed[8 * row + k] = row_changed[k] }
    for k in 0..8 {
      row_busy |= if row_changed[k] != 0 { u8(1) << k } else { 0 }
    }

    busy |= u64(row_busy) << (8 * row)
  })

  busy
}

// Where edges are few, a loop over each block's would usually end with a mispredicted branch. So
// this lists a whole page's busy machine words, and has one loop for them all.
inline fn Scanner.add_page(edit self, page: [u8], edit changed: [u64], edit busy_words: [Int]) {
  require page.size == page_size, changed.size == page_size / 8

  var word_count: Size = 0, before = steady(@is_high)
  for i in 0..page_size / block_size {
    block = page[i * block_size..(i + 1) * block_size]
    busy = find_changes(block, before, edit changed[64 * i..64 * (i + 1)])
    word_count = put_edges<8>(busy, 64 * i, edit busy_words, word_count)
    before = block.load_le64(block_size - 8)
  }

  var count = @count
  for k in busy_words[..word_count] {
    if count + 64 > @edges.size { @edges.grow_to(count + 256, 0) }
    count = put_edges<1>(changed[k], @sample_count + 64 * k, edit @edges, count)
  }

  @count = count
}

inline fn Scanner.add_block(edit self, block: [u8], edit changed: [u64]) {
  busy = find_changes(block, steady(@is_high), edit changed)
  word_count = busy.count_ones()
  needed = @count + 64 * word_count + overrun
  if needed > @edges.size { @edges.grow_to(needed, 0) }
  count = match @density {
    :single => put_block<1>(changed, busy, @sample_count, edit @edges, @count)
    :few => put_block<4>(changed, busy, @sample_count, edit @edges, @count)
    :many => put_block<8>(changed, busy, @sample_count, edit @edges, @count)
  }

  added = count - replace(edit @count, count)
  @density = if added <= word_count {
    :single
  } else if added <= 3 * word_count {
    :few
  } else {
    :many
  }
}

inline fn put_block<n>(
  changed: [u64],
  busy: u64,
  first_sample: Size,
  edit edges: [Int],
  count: Size,
) -> Size {
  var left = busy, total = count
  while left != 0 {
    k = left.trailing_zeros()
    total = put_edges<n>(changed[k], first_sample + 64 * k, edit edges, total)
    left &= left - 1
  }

  total
}

// Puts a machine word's edges after the first `count`, and returns the new count. It writes n at a
// time, whether or not there are that many, since a branch for each would often be mispredicted.
inline fn put_edges<n>(changed: u64, first_sample: Int, edit edges: [Int], count: Size) -> Size {
  var left = changed, at = count
  loop {
    edit slots = edges[at..at + n]
    for k in 0..n {
      slots[k] = first_sample + left.trailing_zeros()
      left = masks.clear_first_set_bit(left)
    }

    if left == 0 { return count + changed.count_ones() }
    at += n
  }
}

// Returns the first of a piece's samples, from `start` on, that isn't at the given level.
pub fn next_edge(piece: [u8], start: Size, is_high: Bool) -> Size? {
  level = steady(is_high)
  var offset = start / 8, wanted = u64.max_value() <<% (start % 8)
  while offset < piece.size {
    is_whole = offset + 8 <= piece.size
    others = wanted
      & if is_whole { piece.load_le64(offset) ^ level } else { (u64(piece[offset]) ^ level) & 0xff }
    if others != 0 { return 8 * offset + others.trailing_zeros() }
    offset += if is_whole { 8 } else { 1 }
    wanted = u64.max_value()
  }

  none
}

// Stops soon after it has counted `enough`. Returns the count, and how many bytes it took.
pub simd fn count_edges(piece: [u8], was_high: Bool, enough: Size) -> (Size, Size) {
  var count = 0, offset = 0, before = steady(was_high)
  while offset + block_size <= piece.size {
    block = piece[offset..offset + block_size]
    var counts = [u64(0); 8]
    each_row(block, before, (_, samples, previous) => {
      for k in 0..8 {
        counts[k] += u64(changes(samples[k], previous[k]).count_ones())
      }
    })

    for k in 0..8 { count += Int(counts[k]) }
    before = block.load_le64(block_size - 8)
    offset += block_size
    if count >= enough { return (count, offset) }
  }

  for samples in piece[offset..] {
    count += (changes(samples, before) & 0xff).count_ones()
    before = steady(samples >= 0x80)
  }

  (count, piece.size)
}

// Returns a 1 for each sample that differs from the one before it. `before` has the previous 64.
fn changes(samples: u64, before: u64) -> u64 {
  claim (result & 1 == 1) == (samples & 1 != before >> 63)
  claim every i in 1..64 {
    ((result >> i) & 1 == 1) == ((samples >> i) & 1 != (samples >> (i - 1)) & 1)
  }

  samples ^ ((samples <<% 1) | (before >> 63))
}

pub fn steady(is_high: Bool) -> u64 {
  if is_high { u64.max_value() } else { 0 }
}
