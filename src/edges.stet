// Turns a recording's samples into edges.
//
// A recording has one bit for each sample, and 1 is high. The earliest sample in a byte is its
// lowest bit.
part proofs/edges

import masks
import ./model {
  Whole, are_its_edges, edges_between, has_no_edges, is_edge, is_high_at, position_in,
}
import ./stretch { Stretch }

// A block has 64 machine words, so one mask can say which of them have edges.
const block_size = 512
const page_size = 8 * block_size

// How far past its last edge a machine word may write.
const overrun = 8

pub type Scanner {
  sample_count: Size = 0,
  is_high: Bool = false,
  // Only the first `count` are edges. The rest is room for more.
  edges: List<Int> = [],
  count: Size = 0,
  // These choose the fastest loop, supposing that the next samples are like the last.
  is_sparse: Bool = false,
  density: Density = :single,
}
  claim @count <= @edges.size and @sample_count % 8 == 0

// Whether it has scanned some of this recording, and holds just the latest edges.
pub spec fn Scanner.is_on(self, wire: [u8]) -> Bool {
  @stretch().is_from(wire) and is_level_before(wire, @sample_count, @is_high)
}

pub spec fn is_level_before(wire: [u8], at: Int, is_high: Bool) -> Bool {
  at == 0 or is_high == is_high_at(wire, at - 1)
}

// How many edges a machine word has on average, if it has any.
type Density = single | few | many

pub fn Scanner.new() -> Scanner { Scanner {} }

// Returns a scanner that begins at this byte of a recording, given the level just before it.
pub fn Scanner.at(offset: Size, is_high: Bool) -> Scanner {
  Scanner { sample_count: 8 * offset, is_high }
}

// Returns the edges that have been found and not yet dropped.
pub fn Scanner.stretch(self) -> Stretch {
  Stretch { edges: @edges[..@count], was_high: @is_high != (@count % 2 == 1), end: @sample_count }
}

pub fn Scanner.drop_first(edit self, count: Size) {
  require count <= @count
  claim @stretch().edges == (old self).stretch().edges[count..]

  if count == 0 { return }
  @count -= count
  @edges.copy_items(count, 0, @count)
}

// Adds the edges in the next piece of a recording. Pieces can have any size. It stops soon after
// it holds `enough` edges, and returns how many bytes it took.
pub simd fn Scanner.scan(
  edit self,
  piece: [u8],
  enough: Int = Int.max_value(),
  wire: Whole = model.unnamed(),
) -> Size {
  spec before = (old self).stretch()
  spec applies = (old self).is_on(wire) and appears_at(wire, piece, before.end / 8)
  claim @stretch().end == before.end + 8 * result and result <= piece.size
  claim result > 0 or piece.is_empty()

  // It adds every edge in the bytes that it took, in order, and nothing else.
  claim if applies {
    @stretch().edges == before.edges + edges_between(wire, before.end, @stretch().end)
  }

  claim if applies { @is_on(wire) }
  claim if applies {
    before.position(0) <= @stretch().position(0)
      and has_no_edges(wire, before.position(0), @stretch().position(0))
  }

  if piece.is_empty() { return 0 }
  if @sample_count == 0 { @is_high = piece[0] & 1 == 1 }

  var offset: Size = 0, changed = [u64(0); page_size / 8], busy_words = [0; page_size / 8 + overrun]
  while offset + block_size <= piece.size {
    invariant offset <= piece.size
      and @sample_count == before.end + 8 * offset
      and @count <= @edges.size
    invariant if applies { has_scanned(self, wire, before.edges, before.end) }

    (known, is_page) = (@count, @is_sparse and offset + page_size <= piece.size)
    size = if is_page { page_size } else { block_size }
    if is_page {
      @add_page(piece[offset..offset + page_size], edit changed, edit busy_words)
    } else {
      @add_block(piece[offset..offset + block_size], edit changed[..64])
    }

    proof if applies {
      words_have_the_edges(
        wire,
        piece[offset..offset + size],
        @sample_count / 8,
        steady(@is_high),
        size / 8,
      )
      edges_join(wire, before.end, @sample_count, @sample_count + 8 * size)
    }

    @is_sparse = 32 * (@count - known) < size
    @is_high = piece[offset + size - 1] >= 0x80
    @sample_count += 8 * size
    offset += size
    proof if applies {
      still_its_edges(wire, before.edges, (old self).is_high, before.end, @is_high, @sample_count)
    }

    if @count >= enough { return offset }
  }

  for i, samples in piece[offset..] {
    invariant @sample_count == before.end + 8 * (offset + i) and @count <= @edges.size
    invariant if applies { has_scanned(self, wire, before.edges, before.end) }

    proof if applies {
      byte_has_the_edges(wire, @sample_count / 8, steady(@is_high))
      edges_join(wire, before.end, @sample_count, @sample_count + 8)
      piece_ends_with_its_level(wire, piece, before.end / 8, offset + i)
    }

    @edges.grow_to(@count + 8, 0)
    @count =
      put_edges<1>(changes(samples, steady(@is_high)) & 0xff, @sample_count, edit @edges, @count)
    @is_high = samples >= 0x80
    @sample_count += 8
  }

  proof if applies {
    still_its_edges(wire, before.edges, (old self).is_high, before.end, @is_high, @sample_count)
  }

  piece.size
}

// Passes each row of eight machine words in a block, with the word before each.
inline fn each_row(block: [u8], before: u64, visit: fn(Int, [u64; 8], [u64; 8])) {
  require block.size == block_size

  var last = [before; 8], samples = [u64(0); 8], previous = [u64(0); 8]
  for row in 0..8 {
    invariant last[7] == word_before(block, before, 8 * row)

    for k in 0..8 { samples[k] = block.load_le64(64 * row + 8 * k) }
    for k in 0..8 {
      previous[k] = if k == 0 { last[7] } else { samples[(k + 7) % 8] }
    }

    visit(row, samples, previous)
    last = samples
  }
}

// Returns a mask of the machine words that have edges. The others are idle, and cost nothing more.
inline fn find_changes(block: [u8], before: u64, edit changed: [u64]) -> u64 {
  require block.size == block_size, changed.size == 64
  claim every k in 0..64 {
    changed[k] == changes_at(block, before, k) and has_bit(result, k) == (changed[k] != 0)
  }

  var busy: u64 = 0
  each_row(block, before, (row, samples, previous) => {
    invariant every k in 0..64 { has_bit(busy, k) == (k < 8 * row and changed[k] != 0) }

    var row_busy: u8 = 0, row_changed = [u64(0); 8]
    for k in 0..8 { row_changed[k] = changes(samples[k], previous[k]) }
    for k in 0..8 { changed[8 * row + k] = row_changed[k] }
    for k in 0..8 {
      invariant every j in 0..8 { has_bit(row_busy, j) == (j < k and row_changed[j] != 0) }

      row_busy |= if row_changed[k] != 0 { u8(1) << k } else { 0 }
    }

    busy |= u64(row_busy) << (8 * row)
  })

  busy
}

// Where edges are few, a loop over each block's would usually end with a mispredicted branch. So
// this lists a whole page's busy machine words, and has one loop for them all.
inline fn Scanner.add_page(edit self, page: [u8], edit changed: [u64], edit busy_words: [Int]) {
  require page.size == page_size, changed.size == page_size / 8
  claim has_added(self, old self, page)

  var word_count: Size = 0, before = steady(@is_high)
  spec first = before
  for i in 0..page_size / block_size {
    invariant before == word_before(page, first, 64 * i)
    invariant every k in 0..64 * i { changed[k] == changes_at(page, first, k) }
    invariant word_count <= busy_words.size
      and busy_words[..word_count] == busy_among(page, first, 64 * i)

    block = page[i * block_size..(i + 1) * block_size]
    busy = find_changes(block, before, edit changed[64 * i..64 * (i + 1)])
    proof block_is_in_the_page(page, first, i)
    prove every k in 64 * i..64 * (i + 1) { changed[k] == changes_at(page, first, k) } by {
      prove changed[64 * i..64 * (i + 1)][k - 64 * i] == changes_at(block, before, k - 64 * i)
    }

    proof mask_has_the_busy_words(page, first, busy, 64 * i, 0)
    word_count = put_edges<8>(busy, 64 * i, edit busy_words, word_count)
    before = block.load_le64(block_size - 8)
  }

  var count = @count
  proof idle_words_have_no_edges(page, first, @sample_count, page_size / 8)
  for i, k in busy_words[..word_count] {
    invariant count <= @edges.size
    invariant @edges[..count]
      == (old @edges)[..@count] + edges_of_words(page, first, @sample_count, busy_words[..i])

    prove busy_words[..i + 1][..i] == busy_words[..i]
    if count + 64 > @edges.size { @edges.grow_to(count + 256, 0) }
    count = put_edges<1>(changed[k], @sample_count + 64 * k, edit @edges, count)
  }

  @count = count
}

inline fn Scanner.add_block(edit self, block: [u8], edit changed: [u64]) {
  require block.size == block_size, changed.size == 64
  claim has_added(self, old self, block)

  busy = find_changes(block, steady(@is_high), edit changed)
  proof mask_has_the_busy_words(block, steady(@is_high), busy, 0, 0)
  proof idle_words_have_no_edges(block, steady(@is_high), @sample_count, 64)
  proof changes_give_the_edges(block, steady(@is_high), changed, @sample_count, set_bits(busy, 0))
  word_count = busy.count_ones()
  needed = @count + 64 * word_count + overrun
  if needed > @edges.size { @edges.grow_to(needed, 0) }
  count = match @density {
    :single => put_block<1>(changed, busy, @sample_count, edit @edges, @count)
    :few => put_block<4>(changed, busy, @sample_count, edit @edges, @count)
    :many => put_block<8>(changed, busy, @sample_count, edit @edges, @count)
  }

  added = count - replace(edit @count, count)
  @density = if added <= word_count {
    :single
  } else if added <= 3 * word_count {
    :few
  } else {
    :many
  }
}

inline fn put_block<n>(
  changed: [u64],
  busy: u64,
  first_sample: Size,
  edit edges: [Int],
  count: Size,
) -> Size {
  proved require count <= edges.size and changed.size == 64
  claim result <= edges.size
  claim edges[..result]
    == (old edges)[..count] + edges_of_changes(changed, first_sample, set_bits(busy, 0))

  var left = busy, total = count
  spec var done: [Int] = []
  while left != 0 {
    invariant done + set_bits(left, 0) == set_bits(busy, 0)
    invariant total <= edges.size
      and edges[..total] == (old edges)[..count] + edges_of_changes(changed, first_sample, done)

    k = left.trailing_zeros()
    spec done = done + [k]
    total = put_edges<n>(changed[k], first_sample + 64 * k, edit edges, total)
    left &= left - 1
  }

  total
}

// Puts a machine word's edges after the first `count`, and returns the new count. It writes n at a
// time, whether or not there are that many, since a branch for each would often be mispredicted.
inline fn put_edges<n>(changed: u64, first_sample: Int, edit edges: [Int], count: Size) -> Size {
  spec found = set_bits(changed, first_sample)
  claim result == count + found.size and result <= edges.size
  claim edges[..result] == (old edges)[..count] + found

  var left = changed, at = count
  loop {
    invariant count <= at <= count + found.size
      and set_bits(left, first_sample) == found[at - count..]
    invariant every j in 0..min(at, edges.size) {
      edges[j] == if j < count { (old edges)[j] } else { found[j - count] }
    }

    edit slots = edges[at..at + n]
    for k in 0..n {
      invariant set_bits(left, first_sample) == found[min(at - count + k, found.size)..]
      invariant every j in 0..min(k, count + found.size - at) { slots[j] == found[at - count + j] }

      proof unfold set_bits(left, first_sample)
      slots[k] = first_sample + left.trailing_zeros()
      left = masks.clear_first_set_bit(left)
    }

    if left == 0 { return count + changed.count_ones() }
    at += n
  }
}

// Returns the first of a piece's samples, from `start` on, that isn't at the given level.
pub fn next_edge(piece: [u8], start: Size, is_high: Bool) -> Size? {
  claim every at in start..(result else (8 * piece.size)) { is_high_at(piece, at) == is_high }
  claim if result is some(edge) {
    start <= edge < 8 * piece.size and is_high_at(piece, edge) != is_high
  }

  level = steady(is_high)
  var offset = start / 8, wanted = u64.max_value() <<% (start % 8)
  while offset < piece.size {
    invariant offset >= start / 8 and wanted == u64.max_value() <<% max(start - 8 * offset, 0)
    invariant every at in start..8 * offset { is_high_at(piece, at) == is_high }

    is_whole = offset + 8 <= piece.size
    others = wanted
      & if is_whole { piece.load_le64(offset) ^ level } else { (u64(piece[offset]) ^ level) & 0xff }
    proof others_are_the_changes(piece, offset, max(start - 8 * offset, 0), is_high, others)
    if others != 0 { return 8 * offset + others.trailing_zeros() }
    offset += if is_whole { 8 } else { 1 }
    wanted = u64.max_value()
  }

  none
}

// Stops soon after it has counted `enough`. Returns the count, and how many bytes it took.
pub simd fn count_edges(piece: [u8], was_high: Bool, enough: Size) -> (Size, Size) {
  var count = 0, offset = 0, before = steady(was_high)
  while offset + block_size <= piece.size {
    block = piece[offset..offset + block_size]
    var counts = [u64(0); 8]
    each_row(block, before, (_, samples, previous) => {
      for k in 0..8 {
        counts[k] += u64(changes(samples[k], previous[k]).count_ones())
      }
    })

    for k in 0..8 { count += Int(counts[k]) }
    before = block.load_le64(block_size - 8)
    offset += block_size
    if count >= enough { return (count, offset) }
  }

  for samples in piece[offset..] {
    count += (changes(samples, before) & 0xff).count_ones()
    before = steady(samples >= 0x80)
  }

  (count, piece.size)
}

// Returns a 1 for each sample that differs from the one before it. `before` has the previous 64.
fn changes(samples: u64, before: u64) -> u64 {
  claim (result & 1 == 1) == (samples & 1 != before >> 63)
  claim every i in 1..64 {
    ((result >> i) & 1 == 1) == ((samples >> i) & 1 != (samples >> (i - 1)) & 1)
  }

  samples ^ ((samples <<% 1) | (before >> 63))
}

pub fn steady(is_high: Bool) -> u64 {
  if is_high { u64.max_value() } else { 0 }
}
