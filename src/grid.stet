// Reads a run of good words from their edges, with no branches and no division.
//
// A table says which bit an edge begins, by its offset from the start edge. It only knows the edges
// that are surely on time. At the first word with any other, this stops and leaves the rest to the
// receiver.
import ./frame { Shape }
import ./receiver { on_time_offsets, span_of }
import ./settings { Settings }

// The most edges that are read at once. A word has at least two.
pub const piece_size = 512
pub const batch_size = piece_size / 2

// The first `count` words are good.
pub data Batch {
  count: Size = 0,
  starts: [Int; batch_size] = [0; batch_size],
  values: [u8; batch_size] = [0; batch_size],
  // The sum of the marks of each word's edges.
  sums: [u32; batch_size] = [0; batch_size],
}

// Every mark counts one edge, in its high half. If the edge is on time, its bit is set in the low
// half. So a sum has as many low bits as edges only if each edge began a different bit.
const one_edge: u32 = 1 << 16
const cell_bits = 9
const last_cell = (1 << cell_bits) - 1

type Shift = Int where 0 <= it < 64

// On a slow wire, a cell of `marks` is for several offsets, which `shift` makes the same.
pub type Grid { shape: Shape, span: Size, shift: Shift, marks: [u32; last_cell + 1] }

pub fn Grid.new(settings: Settings) -> Grid {
  length = settings.shape.length()
  span = span_of(length, settings.bit_time)
  shift = max(u64(span).bit_width() - cell_bits, 0)
  var marks = [one_edge; last_cell + 1]
  for bit in 1..length {
    (first, end) = on_time_offsets(bit, settings.bit_time)
    first_cell = (first + (1 << shift) - 1) >> shift
    for cell in first_cell..(end >> shift) { marks[cell] |= u32(1) << bit }
  }

  Grid { shape: settings.shape, span, shift, marks }
}

inline fn Grid.mark(self, offset: Int) -> u32 {
  @marks[Int(min(u64.wrap(offset) >> @shift, last_cell))]
}

// Reads from the first edge, which has to be a start edge. Returns the start of the first word that
// it left, which is at the latest the one that's still in progress at the last edge.
pub simd fn Grid.read_good_words(self, edges: [Int], edit batch: Batch) -> Int {
  require 0 < edges.size <= piece_size

  // Each pass takes a return to idle and the edge after it, which may start the next word.
  var count = 0, start = edges[0], sum: u32 = 0
  for i in 0..(edges.size - 1) / 2 {
    next = edges[2 * i + 2]
    sum += @mark(edges[2 * i + 1] - start)
    (batch.starts[count], batch.sums[count]) = (start, sum)
    offset = next - start
    is_inside = (offset - @span) >> 63
    sum = (sum + @mark(offset)) & u32.wrap(is_inside)
    start = next - (offset & is_inside)
    count += is_inside + 1
  }

  batch.starts[count] = start
  batch.count = min(@decode(count, edit batch), count)
  batch.starts[batch.count]
}

// Works out the values, and returns the index of the first bad word, or else at least `count`.
inline fn Grid.decode(self, count: Size, edit batch: Batch) -> Int {
  for row in 0..count.ceil_div(16) {
    var bad: u16 = 0
    for k in 0..16 {
      sum = batch.sums[16 * row + k]
      flips = u16.wrap(sum)
      contents = @shape.decode(frame_of(flips))
      is_stray = u16(flips.count_ones()) != u16(sum >> 16)
      bad |= if is_stray | contents.has_bad_parity { u16(1) << k } else { 0 }
      batch.values[16 * row + k] = contents.value
    }

    if bad != 0 { return 16 * row + bad.trailing_zeros() }
  }

  count
}

// Each edge flips its bit and all that follow.
inline fn frame_of(flips: u16) -> u16 {
  var frame = flips
  for distance in [1, 2, 4, 8] { frame ^= frame <<% distance }
  frame
}
