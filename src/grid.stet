// Reads a run of good words from their edges, with no branches and no division.
//
// A table says which bit an edge begins, by its offset from the start edge. It only knows the edges
// that are surely on time. At the first word with any other, this stops and leaves the rest to the
// receiver.
part proofs/grid

import ./model {
  Whole, are_its_edges, bit_near, contents_at, has_no_edges, is_edge, is_good_word, is_idle_at,
  is_on_time, is_start_edge, is_well_timed, middle, position_in, word_span,
}
import ./receiver { on_time_offsets, span_of }
import ./settings { Settings }

// The most edges that are read at once. A word has at least two.
pub const piece_size = 512
pub const batch_size = piece_size / 2

// The first `count` words are good.
pub data Batch {
  count: Size = 0,
  starts: [Int; batch_size] = [0; batch_size],
  values: [u8; batch_size] = [0; batch_size],
  // The sum of the marks of each word's edges.
  sums: [u32; batch_size] = [0; batch_size],
}

// Whether its words are all that a recording has from `first` up to `next`, and are good. These
// count from `origin`.
pub spec fn Batch.is_from(
  self,
  wire: [u8],
  settings: Settings,
  origin: Int,
  first: Int,
  next: Int,
) -> Bool {
  @count <= batch_size and @position(0, next) == first and every i in 0..@count {
    is_good_word(wire, settings, origin + @starts[i], origin + @position(i + 1, next))
  }
}

pub spec fn Batch.position(self, index: Int, next: Int) -> Int {
  if 0 <= index < min(@count, batch_size) { @starts[index] } else { next }
}

pub spec fn Batch.has_the_values(self, wire: [u8], settings: Settings, origin: Int) -> Bool {
  every i in 0..min(@count, batch_size) {
    @values[i] == contents_at(wire, settings, origin + @starts[i]).value
  }
}

// Every mark counts one edge, in its high half. If the edge is on time, its bit is set in the low
// half. So a sum has as many low bits as edges only if each edge began a different bit.
const one_edge: u32 = 1 << 16
const cell_bits = 9
const last_cell = (1 << cell_bits) - 1

type Shift = Int where 0 <= it < 64

// On a slow wire, a cell of `marks` is for several offsets, which `shift` makes the same.
pub type Grid {
  pub readonly settings: Settings,
  span: Size,
  shift: Shift,
  marks: [u32; last_cell + 1],
}
  claim @span == word_span(@settings)
  claim every cell in 0..=last_cell { is_sound(@settings, @shift, cell, @marks[cell]) }

pub fn Grid.new(settings: Settings) -> Grid {
  claim result.settings == settings

  length = settings.shape.length()
  span = span_of(length, settings.bit_time)
  proof receiver.span_ends_at_a_middle(length, settings.bit_time)
  shift = max(u64(span).bit_width() - cell_bits, 0)
  var marks = [one_edge; last_cell + 1]

  for bit in 1..length {
    invariant every cell in 0..=last_cell { is_sound(settings, shift, cell, marks[cell]) }

    (first, end) = on_time_offsets(bit, settings.bit_time)
    first_cell = (first + (1 << shift) - 1) >> shift
    for cell in first_cell..(end >> shift) {
      proof if 0 <= cell <= last_cell { marking_is_sound(settings, shift, bit, cell, marks[cell]) }
      marks[cell] |= u32(1) << bit
    }
  }

  Grid { settings, span, shift, marks }
}

inline fn Grid.mark(self, offset: Int) -> u32 {
  @marks[Int(min(u64.wrap(offset) >> @shift, last_cell))]
}

// Reads from the first edge, which has to be a start edge. Returns the start of the first word that
// it left, which is at the latest the one that's still in progress at the last edge.
pub simd fn Grid.read_good_words(
  self,
  edges: [Int],
  edit batch: Batch,
  wire: Whole = model.unnamed(),
) -> Int {
  require 0 < edges.size <= piece_size

  // It passes no bad word and skips nothing, and each word has its true start and value.
  spec applies = edges[edges.size - 1] < 1 << 56
    and is_start_edge(wire, @settings, edges[0])
    and are_its_edges(wire, edges, @settings.idle is :high, edges[edges.size - 1] + 1)
  claim if applies {
    batch.is_from(wire, @settings, 0, edges[0], result) and batch.has_the_values(wire, @settings, 0)
  }

  // Each pass takes a return to idle and the edge after it, which may start the next word.
  var count = 0, start = edges[0], sum: u32 = 0
  for i in 0..(edges.size - 1) / 2 {
    invariant 0 <= count <= i and (if count == 0 { start } else { batch.starts[0] }) == edges[0]
    invariant if applies {
      0 <= start <= edges[2 * i] and is_sum_of(wire, @settings, start, edges[2 * i] + 1, sum)
    }

    invariant if applies {
      every j in 0..count {
        is_whole_sum(
          wire,
          @settings,
          batch.starts[j],
          if j + 1 < count { batch.starts[j + 1] } else { start },
          batch.sums[j],
        )
      }
    }

    next = edges[2 * i + 2]
    proof if applies {
      pair_of_edges_is_summed(self, wire, start, edges[2 * i], edges[2 * i + 1], next, sum)
    }

    sum += @mark(edges[2 * i + 1] - start)
    (batch.starts[count], batch.sums[count]) = (start, sum)
    offset = next - start
    is_inside = (offset - @span) >> 63
    sum = (sum + @mark(offset)) & u32.wrap(is_inside)
    start = next - (offset & is_inside)
    count += is_inside + 1
  }

  batch.starts[count] = start
  batch.count = min(@decode(count, edit batch), count)
  prove if applies {
    every j in 0..batch.count {
      is_good_word(wire, @settings, batch.starts[j], batch.starts[j + 1])
        and batch.values[j] == contents_at(wire, @settings, batch.starts[j]).value
    }
  } by {
    prove every j in 0..batch.count {
      is_good_word(wire, @settings, batch.starts[j], batch.starts[j + 1])
        and batch.values[j] == contents_at(wire, @settings, batch.starts[j]).value
    } by {
      passing_sum_is_a_good_word(
        wire,
        @settings,
        batch.starts[j],
        batch.starts[j + 1],
        batch.sums[j],
        batch.values[j],
      )
    }
  }

  batch.starts[batch.count]
}

// Works out the values, and returns the index of the first bad word, or else at least `count`.
inline fn Grid.decode(self, count: Size, edit batch: Batch) -> Int {
  claim result >= 0 and batch.starts == old batch.starts and batch.sums == old batch.sums
  claim every i in 0..min(min(result, count), batch_size) {
    passes(@settings, batch.sums[i], batch.values[i])
  }

  for row in 0..count.ceil_div(16) {
    var bad: u16 = 0
    for k in 0..16 {
      invariant every i in 0..min(16 * row + k, batch_size) {
        has_bit(bad, i - 16 * row) or passes(@settings, batch.sums[i], batch.values[i])
      }

      sum = batch.sums[16 * row + k]
      flips = u16.wrap(sum)
      contents = @settings.shape.decode(frame_of(flips))
      is_stray = u16(flips.count_ones()) != u16(sum >> 16)
      bad |= if is_stray | contents.has_bad_parity { u16(1) << k } else { 0 }
      batch.values[16 * row + k] = contents.value
    }

    if bad != 0 { return 16 * row + bad.trailing_zeros() }
  }

  count
}

// Each edge flips its bit and all that follow.
inline fn frame_of(flips: u16) -> u16 {
  var frame = flips
  for distance in [1, 2, 4, 8] { frame ^= frame <<% distance }
  frame
}
