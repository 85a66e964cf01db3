// Why the scanner, which works in masks, finds just the edges that the model has.
part of edges

// Returns the position of each 1 in a mask, whose lowest bit is at `first`.
spec fn set_bits(mask: u64, first: Int) -> [Int] {
  decreases mask
  claim result.size == mask.count_ones() by {
    if mask != 0 { clearing_one_bit(mask) }
  }

  if mask == 0 { return [] }
  [first + mask.trailing_zeros()] + set_bits(mask & (mask - 1), first)
}

proof fn clearing_one_bit(mask: u64) {
  require mask != 0

  claim (mask & (mask - 1)).count_ones() == mask.count_ones() - 1 by bits
}

pub proof fn lowest_bit(mask: u64) {
  spec lowest = mask.trailing_zeros()
  claim (mask == 0) == (lowest == 64)
  claim mask == 0 or has_bit(mask, lowest)
  claim every k in 0..64 { k >= lowest or not has_bit(mask, k) }
  claim every k in 0..64 {
    has_bit(mask & (mask -% 1), k) == (k != lowest and has_bit(mask, k))
  }
}

spec fn word_before(bytes: [u8], before: u64, word: Int) -> u64 {
  if 0 < word and 8 * word <= bytes.size { bytes.load_le64(8 * word - 8) } else { before }
}

spec fn changes_at(bytes: [u8], before: u64, word: Int) -> u64 {
  changes(word_before(bytes, before, word + 1), word_before(bytes, before, word))
}

// Returns the edges in the first so many machine words.
spec fn edges_in(bytes: [u8], before: u64, first: Int, count: Int) -> [Int] {
  decreases max(count, 0)

  if count <= 0 { return [] }
  edges_in(bytes, before, first, count - 1)
    + set_bits(changes_at(bytes, before, count - 1), first + 64 * (count - 1))
}

// Returns those of the first so many machine words that have edges.
spec fn busy_among(bytes: [u8], before: u64, count: Int) -> [Int] {
  decreases max(count, 0)
  claim every word in result { 0 <= word < count }

  if count <= 0 { return [] }
  busy_among(bytes, before, count - 1)
    + if changes_at(bytes, before, count - 1) != 0 { [count - 1] } else { [] }
}

spec fn edges_of_words(bytes: [u8], before: u64, first: Int, words: [Int]) -> [Int] {
  decreases words.size

  word = words.last() else return []
  edges_of_words(bytes, before, first, words[..words.size - 1])
    + set_bits(changes_at(bytes, before, word), first + 64 * word)
}

spec fn edges_of_changes(changed: [u64], first: Int, words: [Int]) -> [Int] {
  decreases words.size

  word = words.last() else return []
  edges_of_changes(changed, first, words[..words.size - 1])
    + set_bits(changed.get(word) else 0, first + 64 * word)
}

spec fn has_added(after: Scanner, before: Scanner, bytes: [u8]) -> Bool {
  after.sample_count == before.sample_count
    and after.is_high == before.is_high
    and after.edges[..after.count]
      == before.edges[..before.count]
        + edges_in(bytes, steady(before.is_high), before.sample_count, bytes.size / 8)
}

spec fn has_scanned(scanner: Scanner, wire: [u8], known: [Int], first: Int) -> Bool {
  scanner.count <= scanner.edges.size
    and scanner.edges[..scanner.count] == known + edges_between(wire, first, scanner.sample_count)
    and scanner.is_high == is_high_at(wire, max(scanner.sample_count - 1, 0))
}

proof fn block_is_in_the_page(page: [u8], before: u64, index: Int) {
  require page.size == page_size, 0 <= index < page_size / block_size

  spec block = page[index * block_size..(index + 1) * block_size]
  claim every k in 0..64 {
    changes_at(block, word_before(page, before, 64 * index), k)
      == changes_at(page, before, 64 * index + k)
  }

  claim block.load_le64(block_size - 8) == word_before(page, before, 64 * (index + 1))
}

proof fn mask_has_the_busy_words(bytes: [u8], before: u64, mask: u64, first: Int, from: Int) {
  require first >= 0, 0 <= from <= 64
  require every k in 0..64 {
    has_bit(mask, k) == (k >= from and changes_at(bytes, before, first + k) != 0)
  }

  decreases 64 - from

  claim busy_among(bytes, before, first + 64)
    == busy_among(bytes, before, first + from) + set_bits(mask, first)

  lowest_bit(mask)
  if from < 64 {
    if has_bit(mask, from) {
      unfold set_bits(mask, first)
      mask_has_the_busy_words(bytes, before, mask & (mask - 1), first, from + 1)
    } else {
      mask_has_the_busy_words(bytes, before, mask, first, from + 1)
    }
  }
}

proof fn idle_words_have_no_edges(bytes: [u8], before: u64, first: Int, count: Int) {
  decreases max(count, 0)

  claim edges_of_words(bytes, before, first, busy_among(bytes, before, count))
    == edges_in(bytes, before, first, count)

  if count > 0 { idle_words_have_no_edges(bytes, before, first, count - 1) }
}

proof fn changes_give_the_edges(
  bytes: [u8],
  before: u64,
  changed: [u64],
  first: Int,
  words: [Int],
) {
  require every word in words {
    0 <= word < changed.size and changed[word] == changes_at(bytes, before, word)
  }

  decreases words.size

  claim edges_of_changes(changed, first, words) == edges_of_words(bytes, before, first, words)

  if words.size > 0 {
    changes_give_the_edges(bytes, before, changed, first, words[..words.size - 1])
  }
}

proof fn edges_join(wire: [u8], first: Int, split: Int, end: Int) {
  require first <= split <= end
  decreases end - split

  claim edges_between(wire, first, end)
    == edges_between(wire, first, split) + edges_between(wire, split, end)

  if split < end { edges_join(wire, first, split, end - 1) }
}

proof fn mask_has_the_edges(wire: [u8], mask: u64, first: Int, from: Int, width: Int) {
  require 0 <= from <= width <= 64
  require every k in 0..64 {
    has_bit(mask, k) == (from <= k < width and is_edge(wire, first + k))
  }

  decreases width - from

  claim edges_between(wire, first, first + width)
    == edges_between(wire, first, first + from) + set_bits(mask, first)

  lowest_bit(mask)
  if from < width {
    unfold edges_between(wire, first, first + from + 1)
    if has_bit(mask, from) {
      unfold set_bits(mask, first)
      mask_has_the_edges(wire, mask & (mask - 1), first, from + 1, width)
    } else {
      mask_has_the_edges(wire, mask, first, from + 1, width)
    }
  }
}

proof fn piece_ends_with_its_level(wire: [u8], piece: [u8], offset: Int, index: Int) {
  require appears_at(wire, piece, offset), 0 <= index < piece.size

  claim piece[index] == wire[offset + index]
  claim (piece[index] >= 0x80) == is_high_at(wire, 8 * (offset + index) + 7)
  claim (piece[index] & 1 == 1) == is_high_at(wire, 8 * (offset + index))
}

proof fn words_have_the_edges(wire: [u8], bytes: [u8], offset: Int, before: u64, count: Int) {
  require appears_at(wire, bytes, offset), 0 <= 8 * count <= bytes.size
  require has_bit(before, 63) == is_high_at(wire, max(8 * offset - 1, 0))
  decreases count

  spec end = 8 * offset + 64 * count
  claim edges_in(bytes, before, 8 * offset, count) == edges_between(wire, 8 * offset, end)
  claim has_bit(word_before(bytes, before, count), 63) == is_high_at(wire, max(end - 1, 0))

  if count > 0 {
    words_have_the_edges(wire, bytes, offset, before, count - 1)
    samples = bytes.load_le64(8 * count - 8)
    model.loaded_bits_are_samples(bytes, 8 * count - 8)
    prove every k in 0..64 { has_bit(samples, k) == is_high_at(wire, end - 64 + k) }

    mask_has_the_edges(wire, changes_at(bytes, before, count - 1), end - 64, 0, 64)
    edges_join(wire, 8 * offset, end - 64, end)
  }
}

proof fn byte_has_the_edges(wire: [u8], offset: Int, before: u64) {
  require 0 <= offset < wire.size, has_bit(before, 63) == is_high_at(wire, max(8 * offset - 1, 0))

  spec mask = changes(wire[offset], before) & 0xff
  claim set_bits(mask, 8 * offset) == edges_between(wire, 8 * offset, 8 * offset + 8)

  mask_has_the_edges(wire, mask, 8 * offset, 0, 8)
}

proof fn still_its_edges(
  wire: [u8],
  known: [Int],
  was_high: Bool,
  first: Int,
  is_high: Bool,
  end: Int,
) {
  require 0 <= first <= end <= 8 * wire.size
  require is_level_before(wire, first, was_high), is_level_before(wire, end, is_high)
  require are_its_edges(wire, known, was_high != (known.size % 2 == 1), first)
  decreases end - first

  spec all = known + edges_between(wire, first, end)
  claim are_its_edges(wire, all, is_high != (all.size % 2 == 1), end)
  claim has_no_edges(wire, position_in(known, first, 0), position_in(all, end, 0))
  claim position_in(known, first, 0) <= position_in(all, end, 0)

  if first < end {
    still_its_edges(wire, known, was_high, first, is_high_at(wire, end - 2), end - 1)
  }
}

proof fn others_are_the_changes(
  piece: [u8],
  offset: Int,
  skipped: Int,
  is_high: Bool,
  others: u64,
) {
  spec is_whole = offset + 8 <= piece.size

  require 0 <= offset < piece.size, 0 <= skipped < 8
  require others
    == (u64.max_value() <<% skipped)
      & if is_whole {
        piece.load_le64(offset) ^ steady(is_high)
      } else {
        (u64(piece[offset]) ^ steady(is_high)) & 0xff
      }

  spec width = if is_whole { 64 } else { 8 }
  spec lowest = others.trailing_zeros()
  claim others == 0
    or (skipped <= lowest < width and is_high_at(piece, 8 * offset + lowest) != is_high)
  claim every at in 8 * offset + skipped..8 * offset + (if others == 0 { width } else { lowest }) {
    is_high_at(piece, at) == is_high
  } by {
    prove not has_bit(others, at - 8 * offset)
  }

  if is_whole { model.loaded_bits_are_samples(piece, offset) }
}
