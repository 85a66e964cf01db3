// A list of readings that takes five bytes for a good word.
part proofs/readings

import ./model { SpecReading, as_spec, good_words }
import ./receiver { Reading }

pub const good_word_bytes = 5

// This allows for the line that it's printed as.
const flagged_bytes = 80

pub type Readings {
  // There's a value for every reading, which is 0 if it isn't a word.
  pub readonly values: List<u8> = [],
  // The readings that aren't good words, in order.
  pub readonly flagged: List<Flagged> = [],
  // The low 32 bits of each start. The other bits seldom change, and each change begins an era.
  pub readonly low_starts: List<u32> = [],
  eras: List<Era> = [],
}
  claim @low_starts.size == @values.size
  claim every era in @eras { era.first < @values.size }
  claim every i, flagged in @flagged {
    flagged.index < @values.size and every j in 0..i { @flagged[j].index < flagged.index }
  }

pub data Flagged { index: Size, reading: Reading }
data Era { first: Size, high_bits: Int }

// The readings that it stands for. A word that isn't flagged is good.
pub spec fn Readings.list(self) -> [SpecReading] {
  opaque
  range_list(0, @values.size).map(index => unpack(@values, @low_starts, @eras, @flagged, index))
}

pub fn Readings.new() -> Readings {
  claim result.list() == []

  Readings {}
}

pub fn Readings.size(self) -> Size { @values.size }

// Roughly how much memory they take.
pub fn Readings.bytes(self) -> Size { good_word_bytes * @size() + flagged_bytes * @flagged.size }

pub fn Readings.reserve(edit self, count: Size) {
  @values.reserve_exact(count)
  @low_starts.reserve_exact(count)
}

pub fn Readings.shrink_to_fit(edit self) {
  @values.shrink_to_fit()
  @low_starts.shrink_to_fit()
}

pub fn Readings.start_of(self, index: Size) -> Size {
  claim @flagged.any(flagged => flagged.index == index)
    or @list()[index] == SpecReading { start: result, value: @values[index] }

  (@high_bits_of(index) << 32) + Int(@low_starts[index])
}

// Returns how many readings start before a position.
pub fn Readings.count_before(self, position: Size) -> Size {
  var low = 0, high = @size()
  while low < high {
    middle = (low + high) / 2
    if @start_of(middle) < position { low = middle + 1 } else { high = middle }
  }

  low
}

fn Readings.high_bits_of(self, index: Size) -> Int {
  claim result == era_of(@eras, index)

  for era in reverse @eras {
    if era.first <= index { return era.high_bits }
  }

  0
}

pub fn Readings.push(edit self, reading: Reading) {
  claim @list() == (old self).list() + [as_spec(reading)]

  // Every reading that isn't a good word is flagged, and no other.
  claim @flagged
    == old @flagged
      + if reading.is_good_word() { [] } else { [Flagged { index: (old self).size(), reading }] }

  spec before = self
  index = @size()
  high_bits = reading.start >> 32
  if high_bits != @high_bits_of(index) { @eras.push(Era { first: index, high_bits }) }
  if not reading.is_good_word() { @flagged.push(Flagged { index, reading }) }
  @values.push(reading.value)
  @low_starts.push(u32.wrap(reading.start))
  proof pushed_reading_comes_back(before, self, reading)
}

// The starts count from `origin`, and have to be in order.
pub simd fn Readings.add_good_words(edit self, values: [u8], starts: [Int], origin: Size) {
  require values.size == starts.size
  claim @flagged == old @flagged
  claim if every start in starts { starts[0] <= start <= starts[starts.size - 1] } {
    @list() == (old self).list() + good_words(values, starts, origin)
  }

  last = starts.last() else return
  first = @size()
  high_bits = @high_bits_of(first)
  if (origin + starts[0]) >> 32 != high_bits or (origin + last) >> 32 != high_bits {
    for i, start in starts {
      invariant @list() == (old self).list() + good_words(values, starts, origin)[..i]

      @push(Reading { start: origin + start, value: values[i] })
    }

    return
  }

  spec before = self
  @values.extend(values)
  for start in starts { @low_starts.push(u32.wrap(origin) +% u32.wrap(start)) }

  proof if every start in starts { starts[0] <= start <= last } {
    added_words_come_back(before, self, values, starts, origin)
  }
}

// Keeps its memory, to be used again.
pub fn Readings.clear(edit self) {
  claim @list() == []

  @values.clear()
  @low_starts.clear()
  @flagged.clear()
  @eras.clear()
}
