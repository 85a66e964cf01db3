// A list of readings that takes five bytes for a good word.
import ./receiver { Reading }

pub const good_word_bytes = 5

// This allows for the line that it's printed as.
const flagged_bytes = 80

pub type Readings {
  // There's a value for every reading, which is 0 if it isn't a word.
  pub readonly values: List<u8> = [],
  // The readings that aren't good words, in order.
  pub readonly flagged: List<Flagged> = [],
  // The low 32 bits of each start. The other bits seldom change, and each change begins an era.
  pub readonly low_starts: List<u32> = [],
  eras: List<Era> = [],
}

pub data Flagged { index: Size, reading: Reading }
data Era { first: Size, high_bits: Int }

pub fn Readings.new() -> Readings { Readings {} }

pub fn Readings.size(self) -> Size { @values.size }

// Roughly how much memory they take.
pub fn Readings.bytes(self) -> Size { good_word_bytes * @size() + flagged_bytes * @flagged.size }

pub fn Readings.reserve(edit self, count: Size) {
  @values.reserve_exact(count)
  @low_starts.reserve_exact(count)
}

pub fn Readings.shrink_to_fit(edit self) {
  @values.shrink_to_fit()
  @low_starts.shrink_to_fit()
}

pub fn Readings.start_of(self, index: Size) -> Size {
  (@high_bits_of(index) << 32) + Int(@low_starts[index])
}

// Returns how many readings start before a position.
pub fn Readings.count_before(self, position: Size) -> Size {
  var low = 0, high = @size()
  while low < high {
    middle = (low + high) / 2
    if @start_of(middle) < position { low = middle + 1 } else { high = middle }
  }

  low
}

fn Readings.high_bits_of(self, index: Size) -> Int {
  for era in reverse @eras {
    if era.first <= index { return era.high_bits }
  }

  0
}

pub fn Readings.push(edit self, reading: Reading) {
  index = @size()
  high_bits = reading.start >> 32
  if high_bits != @high_bits_of(index) { @eras.push(Era { first: index, high_bits }) }
  if not reading.is_good_word() { @flagged.push(Flagged { index, reading }) }
  @values.push(reading.value)
  @low_starts.push(u32.wrap(reading.start))
}

// The starts count from `origin`, and have to be in order.
pub simd fn Readings.add_good_words(edit self, values: [u8], starts: [Int], origin: Size) {
  require values.size == starts.size

  last = starts.last() else return
  first = @size()
  if (origin + last) >> 32 != @high_bits_of(first) {
    for i, start in starts { @push(Reading { start: origin + start, value: values[i] }) }
    return
  }

  @values.extend(values)
  for start in starts { @low_starts.push(u32.wrap(origin) +% u32.wrap(start)) }
}

pub fn Readings.truncate(edit self, size: Size) {
  @values.truncate(size)
  @low_starts.truncate(size)
  @flagged.truncate(@flagged.partition_point(flagged => flagged.index < size))
  @eras.retain(era => era.first < size)
}
