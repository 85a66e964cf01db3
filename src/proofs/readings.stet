// Why packed readings stand for the ones that were put in.
part of readings

spec fn era_of(eras: [Era], index: Int) -> Int {
  decreases eras.size

  era = eras.last() else return 0
  if era.first <= index { era.high_bits } else { era_of(eras[..eras.size - 1], index) }
}

spec fn flag_of(flags: [Flagged], index: Int) -> Reading? {
  decreases flags.size

  flagged = flags.last() else return none
  if flagged.index == index { flagged.reading } else { flag_of(flags[..flags.size - 1], index) }
}

spec fn unpack(
  values: [u8],
  low_starts: [u32],
  eras: [Era],
  flags: [Flagged],
  index: Int,
) -> SpecReading {
  if flag_of(flags, index) is some(reading) { return as_spec(reading) }
  SpecReading {
    start: era_of(eras, index) * (1 << 32) + (low_starts.get(index) else 0),
    value: values.get(index) else 0,
  }
}

proof fn flag_is_missing(flags: [Flagged], index: Int) {
  decreases flags.size

  claim flag_of(flags, index) is none or any flagged in flags { flagged.index == index }

  if flags.size > 0 { flag_is_missing(flags[..flags.size - 1], index) }
}

proof fn pushed_reading_comes_back(before: Readings, after: Readings, reading: Reading) {
  spec index = before.values.size
  spec high_bits = reading.start >> 32

  require after.values == before.values + [reading.value]
  require after.low_starts == before.low_starts + [u32.wrap(reading.start)]
  require after.eras
    == before.eras
      + if high_bits == era_of(before.eras, index) { [] } else { [Era { first: index, high_bits }] }
  require after.flagged
    == before.flagged + if reading.is_good_word() { [] } else { [Flagged { index, reading }] }

  claim after.list() == before.list() + [as_spec(reading)]

  flag_is_missing(before.flagged, index)
}

proof fn added_words_come_back(
  before: Readings,
  after: Readings,
  values: [u8],
  starts: [Int],
  origin: Size,
) {
  spec first = before.values.size

  require values.size == starts.size, after.values == before.values + values
  require after.eras == before.eras,
    after.flagged == before.flagged,
    after.low_starts[..first] == before.low_starts
  require every i, start in starts {
    Int.min_value() <= start <= Int.max_value() - origin
      and (origin + start) >> 32 == era_of(before.eras, first)
      and after.low_starts[first + i] == u32.wrap(origin) +% u32.wrap(start)
  }

  claim after.list() == before.list() + good_words(values, starts, origin)

  prove every i in first..first + values.size {
    unpack(after.values, after.low_starts, after.eras, after.flagged, i)
      == SpecReading { start: origin + starts[i - first], value: values[i - first] }
  }
}

pub proof fn Readings.bad_readings_are_flagged(self) {
  claim every reading in @list() {
    reading.is_good_word() or any flagged in @flagged { as_spec(flagged.reading) == reading }
  }
}
