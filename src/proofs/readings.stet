// Why packed readings stand for the ones that were put in.
part of readings

spec fn era_of(eras: [Era], index: Int) -> Int {
  decreases eras.size

  era = eras.last() else return 0
  if era.first <= index { era.high_bits } else { era_of(eras[..eras.size - 1], index) }
}

spec fn flag_of(flags: [Flagged], index: Int) -> Reading? {
  decreases flags.size

  flagged = flags.last() else return none
  if flagged.index == index { flagged.reading } else { flag_of(flags[..flags.size - 1], index) }
}

spec fn unpack(
  values: [u8],
  low_starts: [u32],
  eras: [Era],
  flags: [Flagged],
  index: Int,
) -> SpecReading {
  if flag_of(flags, index) is some(reading) { return as_spec(reading) }
  SpecReading {
    start: era_of(eras, index) * (1 << 32) + (low_starts.get(index) else 0),
    value: values.get(index) else 0,
  }
}

proof fn flag_is_missing(flags: [Flagged], index: Int) {
  decreases flags.size

  claim flag_of(flags, index) is none or any flagged in flags { flagged.index == index }

  if flags.size > 0 { flag_is_missing(flags[..flags.size - 1], index) }
}

proof fn last_era_goes_on(eras: [Era], first: Int, index: Int) {
  require first <= index, every era in eras { era.first <= first }

  claim era_of(eras, index) == era_of(eras, first)
}

proof fn pushed_reading_comes_back(before: Readings, after: Readings, reading: Reading) {
  spec index = before.values.size
  spec high_bits = reading.start >> 32

  require after.values == before.values + [reading.value]
  require after.low_starts == before.low_starts + [u32.wrap(reading.start)]
  require after.eras
    == before.eras
      + if high_bits == era_of(before.eras, index) { [] } else { [Era { first: index, high_bits }] }
  require after.flagged
    == before.flagged + if reading.is_good_word() { [] } else { [Flagged { index, reading }] }

  claim after.list() == before.list() + [as_spec(reading)]

  prove after.eras[..before.eras.size] == before.eras
    and after.flagged[..before.flagged.size] == before.flagged
  prove every i in 0..index {
    era_of(after.eras, i) == era_of(before.eras, i)
      and flag_of(after.flagged, i) == flag_of(before.flagged, i)
  }

  flag_is_missing(before.flagged, index)
  prove unpack(after.values, after.low_starts, after.eras, after.flagged, index) == as_spec(reading)
  unfold after.list()
  unfold before.list()
}

proof fn added_words_come_back(
  before: Readings,
  after: Readings,
  values: [u8],
  starts: [Int],
  origin: Size,
) {
  spec first = before.values.size

  require values.size == starts.size, after.values == before.values + values
  require after.eras == before.eras,
    after.flagged == before.flagged,
    after.low_starts[..first] == before.low_starts
  require every i, start in starts {
    Int.min_value() <= start <= Int.max_value() - origin
      and (origin + start) >> 32 == era_of(before.eras, first)
      and after.low_starts[first + i] == u32.wrap(origin) +% u32.wrap(start)
  }

  claim after.list() == before.list() + good_words(values, starts, origin)

  prove every i in first..first + values.size {
    unpack(after.values, after.low_starts, after.eras, after.flagged, i)
      == SpecReading { start: origin + starts[i - first], value: values[i - first] }
  } by {
    flag_is_missing(before.flagged, i)
    last_era_goes_on(before.eras, first, i)
    prove after.low_starts[first + (i - first)] == u32.wrap(origin) +% u32.wrap(starts[i - first])
  }

  unfold after.list()
  unfold before.list()
}

pub proof fn Readings.bad_readings_are_flagged(self) {
  claim every reading in @list() {
    reading.is_good_word() or any flagged in @flagged { as_spec(flagged.reading) == reading }
  }

  prove every index in 0..@values.size {
    if flag_of(@flagged, index) is some(reading) {
      any flagged in @flagged { flagged.reading == reading }
    }
  }

  unfold @list()
}
