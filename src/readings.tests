import ./bench { unpacked }

test "readings come back as they were put in, however far apart they are" (
  steps: List<(u32, u8, Bool)>,
  good: List<(u32, u8)>,
  is_cleared: Bool,
) {
  var readings = Readings(), expected = List<Reading>(), start = 0
  for (distance, value, has_bad_stop) in steps {
    start += distance
    expected.push(Reading { start, value, has_bad_stop })
    readings.push(Reading { start, value, has_bad_stop })
  }

  if is_cleared {
    readings.clear()
    expected.clear()
  }

  origin = start
  var starts = List<Int>()
  for (distance, value) in good {
    start += distance
    starts.push(start - origin)
    expected.push(Reading { start, value })
  }

  readings.add_good_words(good.map(word => word.1), starts, origin)
  expect unpacked(readings) == expected
}
