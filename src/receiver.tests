import ./bench { narrowed, readings_of, record, settings_of }
import ./frame { Shape, shapes, usual_shape }
import ./make { Plan }
import ./settings { Polarity, Samples }

// Longer bit times only make the recordings larger. One test below tries a very long one.
type ShortBitTime = Samples where 2 <= it <= 40

fn expect_round_trip(plan: Plan, values: [u8]) {
  settings = settings_of(plan)
  recording = record(plan, narrowed(values, settings))
  expect readings_of(recording.samples, settings) == recording.sent
}

test "a clean recording decodes to exactly the bytes that were sent" (
  values: List<u8>,
  bit_time: ShortBitTime,
  shape: Shape,
  idle: Polarity,
  gap: u8,
  margin: u8,
) {
  plan = Plan { bit_time, shape, idle, random_gap: F64(gap) / 8.0, margin: F64(margin) / 8.0 }
  expect_round_trip(plan, values)
}

test "every byte, in every shape, at the awkward speeds" {
  bit_times: List<BitTime> = [2, 2.001, 2.499, 2.5, 2.999, 3, 8.681]
  for bit_time in bit_times {
    for shape in shapes {
      expect_round_trip(Plan { bit_time, shape }, List.filled_by(256, i => u8(i)))
    }
  }
}

test "a slow wire" { expect_round_trip(Plan { bit_time: 100_000.5 }, "slow") }

test "exactly the damaged words are flagged, each at its first sample" (
  words: List<(u8, Bool, Bool)>,
  bit_time: ShortBitTime,
  shape: Shape,
  idle: Polarity,
) {
  var plan = Plan { bit_time, shape, idle }
  for i, (_, has_bad_parity, has_bad_stop) in words {
    if has_bad_parity and shape.has_parity() { plan.bad_parity.push(i) }
    if has_bad_stop { plan.bad_stop.push(i) }
  }

  expect_round_trip(plan, words.map(word => word.0))
}

test "a glitch, a break, a stray edge and a word that's cut short" {
  settings = Settings { bit_time: 8, shape: usual_shape, idle: :high }
  expect readings_of([0xff, 0xfe, 0xff], settings) == [Reading { start: 8, kind: :glitch }]
  expect readings_of([0xff] + List.filled(30, u8(0)) + [0xff], settings)
    == [Reading { start: 8, has_bad_stop: true }]
  expect readings_of([0xff, 0, 0x02, 0, 0, 0, 0, 0, 0, 0, 0xff], settings)
    == [Reading { start: 8, stray_edges: 1 }]
  expect readings_of([0xff, 0, 0xff], settings) == [Reading { start: 8, kind: :cut_short }]
}

// The model looks at samples and not at edges, and leaves out the count of stray edges.
fn plain_readings(samples: [u8], settings: Settings) -> List<Reading> {
  ones = List.filled_by(8 * samples.size, i => {
    ((samples[i / 8] >> (i % 8)) & 1 == 1) == (settings.idle is :high)
  })

  data_bits = settings.shape.data_bits
  parity = settings.shape.parity
  length = data_bits + if parity is :unchecked { 2 } else { 3 }
  var readings = List<Reading>(), at = 0
  while at < ones.size {
    if ones[at] or (at > 0 and not ones[at - 1]) {
      at += 1
      continue
    }

    // Each bit is read at the last sample before its middle.
    (start, has_no_start_edge) = (at, at == 0)
    middles = List.filled_by(length, bit => {
      start + ((2 * bit + 1) * settings.bit_time.units).ceil_div(2000) - 1
    })

    if at == 0 and not ones.first_items(middles[length - 1] + 1).has(true) {
      at += 1  // The device was off.
    } else if ones[start..min(middles[0] + 1, ones.size)].has(true) {
      readings.push(Reading { start, kind: :glitch, has_no_start_edge })
      at += 1
    } else if middles[length - 1] >= ones.size {
      readings.push(Reading { start, kind: :cut_short, has_no_start_edge })
      break
    } else {
      bits = middles.map(middle => Int(ones[middle]))
      var value = 0
      for i in 0..data_bits { value += bits[1 + i] << i }
      is_even = bits[1..length - 1].sum() % 2 == 0
      readings.push(Reading {
        start,
        value: u8(value),
        has_no_start_edge,
        has_bad_parity: (parity is :even and not is_even) or (parity is :odd and is_even),
        has_bad_stop: bits[length - 1] == 0,
      })

      at = middles[length - 1] + 1
    }
  }

  readings
}

test "on any signal, the receiver agrees with one that reads the middle of each bit" (
  samples: List<u8>,
  extra_ticks: u16,
  shape: Shape,
  idle: Polarity,
) {
  settings = Settings { bit_time: Samples.units(2000 + Int(extra_ticks) % 6000), shape, idle }
  expect readings_of(samples, settings).map(reading => Reading { ..reading, stray_edges: 0 })
    == plain_readings(samples, settings)
}
