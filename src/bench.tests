// A test bench, which makes up recordings.
import random
import ./edges { Scanner }
import ./frame { Shape, shapes, usual_shape }
import ./make { Maker, Plan }
import ./readings { Readings }
import ./receiver { Reading, Receiver }
import ./settings { BitTime, Polarity, Samples, Settings }
import ./stretch { Stretch }

pub fn shape(name: Str) -> Shape { Shape.read(name) else panic("no such shape") }

// `sent` is what has to be read: each word at its position, with just the flags that it deserves.
pub data Recording { samples: List<u8>, starts: List<Int>, sent: List<Reading> }

pub fn record(plan: Plan, values: [u8]) -> Recording {
  var maker = Maker(plan), samples = List<u8>(), starts = List<Int>()
  for value in values {
    starts.push(maker.send(value, piece => samples.extend(piece)))
  }

  maker.finish(piece => samples.extend(piece))
  sent = List.filled_by(values.size, i => Reading {
    start: starts[i],
    value: values[i],
    has_bad_parity: plan.bad_parity.has(i),
    has_bad_stop: plan.bad_stop.has(i),
  })

  Recording { samples, starts, sent }
}

// Drops the samples before the first start bit, as an analyzer that's triggered by it does. The
// last sample is repeated to fill its byte.
pub fn Recording.triggered(self) -> Recording {
  first = @starts[0]
  last = 8 * @samples.size - 1
  samples = List.filled_by((last + 1 - first).ceil_div(8), i => {
    var byte: u8 = 0
    for bit in 0..8 {
      at = min(first + 8 * i + bit, last)
      byte |= ((@samples[at / 8] >> (at % 8)) & 1) << bit
    }

    byte
  })

  var sent = @sent.map(reading => Reading { ..reading, start: reading.start - first })
  sent[0].has_no_start_edge = true
  Recording { samples, starts: @starts.map(start => start - first), sent }
}

pub fn plan_for(settings: Settings) -> Plan {
  Plan { bit_time: settings.bit_time, shape: settings.shape, idle: settings.idle }
}

pub fn settings_of(plan: Plan) -> Settings {
  Settings { bit_time: plan.bit_time, shape: plan.shape, idle: plan.idle }
}

pub fn scanned(samples: [u8]) -> Scanner {
  var scanner = Scanner()
  _ = scanner.scan(samples)
  scanner
}

// Returns what a receiver reads, if it's given an edge at a time.
pub fn received(stretch: Stretch, settings: Settings, is_from_0: Bool) -> List<Reading> {
  var receiver = if is_from_0 {
    Receiver.at_beginning(settings, stretch)
  } else {
    Receiver(settings)
  }

  var readings = List<Reading>()
  for i in 0..stretch.edges.size {
    receiver.receive(stretch.part(i, 1), reading => readings.push(reading))
  }

  if receiver.finish(stretch.end) is some(last) { readings.push(last) }
  readings
}

// Returns what `decode` would read.
pub fn readings_of(samples: [u8], settings: Settings) -> List<Reading> {
  received(scanned(samples).stretch(), settings, is_from_0: true)
}

pub fn unpacked(readings: Readings) -> List<Reading> {
  var list = List.filled_by(readings.size(), i => Reading {
    start: readings.start_of(i),
    value: readings.values[i],
  })

  for flagged in readings.flagged { list[flagged.index] = flagged.reading }
  list
}

// Drops the bits that a word has no room for.
pub fn narrowed(values: [u8], settings: Settings) -> List<u8> {
  values.map(value => u8(Int(value) % (1 << settings.shape.data_bits)))
}

pub const prose: [u8] = "The quick brown fox jumps over the lazy dog, 12 times in 3.5 seconds!\r\n"

// Whether an estimate has the true shape and polarity, and is within 2% of the true speed.
pub fn is_close(found: Settings, truth: Settings) -> Bool {
  Settings { ..found, bit_time: truth.bit_time } == truth
    and (found.bit_time.units - truth.bit_time.units).abs() <= truth.bit_time.units / 50
}

// Favors fast wires and the usual shape.
pub fn any_settings(edit rng: random.Rng) -> Settings {
  spread = [3000, 10_000, 10_000, 30_000, 30_000, 600_000][rng.below(6)]
  Settings {
    bit_time: BitTime(Samples.units(2000 + rng.below(spread))),
    shape: if rng.below(2) == 0 { usual_shape } else { shapes[rng.below(shapes.size)] },
    idle: Polarity.all[rng.below(2)],
  }
}

// Text, random bytes or one repeated byte, which may have gaps, jitter, bad words and spikes.
pub fn any_traffic(edit rng: random.Rng, settings: Settings, word_count: Size) -> List<u8> {
  values = match rng.below(5) {
    0 => List.filled(word_count, u8(rng.below(256)))
    1 | 2 => rng.bytes(word_count)
    else => List.filled_by(word_count, _ => prose[rng.below(prose.size)])
  }

  var plan = Plan {
    ..plan_for(settings),
    margin: [0.0, 1.0, 16.0][rng.below(3)],
    random_gap: [0.0, 0.0, 2.0, 30.0][rng.below(4)],
    jitter: [0, 0, 0, 5, 14][rng.below(5)],
    seed: rng.below(1000),
  }

  fault_count = min([0, 0, 1, 3, 12][rng.below(5)], word_count)
  for _ in 0..fault_count {
    edit faults = if settings.shape.has_parity() and rng.below(2) == 0 {
      plan.bad_parity
    } else {
      plan.bad_stop
    }

    faults.push(rng.below(word_count))
  }

  var samples = record(plan, narrowed(values, settings)).samples
  for _ in 0..rng.below(fault_count + 1) {
    samples[rng.below(samples.size)] ^= u8(1) << rng.below(8)
  }

  samples
}

// Some devices in turn, now and then with noise between them.
pub fn any_recording(edit rng: random.Rng, devices: Size, max_words: Size) -> List<u8> {
  var samples = List<u8>(), settings = any_settings(edit rng)
  for _ in 0..devices {
    if rng.below(6) == 0 { samples.extend(rng.bytes(rng.below(30))) }
    word_count = rng.below(max_words + 1)
    samples.extend(any_traffic(edit rng, settings, word_count))
    next = any_settings(edit rng)
    settings = if rng.below(3) == 0 {
      next
    } else {
      Settings { ..settings, bit_time: next.bit_time }
    }
  }

  samples
}
