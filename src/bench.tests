// A test bench, which makes up recordings.
import ./edges { Edge, Scanner }
import ./make { Maker, Plan }
import ./settings { Settings }

pub data Recording { samples: List<u8>, starts: List<Int> }

pub fn record(plan: Plan, values: [u8]) -> Recording {
  var maker = Maker(plan), samples = List<u8>(), starts = List<Int>()
  for value in values {
    starts.push(maker.send(value, piece => samples.extend(piece)))
  }

  maker.finish(piece => samples.extend(piece))
  Recording { samples, starts }
}

pub fn plan_for(settings: Settings) -> Plan {
  Plan { bit_time: settings.bit_time, shape: settings.shape, idle: settings.idle }
}

pub fn edges_of(samples: [u8]) -> List<Edge> {
  var scanner = Scanner(), edges = List<Edge>()
  scanner.scan(samples, edit edges)
  edges
}

// Drops the bits that a word has no room for.
pub fn narrowed(values: [u8], settings: Settings) -> List<u8> {
  values.map(value => u8(Int(value) % (1 << settings.shape.data_bits)))
}

pub const prose: [u8] = "The quick brown fox jumps over the lazy dog, 12 times in 3.5 seconds!\r\n"

// Whether an estimate has the true shape and polarity, and is within 2% of the true speed.
pub fn is_close(found: Settings, truth: Settings) -> Bool {
  Settings { ..found, bit_time: truth.bit_time } == truth
    and (found.bit_time.units - truth.bit_time.units).abs() <= truth.bit_time.units / 50
}
