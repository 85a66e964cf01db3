// Noise by itself, before a signal or amid one.
import random
import ../bench { prose, record, scanned }
import ./findings { Findings, find }
import ../make { Plan }
import ../receiver { Reading }
import ../settings { BitTime, Samples }
import ./traffic { any_text, any_text_plan, gps_line }

// Noise whose runs have random lengths, between pauses of 50 bits. It takes an even count of edges.
fn make_noise(edit rng: random.Rng, plan: Plan, edge_count: Size, max_run: Size) -> List<u8> {
  pause = 50 * plan.bit_time.units / 1000
  runs = [pause] + List.filled_by(edge_count - 1, _ => 1 + rng.below(max_run))
  var levels = List<Bool>()
  for i, run in runs { levels.grow_by(run, (i % 2 == 0) == (plan.idle is :high)) }
  levels.grow_to((levels.size + pause).round_up(8), plan.idle is :high)
  List.filled_by(levels.size / 8, at => {
    var samples: u8 = 0
    for bit in 0..8 { samples |= u8(Int(levels[8 * at + bit])) << bit }
    samples
  })
}

fn any_noise(edit rng: random.Rng, plan: Plan) -> List<u8> {
  max_run = [3, 10, plan.bit_time.units / 1000][rng.below(3)]
  make_noise(edit rng, plan, [4, 10, 30, 100][rng.below(4)], max_run)
}

// Sends some bytes, then noise, and then the bytes again. Both times, every word has to be read.
fn expect_read_around(noise: [u8], before: Plan, after: Plan, values: [u8]) {
  (first, second) = (record(before, values), record(after, values))
  resumed = 8 * (first.samples.size + noise.size)
  outside = find(concat([first.samples, noise, second.samples])).readings
    .filter(reading => reading.start < 8 * first.samples.size or reading.start >= resumed)
  expect outside
    == first.sent
      + second.sent.map(reading => Reading { ..reading, start: resumed + reading.start })
}

test "noise before the signal is reported and passed over" {
  var rng = random.new(1)
  noise = rng.bytes(500)
  expect find(noise) == Findings { unreadable: [(scanned(noise).stretch().edges[0], 4000)] }

  recording = record(Plan { bit_time: 10 }, prose)
  findings = find(noise + recording.samples)
  expect findings.unreadable == [(scanned(noise).stretch().edges[0], 4000 + recording.starts[0])]
  expect findings.values() == prose
}

test "noise whose runs are long enough to be bits isn't taken for a signal" {
  var rng = random.new(1), samples = List<u8>()
  for i in 0..1500 {
    samples.grow_by(rng.between(3, 37), if i % 2 == 0 { 0 } else { 0xff })
  }

  // Whole bytes would be bits of eight samples, so this moves each edge within its byte.
  for i in 1..samples.size {
    if samples[i] != samples[i - 1] and samples[i - 1] is 0 | 0xff {
      samples[i] ^= (u8(1) << rng.below(8)) - 1
    }
  }

  expect find(samples).starts == []
}

test "a burst of noise is flagged, and the words on both sides of it are kept" {
  var rng = random.new(1)
  samples = record(Plan { bit_time: 30 }, prose).samples
  findings = find(samples + rng.bytes(300) + samples)
  expect findings.starts.size == 1
  good = findings.readings.filter(reading => reading.is_good_word())
  expect good.map(reading => reading.value) == concat([prose, prose])
}

test "the speed isn't taken from a burst of noise that has the first stray edge" {
  var rng = random.new(0)
  plan = Plan { bit_time: 11.116, gap: 1.0 }
  expect_read_around(make_noise(edit rng, plan, 100, max_run: 11), plan, plan, gps_line.repeat(2))
}

test "a burst of noise makes no difference to the text on either side of it" {
  set_time_limit(120s)
  var rng = random.new(each(0..300))
  plan = any_text_plan(edit rng)
  values = any_text(edit rng, 150)
  expect_read_around(any_noise(edit rng, plan), plan, plan, values)
}

test "a change of speed that follows noise is found at its first word" {
  var rng = random.new(0)
  plan = Plan { bit_time: 160 }
  noise = make_noise(edit rng, plan, 100, max_run: 10)
  expect_read_around(noise, plan, Plan { bit_time: 320 }, prose)
}

test "a device that makes noise as it changes speed loses no words" {
  set_time_limit(120s)
  var rng = random.new(each(0..200))
  plan = any_text_plan(edit rng)
  units = plan.bit_time.units * [2, 6, 9, 36][rng.below(4)] / 3
  changed = Plan { ..plan, bit_time: BitTime(Samples.units(units)) }
  values = any_text(edit rng, 150)
  expect_read_around(any_noise(edit rng, plan), plan, changed, values)
}
