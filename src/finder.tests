// The tests of the finder.
import random
import ./bench {
  is_close, narrowed, plan_for, prose, readings_of, received, record, scanned, shape,
}
import ./finding/findings { Findings, expect_no_false_section, expect_read_as_sent, find }
import ./finding/traffic {
  any_log, any_other_bit_time, any_steady_text, any_text, any_text_plan, gps_line,
  with_wrong_sample, words_from,
}
import ./frame { Shape, usual_shape }
import ./make { Plan }
import ./receiver { Reading }
import ./settings { BitTime, Polarity, Samples }
import ./settling { max_fit_size }
import ./stretch { Score }

test "damaged words are flagged, though the settings had to be found" (
  seed: Int,
  extra: u16,
  shape: Shape,
  idle: Polarity,
) {
  expect_damage_flagged(seed, extra, shape, idle)
}

test "two bad words among the first six don't get a section of their own" {
  expect_damage_flagged(4002, 13032, shape("8E1"), :low)
}

fn expect_damage_flagged(seed: Int, extra: u16, shape: Shape, idle: Polarity) {
  var rng = random.new(seed)
  truth = Settings { bit_time: Samples.units(4000 + Int(extra) / 4), shape, idle }
  values = narrowed(rng.bytes(150), truth)
  bad_stop = List.filled_by(3, _ => Size(rng.below(150)))
  bad_parity = List.filled_by(if shape.has_parity() { 3 } else { 0 }, _ => Size(rng.below(150)))
  plan = Plan { ..plan_for(truth), random_gap: F64(rng.below(3) * 4), seed, bad_stop, bad_parity }
  expect_read_as_sent(plan, values)
}

test "a bad word doesn't get typed letters read as two short words each" {
  plan = Plan { bit_time: 10, gap: 30.0 }
  expect_read_as_sent(Plan { ..plan, bad_stop: [4] }, "hello world this is typed text")
  expect_read_as_sent(
    Plan { ..plan, shape: shape("8E1"), bad_parity: [4] },
    "temperature is normal and the fan is on",
  )
}

test "damaged words are flagged in text, whatever its alphabet and its gaps" {
  set_time_limit(120s)
  var rng = random.new(each(0..300))
  var plan = any_text_plan(edit rng)
  for _ in 0..rng.between(1, 4) {
    is_parity = plan.shape.has_parity() and rng.below(2) == 0
    edit faults = if is_parity { plan.bad_parity } else { plan.bad_stop }
    faults.push(rng.below(150))
  }

  expect_read_as_sent(plan, any_text(edit rng, 150))
}

test "the size of the pieces makes no difference" {
  var rng = random.new(1)
  samples = record(Plan { bit_time: 4.2, bad_stop: [1500] }, rng.bytes(4000)).samples
  expect find(samples, piece_size: each(1, 777)) == find(samples, piece_size: 100_000)
}

test "noise before the signal is reported and passed over" {
  var rng = random.new(1)
  noise = rng.bytes(500)
  expect find(noise) == Findings { unreadable: [(scanned(noise).stretch().edges[0], 4000)] }

  recording = record(Plan { bit_time: 10 }, prose)
  findings = find(noise + recording.samples)
  expect findings.unreadable == [(scanned(noise).stretch().edges[0], 4000 + recording.starts[0])]
  expect findings.values() == prose
}

test "a wire that never moves has nothing to report" {
  expect find(List.filled(each(0, 100), each(u8(0), 0xff))) == Findings {}
}

test "any recording is reported in order, and every section is closed" (
  runs: List<u8>,
  bytes: List<u8>,
) {
  var samples = copy bytes
  for i, run in runs {
    samples.grow_by(run % 16, if i % 2 == 0 { 0 } else { 0xff })
  }

  findings = find(samples)
  expect findings.starts.size == findings.summaries.size
  expect every i in 1..findings.readings.size {
    findings.readings[i - 1].start < findings.readings[i].start
  }
}

test "a change is followed wherever it falls in a window" {
  bit_time: BitTime = each(4.5, 27)

  // Each U has ten edges. These counts put the change around the places where a window is cut.
  for count in [712, 717, 720, 765, 768, 770, 815, 819, 820] {
    values = List.filled(count, u8('U')) + prose
    recording = record(Plan { bit_time: 9, change: [(count, bit_time)] }, values)
    findings = find(recording.samples)
    expect findings.values() == values
    expect findings.starts == [recording.starts[0], recording.starts[count]]
  }
}

test "a burst of noise is flagged, and the words on both sides of it are kept" {
  var rng = random.new(1)
  samples = record(Plan { bit_time: 30 }, prose).samples
  findings = find(samples + rng.bytes(300) + samples)
  expect findings.starts.size == 1
  good = findings.readings.filter(reading => reading.is_good_word())
  expect good.map(reading => reading.value) == concat([prose, prose])
}

// Noise whose runs have random lengths, between pauses of 50 bits. It takes an even count of edges.
fn make_noise(edit rng: random.Rng, plan: Plan, edge_count: Size, max_run: Size) -> List<u8> {
  pause = 50 * plan.bit_time.units / 1000
  runs = [pause] + List.filled_by(edge_count - 1, _ => 1 + rng.below(max_run))
  var levels = List<Bool>()
  for i, run in runs { levels.grow_by(run, (i % 2 == 0) == (plan.idle is :high)) }
  levels.grow_to((levels.size + pause).round_up(8), plan.idle is :high)
  List.filled_by(levels.size / 8, at => {
    var samples: u8 = 0
    for bit in 0..8 { samples |= u8(Int(levels[8 * at + bit])) << bit }
    samples
  })
}

// Sends some bytes, then noise, and then the bytes again. Both times, every word has to be read.
fn expect_read_around(noise: [u8], before: Plan, after: Plan, values: [u8]) {
  (first, second) = (record(before, values), record(after, values))
  resumed = 8 * (first.samples.size + noise.size)
  outside = find(concat([first.samples, noise, second.samples])).readings
    .filter(reading => reading.start < 8 * first.samples.size or reading.start >= resumed)
  expect outside
    == first.sent
      + second.sent.map(reading => Reading { ..reading, start: resumed + reading.start })
}

test "the speed isn't taken from a burst of noise that has the first stray edge" {
  var rng = random.new(0)
  plan = Plan { bit_time: 11.116, gap: 1.0 }
  expect_read_around(make_noise(edit rng, plan, 100, max_run: 11), plan, plan, gps_line.repeat(2))
}

fn any_noise(edit rng: random.Rng, plan: Plan) -> List<u8> {
  max_run = [3, 10, plan.bit_time.units / 1000][rng.below(3)]
  make_noise(edit rng, plan, [4, 10, 30, 100][rng.below(4)], max_run)
}

test "a burst of noise makes no difference to the text on either side of it" {
  set_time_limit(120s)
  var rng = random.new(each(0..300))
  plan = any_text_plan(edit rng)
  values = any_text(edit rng, 150)
  expect_read_around(any_noise(edit rng, plan), plan, plan, values)
}

test "a change of speed that follows noise is found at its first word" {
  var rng = random.new(0)
  plan = Plan { bit_time: 160 }
  noise = make_noise(edit rng, plan, 100, max_run: 10)
  expect_read_around(noise, plan, Plan { bit_time: 320 }, prose)
}

test "a device that makes noise as it changes speed loses no words" {
  set_time_limit(120s)
  var rng = random.new(each(0..200))
  plan = any_text_plan(edit rng)
  units = plan.bit_time.units * [2, 6, 9, 36][rng.below(4)] / 3
  changed = Plan { ..plan, bit_time: BitTime(Samples.units(units)) }
  values = any_text(edit rng, 150)
  expect_read_around(any_noise(edit rng, plan), plan, changed, values)
}

test "noise whose runs are long enough to be bits isn't taken for a signal" {
  var rng = random.new(1), samples = List<u8>()
  for i in 0..1500 {
    samples.grow_by(rng.between(3, 37), if i % 2 == 0 { 0 } else { 0xff })
  }

  // Whole bytes would be bits of eight samples, so this moves each edge within its byte.
  for i in 1..samples.size {
    if samples[i] != samples[i - 1] and samples[i - 1] is 0 | 0xff {
      samples[i] ^= (u8(1) << rng.below(8)) - 1
    }
  }

  expect find(samples).starts == []
}

fn score_of(stretch: Stretch, settings: Settings, is_from_0: Bool) -> Score {
  var score = Score { settings }
  for reading in received(stretch, settings, is_from_0) { score.add(reading) }
  score
}

type Piece = traffic(Shape, Polarity, speed: u8, words: u8) | noise(u8) | pause(Bool)

test "whatever is on the wire, each section reads as a receiver with its settings would" (
  pieces: [Piece; 3],
  seed: Int,
) {
  var rng = random.new(seed), samples = List<u8>()
  for piece in pieces {
    match piece {
      :traffic(shape, idle, speed, words) => {
        settings = Settings { bit_time: Samples.units(2000 + 100 * Int(speed)), shape, idle }
        plan = Plan { ..plan_for(settings), margin: 1.0, jitter: rng.below(25), seed }
        samples.extend(record(plan, narrowed(rng.bytes(words % 32), settings)).samples)
      }
      :noise(size) => samples.extend(rng.bytes(size % 32))
      :pause(is_high) => samples.grow_by(100, if is_high { 0xff } else { 0 })
    }
  }

  findings = find(samples)
  scanner = scanned(samples)
  whole = scanner.stretch()
  var readings = List<Reading>()
  for i, summary in findings.summaries {
    first = whole.index_at(findings.starts[i])
    section = Stretch { ..whole.part(first, whole.index_at(summary.end) - first), end: summary.end }
    is_from_0 = findings.starts[i] == 0
    readings.extend(received(section, summary.chosen.settings, is_from_0))
    expect summary.chosen == score_of(section, summary.chosen.settings, is_from_0)

    // One of the first section's ties may begin at sample 0, though the section doesn't.
    so_far = Stretch { ..whole.part(0, whole.index_at(summary.end)), end: summary.end }
    for tie in summary.ties {
      expect tie == score_of(section, tie.settings, is_from_0)
        or (i == 0 and tie == score_of(so_far, tie.settings, is_from_0: true))
    }

    expect summary.end == (findings.starts.get(i + 1) else (8 * samples.size))
  }

  expect findings.readings == readings
}

test "a wrong sample in a start bit gives the words and flags that the true settings do" {
  (gap, at) = each((0.0, 54743), (5.0, 15743))
  samples = with_wrong_sample(record(Plan { bit_time: 104, gap }, gps_line.repeat(2)).samples, at)
  truth = Settings { bit_time: 104, shape: usual_shape, idle: :high }
  findings = find(samples)
  expect findings.summaries.map(summary => summary.chosen.settings) == [truth]
  expect findings.readings == readings_of(samples, truth)
  expect findings.readings.filter(reading => reading.kind is :word).map(reading => reading.value)
    == gps_line.repeat(2).bytes
}

test "one wrong sample in steady text, wherever it is, makes no difference to the settings" {
  set_time_limit(120s)
  var rng = random.new(each(0..100))
  plan = any_text_plan(edit rng)
  size = [12, 30, 30, 100, 600][rng.below(5)]
  recording = record(plan, any_steady_text(edit rng, size))
  [clean] = find(recording.samples).summaries else panic("expected one section")
  for _ in 0..8 {
    // It does most harm in or just before a start bit.
    bit = plan.bit_time.units / 1000
    offset = rng.between(-bit, [bit / 2, 11 * bit][rng.below(2)])
    samples = with_wrong_sample(recording.samples, recording.starts[rng.below(size)] + offset)
    findings = find(samples)
    expect findings.summaries.size == 1 and findings.unreadable == []
    chosen = findings.summaries[0].chosen.settings
    expect is_close(chosen, clean.chosen.settings)
    expect findings.readings == readings_of(samples, chosen)
  }
}

test "one wrong sample among the first words opens no second section, however short the pause" {
  set_time_limit(120s)
  var rng = random.new(each(0..60))
  plan = Plan { ..any_text_plan(edit rng), margin: F64(rng.between(1, 48)) / 4.0 }
  recording = record(plan, any_steady_text(edit rng, 100))
  for _ in 0..4 {
    at = rng.below(recording.starts[12])
    expect find(with_wrong_sample(recording.samples, at)).summaries.size == 1
  }
}

test "one wrong sample opens no section, wherever it falls in a window" {
  set_time_limit(120s)
  recording = record(Plan { bit_time: 12 }, gps_line.repeat(24))
  cut = scanned(recording.samples).stretch().edges[window_step]
  word = recording.starts.partition_point(start => start < cut) + each(-8..2)
  samples = with_wrong_sample(recording.samples, recording.starts[word] + each(-3, 4))
  expect find(samples).summaries.size == 1
}

test "a wrong sample while the device is off doesn't pass for a good word" {
  samples = List.filled(12, u8(0)) + record(Plan { bit_time: 8 }, prose).samples
  findings = find(with_wrong_sample(samples, 24))
  expect findings.values() == prose and findings.unreadable == [(0, 224)]
}

test "bad stop bits among zeros don't pass for a change of speed" {
  plan = Plan { bit_time: 10, gap: 20.0, bad_stop: words_from(221, 4) }
  expect_no_false_section(plan, "0x80000000 OK 2.4.1 quick fox\r\n".repeat(10))
}

test "bad stop bits among zeros don't turn the rest into 5N1" {
  expect_no_false_section(
    Plan { bit_time: 10, gap: 20.0, bad_stop: words_from(634, 7) },
    "kernel loading root ready root 0x80000000\r\n".repeat(18),
  )
  expect_no_false_section(
    Plan { bit_time: 10, gap: 20.0, bad_stop: words_from(10, 4) },
    "error 0x80000000 mount DRAM:\r\n".repeat(each(5, 60)),
  )
}

test "a burst of bad parity doesn't make a line that's repeated in 7E1 pass for 8N1" {
  plan = Plan { bit_time: 10, shape: shape("7E1"), bad_parity: words_from(70, each(4, 12)) }
  expect_no_false_section(plan, "kernel init done\r\n".repeat(each(6, 10)))

  // This has just the ten values that parity needs.
  expect_no_false_section(plan, "kernel init\r\n".repeat(10))
}

// Damages some words, from `first` on, that are `step` apart.
fn add_burst(edit plan: Plan, edit rng: random.Rng, first: Size, count: Size, step: Size) {
  parity_share = if plan.shape.has_parity() { rng.below(3) } else { 0 }
  for i in 0..count {
    edit faults = if rng.below(2) < parity_share { plan.bad_parity } else { plan.bad_stop }
    faults.push(first + i * step)
  }
}

test "up to twelve bad words amid steady text are each flagged, and open no section" {
  set_time_limit(120s)
  var rng = random.new(each(0..400))
  var plan = any_text_plan(edit rng)
  values = any_log(edit rng, [160, 160, 700][rng.below(3)])

  // It begins on a new line, or anywhere.
  anywhere = rng.between(30, values.size - 100)
  line_end = values[anywhere..].find('\n') else panic("no line is that long")
  first = anywhere + [0, min(line_end + 1, 50)][rng.below(2)]
  (count, step) = (rng.between(1, 12), [1, 1, 3][rng.below(3)])
  add_burst(edit plan, edit rng, first, count, step)
  expect_no_false_section(plan, values)
}

test "a burst of bad words opens no section, wherever it falls in a window" {
  set_time_limit(120s)
  values = "0x0000000000000000 OK\r\n".repeat(80)
  var plan = Plan { bit_time: 10, gap: 20.0 }
  clean = record(plan, values)
  cut = scanned(clean.samples).stretch().edges[each(max_fit_size, window_step)]
  plan.bad_stop =
    words_from(clean.starts.partition_point(start => start < cut) - 3 * each(0..8), 12)
  expect_no_false_section(plan, values)
}

test "bad parity before a change of speed doesn't open a section of 8N1" {
  plan = Plan { bit_time: 10, shape: shape("7E1"), gap: 5.0, bad_parity: [85], change: [(100, 20)] }
  expect_no_false_section(plan, "kernel init done\r\n".repeat(10))
}

test "bad words before a change of speed are each flagged, and open no section of their own" {
  set_time_limit(120s)
  var rng = random.new(each(0..120))
  var plan = Plan { ..any_text_plan(edit rng), gap: [0.0, 5.0, 5.0, 20.0][rng.below(4)] }
  if rng.below(2) == 0 { plan.shape = shape(["7E1", "7O1", "8O1"][rng.below(3)]) }

  // A word with few edges can be good at both speeds, so those beside the change have many.
  before = concat([any_log(edit rng, 120), "U"])
  plan.change.push((before.size, any_other_bit_time(edit rng, plan)))
  count = [1, rng.between(2, 12)][rng.below(2)]
  first = before.size - count - rng.between(8, 30)
  add_burst(edit plan, edit rng, first, count, step: 1)
  expect_no_false_section(plan, concat([before, "U", any_log(edit rng, 100)]))
}

test "a few bad words just before a change of speed don't get a shape of their own" {
  plan = Plan { bit_time: 8.681, gap: 5.0, bad_stop: words_from(88, 11), change: [(100, 14.324)] }
  expect_no_false_section(plan, "DRAM: error sensor MiB ======\r\n".repeat(6))
}
