// The tests of the finder.
import random
import ./bench {
  any_recording, is_close, narrowed, plan_for, prose, readings_of, received, record, scanned,
  settings_of, shape,
}
import ./finding/findings {
  Findings, expect_no_false_section, expect_read_as_sent, find, listed, names,
}
import ./finding/traffic {
  any_log, any_other_bit_time, any_steady_text, any_text, any_text_plan, any_utf8, gps_line,
  slower_line, with_wrong_sample, words_from,
}
import ./frame { Shape, usual_shape }
import ./make { Plan }
import ./receiver { Reading }
import ./settings { BitTime, Polarity, Samples }
import ./settling { max_fit_size }
import ./stretch { Score }

test "text is found and decoded" {
  recording = record(Plan { bit_time: 8.681 }, prose)
  findings = find(recording.samples)
  expect findings.values() == prose
  expect findings.readings.map(reading => reading.start) == recording.starts
  expect findings.summaries.map(names) == ["8N1 high"]
}

test "7E1 is also good 8N1, and with gaps it's good 8O1" {
  plan = Plan { bit_time: 20, shape: shape("7E1"), idle: :low }
  expect find(record(plan, prose).samples).summaries.map(names) == ["7E1 low, 8N1 low"]
  expect find(record(Plan { ..plan, gap: 1.0 }, prose).samples).summaries.map(names)
    == ["7E1 low, 8N1 low, 8O1 low"]
}

test "speeds can tie too" {
  // Each word is one low pulse: a start bit alone, or with some zeros at a higher speed.
  [summary] = find(record(Plan { bit_time: 360, gap: 50.0 }, [0xff, 0xff]).samples).summaries
    else panic("expected one section")
  speeds = listed(summary).filter(settings => settings.shape == usual_shape)
  expect speeds.map(settings => settings.bit_time.units / 1000)
    == [360, 180, 120, 90, 72, 60, 51, 45, 40]
}

test "a tie is dropped if a word long after the first window breaks it" {
  plan = Plan { bit_time: 4 }
  same = List.filled(5000, u8('A'))
  expect names(find(record(plan, same).samples).summaries[0]).contains("7E1 high")
  expect not names(find(record(plan, same + ['C']).samples).summaries[0]).contains("7E1 high")
}

// A long list of generated bytes would be too varied to tie with anything.
test "however ambiguous a clean recording is, the true settings are listed" (
  pattern: List<u8>,
  first: u8,
  repeats: u8,
  extra: u16,
  shape: Shape,
  idle: Polarity,
  gap: u8,
) {
  truth = Settings { bit_time: Samples.units(4000 + Int(extra)), shape, idle }
  var values = List<u8>()
  for _ in 0..=repeats % 8 {
    values.append(narrowed([first] + pattern.first_items(8), truth))
  }

  samples = record(Plan { ..plan_for(truth), gap: F64(gap) / 8.0 }, values).samples
  [summary] = find(samples).summaries else panic("expected one section")
  expect summary.chosen.mistakes == 0
  expect_truth_listed(summary, truth, samples, values)
}

// A few edges only give the speed roughly, so it counts as true if it gives the true bytes.
fn expect_truth_listed(summary: Summary, truth: Settings, samples: [u8], values: [u8]) {
  expect listed(summary).any(settings => {
    settings.shape == truth.shape
      and settings.idle == truth.idle
      and readings_of(samples, settings).map(reading => reading.value) == values
  })
}

test "damaged words are flagged, though the settings had to be found" (
  seed: Int,
  extra: u16,
  shape: Shape,
  idle: Polarity,
) {
  expect_damage_flagged(seed, extra, shape, idle)
}

test "two bad words among the first six don't get a section of their own" {
  expect_damage_flagged(4002, 13032, shape("8E1"), :low)
}

fn expect_damage_flagged(seed: Int, extra: u16, shape: Shape, idle: Polarity) {
  var rng = random.new(seed)
  truth = Settings { bit_time: Samples.units(4000 + Int(extra) / 4), shape, idle }
  values = narrowed(rng.bytes(150), truth)
  bad_stop = List.filled_by(3, _ => Size(rng.below(150)))
  bad_parity = List.filled_by(if shape.has_parity() { 3 } else { 0 }, _ => Size(rng.below(150)))
  plan = Plan { ..plan_for(truth), random_gap: F64(rng.below(3) * 4), seed, bad_stop, bad_parity }
  expect_read_as_sent(plan, values)
}

test "a bad word doesn't get typed letters read as two short words each" {
  plan = Plan { bit_time: 10, gap: 30.0 }
  expect_read_as_sent(Plan { ..plan, bad_stop: [4] }, "hello world this is typed text")
  expect_read_as_sent(
    Plan { ..plan, shape: shape("8E1"), bad_parity: [4] },
    "temperature is normal and the fan is on",
  )
}

test "damaged words are flagged in text, whatever its alphabet and its gaps" {
  set_time_limit(120s)
  var rng = random.new(each(0..300))
  var plan = any_text_plan(edit rng)
  for _ in 0..rng.between(1, 4) {
    is_parity = plan.shape.has_parity() and rng.below(2) == 0
    edit faults = if is_parity { plan.bad_parity } else { plan.bad_stop }
    faults.push(rng.below(150))
  }

  expect_read_as_sent(plan, any_text(edit rng, 150))
}

test "the size of the pieces makes no difference" {
  var rng = random.new(1)
  samples = record(Plan { bit_time: 4.2, bad_stop: [1500] }, rng.bytes(4000)).samples
  expect find(samples, piece_size: each(1, 777)) == find(samples, piece_size: 100_000)
}

test "noise before the signal is reported and passed over" {
  var rng = random.new(1)
  noise = rng.bytes(500)
  expect find(noise) == Findings { unreadable: [(scanned(noise).stretch().edges[0], 4000)] }

  recording = record(Plan { bit_time: 10 }, prose)
  findings = find(noise + recording.samples)
  expect findings.unreadable == [(scanned(noise).stretch().edges[0], 4000 + recording.starts[0])]
  expect findings.values() == prose
}

test "a wire that never moves has nothing to report" {
  expect find(List.filled(each(0, 100), each(u8(0), 0xff))) == Findings {}
}

test "any recording is reported in order, and every section is closed" (
  runs: List<u8>,
  bytes: List<u8>,
) {
  var samples = copy bytes
  for i, run in runs {
    samples.grow_by(run % 16, if i % 2 == 0 { 0 } else { 0xff })
  }

  findings = find(samples)
  expect findings.starts.size == findings.summaries.size
  expect every i in 1..findings.readings.size {
    findings.readings[i - 1].start < findings.readings[i].start
  }
}

test "a pause before the first word counts, though some slower words would outlast it" {
  plan = Plan { bit_time: 4, shape: shape("5E1"), idle: :low, gap: 0.5 }
  recording = record(plan, List.filled_by(49, i => if i % 7 == 0 { u8(6) } else { 0 }))
  findings = find(recording.samples)
  expect findings.starts == [recording.starts[0]] and findings.summaries[0].chosen.mistakes == 0
}

test "a short frame is timed without the next word's start edge" {
  truth = Settings { bit_time: 20, shape: shape("5E1"), idle: :low }
  findings = find(record(Plan { ..plan_for(truth), gap: 1.25 }, List.filled(6, u8(11))).samples)
  expect listed(findings.summaries[0]).has(truth)
}

test "a few words on a fast wire, whose runs are misleading once they're rounded" {
  cases: List<(Plan, List<u8>)> = [
    (Plan { bit_time: 4.255, shape: shape("5E1"), gap: 17.375 }, [7, 7, 7, 7]),
    (Plan { bit_time: 4.517, idle: :low }, [15]),
    (Plan { bit_time: 4.056, shape: shape("6E1"), idle: :low }, [54, 54, 54, 54]),
    (Plan { bit_time: 4, shape: shape("8O1") }, [7]),
    (Plan { bit_time: 4.298, shape: shape("6N1"), idle: :low, gap: 0.375 }, [60, 3, 60, 3, 60, 3]),
  ]

  for (plan, values) in cases {
    samples = record(plan, values).samples
    expect_truth_listed(find(samples).summaries[0], settings_of(plan), samples, values)
  }
}

// The usual baud rates, as multiples of the fastest one's bit time.
table Speed | multiple: Int {
  fastest   | 1
  half      | 2
  third     | 3
  quarter   | 4
  sixth     | 6
  twelfth   | 12
}

test "changes of speed are followed to the word" (
  speeds: [Speed; 3],
  seed: Int,
  extra: u8,
  shape: Shape,
  idle: Polarity,
) {
  expect_changes_followed(speeds, seed, extra, shape, idle)
}

test "a probe that ends inside a word doesn't favor twice the speed" {
  expect_changes_followed([:sixth, :half], 65537, 0, shape("8E1"), :low)
}

test "a pause of less than a word before the first one doesn't lose it" {
  expect_changes_followed([:third], 9, 0, shape("6N1"), :low)
}

fn expect_changes_followed(speeds: [Speed], seed: Int, extra: u8, shape: Shape, idle: Polarity) {
  var rng = random.new(seed), values = List<u8>(), firsts = List<Int>()
  var plan = Plan { bit_time: 4, shape, idle, random_gap: F64(rng.below(3) * 5), seed }
  for i, speed in speeds {
    if i > 0 and speed == speeds[i - 1] { continue }
    plan.change.push((values.size, Samples.units((5000 + 20 * Int(extra)) * speed.multiple)))
    firsts.push(values.size)

    // A word with few edges can be good at both speeds, so those beside a change have many.
    values.append(
      concat(["U", rng.bytes(50), "U"]).map(value => value & 0xff >> (8 - shape.data_bits))
    )
  }

  recording = record(plan, values)
  findings = find(recording.samples)
  expect findings.starts == firsts.map(first => recording.starts[first])
  expect findings.values() == values
  for i, summary in findings.summaries {
    expect is_close(summary.chosen.settings, Settings { bit_time: plan.change[i].1, shape, idle })
  }
}

test "a change is followed wherever it falls in a window" {
  bit_time: BitTime = each(4.5, 27)

  // Each U has ten edges. These counts put the change around the places where a window is cut.
  for count in [712, 717, 720, 765, 768, 770, 815, 819, 820] {
    values = List.filled(count, u8('U')) + prose
    recording = record(Plan { bit_time: 9, change: [(count, bit_time)] }, values)
    findings = find(recording.samples)
    expect findings.values() == values
    expect findings.starts == [recording.starts[0], recording.starts[count]]
  }
}

test "a clock that drifts by a fifth loses no bytes" {
  var rng = random.new(1)
  values = rng.bytes(2000)
  change = List.filled_by(200, i => (Size(10 * i), BitTime(Samples.units(20_000 + 20 * i))))
  expect find(record(Plan { bit_time: 20, change }, values).samples).values() == values
}

test "a shape that only shows after a long preamble is taken up" {
  // With odd parity, each U is good 8N1 too.
  values = List.filled(1000, u8('U')) + prose + prose
  findings = find(record(Plan { bit_time: 5, shape: shape("8O1") }, values).samples)
  expect findings.values() == values
  expect findings.summaries.map(summary => "{summary.chosen.settings.shape}") == ["8N1", "8O1"]
  expect findings.readings.all(reading => reading.is_good_word())
}

test "another device can take over, with its own speed, shape and polarity" {
  first = record(Plan { bit_time: 10 }, prose).samples
  second = record(Plan { bit_time: 33, shape: shape("8E1"), idle: :low }, prose).samples
  findings = find(first + second)
  expect findings.summaries.map(names) == ["8N1 high", "8E1 low"]
  expect findings.values() == concat([prose, prose])
}

test "a burst of noise is flagged, and the words on both sides of it are kept" {
  var rng = random.new(1)
  samples = record(Plan { bit_time: 30 }, prose).samples
  findings = find(samples + rng.bytes(300) + samples)
  expect findings.starts.size == 1
  good = findings.readings.filter(reading => reading.is_good_word())
  expect good.map(reading => reading.value) == concat([prose, prose])
}

// Noise whose runs have random lengths, between pauses of 50 bits. It takes an even count of edges.
fn make_noise(edit rng: random.Rng, plan: Plan, edge_count: Size, max_run: Size) -> List<u8> {
  pause = 50 * plan.bit_time.units / 1000
  runs = [pause] + List.filled_by(edge_count - 1, _ => 1 + rng.below(max_run))
  var levels = List<Bool>()
  for i, run in runs { levels.grow_by(run, (i % 2 == 0) == (plan.idle is :high)) }
  levels.grow_to((levels.size + pause).round_up(8), plan.idle is :high)
  List.filled_by(levels.size / 8, at => {
    var samples: u8 = 0
    for bit in 0..8 { samples |= u8(Int(levels[8 * at + bit])) << bit }
    samples
  })
}

// Sends some bytes, then noise, and then the bytes again. Both times, every word has to be read.
fn expect_read_around(noise: [u8], before: Plan, after: Plan, values: [u8]) {
  (first, second) = (record(before, values), record(after, values))
  resumed = 8 * (first.samples.size + noise.size)
  outside = find(concat([first.samples, noise, second.samples])).readings
    .filter(reading => reading.start < 8 * first.samples.size or reading.start >= resumed)
  expect outside
    == first.sent
      + second.sent.map(reading => Reading { ..reading, start: resumed + reading.start })
}

test "the speed isn't taken from a burst of noise that has the first stray edge" {
  var rng = random.new(0)
  plan = Plan { bit_time: 11.116, gap: 1.0 }
  expect_read_around(make_noise(edit rng, plan, 100, max_run: 11), plan, plan, gps_line.repeat(2))
}

fn any_noise(edit rng: random.Rng, plan: Plan) -> List<u8> {
  max_run = [3, 10, plan.bit_time.units / 1000][rng.below(3)]
  make_noise(edit rng, plan, [4, 10, 30, 100][rng.below(4)], max_run)
}

test "a burst of noise makes no difference to the text on either side of it" {
  set_time_limit(120s)
  var rng = random.new(each(0..300))
  plan = any_text_plan(edit rng)
  values = any_text(edit rng, 150)
  expect_read_around(any_noise(edit rng, plan), plan, plan, values)
}

test "a change of speed that follows noise is found at its first word" {
  var rng = random.new(0)
  plan = Plan { bit_time: 160 }
  noise = make_noise(edit rng, plan, 100, max_run: 10)
  expect_read_around(noise, plan, Plan { bit_time: 320 }, prose)
}

test "a device that makes noise as it changes speed loses no words" {
  set_time_limit(120s)
  var rng = random.new(each(0..200))
  plan = any_text_plan(edit rng)
  units = plan.bit_time.units * [2, 6, 9, 36][rng.below(4)] / 3
  changed = Plan { ..plan, bit_time: BitTime(Samples.units(units)) }
  values = any_text(edit rng, 150)
  expect_read_around(any_noise(edit rng, plan), plan, changed, values)
}

test "a recording can begin and end in the middle of a word" {
  samples = record(Plan { bit_time: 16, random_gap: 8.0 }, prose).samples
  findings = find(samples[each(35, 40, 45)..samples.size - 40])
  expect findings.summaries.map(names) == ["8N1 high"]
  expect findings.values().contains(prose[4..prose.size - 1])
  expect findings.readings[findings.readings.size - 1].kind is :cut_short
}

test "noise whose runs are long enough to be bits isn't taken for a signal" {
  var rng = random.new(1), samples = List<u8>()
  for i in 0..1500 {
    samples.grow_by(rng.between(3, 37), if i % 2 == 0 { 0 } else { 0xff })
  }

  // Whole bytes would be bits of eight samples, so this moves each edge within its byte.
  for i in 1..samples.size {
    if samples[i] != samples[i - 1] and samples[i - 1] is 0 | 0xff {
      samples[i] ^= (u8(1) << rng.below(8)) - 1
    }
  }

  expect find(samples).starts == []
}

test "a recording that begins inside unbroken text is read in step, and the right way up" {
  recording = record(Plan { bit_time: 8, margin: 0.0 }, concat([prose, prose]))

  // Each byte of the recording is one bit on the wire.
  for cut in 1..60 {
    findings = find(recording.samples[cut..recording.samples.size - 1])
    whole_words = prose[cut / 10 + 1..]
    expect findings.summaries.map(summary => summary.chosen.settings.idle) == [:high]
    expect findings.values().contains(whole_words[3..])
    expect findings.summaries[0].chosen.mistakes == 0
  }
}

// A recording that's triggered by the first word has only a little of the pause before it.
fn expect_read_from_the_first_word(plan: Plan, values: [u8]) {
  recording = record(plan, values)
  pause = record(Plan { ..plan, margin: 16.0 }, []).samples
  findings = find(recording.samples + pause)
  expect findings.unreadable == []
  expect findings.readings == recording.sent
}

test "a wire that idles low is read from its first word, though the pause before that is short" {
  plan = Plan { bit_time: 10, idle: :low, margin: 4.0 }
  expect_read_from_the_first_word(plan, List.filled_by(256, i => u8(i)))
  expect_read_from_the_first_word(plan, prose)
}

test "clean text is read in full, however short the pause before it" {
  set_time_limit(120s)
  var rng = random.new(each(0..400))
  plan = Plan { ..any_text_plan(edit rng), margin: F64(rng.between(1, 48)) / 4.0 }
  expect_read_from_the_first_word(plan, any_text(edit rng, 150))
}

test "a bad stop bit in unbroken text doesn't turn it upside down" {
  values = List.filled(8, copy prose).join("")
  recording = record(Plan { bit_time: 6, idle: each(Polarity.all), bad_stop: [30, 90] }, values)
  findings = find(recording.samples)
  expect findings.values() == values
  expect findings.readings.filter(reading => reading.has_bad_stop).map(reading => reading.start)
    == [recording.starts[30], recording.starts[90]]
}

test "a wire that's low until its device is switched on isn't taken to idle low" {
  findings = find(List.filled(500, u8(0)) + record(Plan { bit_time: 6 }, prose).samples)
  expect findings.values() == prose
}

test "jitter of a tenth of a bit changes nothing" (seed: Int) {
  plan = Plan { bit_time: 30, shape: shape("8E1"), random_gap: 20.0, jitter: 10, seed }
  findings = find(record(plan, prose).samples)
  expect findings.values() == prose and findings.starts.size == 1
}

fn score_of(stretch: Stretch, settings: Settings, is_from_0: Bool) -> Score {
  var score = Score { settings }
  for reading in received(stretch, settings, is_from_0) { score.add(reading) }
  score
}

type Piece = traffic(Shape, Polarity, speed: u8, words: u8) | noise(u8) | pause(Bool)

test "whatever is on the wire, each section reads as a receiver with its settings would" (
  pieces: [Piece; 3],
  seed: Int,
) {
  var rng = random.new(seed), samples = List<u8>()
  for piece in pieces {
    match piece {
      :traffic(shape, idle, speed, words) => {
        settings = Settings { bit_time: Samples.units(2000 + 100 * Int(speed)), shape, idle }
        plan = Plan { ..plan_for(settings), margin: 1.0, jitter: rng.below(25), seed }
        samples.extend(record(plan, narrowed(rng.bytes(words % 32), settings)).samples)
      }
      :noise(size) => samples.extend(rng.bytes(size % 32))
      :pause(is_high) => samples.grow_by(100, if is_high { 0xff } else { 0 })
    }
  }

  findings = find(samples)
  scanner = scanned(samples)
  whole = scanner.stretch()
  var readings = List<Reading>()
  for i, summary in findings.summaries {
    first = whole.index_at(findings.starts[i])
    section = Stretch { ..whole.part(first, whole.index_at(summary.end) - first), end: summary.end }
    is_from_0 = findings.starts[i] == 0
    readings.extend(received(section, summary.chosen.settings, is_from_0))
    expect summary.chosen == score_of(section, summary.chosen.settings, is_from_0)

    // One of the first section's ties may begin at sample 0, though the section doesn't.
    so_far = Stretch { ..whole.part(0, whole.index_at(summary.end)), end: summary.end }
    for tie in summary.ties {
      expect tie == score_of(section, tie.settings, is_from_0)
        or (i == 0 and tie == score_of(so_far, tie.settings, is_from_0: true))
    }

    expect summary.end == (findings.starts.get(i + 1) else (8 * samples.size))
  }

  expect findings.readings == readings
}

test "Chinese in UTF-8 keeps its top bits, and 7N1 is listed" {
  values = "温度传感器初始化完成"
  findings = find(record(Plan { bit_time: 10 }, values).samples)
  expect findings.values() == values.bytes
  expect findings.summaries.map(names) == ["8N1 high, 7N1 high"]
}

test "UTF-8 is read as it was sent, whatever its script, its length and its gaps" {
  set_time_limit(120s)
  var rng = random.new(each(0..200))
  var plan = Plan { ..any_text_plan(edit rng), shape: usual_shape }
  values = any_utf8(edit rng, [2, 5, 12, 40, 250][rng.below(5)])
  if values.size >= 40 and rng.below(2) == 0 { plan.bad_stop.push(rng.below(values.size)) }
  expect_read_as_sent(plan, values)
}

test "UTF-8 keeps its top bits, though the section before it had seven data bits" {
  set_time_limit(120s)
  var rng = random.new(each(0..40))
  plan = Plan { bit_time: 30, shape: shape(each("7N1", "7E1")), gap: 1.0 }
  values = any_utf8(edit rng, 40)
  samples = record(plan, prose).samples + record(Plan { bit_time: 11 }, values).samples
  expect find(samples).values() == concat([prose, values])
}

test "UTF-8 keeps its top bits, though a character is cut off at each end" {
  values = "😀温度传感器初始化完成😀".bytes
  expect_read_as_sent(Plan { bit_time: 10 }, values[each(1..4)..values.size - each(1..4)])
}

test "UTF-8 keeps its top bits, though a word beside a change is read at the wrong speed" {
  (before, after) = ("温度传感器初始化完成连", "温度传感器初始化完成")
  plan = Plan { bit_time: 10, gap: 30.0, change: [(before.size, 20)] }
  values = find(record(plan, before + after).samples).values()
  expect values.starts_with(before.bytes[..before.size - 1]) and values.ends_with(after)
}

test "7N1 that's UTF-8 only without its first word stays 7N1" {
  expect_read_as_sent(Plan { bit_time: 7, shape: shape("7N1"), gap: 2.0 }, "377 c25d7\nc 2b,")
}

test "a change of speed in 7N1 is found at its word, though the next few pass for UTF-8" {
  plan = Plan { bit_time: 16, shape: shape("7N1"), gap: 1.0, change: [(22, 8)] }
  expect_read_as_sent(plan, "The quick brown fox 0.d67e30d59e5c")
}

test "a character that's cut off doesn't make 7E1 pass for UTF-8" {
  // With even parity, just the first and last of these have a top bit.
  expect_read_as_sent(Plan { bit_time: 10, shape: shape("7E1") }, "10356ABDGHKMNPSUVYZE")
}

test "a wrong sample in a start bit gives the words and flags that the true settings do" {
  (gap, at) = each((0.0, 54743), (5.0, 15743))
  samples = with_wrong_sample(record(Plan { bit_time: 104, gap }, gps_line.repeat(2)).samples, at)
  truth = Settings { bit_time: 104, shape: usual_shape, idle: :high }
  findings = find(samples)
  expect findings.summaries.map(summary => summary.chosen.settings) == [truth]
  expect findings.readings == readings_of(samples, truth)
  expect findings.readings.filter(reading => reading.kind is :word).map(reading => reading.value)
    == gps_line.repeat(2).bytes
}

test "one wrong sample in steady text, wherever it is, makes no difference to the settings" {
  set_time_limit(120s)
  var rng = random.new(each(0..100))
  plan = any_text_plan(edit rng)
  size = [12, 30, 30, 100, 600][rng.below(5)]
  recording = record(plan, any_steady_text(edit rng, size))
  [clean] = find(recording.samples).summaries else panic("expected one section")
  for _ in 0..8 {
    // It does most harm in or just before a start bit.
    bit = plan.bit_time.units / 1000
    offset = rng.between(-bit, [bit / 2, 11 * bit][rng.below(2)])
    samples = with_wrong_sample(recording.samples, recording.starts[rng.below(size)] + offset)
    findings = find(samples)
    expect findings.summaries.size == 1 and findings.unreadable == []
    chosen = findings.summaries[0].chosen.settings
    expect is_close(chosen, clean.chosen.settings)
    expect findings.readings == readings_of(samples, chosen)
  }
}

test "one wrong sample among the first words opens no second section, however short the pause" {
  set_time_limit(120s)
  var rng = random.new(each(0..60))
  plan = Plan { ..any_text_plan(edit rng), margin: F64(rng.between(1, 48)) / 4.0 }
  recording = record(plan, any_steady_text(edit rng, 100))
  for _ in 0..4 {
    at = rng.below(recording.starts[12])
    expect find(with_wrong_sample(recording.samples, at)).summaries.size == 1
  }
}

test "given its polarity, unbroken text is read the right way up, with hardly any pause" {
  set_time_limit(120s)
  var rng = random.new(each(0..100))
  margin = F64(rng.between(1, 12)) / 4.0
  var plan = Plan { ..any_text_plan(edit rng), gap: 0.0, random_gap: 0.0, margin }
  values = any_text(edit rng, [15, 150][rng.below(2)])

  // A few words may be too alike to show that they have parity.
  if values.size == 15 { plan.shape = usual_shape }
  findings = find(record(plan, values).samples, known_idle: plan.idle)
  expect findings.values() == values and findings.unreadable == []
}

test "given a polarity, no section chooses or lists the other" (seed: Int, idle: Polarity) {
  var rng = random.new(seed)
  findings = find(any_recording(edit rng, devices: 3, max_words: 40), known_idle: idle)
  expect findings.summaries.flat_map(listed).all(settings => settings.idle == idle)
}

test "a triggered recording is read from sample 0, and just that word is flagged" {
  set_time_limit(120s)
  var rng = random.new(each(0..200))
  var plan = any_text_plan(edit rng)
  values = any_text(edit rng, [8, 15, 60][rng.below(3)])

  // A few words may be too alike to show that they have parity.
  if values.size < 60 { plan.shape = usual_shape }
  recording = record(plan, values).triggered()
  findings = find(recording.samples)
  expect findings.starts == [0] and findings.unreadable == []
  expect findings.readings == recording.sent
}

test "a recording that begins inside a word has a flag at sample 0, or says what it passed over" {
  set_time_limit(120s)
  var rng = random.new(each(0..200))
  plan = any_text_plan(edit rng)
  recording = record(plan, any_text(edit rng, [8, 15, 60][rng.below(3)]))
  cut = recording.starts[0] + rng.below(9 * plan.bit_time.units / 1000)
  samples = recording.samples[cut / 8..]
  findings = find(samples)
  chosen = findings.summaries[0].chosen
  if findings.starts[0] == 0 {
    expect findings.readings[0].start == 0 and findings.readings[0].has_no_start_edge
  } else if (samples[0] & 1 == 1) != chosen.settings.idles_high() {
    // Reading from sample 0 has to be worse.
    [(0, end)] = findings.unreadable else panic("expected a partial word")
    from_0 = readings_of(samples, chosen.settings)
    expect end == findings.starts[0] and from_0.sum(reading => reading.mistakes()) > chosen.mistakes
  }
}

test "a change of speed is followed, though the old speed could read the repeated letters after it" {
  slower = Plan { bit_time: 9, change: [(prose.size, 27)] }
  expect_read_as_sent(slower, concat([prose, "k".repeat(60)]))
  gappy = Plan { bit_time: 20, shape: shape("8E1"), gap: 1.0, change: [(prose.size, 40)] }
  expect_read_as_sent(gappy, concat([prose, "ow".repeat(30)]))
}

test "one wrong sample opens no section, wherever it falls in a window" {
  set_time_limit(120s)
  recording = record(Plan { bit_time: 12 }, gps_line.repeat(24))
  cut = scanned(recording.samples).stretch().edges[window_step]
  word = recording.starts.partition_point(start => start < cut) + each(-8..2)
  samples = with_wrong_sample(recording.samples, recording.starts[word] + each(-3, 4))
  expect find(samples).summaries.size == 1
}

test "a wrong sample while the device is off doesn't pass for a good word" {
  samples = List.filled(12, u8(0)) + record(Plan { bit_time: 8 }, prose).samples
  findings = find(with_wrong_sample(samples, 24))
  expect findings.values() == prose and findings.unreadable == [(0, 224)]
}

test "a short pause isn't taken for a start bit, though a bad word makes that fit as well" {
  plan = Plan { bit_time: 8, margin: each(2.0, 3.0, 4.0), bad_stop: [each(2..5)] }
  expect_read_as_sent(plan, "Hello")
}

test "bad stop bits among zeros don't pass for a change of speed" {
  plan = Plan { bit_time: 10, gap: 20.0, bad_stop: words_from(221, 4) }
  expect_no_false_section(plan, "0x80000000 OK 2.4.1 quick fox\r\n".repeat(10))
}

test "bad stop bits among zeros don't turn the rest into 5N1" {
  expect_no_false_section(
    Plan { bit_time: 10, gap: 20.0, bad_stop: words_from(634, 7) },
    "kernel loading root ready root 0x80000000\r\n".repeat(18),
  )
  expect_no_false_section(
    Plan { bit_time: 10, gap: 20.0, bad_stop: words_from(10, 4) },
    "error 0x80000000 mount DRAM:\r\n".repeat(each(5, 60)),
  )
}

test "a burst of bad parity doesn't make a line that's repeated in 7E1 pass for 8N1" {
  plan = Plan { bit_time: 10, shape: shape("7E1"), bad_parity: words_from(70, each(4, 12)) }
  expect_no_false_section(plan, "kernel init done\r\n".repeat(each(6, 10)))

  // This has just the ten values that parity needs.
  expect_no_false_section(plan, "kernel init\r\n".repeat(10))
}

// Damages some words, from `first` on, that are `step` apart.
fn add_burst(edit plan: Plan, edit rng: random.Rng, first: Size, count: Size, step: Size) {
  parity_share = if plan.shape.has_parity() { rng.below(3) } else { 0 }
  for i in 0..count {
    edit faults = if rng.below(2) < parity_share { plan.bad_parity } else { plan.bad_stop }
    faults.push(first + i * step)
  }
}

test "up to twelve bad words amid steady text are each flagged, and open no section" {
  set_time_limit(120s)
  var rng = random.new(each(0..400))
  var plan = any_text_plan(edit rng)
  values = any_log(edit rng, [160, 160, 700][rng.below(3)])

  // It begins on a new line, or anywhere.
  anywhere = rng.between(30, values.size - 100)
  line_end = values[anywhere..].find('\n') else panic("no line is that long")
  first = anywhere + [0, min(line_end + 1, 50)][rng.below(2)]
  (count, step) = (rng.between(1, 12), [1, 1, 3][rng.below(3)])
  add_burst(edit plan, edit rng, first, count, step)
  expect_no_false_section(plan, values)
}

test "a burst of bad words opens no section, wherever it falls in a window" {
  set_time_limit(120s)
  values = "0x0000000000000000 OK\r\n".repeat(80)
  var plan = Plan { bit_time: 10, gap: 20.0 }
  clean = record(plan, values)
  cut = scanned(clean.samples).stretch().edges[each(max_fit_size, window_step)]
  plan.bad_stop =
    words_from(clean.starts.partition_point(start => start < cut) - 3 * each(0..8), 12)
  expect_no_false_section(plan, values)
}

test "bad parity before a change of speed doesn't open a section of 8N1" {
  plan = Plan { bit_time: 10, shape: shape("7E1"), gap: 5.0, bad_parity: [85], change: [(100, 20)] }
  expect_no_false_section(plan, "kernel init done\r\n".repeat(10))
}

test "bad words before a change of speed are each flagged, and open no section of their own" {
  set_time_limit(120s)
  var rng = random.new(each(0..120))
  var plan = Plan { ..any_text_plan(edit rng), gap: [0.0, 5.0, 5.0, 20.0][rng.below(4)] }
  if rng.below(2) == 0 { plan.shape = shape(["7E1", "7O1", "8O1"][rng.below(3)]) }

  // A word with few edges can be good at both speeds, so those beside the change have many.
  before = concat([any_log(edit rng, 120), "U"])
  plan.change.push((before.size, any_other_bit_time(edit rng, plan)))
  count = [1, rng.between(2, 12)][rng.below(2)]
  first = before.size - count - rng.between(8, 30)
  add_burst(edit plan, edit rng, first, count, step: 1)
  expect_no_false_section(plan, concat([before, "U", any_log(edit rng, 100)]))
}

test "a few bad words just before a change of speed don't get a shape of their own" {
  plan = Plan { bit_time: 8.681, gap: 5.0, bad_stop: words_from(88, 11), change: [(100, 14.324)] }
  expect_no_false_section(plan, "DRAM: error sensor MiB ======\r\n".repeat(6))
}

test "a change of speed of 4% doesn't turn the text into 5N1" {
  values = "Booting the board, please wait.\r\n" + slower_line.repeat(4)
  gap = each(5.0, 20.0)
  expect_read_as_sent(Plan { bit_time: 100, gap, change: [(33, 104)] }, values)
  expect_read_as_sent(Plan { bit_time: 104, gap, change: [(33, 100)] }, values)
}

// A word beside such a change may be flagged for its timing, so this only looks at the bytes.
test "clean text is read as it was sent, across a change of speed of a few percent" {
  set_time_limit(120s)
  var rng = random.new(each(0..150))
  var plan = Plan { ..any_text_plan(edit rng), gap: [0.0, 5.0, 5.0, 20.0][rng.below(4)] }
  per_mille = 1000 + [-1, 1][rng.below(2)] * rng.between(25, 70)
  before = concat([prose, any_log(edit rng, 130)])[..rng.between(30, 200)]
  plan.change.push((before.size, BitTime(Samples.units(plan.bit_time.units * per_mille / 1000))))
  values = concat([before, any_log(edit rng, 150)])
  expect find(record(plan, values).samples).values() == values
}

test "UTF-8 keeps its top bits, though the speed changes just before the last edge that's fitted" {
  before = "温度传感器初始化完成".repeat(13) + "温度"
  expect_no_false_section(Plan { bit_time: 8.681, change: [(396, 17.361)] }, before + slower_line)
}

// A word or two beside the change may be read at the wrong speed.
test "a section is read as it was sent, wherever it ends among the edges that are fitted" {
  set_time_limit(120s)
  var rng = random.new(each(0..100))
  var plan = Plan { ..any_text_plan(edit rng), shape: usual_shape }
  numbers = List.filled_by(200, i => "{i + 1}\r\n").join("").into_bytes()
  text = [any_utf8(edit rng, 500), any_utf8(edit rng, 500), numbers][rng.below(3)]
  if rng.below(2) == 0 { (plan.gap, plan.random_gap) = (0.0, 0.0) }
  steady = record(plan, text)
  last_fitted = scanned(steady.samples).stretch().edges[max_fit_size]
  count = steady.starts.partition_point(start => start < last_fitted) + rng.between(-8, 2)
  plan.change.push((count, any_other_bit_time(edit rng, plan)))
  findings = find(record(plan, concat([text[..count], slower_line])).samples)
  expect findings.values().starts_with(text[..count - 2])
  expect findings.values().ends_with(slower_line[2..])
}

test "UTF-8 keeps its top bits, though two words beside a change are read at the wrong speed" {
  misread = concat(["温度传感器初始化完成".repeat(2), [0xfe, 0xfe]])
  plan = Plan { bit_time: 10, change: [(misread.size, 33)] }
  expect_read_as_sent(plan, concat([misread, "U", prose]))
}

test "a repeated byte before a change of speed doesn't turn the recording upside down" {
  line = "Now running at another speed, and all is well with it.\r\n"
  expect_no_false_section(Plan { bit_time: 20, change: [(100, 10)] }, "#".repeat(100) + line)
  expect_no_false_section(Plan { bit_time: 20, change: [(100, 33)] }, concat([
    List.filled(100, u8(0xc0)),
    line,
  ]))
}

test "after a pause, whatever byte is repeated before a change, the polarity is the true one" {
  set_time_limit(120s)
  value = u8(each(0..256))
  var rng = random.new(Int(value))
  count = [100, rng.between(30, 300)][rng.below(2)]
  bit_times: List<BitTime> = [10, 10, 33, 40, 120]
  change = [(Size(count), bit_times[rng.below(bit_times.size)])]
  plan = Plan { bit_time: 20, idle: Polarity.all[rng.below(2)], change }
  samples = record(plan, concat([List.filled(count, value), slower_line])).samples
  expect find(samples).summaries.all(summary => summary.chosen.settings.idle == plan.idle)
}

test "the polarity stays, though the change comes within the first edges that are tried" {
  plan = Plan { bit_time: 10, change: [(30, 60)] }
  expect_no_false_section(plan, concat([List.filled(30, u8(0xc0)), prose]))
}

test "unbroken numbers stay the right way up, though they end among the last fitted edges" {
  numbers = List.filled_by(88, i => "{i + 1}\r\n").join("")
  expect_no_false_section(Plan { bit_time: 8.681, change: [(343, 4.34)] }, numbers + slower_line)
}

test "a bad stop bit before a change of speed doesn't turn the next section upside down" {
  plan = Plan { bit_time: 10, bad_stop: [88], change: [(100, 5)] }
  expect_no_false_section(plan, "sensor ready, link up\r\n".repeat(60))
}
