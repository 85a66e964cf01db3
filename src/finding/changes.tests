// Rule 4. Recordings whose speed, shape or polarity changes.
import random
import ../bench { is_close, prose, record, scanned, shape }
import ./findings { expect_read_as_sent, find, names }
import ../frame { Shape, usual_shape }
import ../make { Plan }
import ../settings { BitTime, Polarity, Samples, Settings }
import ../settling { max_fit_size }
import ./traffic { any_log, any_other_bit_time, any_text_plan, any_utf8, slower_line }

// The usual baud rates, as multiples of the fastest one's bit time.
table Speed | multiple: Int {
  fastest   | 1
  half      | 2
  third     | 3
  quarter   | 4
  sixth     | 6
  twelfth   | 12
}

fn expect_changes_followed(speeds: [Speed], seed: Int, extra: u8, shape: Shape, idle: Polarity) {
  var rng = random.new(seed), values = List<u8>(), firsts = List<Int>()
  var plan = Plan { bit_time: 4, shape, idle, random_gap: F64(rng.below(3) * 5), seed }
  for i, speed in speeds {
    if i > 0 and speed == speeds[i - 1] { continue }
    plan.change.push((values.size, Samples.units((5000 + 20 * Int(extra)) * speed.multiple)))
    firsts.push(values.size)

    // A word with few edges can be good at both speeds, so those beside a change have many.
    values.append(
      concat(["U", rng.bytes(50), "U"]).map(value => value & 0xff >> (8 - shape.data_bits))
    )
  }

  recording = record(plan, values)
  findings = find(recording.samples)
  expect findings.starts == firsts.map(first => recording.starts[first])
  expect findings.values() == values
  for i, summary in findings.summaries {
    expect is_close(summary.chosen.settings, Settings { bit_time: plan.change[i].1, shape, idle })
  }
}

test "changes of speed are followed to the word" (
  speeds: [Speed; 3],
  seed: Int,
  extra: u8,
  shape: Shape,
  idle: Polarity,
) {
  expect_changes_followed(speeds, seed, extra, shape, idle)
}

test "a probe that ends inside a word doesn't favor twice the speed" {
  expect_changes_followed([:sixth, :half], 65537, 0, shape("8E1"), :low)
}

test "a pause of less than a word before the first one doesn't lose it" {
  expect_changes_followed([:third], 9, 0, shape("6N1"), :low)
}

test "a change of speed is followed, though the old speed could read the repeated letters after it" {
  slower = Plan { bit_time: 9, change: [(prose.size, 27)] }
  expect_read_as_sent(slower, concat([prose, "k".repeat(60)]))
  gappy = Plan { bit_time: 20, shape: shape("8E1"), gap: 1.0, change: [(prose.size, 40)] }
  expect_read_as_sent(gappy, concat([prose, "ow".repeat(30)]))
}

test "a clock that drifts by a fifth loses no bytes" {
  var rng = random.new(1)
  values = rng.bytes(2000)
  change = List.filled_by(200, i => (Size(10 * i), BitTime(Samples.units(20_000 + 20 * i))))
  expect find(record(Plan { bit_time: 20, change }, values).samples).values() == values
}

test "a change of speed of 4% doesn't turn the text into 5N1" {
  values = "Booting the board, please wait.\r\n" + slower_line.repeat(4)
  gap = each(5.0, 20.0)
  expect_read_as_sent(Plan { bit_time: 100, gap, change: [(33, 104)] }, values)
  expect_read_as_sent(Plan { bit_time: 104, gap, change: [(33, 100)] }, values)
}

// A word beside such a change may be flagged for its timing, so this only looks at the bytes.
test "clean text is read as it was sent, across a change of speed of a few percent" {
  set_time_limit(120s)
  var rng = random.new(each(0..150))
  var plan = Plan { ..any_text_plan(edit rng), gap: [0.0, 5.0, 5.0, 20.0][rng.below(4)] }
  per_mille = 1000 + [-1, 1][rng.below(2)] * rng.between(25, 70)
  before = concat([prose, any_log(edit rng, 130)])[..rng.between(30, 200)]
  plan.change.push((before.size, BitTime(Samples.units(plan.bit_time.units * per_mille / 1000))))
  values = concat([before, any_log(edit rng, 150)])
  expect find(record(plan, values).samples).values() == values
}

// A word or two beside the change may be read at the wrong speed.
test "a section is read as it was sent, wherever it ends among the edges that are fitted" {
  set_time_limit(120s)
  var rng = random.new(each(0..100))
  var plan = Plan { ..any_text_plan(edit rng), shape: usual_shape }
  numbers = List.filled_by(200, i => "{i + 1}\r\n").join("").into_bytes()
  text = [any_utf8(edit rng, 500), any_utf8(edit rng, 500), numbers][rng.below(3)]
  if rng.below(2) == 0 { (plan.gap, plan.random_gap) = (0.0, 0.0) }
  steady = record(plan, text)
  last_fitted = scanned(steady.samples).stretch().edges[max_fit_size]
  count = steady.starts.partition_point(start => start < last_fitted) + rng.between(-8, 2)
  plan.change.push((count, any_other_bit_time(edit rng, plan)))
  findings = find(record(plan, concat([text[..count], slower_line])).samples)
  expect findings.values().starts_with(text[..count - 2])
  expect findings.values().ends_with(slower_line[2..])
}

test "a shape that only shows after a long preamble is taken up" {
  // With odd parity, each U is good 8N1 too.
  values = List.filled(1000, u8('U')) + prose + prose
  findings = find(record(Plan { bit_time: 5, shape: shape("8O1") }, values).samples)
  expect findings.values() == values
  expect findings.summaries.map(summary => "{summary.chosen.settings.shape}") == ["8N1", "8O1"]
  expect findings.readings.all(reading => reading.is_good_word())
}

test "another device can take over, with its own speed, shape and polarity" {
  first = record(Plan { bit_time: 10 }, prose).samples
  second = record(Plan { bit_time: 33, shape: shape("8E1"), idle: :low }, prose).samples
  findings = find(first + second)
  expect findings.summaries.map(names) == ["8N1 high", "8E1 low"]
  expect findings.values() == concat([prose, prose])
}
