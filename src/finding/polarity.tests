// Recordings that would also read well upside down.
import random
import ../bench { any_recording, prose, record }
import ./findings { expect_no_false_section, find, listed }
import ../frame { usual_shape }
import ../make { Plan }
import ../settings { BitTime, Polarity }
import ./traffic { any_text, any_text_plan, slower_line }

test "a bad stop bit in unbroken text doesn't turn it upside down" {
  values = List.filled(8, copy prose).join("")
  recording = record(Plan { bit_time: 6, idle: each(Polarity.all), bad_stop: [30, 90] }, values)
  findings = find(recording.samples)
  expect findings.values() == values
  expect findings.readings.filter(reading => reading.has_bad_stop).map(reading => reading.start)
    == [recording.starts[30], recording.starts[90]]
}

test "a wire that's low until its device is switched on isn't taken to idle low" {
  findings = find(List.filled(500, u8(0)) + record(Plan { bit_time: 6 }, prose).samples)
  expect findings.values() == prose
}

test "given its polarity, unbroken text is read the right way up, with hardly any pause" {
  set_time_limit(120s)
  var rng = random.new(each(0..100))
  margin = F64(rng.between(1, 12)) / 4.0
  var plan = Plan { ..any_text_plan(edit rng), gap: 0.0, random_gap: 0.0, margin }
  values = any_text(edit rng, [15, 150][rng.below(2)])

  // A few words may be too alike to show that they have parity.
  if values.size == 15 { plan.shape = usual_shape }
  findings = find(record(plan, values).samples, known_idle: plan.idle)
  expect findings.values() == values and findings.unreadable == []
}

test "given a polarity, no section chooses or lists the other" (seed: Int, idle: Polarity) {
  var rng = random.new(seed)
  findings = find(any_recording(edit rng, devices: 3, max_words: 40), known_idle: idle)
  expect findings.summaries.flat_map(listed).all(settings => settings.idle == idle)
}

test "a repeated byte before a change of speed doesn't turn the recording upside down" {
  line = "Now running at another speed, and all is well with it.\r\n"
  expect_no_false_section(Plan { bit_time: 20, change: [(100, 10)] }, "#".repeat(100) + line)
  expect_no_false_section(Plan { bit_time: 20, change: [(100, 33)] }, concat([
    List.filled(100, u8(0xc0)),
    line,
  ]))
}

test "after a pause, whatever byte is repeated before a change, the polarity is the true one" {
  set_time_limit(120s)
  value = u8(each(0..256))
  var rng = random.new(Int(value))
  count = [100, rng.between(30, 300)][rng.below(2)]
  bit_times: List<BitTime> = [10, 10, 33, 40, 120]
  change = [(Size(count), bit_times[rng.below(bit_times.size)])]
  plan = Plan { bit_time: 20, idle: Polarity.all[rng.below(2)], change }
  samples = record(plan, concat([List.filled(count, value), slower_line])).samples
  expect find(samples).summaries.all(summary => summary.chosen.settings.idle == plan.idle)
}

test "the polarity stays, though the change comes within the first edges that are tried" {
  plan = Plan { bit_time: 10, change: [(30, 60)] }
  expect_no_false_section(plan, concat([List.filled(30, u8(0xc0)), prose]))
}

test "unbroken numbers stay the right way up, though they end among the last fitted edges" {
  numbers = List.filled_by(88, i => "{i + 1}\r\n").join("")
  expect_no_false_section(Plan { bit_time: 8.681, change: [(343, 4.34)] }, numbers + slower_line)
}

test "a bad stop bit before a change of speed doesn't turn the next section upside down" {
  plan = Plan { bit_time: 10, bad_stop: [88], change: [(100, 5)] }
  expect_no_false_section(plan, "sensor ready, link up\r\n".repeat(60))
}
