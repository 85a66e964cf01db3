// Rule 9. Recordings with one wrong sample.
import random
import ../bench { is_close, prose, readings_of, record }
import ./findings { find }
import ../frame { usual_shape }
import ../make { Plan }
import ../settings { Settings }
import ./traffic { any_steady_text, any_text_plan, gps_line, with_wrong_sample }

test "a wrong sample in a start bit gives the words and flags that the true settings do" {
  (gap, at) = each((0.0, 54743), (5.0, 15743))
  samples = with_wrong_sample(record(Plan { bit_time: 104, gap }, gps_line.repeat(2)).samples, at)
  truth = Settings { bit_time: 104, shape: usual_shape, idle: :high }
  findings = find(samples)
  expect findings.summaries.map(summary => summary.chosen.settings) == [truth]
  expect findings.readings == readings_of(samples, truth)
  expect findings.readings.filter(reading => reading.kind is :word).map(reading => reading.value)
    == gps_line.repeat(2).bytes
}

test "one wrong sample in steady text, wherever it is, makes no difference to the settings" {
  set_time_limit(120s)
  var rng = random.new(each(0..100))
  plan = any_text_plan(edit rng)
  size = [12, 30, 30, 100, 600][rng.below(5)]
  recording = record(plan, any_steady_text(edit rng, size))
  [clean] = find(recording.samples).summaries else panic("expected one section")
  for _ in 0..8 {
    // It does most harm in or just before a start bit.
    bit = plan.bit_time.units / 1000
    offset = rng.between(-bit, [bit / 2, 11 * bit][rng.below(2)])
    samples = with_wrong_sample(recording.samples, recording.starts[rng.below(size)] + offset)
    findings = find(samples)
    expect findings.summaries.size == 1 and findings.unreadable == []
    chosen = findings.summaries[0].chosen.settings
    expect is_close(chosen, clean.chosen.settings)
    expect findings.readings == readings_of(samples, chosen)
  }
}

test "one wrong sample among the first words opens no second section, however short the pause" {
  set_time_limit(120s)
  var rng = random.new(each(0..60))
  plan = Plan { ..any_text_plan(edit rng), margin: F64(rng.between(1, 48)) / 4.0 }
  recording = record(plan, any_steady_text(edit rng, 100))
  for _ in 0..4 {
    at = rng.below(recording.starts[12])
    expect find(with_wrong_sample(recording.samples, at)).summaries.size == 1
  }
}

test "a wrong sample while the device is off doesn't pass for a good word" {
  samples = List.filled(12, u8(0)) + record(Plan { bit_time: 8 }, prose).samples
  findings = find(with_wrong_sample(samples, 24))
  expect findings.values() == prose and findings.unreadable == [(0, 224)]
}
