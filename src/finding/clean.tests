// Clean recordings with one choice of settings, and the others that tie with it.
import ../bench { narrowed, plan_for, prose, readings_of, record, settings_of, shape }
import ./findings { find, listed, names }
import ../frame { Shape, usual_shape }
import ../make { Plan }
import ../section { Summary }
import ../settings { Polarity, Samples, Settings }

// A few edges only give the speed roughly, so it counts as true if it gives the true bytes.
fn expect_truth_listed(summary: Summary, truth: Settings, samples: [u8], values: [u8]) {
  expect listed(summary).any(settings => {
    settings.shape == truth.shape
      and settings.idle == truth.idle
      and readings_of(samples, settings).map(reading => reading.value) == values
  })
}

test "text is found and decoded" {
  recording = record(Plan { bit_time: 8.681 }, prose)
  findings = find(recording.samples)
  expect findings.values() == prose
  expect findings.readings.map(reading => reading.start) == recording.starts
  expect findings.summaries.map(names) == ["8N1 high"]
}

test "7E1 is also good 8N1, and with gaps it's good 8O1" {
  plan = Plan { bit_time: 20, shape: shape("7E1"), idle: :low }
  expect find(record(plan, prose).samples).summaries.map(names) == ["7E1 low, 8N1 low"]
  expect find(record(Plan { ..plan, gap: 1.0 }, prose).samples).summaries.map(names)
    == ["7E1 low, 8N1 low, 8O1 low"]
}

test "speeds can tie too" {
  // Each word is one low pulse: a start bit alone, or with some zeros at a higher speed.
  [summary] = find(record(Plan { bit_time: 360, gap: 50.0 }, [0xff, 0xff]).samples).summaries
    else panic("expected one section")
  speeds = listed(summary).filter(settings => settings.shape == usual_shape)
  expect speeds.map(settings => settings.bit_time.units / 1000)
    == [360, 180, 120, 90, 72, 60, 51, 45, 40]
}

test "a tie is dropped if a word long after the first window breaks it" {
  plan = Plan { bit_time: 4 }
  same = List.filled(5000, u8('A'))
  expect names(find(record(plan, same).samples).summaries[0]).contains("7E1 high")
  expect not names(find(record(plan, same + ['C']).samples).summaries[0]).contains("7E1 high")
}

// A long list of generated bytes would be too varied to tie with anything.
test "however ambiguous a clean recording is, the true settings are listed" (
  pattern: List<u8>,
  first: u8,
  repeats: u8,
  extra: u16,
  shape: Shape,
  idle: Polarity,
  gap: u8,
) {
  truth = Settings { bit_time: Samples.units(4000 + Int(extra)), shape, idle }
  var values = List<u8>()
  for _ in 0..=repeats % 8 {
    values.append(narrowed([first] + pattern.first_items(8), truth))
  }

  samples = record(Plan { ..plan_for(truth), gap: F64(gap) / 8.0 }, values).samples
  [summary] = find(samples).summaries else panic("expected one section")
  expect summary.chosen.mistakes == 0
  expect_truth_listed(summary, truth, samples, values)
}

test "a short frame is timed without the next word's start edge" {
  truth = Settings { bit_time: 20, shape: shape("5E1"), idle: :low }
  findings = find(record(Plan { ..plan_for(truth), gap: 1.25 }, List.filled(6, u8(11))).samples)
  expect listed(findings.summaries[0]).has(truth)
}

test "a few words on a fast wire, whose runs are misleading once they're rounded" {
  cases: List<(Plan, List<u8>)> = [
    (Plan { bit_time: 4.255, shape: shape("5E1"), gap: 17.375 }, [7, 7, 7, 7]),
    (Plan { bit_time: 4.517, idle: :low }, [15]),
    (Plan { bit_time: 4.056, shape: shape("6E1"), idle: :low }, [54, 54, 54, 54]),
    (Plan { bit_time: 4, shape: shape("8O1") }, [7]),
    (Plan { bit_time: 4.298, shape: shape("6N1"), idle: :low, gap: 0.375 }, [60, 3, 60, 3, 60, 3]),
  ]

  for (plan, values) in cases {
    samples = record(plan, values).samples
    expect_truth_listed(find(samples).summaries[0], settings_of(plan), samples, values)
  }
}

test "jitter of a tenth of a bit changes nothing" (seed: Int) {
  plan = Plan { bit_time: 30, shape: shape("8E1"), random_gap: 20.0, jitter: 10, seed }
  findings = find(record(plan, prose).samples)
  expect findings.values() == prose and findings.starts.size == 1
}
