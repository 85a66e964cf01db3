import ./bench { narrowed, plan_for, prose, record }
import ./make { Plan }
import ./settings { Polarity, Samples }

test "a clean signal fills the batch" (extra: u16, shape: Shape, idle: Polarity, gap: u8) {
  settings = Settings { bit_time: Samples.units(min(4000 + Int(extra), 56_000)), shape, idle }
  sent = narrowed(prose, settings)
  recording = record(Plan { ..plan_for(settings), random_gap: F64(gap) / 8.0 }, sent)
  pattern = stencil_for(settings, needs_values: true) else panic("it's within the range")
  var batch = Batch {}
  expect pattern.read_good_words(recording.samples, 0, recording.starts[0], 40, edit batch)
    == recording.starts[40]
  expect batch.values[..batch.count] == sent[..40] and batch.starts[..40] == recording.starts[..40]
}
