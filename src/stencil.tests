import ./bench { narrowed, plan_for, prose, record }
import ./frame { Shape }
import ./make { Plan }
import ./settings { Polarity, Samples }

test "a clean signal fills the batch" (extra: u16, shape: Shape, idle: Polarity, gap: u8) {
  settings = Settings { bit_time: Samples.units(min(4000 + Int(extra), 56_000)), shape, idle }
  sent = narrowed(prose, settings)
  recording = record(Plan { ..plan_for(settings), random_gap: F64(gap) / 8.0 }, sent)
  var pattern = stencil_for(settings, needs_values: true) else panic("it's within the range")
  var batch = Batch {}
  expect pattern.read_good_words(recording.samples, recording.starts[0], 40, edit batch)
    == recording.starts[40]
  expect batch.values[..batch.count] == sent[..40] and batch.starts[..40] == recording.starts[..40]
}

test "a busy device's words are read as a train, with one stop bit or two" (
  extra: u16,
  shape: Shape,
  idle: Polarity,
  has_gap: Bool,
) {
  settings = Settings { bit_time: Samples.units(5000 + Int(extra) % 4000), shape, idle }
  sent = narrowed(prose + prose + prose, settings)
  recording = record(Plan { ..plan_for(settings), gap: F64(Int(has_gap)) }, sent)
  var pattern = stencil_for(settings, needs_values: true) else panic("it's within the range")
  var batch = Batch {}
  start = pattern.read_good_words(recording.samples, recording.starts[0], 96, edit batch)
  period = pattern.period else panic("they keep to a period")
  expect pattern.read_train(recording.samples, start, period, 72, edit batch)
    == recording.starts[168]
  expect batch.values[..batch.count] == sent[96..168]
    and batch.starts[..72] == recording.starts[96..168]
}
