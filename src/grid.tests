import ./bench { narrowed, plan_for, prose, record, scanned }
import ./frame { shapes }
import ./make { Plan }
import ./settings { BitTime }

test "all of a clean signal's words are read, but for the last" {
  bit_times: List<BitTime> = [4.5, 8.681, 208.333]
  bit_time = bit_times[each(0..3)]
  for shape in shapes {
    settings = Settings { bit_time, shape, idle: :high }
    sent = narrowed(prose[..40], settings)
    recording = record(Plan { ..plan_for(settings), jitter: 5, random_gap: 3.0 }, sent)
    var batch = Batch {}
    next_start =
      Grid(settings).read_good_words(scanned(recording.samples).stretch().edges, edit batch)
    expect next_start == recording.starts[39] and batch.values[..batch.count] == sent[..39]
  }
}
