import ./bench { prose, record, scanned, settings_of }
import ./frame { Shape, usual_shape }
import ./make { Plan }
import ./settings { BitTime }

// Returns the number of the word at which a change is found.
fn changed_word(plan: Plan, values: [u8]) -> Int? {
  recording = record(plan, values)
  scanner = scanned(recording.samples)
  stretch = scanner.stretch()
  settings = settings_of(plan)
  var readings = Readings()
  stretch.read(settings, reading => readings.push(reading))
  search = Search { stretch, current: settings, readings, goes_on: false, hints: Hints() }
  change = try search.first_change(stretch.edges.size)
  recording.starts.find(stretch.edges[change.first]) else panic("that's inside a word")
}

test "a change of speed is found at its very word, with no pause to give it away" {
  bit_times: List<BitTime> = [8, 48, 64, 144, 192, 288, 1152]
  for bit_time in bit_times {
    expect changed_word(Plan { bit_time: 96, change: [(31, bit_time)] }, prose) == 31
  }
}

test "a bad word just before a change isn't taken for it" {
  expect changed_word(Plan { bit_time: 96, change: [(31, 64)], bad_stop: [29] }, prose) == 31
}

test "a burst of bad words isn't a change" {
  burst = List.filled_by(10, i => Size(20 + i))
  shape = Shape { data_bits: 8, parity: :even }
  expect changed_word(Plan { bit_time: 20, shape, bad_parity: burst }, prose) is none
  expect changed_word(Plan { bit_time: 20, bad_stop: burst }, prose) is none
  expect changed_word(Plan { bit_time: 20, shape, bad_parity: burst, bad_stop: burst }, prose)
    is none
}
