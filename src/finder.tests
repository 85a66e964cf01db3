// How the finder walks its windows and hands edges to its sections. The tests of what it finds are
// in src/finding, by subject.
import random
import ./bench { narrowed, plan_for, prose, received, record, scanned }
import ./finding/findings { Findings, expect_no_false_section, find }
import ./finding/traffic { gps_line, with_wrong_sample, words_from }
import ./frame { Shape }
import ./make { Plan }
import ./receiver { Reading }
import ./settings { BitTime, Polarity, Samples }
import ./settling { max_fit_size }
import ./stretch { Score }

fn score_of(stretch: Stretch, settings: Settings, is_from_0: Bool) -> Score {
  var score = Score { settings }
  for reading in received(stretch, settings, is_from_0) { score.add(reading) }
  score
}

type Piece = traffic(Shape, Polarity, speed: u8, words: u8) | noise(u8) | pause(Bool)

test "a wire that never moves has nothing to report" {
  expect find(List.filled(each(0, 100), each(u8(0), 0xff))) == Findings {}
}

test "the size of the pieces makes no difference" {
  var rng = random.new(1)
  samples = record(Plan { bit_time: 4.2, bad_stop: [1500] }, rng.bytes(4000)).samples
  expect find(samples, piece_size: each(1, 777)) == find(samples, piece_size: 100_000)
}

test "any recording is reported in order, and every section is closed" (
  runs: List<u8>,
  bytes: List<u8>,
) {
  var samples = copy bytes
  for i, run in runs {
    samples.grow_by(run % 16, if i % 2 == 0 { 0 } else { 0xff })
  }

  findings = find(samples)
  expect findings.starts.size == findings.summaries.size
  expect every i in 1..findings.readings.size {
    findings.readings[i - 1].start < findings.readings[i].start
  }
}

test "whatever is on the wire, each section reads as a receiver with its settings would" (
  pieces: [Piece; 3],
  seed: Int,
) {
  var rng = random.new(seed), samples = List<u8>()
  for piece in pieces {
    match piece {
      :traffic(shape, idle, speed, words) => {
        settings = Settings { bit_time: Samples.units(2000 + 100 * Int(speed)), shape, idle }
        plan = Plan { ..plan_for(settings), margin: 1.0, jitter: rng.below(25), seed }
        samples.extend(record(plan, narrowed(rng.bytes(words % 32), settings)).samples)
      }
      :noise(size) => samples.extend(rng.bytes(size % 32))
      :pause(is_high) => samples.grow_by(100, if is_high { 0xff } else { 0 })
    }
  }

  findings = find(samples)
  scanner = scanned(samples)
  whole = scanner.stretch()
  var readings = List<Reading>()
  for i, summary in findings.summaries {
    first = whole.index_at(findings.starts[i])
    section = Stretch { ..whole.part(first, whole.index_at(summary.end) - first), end: summary.end }
    is_from_0 = findings.starts[i] == 0
    readings.extend(received(section, summary.chosen.settings, is_from_0))
    expect summary.chosen == score_of(section, summary.chosen.settings, is_from_0)

    // One of the first section's ties may begin at sample 0, though the section doesn't.
    so_far = Stretch { ..whole.part(0, whole.index_at(summary.end)), end: summary.end }
    for tie in summary.ties {
      expect tie == score_of(section, tie.settings, is_from_0)
        or (i == 0 and tie == score_of(so_far, tie.settings, is_from_0: true))
    }

    expect summary.end == (findings.starts.get(i + 1) else (8 * samples.size))
  }

  expect findings.readings == readings
}

test "a change is followed wherever it falls in a window" {
  bit_time: BitTime = each(4.5, 27)

  // Each U has ten edges. These counts put the change around the places where a window is cut.
  for count in [712, 717, 720, 765, 768, 770, 815, 819, 820] {
    values = List.filled(count, u8('U')) + prose
    recording = record(Plan { bit_time: 9, change: [(count, bit_time)] }, values)
    findings = find(recording.samples)
    expect findings.values() == values
    expect findings.starts == [recording.starts[0], recording.starts[count]]
  }
}

test "one wrong sample opens no section, wherever it falls in a window" {
  set_time_limit(120s)
  recording = record(Plan { bit_time: 12 }, gps_line.repeat(24))
  cut = scanned(recording.samples).stretch().edges[window_step]
  word = recording.starts.partition_point(start => start < cut) + each(-8..2)
  samples = with_wrong_sample(recording.samples, recording.starts[word] + each(-3, 4))
  expect find(samples).summaries.size == 1
}

test "a burst of bad words opens no section, wherever it falls in a window" {
  set_time_limit(120s)
  values = "0x0000000000000000 OK\r\n".repeat(80)
  var plan = Plan { bit_time: 10, gap: 20.0 }
  clean = record(plan, values)
  cut = scanned(clean.samples).stretch().edges[each(max_fit_size, window_step)]
  plan.bad_stop =
    words_from(clean.starts.partition_point(start => start < cut) - 3 * each(0..8), 12)
  expect_no_false_section(plan, values)
}
