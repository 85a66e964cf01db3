// Runs the finder for the tests, and says what they often expect of it.
import ../bench { record, unpacked }
import ../edges { Scanner }
import ../finder { Event, Finder, window_size }
import ../hints { Hints }
import ../make { Plan }
import ../receiver { Reading }
import ../section { Summary }
import ../settings { Polarity, Settings }

// All that a finder reported, gathered by kind.
pub data Findings {
  unreadable: List<(Int, Int)> = [],
  starts: List<Int> = [],
  readings: List<Reading> = [],
  summaries: List<Summary> = [],
}

pub fn Findings.values(self) -> List<u8> { @readings.map(reading => reading.value) }

pub fn find(samples: [u8], piece_size: Int = 1000, known_idle: Polarity? = none) -> Findings {
  var finder = Finder(Hints(known_idle)), events = List<Event>(), findings = Findings {}
  var scanner = Scanner()
  for piece in samples.chunks(piece_size) {
    _ = scanner.scan(piece)
    used = finder.add(scanner.stretch(), edit events)
    scanner.drop_first(used)
    expect scanner.stretch().edges.size <= window_size
  }

  finder.finish(scanner.stretch(), edit events)
  for event in events {
    match event {
      :partial_word(end) => findings.unreadable.push((0, end))
      :unreadable(start, end) => findings.unreadable.push((start, end))
      :opened(opening) => findings.starts.push(opening.start)
      :decoded(readings) => findings.readings.extend(unpacked(readings))
      :closed(summary) => findings.summaries.push(summary)
    }
  }

  findings
}

pub fn listed(summary: Summary) -> List<Settings> {
  [summary.chosen.settings] + summary.ties.map(tie => tie.settings)
}

pub fn names(summary: Summary) -> Text {
  listed(summary).map(settings => "{settings.shape} {settings.idle.name}").join(", ")
}

// Each word has to be read at its position, with just the flags that it deserves.
pub fn expect_read_as_sent(plan: Plan, values: [u8]) {
  recording = record(plan, values)
  expect find(recording.samples).readings == recording.sent
}

// It has to be read as it was sent, and only a change of speed may open another section.
pub fn expect_no_false_section(plan: Plan, values: [u8]) {
  expect_read_as_sent(plan, values)
  expect find(record(plan, values).samples).starts.size == 1 + plan.change.size
}
