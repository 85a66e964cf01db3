// The plain version of ../change.stet and ../probe.stet, which the tuned ones have to agree with.
import ./bank { fit, min_convincing_edges }
import ./burst { is_in_burst, precedes_slowdown }
import ./receiver { Reading }
import ../settings { Polarity, Settings, format_of, is_within }
import ./stretch { Score, Stretch }

// These are numbers of edges. The short probes find short sections, and the long one has room for
// the evidence that a change of shape needs.
const probe_sizes = [24, 48, 96, 512]

// The most edges, before a mistake and after it, that are needed to look into it.
pub const reach = 512

// How many mistakes a change has to save. If the timing doesn't show a change of speed, it takes
// many, or else a burst of bad parity would pass for a change from even to odd, and go unflagged.
pub const speed_evidence = 4
const shape_evidence = 24

// How many edges after a word are used to find the settings that would begin with it.
const trial_size = 64

// The most edges that a word has, with a spike in it.
const max_word_edges = 12

pub data Change {
  // The index of the first edge after the change, and of the edge after the last that was looked
  // at.
  first: Size,
  horizon: Size,
  settings: Settings,
  // What the old and the new settings make between them up to the horizon, and how many the change
  // had to save.
  mistakes: Int,
  evidence: Int,
}

// Looks into the mistakes before the edge `limit`. `readings` is what `settings` make of the
// stretch. If it goes on from an earlier window, a wrong sample there may have left them out of
// step.
pub fn first_change(
  stretch: Stretch,
  settings: Settings,
  readings: [Reading],
  limit: Size,
  goes_on: Bool,
  known_idle: Polarity?,
) -> Change? {
  // Probes of one size overlap by at most half, so noise takes a bounded time for each edge.
  var next_probe_at = [0; 4]

  // The onset is where the latest run of probes began.
  var onset = 0, last_probe = -reach
  for i, reading in readings {
    if reading.mistakes() == 0 { continue }
    at = stretch.index_at(reading.start)
    if at >= limit { break }
    for which, size in probe_sizes {
      if at < next_probe_at[which] { continue }
      probe = stretch.part(at, size)
      needed = if size == reach { shape_evidence } else { speed_evidence }
      if mistakes_before(readings[i..], probe.end) < needed { continue }
      next_probe_at[which] = at + size / 2
      if at >= last_probe + reach { onset = at }
      last_probe = at
      better = better_settings(probe, settings, known_idle) else continue

      // A long probe can take in a whole section, and find the speed of the one after it.
      if size == reach and not is_within(better.bit_time, settings.bit_time, percent: 5) {
        continue
      }

      // A change of shape can be many bursts in a row, so a long probe counts them all.
      is_burst = if size == reach {
        precedes_slowdown(probe, settings)
      } else {
        is_in_burst(stretch, at, settings, readings, goes_on)
      }

      if is_burst { continue }

      // One wrong sample can make every edge of its word stray, and leave the receiver out of step
      // long after. With no such cause, reading well from another edge may be luck.
      has_cause = mistakes_before(readings[i + 1..], probe.end) == 0
        or (goes_on and onset < reach)
        or follows_spike(stretch, onset)
        or follows_spike(stretch, at)
      if has_cause and recovers(stretch, at, size, settings) { continue }

      seen =
        stretch.part(0, at + size_to_judge_by(stretch.part(at, reach), size, better, known_idle))
      split = best_split(seen, at, size, readings, settings, better, known_idle) else continue
      return Change {
        first: split.first,
        horizon: seen.edges.size,
        settings: better,
        mistakes: split.mistakes,
        evidence: needed,
      }
    }
  }

  none
}

// Whether the settings read a probe's worth of edges with no mistake, from the word after the one
// at the edge `trouble`.
fn recovers(stretch: Stretch, trouble: Size, size: Size, settings: Settings) -> Bool {
  for first in trouble + 1..=min(trouble + max_word_edges, stretch.edges.size) {
    if stretch.part(first, size).score(settings).mistakes == 0 { return true }
  }

  false
}

// Whether there's a lone spike in the word at the edge `trouble`, or within reach before it.
fn follows_spike(stretch: Stretch, trouble: Size) -> Bool {
  first = max(trouble - reach, 0)
  near = stretch.part(first, trouble - first + 2 * max_word_edges)
  near.edges_without_spikes().size < near.edges.size
}

// A receiver that starts in the wrong place can get through a few words by luck. So a change is
// judged by more edges than a short probe has, if the new speed lasts that long.
fn size_to_judge_by(
  stretch: Stretch,
  probe_size: Size,
  better: Settings,
  known_idle: Polarity?,
) -> Size {
  longer = max(probe_size, probe_sizes[2])
  found = fit(stretch.part(0, longer), format_of(better), known_idle) else return probe_size
  lasts = found.chosen.mistakes <= 2
    and is_within(found.chosen.settings.bit_time, better.bit_time, percent: 5)
  if lasts { longer } else { probe_size }
}

fn mistakes_before(readings: [Reading], end: Size) -> Int {
  var total = 0
  for reading in readings {
    if reading.start >= end { break }
    total += reading.mistakes()
  }

  total
}

fn better_settings(probe: Stretch, settings: Settings, known_idle: Polarity?) -> Settings? {
  // A few edges at the end of a recording would fit too easily.
  if probe.edges.size < min_convincing_edges { return none }
  found = try fit(probe, format_of(settings), known_idle)
  if is_clearly_better(found.chosen, probe.score(settings)) { found.chosen.settings } else { none }
}

fn is_clearly_better(new: Score, current: Score) -> Bool {
  saved = current.mistakes - new.mistakes

  // At a whole fraction of the speed, every edge is still on time.
  is_much_slower = 2 * new.settings.bit_time.units >= 3 * current.settings.bit_time.units

  // At much the same speed, a shorter word can dodge a jittery wire's stray edges by luck.
  is_new_speed = not is_within(new.settings.bit_time, current.settings.bit_time, percent: 5)
  is_better_timed = current.timing_mistakes - new.timing_mistakes >= speed_evidence - 1
    and (is_new_speed or format_of(new.settings) == format_of(current.settings))
  is_other_shape = saved >= shape_evidence and saved >= 3 * new.mistakes
  is_other_shape or (saved >= speed_evidence and (is_much_slower or is_better_timed))
}

// One place to change the settings, and the counts that it gives for the whole stretch.
type Split {
  first: Size,
  mistakes: Int,
  changes_format: Bool,
  words: Int,
  is_compromise: Bool,
  pause: Int,
  busy: Int,
}

// Finds the word, near the edge `trouble`, at which it's best to leave the current settings. Their
// receiver was in step until the change, so it saw a start edge there too.
fn best_split(
  stretch: Stretch,
  trouble: Size,
  probe_size: Size,
  readings: [Reading],
  current: Settings,
  better: Settings,
  known_idle: Polarity?,
) -> Split? {
  horizon = stretch.edges.size
  earliest = max(trouble - reach / 2, 1)
  latest = trouble + min(probe_size, horizon - trouble) / 2

  var splits = List<Split>(), mistakes = 0
  for words, reading in readings {
    if reading.start > stretch.edges[latest].at { break }
    if reading.start >= stretch.edges[earliest].at {
      first = stretch.index_at(reading.start)

      // The probe may have begun in the middle of a word, and so got `better` wrong.
      is_near = (first - trouble).abs() <= trial_size / 2
      own = if is_near {
        fit(stretch.part(first, trial_size), format_of(current), known_idle)
      } else {
        none
      }

      for candidate in [better, own?.chosen.settings else better] {
        rest = stretch.part(first, horizon).score(candidate)
        run = reading.start - stretch.edges[first - 1].at
        is_pause = run > max(current.word_samples(), candidate.word_samples())
        splits.push(Split {
          first,
          mistakes: mistakes + rest.mistakes,
          changes_format: format_of(candidate) != format_of(current),
          words: words + rest.words,
          is_compromise: candidate != better
            and format_of(better) == format_of(current)
            and is_within(candidate.bit_time, current.bit_time, percent: 5),
          pause: if is_pause { run } else { 0 },
          busy: words * current.word_samples() + rest.words * candidate.word_samples(),
        })
      }
    }

    mistakes += reading.mistakes()
  }

  // A slow word can also be read as several good fast ones, so fewer words are the simpler story.
  // After that, a change is likeliest in a pause. Failing that, the device was probably kept busy.
  splits.min_by(
    split => (
      (split.mistakes, split.changes_format, split.words),
      (split.is_compromise, -split.pause, -split.busy),
    )
  )
}
