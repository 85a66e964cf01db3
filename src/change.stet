// Notices where a device changes its settings, and finds the first word after the change.
//
// Only mistakes raise suspicion, so a signal that decodes cleanly costs nothing here. From a
// mistake on, a probe asks the bank whether other settings would do clearly better. If so, each
// word nearby is tried as the first of the new ones.
import ./bank { fit, min_convincing_edges }
import ./burst { is_in_burst, precedes_slowdown }
import ./hints { Hints }
import ./probe { ChangeKind, Pacing, Probe, reach }
import ./readings { Flagged, Readings }
import ./settings { Settings, format_of }
import ./stretch { Score, Stretch }
import ./tolerance { is_similar_speed }

// How many edges after a word are used to find the settings that would begin with it.
const trial_size = 64

// The most edges that a word has, with a spike in it.
const max_word_edges = 12

pub data Change {
  // The index of the first edge after the change, and of the edge after the last that was looked
  // at.
  first: Size,
  horizon: Size,
  settings: Settings,
  // What the old and the new settings make between them up to the horizon, and how many the change
  // had to save.
  mistakes: Int,
  evidence: Int,
}

// `readings` is what the `current` settings make of the stretch. If it goes on from an earlier
// window, a wrong sample there may have left them out of step.
pub data Search {
  stretch: Stretch,
  current: Settings,
  readings: read Readings,
  goes_on: Bool,
  hints: Hints,
}

// A mistake that a probe is made from. `at` is its word's first edge, and `onset` is where the
// latest run of probes began. `later` has the flagged readings after it.
type Trouble { probe: Probe, at: Size, onset: Size, later: [Flagged] }

// Looks into the mistakes before the edge `limit`.
pub fn Search.first_change(self, limit: Size) -> Change? {
  var pacing = Pacing()
  flagged = @readings.flagged
  for i, Flagged { reading, .. } in flagged {
    if reading.mistakes() == 0 { continue }
    at = @stretch.index_at(reading.start)
    if at >= limit { break }
    for probe in Probe.all {
      if not pacing.allows(probe, at) { continue }
      end = @stretch.part(at, probe.size).end
      if mistakes_before(flagged[i..], end) < probe.evidence() { continue }
      pacing.record(probe, at)
      trouble = Trouble { probe, at, onset: pacing.onset, later: flagged[i + 1..] }
      if @look_into(trouble) is some(change) { return change }
    }
  }

  none
}

fn Search.probed(self, trouble: Trouble) -> Stretch {
  @stretch.part(trouble.at, trouble.probe.size)
}

fn Search.look_into(self, trouble: Trouble) -> Change? {
  better = try @better_settings(@probed(trouble))
  if @is_dismissed(trouble, better) { return none }

  seen = @stretch.part(0, trouble.at + @size_to_judge_by(trouble, better))
  split = try @best_split(seen, trouble, better)
  Change {
    first: split.first,
    horizon: seen.edges.size,
    settings: better,
    mistakes: split.mistakes,
    evidence: trouble.probe.evidence(),
  }
}

fn Search.better_settings(self, probed: Stretch) -> Settings? {
  // A few edges at the end of a recording would fit too easily.
  if probed.edges.size < min_convincing_edges { return none }
  found = try fit(probed, @hints.expecting(@current))
  if is_clearly_better(found.chosen, probed.score(@current)) { found.chosen.settings } else { none }
}

fn is_clearly_better(new: Score, current: Score) -> Bool {
  (speed_evidence, shape_evidence) = (ChangeKind.speed.evidence, ChangeKind.shape.evidence)
  saved = current.mistakes - new.mistakes

  // At a whole fraction of the speed, every edge is still on time.
  is_much_slower = 2 * new.settings.bit_time.units >= 3 * current.settings.bit_time.units

  // At much the same speed, a shorter word can dodge a jittery wire's stray edges by luck.
  is_new_speed = not is_similar_speed(new.settings.bit_time, current.settings.bit_time)
  is_better_timed = current.timing_mistakes - new.timing_mistakes >= speed_evidence - 1
    and (is_new_speed or format_of(new.settings) == format_of(current.settings))
  is_other_shape = saved >= shape_evidence and saved >= 3 * new.mistakes
  is_other_shape or (saved >= speed_evidence and (is_much_slower or is_better_timed))
}

// Whether the mistakes have a likelier cause than a change to the `better` settings.
fn Search.is_dismissed(self, trouble: Trouble, better: Settings) -> Bool {
  is_explained = match trouble.probe.looks_for {
    :speed => is_in_burst(@stretch, trouble.at, @current, @readings, @goes_on)

    // A long probe can take in a whole section, and find the speed of the one after it. And a
    // change of shape can be many bursts in a row, so it counts them all.
    :shape => not is_similar_speed(better.bit_time, @current.bit_time)
      or precedes_slowdown(@probed(trouble), @current)
  }

  is_explained or (@may_be_wrong_sample(trouble) and @recovers(trouble))
}

// One wrong sample can make every edge of its word stray, and leave the receiver out of step long
// after. With no such cause, reading well from another edge may be luck.
fn Search.may_be_wrong_sample(self, trouble: Trouble) -> Bool {
  mistakes_before(trouble.later, @probed(trouble).end) == 0
    or (@goes_on and trouble.onset < reach)
    or follows_spike(@stretch, trouble.onset)
    or follows_spike(@stretch, trouble.at)
}

// Whether the current settings read a probe's worth of edges with no mistake, from the next word.
fn Search.recovers(self, trouble: Trouble) -> Bool {
  for first in trouble.at + 1..=min(trouble.at + max_word_edges, @stretch.edges.size) {
    if @stretch.part(first, trouble.probe.size).score_within(@current, 0) is not none {
      return true
    }
  }

  false
}

// Whether there's a lone spike in the word at the edge `trouble`, or within reach before it.
fn follows_spike(stretch: Stretch, trouble: Size) -> Bool {
  first = max(trouble - reach, 0)
  near = stretch.part(first, trouble - first + 2 * max_word_edges)
  near.edges_without_spikes().size < near.edges.size
}

// A receiver that starts in the wrong place can get through a few words by luck. So a change is
// judged by more edges than a short probe has, if the new speed lasts that long.
fn Search.size_to_judge_by(self, trouble: Trouble, better: Settings) -> Size {
  probe_size = trouble.probe.size
  longer = max(probe_size, Probe.medium.size)
  found = fit(@stretch.part(trouble.at, longer), @hints.expecting(better)) else return probe_size
  lasts =
    found.chosen.mistakes <= 2 and is_similar_speed(found.chosen.settings.bit_time, better.bit_time)
  if lasts { longer } else { probe_size }
}

fn mistakes_before(flagged: [Flagged], end: Size) -> Int {
  var total = 0
  for Flagged { reading, .. } in flagged {
    if reading.start >= end { break }
    total += reading.mistakes()
  }

  total
}

// One place to change the settings, and the counts that it gives for the whole stretch.
type Split {
  first: Size,
  mistakes: Int,
  changes_format: Bool,
  words: Int,
  is_compromise: Bool,
  pause: Int,
  busy: Int,
}

// Finds the word, near the trouble, at which it's best to leave the current settings. Their
// receiver was in step until the change, so it saw a start edge there too. `seen` is the stretch,
// as far as the change is judged by.
fn Search.best_split(self, seen: Stretch, trouble: Trouble, better: Settings) -> Split? {
  horizon = seen.edges.size
  earliest = max(trouble.at - reach / 2, 1)
  latest = trouble.at + min(trouble.probe.size, horizon - trouble.at) / 2

  first_word = @readings.count_before(seen.edges[earliest])
  end_word = @readings.count_before(seen.edges[latest] + 1)
  trouble_word = @readings.count_before(seen.edges[trouble.at])
  nearest_first = List
    .filled_by(max(end_word - first_word, 0), i => Size(first_word + i))
    .sorted_by(word => (word - trouble_word).abs())

  // The best is usually near the trouble, and once it's found, the rest are soon ruled out.
  var best: Split? = none
  for words in nearest_first {
    start = @readings.start_of(words)
    first = seen.index_at(start)
    mistakes = mistakes_before(@readings.flagged, start)
    allowed = (best?.mistakes else Int.max_value()) - mistakes
    if allowed < 0 { continue }

    // The probe may have begun in the middle of a word, and so got `better` wrong.
    is_near = (first - trouble.at).abs() <= trial_size / 2
    own = if is_near {
      fit(seen.part(first, trial_size), @hints.expecting(@current))
    } else {
      none
    }

    for candidate in [better, own?.chosen.settings else better] {
      rest = seen.part(first, horizon).score_within(candidate, allowed) else continue
      run = start - seen.edges[first - 1]
      is_pause = run > max(@current.word_samples(), candidate.word_samples())
      split = Split {
        first,
        mistakes: mistakes + rest.mistakes,
        changes_format: format_of(candidate) != format_of(@current),
        words: words + rest.words,
        is_compromise: candidate != better
          and format_of(better) == format_of(@current)
          and is_similar_speed(candidate.bit_time, @current.bit_time),
        pause: if is_pause { run } else { 0 },
        busy: words * @current.word_samples() + rest.words * candidate.word_samples(),
      }

      if best.map(other => split.rank() < other.rank()) else true { best = split }
    }
  }

  best
}

// Lower is better. A slow word can also be read as several good fast ones, so fewer words are the
// simpler story. A speed between the old and the new would take in words that the section's own
// speed then can't read. After that, a change is likeliest in a pause. Failing that, the device was
// probably kept busy.
fn Split.rank(self) -> [Int; 7] {
  [@mistakes, Int(@changes_format), @words, Int(@is_compromise), -@pause, -@busy, @first]
}
