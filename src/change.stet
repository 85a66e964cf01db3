// Notices where a device changes its settings, and finds the first word after the change.
//
// Only mistakes raise suspicion, so a signal that decodes cleanly costs nothing here. From a
// mistake on, a probe asks the bank whether other settings would do clearly better. If so, each
// word nearby is tried as the first of the new ones.
import ./bank { Expected, Score, Stretch, fit }
import ./receiver { Reading }
import ./settings { Settings }

// These are numbers of edges. The short probes find short sections, and the long one has room for
// the evidence that a change of shape needs.
const probe_sizes = [24, 48, 96, 512]

// The most edges, before a mistake and after it, that are needed to look into it.
pub const reach = 512

// How many mistakes a change has to save. If the timing doesn't show a change of speed, it takes
// many, or else a burst of bad parity would pass for a change from even to odd, and go unflagged.
pub const speed_evidence = 4
const shape_evidence = 24

// `first` is the index of the first edge after the change. Up to the edge `horizon`, the old and
// the new settings make `mistakes` between them.
pub data Change { first: Size, horizon: Size, mistakes: Int }

// Looks into the mistakes before the edge `limit`. `readings` is what `settings` make of the
// stretch.
pub fn first_change(
  stretch: Stretch,
  settings: Settings,
  readings: [Reading],
  limit: Size,
) -> Change? {
  // Probes of one size overlap by at most half, so noise takes a bounded time for each edge.
  var next_probe_at = [0; 4]
  for i, reading in readings {
    if reading.mistakes() == 0 { continue }
    at = stretch.index_at(reading.start)
    if at >= limit { break }
    for which, size in probe_sizes {
      if at < next_probe_at[which] { continue }
      probe = stretch.part(at, size)
      needed = if size == reach { shape_evidence } else { speed_evidence }
      if mistakes_before(readings[i..], probe.end) < needed { continue }
      next_probe_at[which] = at + size / 2
      candidates = better_settings(probe, settings)
      if locate(stretch.part(0, at + size), at, settings, readings, candidates) is some(change) {
        return change
      }
    }
  }

  none
}

fn mistakes_before(readings: [Reading], end: Size) -> Int {
  var total = 0
  for reading in readings {
    if reading.start >= end { break }
    total += reading.mistakes()
  }

  total
}

// The probe may begin in the middle of a word, which costs even the true settings some mistakes. So
// if anything is clearly better, this returns all that come close to it.
fn better_settings(probe: Stretch, settings: Settings) -> List<Settings> {
  // A few edges at the end of a recording would fit too easily.
  if probe.edges.size < probe_sizes[0] { return [] }
  found = fit(probe, Expected { shape: settings.shape, idle: settings.idle }) else return []
  if not is_clearly_better(found.chosen, probe.score(settings)) { return [] }
  limit = found.chosen.mistakes + probe.edges.size / 8
  found.scores.filter(score => score.mistakes <= limit).map(score => score.settings)
}

fn is_clearly_better(new: Score, current: Score) -> Bool {
  saved = current.mistakes - new.mistakes

  // At a whole fraction of the speed, every edge is still on time.
  is_much_slower = 2 * new.settings.bit_time.units >= 3 * current.settings.bit_time.units
  is_better_timed = current.timing_mistakes - new.timing_mistakes >= speed_evidence - 1
  saved >= shape_evidence or (saved >= speed_evidence and (is_much_slower or is_better_timed))
}

// Finds the word, near the edge `trouble`, at which it's best to switch to one of the candidates.
// The old receiver was in step until the change, so it saw a start edge there too.
fn locate(
  stretch: Stretch,
  trouble: Size,
  settings: Settings,
  readings: [Reading],
  candidates: [Settings],
) -> Change? {
  if candidates.is_empty() { return none }
  horizon = stretch.edges.size
  spread = min(max(horizon - trouble, 64), reach / 2)
  earliest = max(trouble - spread, 1)
  latest = trouble + (horizon - trouble) / 2

  var splits = List<Split>(), mistakes = 0, words = 0
  for reading in readings {
    if reading.start > stretch.edges[latest].at { break }
    if reading.start >= stretch.edges[earliest].at {
      first = stretch.index_at(reading.start)
      for candidate in candidates {
        rest = stretch.part(first, horizon).score(candidate)
        splits.push(Split {
          change: Change { first, horizon, mistakes: mistakes + rest.mistakes },
          changes_shape: candidate.shape != settings.shape or candidate.idle != settings.idle,
          words: words + rest.words,
          pause: reading.start - stretch.edges[first - 1].at,
        })
      }
    }

    mistakes += reading.mistakes()
    words += 1
  }

  // A slow word can also be read as several good fast ones, so fewer words are the simpler story.
  best = try splits.min_by(
    split => (split.change.mistakes, split.changes_shape, split.words, -split.pause)
  )
  best.change
}

type Split { change: Change, changes_shape: Bool, words: Int, pause: Int }
