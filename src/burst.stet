// Tells a burst of bad words from a change of settings.
//
// Words with bad stop bits can be good at a lower speed, so counting mistakes can't tell. A stretch
// is taken for a burst if the same settings hold before and after it, and read it with nothing
// worse than a few bad stop bits or parities.
import ./probe { reach }
import ./readings { Flagged, Readings }
import ./receiver { nearest_bit }
import ./settings { Settings }
import ./stretch { Score, Stretch }

pub const max_mistakes = 12

// Settings hold once they've shown their speed, and then read this many edges with no mistake. It
// takes more if a bad stop bit or parity comes next, since a real change can leave a receiver out
// of step, and making one of those every few words.
const holding_edges = 12
const parting_edges = 32

pub fn could_be_burst(score: Score) -> Bool {
  score.timing_mistakes == 0 and score.mistakes <= max_mistakes
}

// Whether the word at the edge `trouble` is part of a burst. `readings` is what `settings` make of
// the stretch, and they held before it if it goes on from an earlier window.
pub fn is_in_burst(
  stretch: Stretch,
  trouble: Size,
  settings: Settings,
  readings: Readings,
  goes_on: Bool,
) -> Bool {
  // Looking further would make the answer depend on where a window or a cruise began.
  first = max(trouble - reach, 0)
  end = min(trouble + reach, stretch.edges.size)

  // The score is of the mistakes since the settings last held.
  var has_held = first == 0 and goes_on, score = Score { settings }, last_mistake = first
  for Flagged { reading, .. } in readings.flagged {
    if reading.mistakes() == 0 or reading.start < stretch.edges[first] { continue }
    at = stretch.index_at(reading.start)
    if at >= end { break }

    // A section may have very few words before its first burst.
    needed = if last_mistake == 0 {
      0
    } else if reading.timing_mistakes() > 0 {
      holding_edges
    } else {
      parting_edges
    }

    if holds(stretch.part(last_mistake, at - last_mistake), settings, needed) {
      if at > trouble { return has_held and could_be_burst(score) }
      (has_held, score) = (true, Score { settings })
    }

    score.add(reading)
    last_mistake = at
  }

  rest = stretch.part(last_mistake, end - last_mistake)
  has_held and could_be_burst(score) and holds(rest, settings, holding_edges)
}

// Whether the settings make no more mistakes than a burst would, for as long as a probe shows their
// speed. After a slowdown, they can make far more than another shape does, though both are wrong.
pub fn precedes_slowdown(probe: Stretch, settings: Settings) -> Bool {
  for edge in reverse 0..probe.edges.size {
    if shows_speed(probe, edge, settings) {
      return probe.part(0, edge).score(settings).mistakes <= max_mistakes
    }
  }

  false
}

// Whether a stretch shows the speed, with the `needed` edges still to come.
fn holds(stretch: Stretch, settings: Settings, needed: Size) -> Bool {
  for edge in 0..stretch.edges.size - needed {
    if shows_speed(stretch, edge, settings) { return true }
  }

  false
}

// Whether an edge ends an active run that rules out a lower speed. At a whole fraction of the speed
// every edge is still on time, but then the runs' lengths in bits have a common factor.
fn shows_speed(stretch: Stretch, edge: Size, settings: Settings) -> Bool {
  if edge < 3 or stretch.is_high_after(edge) != settings.idles_high() { return false }
  later = bits_before(stretch, edge, settings) else return false
  if later == 1 { return true }
  bits_before(stretch, edge - 2, settings) is some(earlier)
    and earlier > 1
    and earlier.gcd(later) == 1
}

// Returns the length of the run that an edge ends, unless no good word could hold it.
fn bits_before(stretch: Stretch, edge: Size, settings: Settings) -> Int? {
  run = stretch.edges[edge] - stretch.edges[edge - 1]
  if run < settings.word_samples() { nearest_bit(run, settings.bit_time) } else { none }
}
