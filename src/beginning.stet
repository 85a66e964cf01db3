// Works out how a recording begins, which is either in a pause or in the middle of the traffic.
//
// Text that's sent with no gaps reads just as well upside down, so this decides more than the first
// word: a receiver that starts out of step would lose to one with the wrong polarity.
import ./bank { Fit, fit, min_convincing_edges, pauses_while_active, run_bank }
import ./hints { Hints }
import ./runner { Runner }
import ./section { Section }
import ./settings { Polarity, Settings, format_of }
import ./settling { evidence_size, few_edges, settle }
import ./stretch { Score, Stretch }
import ./tolerance { is_duplicate_speed, occasional_failures }

// These are numbers of edges.
const trial_size = 96
const max_partial_edges = 10

pub data Beginning {
  // How many edges are passed over, as the end of a partial word.
  skipped: Size,
  // These expect the polarity that the first edges suggest.
  hints: Hints,
  // The position of the first section and the section itself, if any settings fit there.
  section: (Size, Section)?,
}

// Takes the recording's first window.
pub fn find_beginning(window: Stretch, given: Hints) -> Beginning {
  edges = window.edges_without_spikes()
  evidence = Stretch { ..window, edges }
  alignment = find_alignment(evidence, given)
  hints = given.expecting_idle(given.known_idle else alignment.likely_idle)
  rest = evidence.part(alignment.first, evidence_size)
  later = first_choice(rest, hints)

  more_edges = [0] + edges
  triggered = Stretch { edges: more_edges, was_high: not window.was_high, end: window.end }
  if choice_from_0(triggered, alignment.first, later, hints) is some(found) {
    section = Section.at_beginning(found.chosen.settings, found.contenders(triggered), window)
    return Beginning { skipped: 0, hints, section: (0, section) }
  }

  // The window still has its spikes, so its edges are numbered differently.
  is_in_word = later is some(found) and window.has_word_at_0(found.chosen.settings)
  first = max(alignment.first, Int(is_in_word))
  skipped = if first == 0 { 0 } else { window.index_at(edges[first]) }
  found = later else return Beginning { skipped, hints, section: none }

  (chosen, contenders) = (found.chosen.settings, found.contenders(rest))
  var section = Section(chosen, contenders)
  section.add_rivals(head_starts(window, triggered, skipped, chosen, contenders, hints))
  Beginning { skipped, hints, section: (window.edges[skipped], section) }
}

// `first` is the index of the first edge that isn't the end of a partial word.
data Alignment { first: Size, likely_idle: Polarity }

// An alignment, and the settings that make the fewest mistakes from there.
type Trial { alignment: Alignment, mistakes: Size, best: List<Settings> }

fn find_alignment(window: Stretch, hints: Hints) -> Alignment {
  if window.edges.size < trial_size { return starting_at(window, 0) }

  // Each edge is tried as a start edge.
  var trials = List<Trial>()
  for first in 0..=max_partial_edges {
    alignment = starting_at(window, first)
    from_here = hints.expecting_idle(alignment.likely_idle)
    found = fit(window.part(first, trial_size - first), from_here) else continue
    begins_in_pause = found.scores.any(score => {
      score.mistakes <= found.chosen.mistakes and score.settings.word_samples() <= window.edges[0]
    })

    if begins_in_pause { return starting_at(window, 0) }

    upright = found.scores.filter(score => score.settings.idle == alignment.likely_idle)
    fewest = upright.map(score => score.mistakes).min() else continue
    best = upright.filter(score => score.mistakes == fewest).map(score => score.settings)
    trials.push(Trial { alignment, mistakes: fewest, best })
  }

  // Ties go to the usual polarity, unless the rest of the window rules it out.
  flawless = trials.filter(trial => trial.mistakes == 0)
  if flawless.first_where(trial => trial.idles_low()) is some(low) {
    end = low.clean_end(window)
    if flawless.all(trial => trial.idles_low() or trial.fails_before(window, end)) {
      return low.alignment
    }
  }

  winner = trials.min_by(trial => (trial.mistakes, trial.idles_low()))
  winner?.alignment else Alignment { first: 0, likely_idle: :high }
}

fn Trial.idles_low(self) -> Bool { @alignment.likely_idle is :low }

// Returns the furthest position that any of its settings get to with no mistake.
fn Trial.clean_end(self, window: Stretch) -> Size {
  rest = window.part(@alignment.first, window.edges.size)
  ends = @best.map(settings => {
    var end = rest.end
    rest.read(settings, reading => {
      if reading.mistakes() > 0 { end = min(end, reading.start) }
    })

    end
  })

  ends.max() else panic("a trial has settings")
}

// Whether all of its settings meet a pause at the wrong level before a position, or fail on more
// than one word in ten. Fewer could be late stop bits, which pass for gaps upside down.
fn Trial.fails_before(self, window: Stretch, end: Size) -> Bool {
  seen = window.part(@alignment.first, window.index_at(end) - @alignment.first)
  @best.all(settings => {
    score = seen.score(settings)
    score.mistakes > occasional_failures(score.words) or pauses_while_active(seen, settings)
  })
}

fn starting_at(window: Stretch, first: Size) -> Alignment {
  Alignment { first, likely_idle: if window.is_high_after(first) { :low } else { :high } }
}

// A recording of a few words may be too short to be convincing, but it's all that there is.
fn first_choice(window: Stretch, hints: Hints) -> Fit? {
  if settle(window.part(0, evidence_size), follows_change: false, hints) is some(found) {
    return found
  }

  if window.edges.size >= few_edges { return none }
  fit(window.part(0, min_convincing_edges - 1), hints)
}

// Returns settings that begin a word at sample 0, if they make no more mistakes than the `later`
// choice, which passes over `first` edges. `triggered` has an edge at sample 0, and then the real
// ones.
fn choice_from_0(triggered: Stretch, first: Size, later: Fit?, hints: Hints) -> Fit? {
  // A single edge is likelier to be a device that's switched on or off.
  window = triggered.part(1, triggered.edges.size)
  if window.edges.size < 2 { return none }

  // The later choice may only fit the end of the first word, so it's judged by more than that.
  rest = window.part(first, max(later?.edge_count else 0, few_edges))
  allowed = if later is some(other) {
    try mistakes_allowed(window, rest, first, other.chosen)
  } else {
    0
  }

  own = first_choice(triggered, hints.expecting_idle(if window.was_high { :low } else { :high }))
  other = later else {
    return if window.has_word_at_0((try own).chosen.settings) { own } else { none }
  }

  for (choice, edge_count) in [(own, rest.edges.size), (later, other.edge_count)] {
    found = choice else continue
    seen = triggered.part(0, 1 + first + edge_count)
    if window.has_word_at_0(found.chosen.settings)
        and seen.score(found.chosen.settings).mistakes <= allowed {
      return found
    }
  }

  none
}

// Returns how many mistakes a choice from sample 0 may make, or none if the later one stands.
//
// Upside down, a short pause looks like a start bit, and a late stop bit like a gap. So a polarity
// that has the first sample idle wins a tie, and may fail on one word in ten from the first edge.
fn mistakes_allowed(window: Stretch, rest: Stretch, first: Size, later: Score) -> Size? {
  if later.settings.idles_high() != window.was_high { return later.mistakes }
  score = rest.score(later.settings)
  is_close = first == 0 and score.mistakes <= occasional_failures(score.words)
  if is_close and not pauses_while_active(rest, later.settings) { return none }
  Size.of(min(later.mistakes, score.mistakes - 1))
}

// The first section begins at the edge `first`, which suits the chosen settings. But the true ones
// may be others, and be out of step from there. So this returns the rivals that are flawless from
// sample 0 and need to begin there, once they have taken the edges before `first`. `triggered` has
// an edge at sample 0 too, so that a word there helps to give the speed.
fn head_starts(
  window: Stretch,
  triggered: Stretch,
  first: Size,
  chosen: Settings,
  contenders: [Score],
  hints: Hints,
) -> List<Runner> {
  trial = window.part(first, trial_size)
  var flawless = List<Settings>(), rivals = List<Runner>()
  for Score { settings, .. } in contenders + run_bank(triggered.part(0, trial_size), hints) {
    is_covered = flawless.any(other => {
      format_of(other) == format_of(settings)
        and is_duplicate_speed(settings.bit_time, other.bit_time)
    })

    if is_covered { continue }
    var rival = Runner.at_beginning(settings, keeps_readings: false, window)
    rival.receive(window.part(0, first))
    early = after(rival, trial)
    if early.score.mistakes > 0 { continue }
    flawless.push(settings)

    late = after(Runner(settings, keeps_readings: false), trial)
    is_needed = late.score.words == 0 or late.score.mistakes > 0 or not late.is_in_step_with(early)
    if is_needed and settings != chosen and early.score.words > 0 { rivals.push(rival) }
  }

  rivals
}

fn after(take runner: Runner, stretch: Stretch) -> Runner {
  runner.receive(stretch)
  runner.wait_until(stretch.end)
  runner
}
