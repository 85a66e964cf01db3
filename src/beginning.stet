// Works out how a recording begins, which is either in a pause or in the middle of the traffic.
//
// Text that's sent with no gaps reads just as well upside down, so this decides more than the first
// word: a receiver that starts out of step would lose to one with the wrong polarity.
import ./bank { fit, pauses_while_active, run_bank }
import ./hints { Hints }
import ./runner { Runner }
import ./settings { Polarity, Settings, format_of, is_within }
import ./stretch { Score, Stretch }

// These are numbers of edges.
const trial_size = 96
const max_partial_edges = 10

// `first` is the index of the first edge that isn't the end of a partial word.
pub data Beginning { first: Size, likely_idle: Polarity }

// A beginning, and the settings that make the fewest mistakes from there.
type Trial { beginning: Beginning, mistakes: Size, best: List<Settings> }

pub fn find_beginning(window: Stretch, hints: Hints) -> Beginning {
  if window.edges.size < trial_size { return starting_at(window, 0) }

  // Each edge is tried as a start edge.
  var trials = List<Trial>()
  for first in 0..=max_partial_edges {
    beginning = starting_at(window, first)
    from_here = hints.expecting_idle(beginning.likely_idle)
    found = fit(window.part(first, trial_size - first), from_here) else continue
    begins_in_pause = found.scores.any(score => {
      score.mistakes <= found.chosen.mistakes and score.settings.word_samples() <= window.edges[0]
    })

    if begins_in_pause { return starting_at(window, 0) }

    upright = found.scores.filter(score => score.settings.idle == beginning.likely_idle)
    fewest = upright.map(score => score.mistakes).min() else continue
    best = upright.filter(score => score.mistakes == fewest).map(score => score.settings)
    trials.push(Trial { beginning, mistakes: fewest, best })
  }

  // Ties go to the usual polarity, unless the rest of the window rules it out.
  flawless = trials.filter(trial => trial.mistakes == 0)
  if flawless.first_where(trial => trial.idles_low()) is some(low) {
    end = low.clean_end(window)
    if flawless.all(trial => trial.idles_low() or trial.fails_before(window, end)) {
      return low.beginning
    }
  }

  winner = trials.min_by(trial => (trial.mistakes, trial.idles_low()))
  winner?.beginning else Beginning { first: 0, likely_idle: :high }
}

fn Trial.idles_low(self) -> Bool { @beginning.likely_idle is :low }

// Returns the furthest position that any of its settings get to with no mistake.
fn Trial.clean_end(self, window: Stretch) -> Size {
  rest = window.part(@beginning.first, window.edges.size)
  ends = @best.map(settings => {
    var end = rest.end
    rest.read(settings, reading => {
      if reading.mistakes() > 0 { end = min(end, reading.start) }
    })

    end
  })

  ends.max() else panic("a trial has settings")
}

// Whether all of its settings meet a pause at the wrong level before a position, or fail on more
// than one word in ten. Fewer could be late stop bits, which pass for gaps upside down.
fn Trial.fails_before(self, window: Stretch, end: Size) -> Bool {
  seen = window.part(@beginning.first, window.index_at(end) - @beginning.first)
  @best.all(settings => {
    score = seen.score(settings)
    score.mistakes > score.words / 10 or pauses_while_active(seen, settings)
  })
}

fn starting_at(window: Stretch, first: Size) -> Beginning {
  Beginning { first, likely_idle: if window.is_high_after(first) { :low } else { :high } }
}

// The first section begins at the edge `first`, which suits the chosen settings. But the true ones
// may be others, and be out of step from there. So this returns the rivals that are flawless from
// sample 0 and need to begin there, once they have taken the edges before `first`. `triggered` has
// an edge at sample 0 too, so that a word there helps to give the speed.
pub fn head_starts(
  window: Stretch,
  triggered: Stretch,
  first: Size,
  chosen: Settings,
  contenders: [Score],
  hints: Hints,
) -> List<Runner> {
  trial = window.part(first, trial_size)
  var flawless = List<Settings>(), rivals = List<Runner>()
  for Score { settings, .. } in contenders + run_bank(triggered.part(0, trial_size), hints) {
    is_covered = flawless.any(other => {
      format_of(other) == format_of(settings)
        and is_within(settings.bit_time, other.bit_time, percent: 2)
    })

    if is_covered { continue }
    var rival = Runner.at_beginning(settings, keeps_readings: false, window)
    rival.receive(window.part(0, first))
    early = after(rival, trial)
    if early.score.mistakes > 0 { continue }
    flawless.push(settings)

    late = after(Runner(settings, keeps_readings: false), trial)
    is_needed = late.score.words == 0 or late.score.mistakes > 0 or not late.is_in_step_with(early)
    if is_needed and settings != chosen and early.score.words > 0 { rivals.push(rival) }
  }

  rivals
}

fn after(take runner: Runner, stretch: Stretch) -> Runner {
  runner.receive(stretch)
  runner.wait_until(stretch.end)
  runner
}
