// The plain version of ../beginning.stet, which the tuned one has to agree with.
import ./bank { fit, pauses_while_active, run_bank }
import ../frame { usual_shape }
import ../settings { Format, Polarity, Settings, format_of, is_within }
import ./section { Runner }
import ./stretch { Score, Stretch }

// These are numbers of edges.
const trial_size = 96
const max_partial_edges = 10

// `first` is the index of the first edge that isn't the end of a partial word.
pub data Beginning { first: Size, likely_idle: Polarity }

// A beginning, and the settings that make the fewest mistakes from there.
type Trial { beginning: Beginning, mistakes: Size, best: List<Settings> }

pub fn find_beginning(window: Stretch, known_idle: Polarity?) -> Beginning {
  if window.edges.size < trial_size { return starting_at(window, 0) }

  // Each edge is tried as a start edge.
  var trials = List<Trial>()
  for first in 0..=max_partial_edges {
    beginning = starting_at(window, first)
    expected = Format { shape: usual_shape, idle: beginning.likely_idle }
    found = fit(window.part(first, trial_size - first), expected, known_idle) else continue
    begins_in_pause = found.scores.any(score => {
      score.mistakes <= found.chosen.mistakes
        and score.settings.word_samples() <= window.edges[0].at
    })

    if begins_in_pause { return starting_at(window, 0) }

    upright = found.scores.filter(score => score.settings.idle == beginning.likely_idle)
    fewest = upright.map(score => score.mistakes).min() else continue
    best = upright.filter(score => score.mistakes == fewest).map(score => score.settings)
    trials.push(Trial { beginning, mistakes: fewest, best })
  }

  // Ties go to the usual polarity, unless the rest of the window rules it out.
  flawless = trials.filter(trial => trial.mistakes == 0)
  if flawless.first_where(trial => trial.idles_low()) is some(low) {
    end = low.clean_end(window)
    if flawless.all(trial => trial.idles_low() or trial.fails_before(window, end)) {
      return low.beginning
    }
  }

  winner = trials.min_by(trial => (trial.mistakes, trial.idles_low()))
  winner?.beginning else Beginning { first: 0, likely_idle: :high }
}

fn Trial.idles_low(self) -> Bool { @beginning.likely_idle is :low }

// Returns the furthest position that any of its settings get to with no mistake.
fn Trial.clean_end(self, window: Stretch) -> Size {
  rest = window.part(@beginning.first, window.edges.size)
  ends = @best.map(settings => {
    var end = rest.end
    rest.read(settings, reading => {
      if reading.mistakes() > 0 { end = min(end, reading.start) }
    })

    end
  })

  ends.max() else panic("a trial has settings")
}

// Whether all of its settings meet a pause at the wrong level before a position, or fail on more
// than one word in ten. Fewer could be late stop bits, which pass for gaps upside down.
fn Trial.fails_before(self, window: Stretch, end: Size) -> Bool {
  seen = window.part(@beginning.first, window.index_at(end) - @beginning.first)
  @best.all(settings => {
    score = seen.score(settings)
    score.mistakes > score.words / 10 or pauses_while_active(seen, settings)
  })
}

fn starting_at(window: Stretch, first: Size) -> Beginning {
  Beginning { first, likely_idle: if window.edges[first].is_high { :low } else { :high } }
}

// Returns the rivals that are flawless from sample 0, and wouldn't do the same from the edge
// `first`. They have taken the edges before that one.
pub fn head_starts(
  window: Stretch,
  triggered: Stretch,
  first: Size,
  chosen: Settings,
  contenders: [Score],
  known_idle: Polarity?,
) -> List<Runner> {
  trial = window.part(first, trial_size)
  var flawless = List<Settings>(), rivals = List<Runner>()
  for Score { settings, .. } in contenders + run_bank(triggered.part(0, trial_size), known_idle) {
    var rival = Runner(settings)
    rival.begin(window)
    rival.receive(window.edges[..first])
    (early, early_start) = rival.try_out(trial)
    (late, late_start) = Runner(settings).try_out(trial)
    is_covered = flawless.any(other => {
      format_of(other) == format_of(settings)
        and is_within(settings.bit_time, other.bit_time, percent: 2)
    })

    if early.mistakes > 0 or is_covered { continue }
    flawless.push(settings)
    does_the_same = late.words > 0 and late.mistakes == 0 and late_start == early_start
    if settings != chosen and early.words > 0 and not does_the_same { rivals.push(rival) }
  }

  rivals
}
