// Works out how a recording begins, which is either in a pause or in the middle of the traffic.
//
// Text that's sent with no gaps reads just as well upside down, so this decides more than the first
// word: a receiver that starts out of step would lose to one with the wrong polarity.
import ./bank { fit }
import ./frame { usual_shape }
import ./settings { Format, Polarity }
import ./stretch { Stretch }

// These are numbers of edges.
const trial_size = 96
const max_partial_edges = 10

// `first` is the index of the first edge that isn't the end of a partial word.
pub data Beginning { first: Size, likely_idle: Polarity }

pub fn find_beginning(window: Stretch) -> Beginning {
  if window.edges.size < trial_size { return starting_at(window, 0) }

  // Each edge is tried as a start edge. The fewest mistakes win, and then the usual polarity.
  var best = Beginning { first: 0, likely_idle: :high }, best_rank = (Int.max_value(), true)
  for first in 0..=max_partial_edges {
    trial = starting_at(window, first)
    expected = Format { shape: usual_shape, idle: trial.likely_idle }
    found = fit(window.part(first, trial_size - first), expected) else continue
    begins_in_pause = found.scores.any(score => {
      score.mistakes <= found.chosen.mistakes and score.settings.word_samples() <= window.edges[0]
    })

    if begins_in_pause { return starting_at(window, 0) }

    upright = found.scores.filter(score => score.settings.idle == trial.likely_idle)
    fewest = upright.map(score => score.mistakes).min() else continue
    rank = (fewest, trial.likely_idle is :low)
    if rank < best_rank { (best, best_rank) = (trial, rank) }
  }

  best
}

fn starting_at(window: Stretch, first: Size) -> Beginning {
  Beginning { first, likely_idle: if window.is_high_after(first) { :low } else { :high } }
}
