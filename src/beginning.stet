// Works out how a recording begins, which is either in a pause or in the middle of the traffic.
//
// Text that's sent with no gaps reads just as well upside down, so this decides more than the first
// word: a receiver that starts out of step would lose to one with the wrong polarity.
import ./bank { Expected, Stretch, fit }
import ./frame { usual_shape }
import ./settings { Polarity }

// These are numbers of edges.
const trial_size = 96
const max_partial_edges = 10

// `first` is the index of the first edge that isn't the end of a partial word.
pub data Beginning { first: Size, likely_idle: Polarity }

pub fn find_beginning(window: Stretch) -> Beginning {
  usual = Expected { shape: usual_shape, idle: :high }
  after_pause = Beginning {
    first: 0,
    likely_idle: if window.edges[0].is_high { :low } else { :high },
  }

  if window.edges.size < trial_size { return after_pause }

  var best = Beginning { first: 0, likely_idle: :high }, best_rank = (Int.max_value(), true)
  for first in 0..=max_partial_edges {
    found = fit(window.part(first, trial_size - first), usual) else continue
    settings = found.chosen.settings
    if window.edges[0].at >= settings.word_samples() { return after_pause }

    is_start_edge = window.edges[first].is_high != settings.idles_high()
    rank = (found.chosen.mistakes, not settings.idles_high())
    if is_start_edge and rank < best_rank {
      (best, best_rank) = (Beginning { first, likely_idle: settings.idle }, rank)
    }
  }

  best
}
