// Chooses the settings for a section, whose end isn't known until they have been chosen.
import ./bank { Fit, cuts_up, fit, min_convincing_edges }
import ./burst { could_be_burst }
import ./change { Change, Search }
import ./hints { Hints }
import ./probe { ChangeKind }
import ./runner { Runner }
import ./settings { Settings }
import ./stretch { Stretch }
import ./tolerance { is_similar_speed, is_unchanged_speed }

// These are all numbers of edges.
pub const max_fit_size = 2048
pub const min_fit_size = 24
const first_fit_sizes = [min_fit_size, 48, 96]
pub const few_edges = 2 * min_convincing_edges

// A change among the last edges that are fitted can only be noticed from those after them. More
// would only find changes that are past the fit, which takes time and makes no difference.
pub const evidence_size = max_fit_size + 96

const max_settling_rounds = 4

// Chooses the settings for a section that begins where the stretch does.
//
// The best choice takes all of the section into account, but only the right settings can tell where
// it ends. So this starts from the first few words, and then goes back and forth between the two.
pub fn settle(stretch: Stretch, follows_change: Bool, hints: Hints) -> Fit? {
  var found = try first_fit(stretch, hints)
  for _ in 0..max_settling_rounds {
    settings = found.chosen.settings
    next = next_change(stretch, settings, hints)
    end = min(next?.first else max_fit_size, max_fit_size)
    if next is some(seen)
        and end < max_fit_size
        and fit_across(stretch, settings, seen, hints) is some(across) {
      found = across
      continue
    }

    longest = longest_fit(stretch.part(0, end), hints) else break
    found = longest.with_speed_of(settings, stretch)
    if is_much_the_same(found.chosen.settings, settings) { break }
  }

  // Any edges after those that were fitted may be a change's.
  found.with_top_bits(stretch, follows_change or found.edge_count < stretch.edges.size)
}

// Returns the first change in a section that begins with the stretch.
fn next_change(stretch: Stretch, current: Settings, hints: Hints) -> Change? {
  var runner = Runner(current, keeps_readings: true)
  runner.receive(stretch)
  runner.finish(stretch.end)
  search = Search { stretch, current, readings: runner.readings, goes_on: false, hints }
  search.first_change(stretch.edges.size)
}

// What looks like a change may only show that the first few words were misleading. Then one choice
// of settings does about as well on both sides of it.
fn fit_across(stretch: Stretch, current: Settings, seen: Change, hints: Hints) -> Fit? {
  whole = stretch.part(0, seen.horizon)
  across = try fit(whole, hints)
  settings = across.chosen.settings

  // Upside down, a repeated byte is often good at another speed.
  if turns_over(current, settings, hints) { return none }

  // Half a word has half the time to drift, so a short shape can span a real change.
  after = whole.part(seen.first, seen.horizon)
  if cuts_up(whole, across.chosen, whole.score(current))
      or cuts_up(after, after.score(settings), after.score(seen.settings)) {
    return none
  }

  has_new_speed = is_similar_speed(settings.bit_time, seen.settings.bit_time)
  allowed = seen.mistakes + if has_new_speed { seen.evidence - 1 } else { 0 }
  if across.chosen.mistakes <= allowed { across } else { none }
}

fn turns_over(earlier: Settings, later: Settings, hints: Hints) -> Bool {
  earlier.idle == hints.expected.idle and later.idle != hints.expected.idle
}

// Takes in more edges, until they suggest a change: they bring enough mistakes, or turn over a
// flawless choice that was made from more than a few.
pub fn first_fit(stretch: Stretch, hints: Hints) -> Fit? {
  var best: Fit? = none
  for size in first_fit_sizes {
    found = fit(stretch.part(0, size), hints) else continue
    if best is some(shorter) {
      if found.chosen.mistakes >= shorter.chosen.mistakes + ChangeKind.speed.evidence { break }
      is_sure = shorter.chosen.mistakes == 0 and shorter.edge_count >= few_edges
      if is_sure and turns_over(shorter.chosen.settings, found.chosen.settings, hints) { break }
    }

    best = found
  }

  best
}

// The whole stretch may not fit, if the signal gives way to noise.
fn longest_fit(stretch: Stretch, hints: Hints) -> Fit? {
  var size = stretch.edges.size
  loop {
    if fit(stretch.part(0, size), hints) is some(found) { return found }
    size /= 2
    if size < min_fit_size { return none }
  }
}

// Whether the current settings would do as well as those that were `found` for a stretch. If they
// have its speed and only a burst is wrong, another shape would just hide the bad words.
pub fn is_false_alarm(stretch: Stretch, found: Fit, current: Settings) -> Bool {
  is_much_the_same(found.chosen.settings, current)
    or (is_unchanged_speed(found.chosen.settings.bit_time, current.bit_time)
      and could_be_burst(stretch.part(0, found.edge_count).score(current)))
}

fn is_much_the_same(a: Settings, b: Settings) -> Bool {
  a.shape == b.shape and a.idle == b.idle and is_unchanged_speed(a.bit_time, b.bit_time)
}
