// The plain version of ../finder.stet, which the tuned one has to agree with.
import ./bank { Fit, fit, min_convincing_edges }
import ./beginning { find_beginning }
import ./change { Change, first_change }
import ./edges { Edge }
import ../frame { usual_shape }
import ./receiver { Reading }
import ./section { Section, Summary }
import ../settings { Format, Polarity, Settings, format_of, is_within }
import ./stretch { Stretch }

// These are all numbers of edges. A word has about five.
const window_size = 8192
const max_fit_size = 2048
const first_fit_sizes = [24, 48, 96]

const max_settling_rounds = 4

pub type Event =
  | partial_word(end: Size)
  | unreadable(start: Size, end: Size)
  | opened(start: Size, Settings)
  | decoded(List<Reading>)
  | closed(Summary)

pub type Finder { waiting: List<Edge> = [], progress: Progress }

type Progress {
  known_idle: Polarity?,
  // This is none until the first window has been seen.
  expected: Format? = none,
  section: Section? = none,
  // Whether the next edge may begin a section, as it may at first and after a change.
  is_unsettled: Bool = true,
  // Until there's a section, this is the first edge that no settings have fitted.
  skipped_from: Size? = none,
}

pub fn Finder.new(known_idle: Polarity?) -> Finder { Finder { progress: Progress { known_idle } } }

pub fn Finder.add(edit self, edges: [Edge], edit events: List<Event>) {
  @waiting.extend(edges)
  var used = 0
  while @waiting.size - used > window_size {
    window = Stretch {
      edges: @waiting[used..used + window_size],
      end: @waiting[used + window_size].at,
    }

    used += @progress.advance(window, edit events)
  }

  @waiting.remove_range(0, used)
}

// `end` is the number of samples in the recording.
pub fn Finder.finish(edit self, end: Size, edit events: List<Event>) {
  var used = 0
  while used < @waiting.size {
    used += @progress.advance(Stretch { edges: @waiting[used..], end }, edit events)
  }

  @progress.close(end, edit events)
}

// Deals with the beginning of a window, and returns how many edges it used up. Only the first call
// can use none.
fn Progress.advance(edit self, window: Stretch, edit events: List<Event>) -> Size {
  expected = @expected else {
    beginning = find_beginning(window, @known_idle)
    @expected = Format { shape: usual_shape, idle: @known_idle else beginning.likely_idle }
    if beginning.first > 0 { events.push(:partial_word(window.edges[beginning.first].at)) }
    return beginning.first
  }

  was_unsettled = replace(edit @is_unsettled, false)
  has_opened = was_unsettled and @open_section(window, expected, edit events)
  if @section is none {
    @is_unsettled = true
    @skipped_from = @skipped_from else window.edges[0].at
    return edges_to_skip(window)
  }

  edit section = @section else panic("that was just tested")
  var readings = List<Reading>(), used = max(edges_to_skip(window) - 1, 1)
  if was_unsettled and not has_opened {
    // It was a false alarm, so this moves on a little, or else it would be raised again. A real
    // change may follow the next pause, and can only be found if there's an edge before it.
    section.receive(window.edges[..used], edit readings)
  } else {
    (used, @is_unsettled) = decode_until_change(edit section, window, @known_idle, edit readings)
  }

  events.push(:decoded(readings))
  used
}

// Returns how many edges were decoded, and whether a change comes next.
fn decode_until_change(
  edit section: Section,
  window: Stretch,
  known_idle: Polarity?,
  edit readings: List<Reading>,
) -> (Size, Bool) {
  // A full window has more edges after it. Its end is left for the next window to look at, along
  // with the words that a change found there could go back to.
  held_back = if window.edges.size == window_size { change.reach } else { 0 }
  used = window.edges.size - 2 * held_back

  // Most windows have no change, so this decodes first, and goes back if there turns out to be one.
  before = copy section
  section.receive(window.edges[..used], edit readings)
  reading_count = readings.size
  section.preview(window.part(used, window_size), edit readings)
  found = first_change(window, section.settings(), readings, used + held_back, known_idle) else {
    readings.truncate(reading_count)
    return (used, false)
  }

  section = before
  readings.clear()
  section.receive(window.edges[..found.first], edit readings)
  (found.first, true)
}

// Begins a section at the window's first edge, unless no settings fit there, or the current ones
// do.
fn Progress.open_section(
  edit self,
  window: Stretch,
  expected: Format,
  edit events: List<Event>,
) -> Bool {
  // The last few edges of some noise would fit too easily.
  if @skipped_from is not none and window.edges.size < min_convincing_edges { return false }

  current = @section?.settings()

  // A recording of a few words may be too short to be convincing, but it's all that there is.
  is_short_recording =
    current is none and @skipped_from is none and window.edges.size < 2 * min_convincing_edges

  // One wrong sample can put the true settings out of step for many words, and spare some others.
  raw = window.part(0, max_fit_size)
  edges = raw.edges_without_spikes()
  evidence = Stretch { ..raw, edges }
  first_words = evidence.part(0, min_convincing_edges - 1)
  best = settle(evidence, expected, @known_idle)
    else if is_short_recording { fit(first_words, expected, @known_idle) } else { none }
  found = (best else return false).with_top_bits(evidence)
  if current is some(settings) and is_much_the_same(found.chosen.settings, settings) {
    return false
  }

  start = window.edges[0].at
  @close(start, edit events)
  @section = Section(found.chosen.settings, found.contenders(evidence, @known_idle))
  @expected = format_of(found.chosen.settings)
  events.push(:opened(start, found.chosen.settings))
  true
}

fn is_much_the_same(a: Settings, b: Settings) -> Bool {
  a.shape == b.shape and a.idle == b.idle and is_within(a.bit_time, b.bit_time, percent: 1)
}

// Ends the section or the unreadable stretch, if there is one.
fn Progress.close(edit self, end: Size, edit events: List<Event>) {
  if @skipped_from.take() is some(start) { events.push(:unreadable(start, end)) }
  if edit @section is some(section) {
    var readings = List<Reading>()
    summary = section.close(end, edit readings)
    events.push(:decoded(readings))
    events.push(:closed(summary))
    @section = none
  }
}

// A signal is likeliest to begin after a pause, so this skips to the end of the longest run nearby.
fn edges_to_skip(window: Stretch) -> Size {
  edges = window.edges.first_items(first_fit_sizes[0] + 1)
  if edges.size == 1 { return 1 }
  var best = 1
  for i in 2..edges.size {
    if edges[i].at - edges[i - 1].at >= edges[best].at - edges[best - 1].at { best = i }
  }

  best
}

// Chooses the settings for a section that begins where the stretch does.
//
// The best choice takes all of the section into account, but only the right settings can tell where
// it ends. So this starts from the first few words, and then goes back and forth between the two.
fn settle(stretch: Stretch, expected: Format, known_idle: Polarity?) -> Fit? {
  var found = try first_fit(stretch, expected, known_idle)
  for _ in 0..max_settling_rounds {
    settings = found.chosen.settings
    var readings = List<Reading>()
    stretch.read(settings, reading => readings.push(reading))
    next = first_change(stretch, settings, readings, stretch.edges.size, known_idle)
    if next is some(seen) and fit_across(stretch, seen, expected, known_idle) is some(across) {
      found = across
      continue
    }

    found =
      longest_fit(stretch.part(0, next?.first else max_fit_size), expected, known_idle) else break
    if is_much_the_same(found.chosen.settings, settings) { break }
  }

  found
}

// What looks like a change may only show that the first few words were misleading. Then one choice
// of settings does about as well on both sides of it.
fn fit_across(stretch: Stretch, seen: Change, expected: Format, known_idle: Polarity?) -> Fit? {
  across = try fit(stretch.part(0, seen.horizon), expected, known_idle)
  has_new_speed = is_within(across.chosen.settings.bit_time, seen.settings.bit_time, percent: 5)
  allowed = seen.mistakes + if has_new_speed { seen.evidence - 1 } else { 0 }
  if across.chosen.mistakes <= allowed { across } else { none }
}

// Takes in more edges, until they bring enough mistakes to suggest a change.
fn first_fit(stretch: Stretch, expected: Format, known_idle: Polarity?) -> Fit? {
  var best: Fit? = none
  for size in first_fit_sizes {
    found = fit(stretch.part(0, size), expected, known_idle) else continue
    if best is some(shorter)
        and found.chosen.mistakes >= shorter.chosen.mistakes + change.speed_evidence {
      break
    }

    best = found
  }

  best
}

// The whole stretch may not fit, if the signal gives way to noise.
fn longest_fit(stretch: Stretch, expected: Format, known_idle: Polarity?) -> Fit? {
  var size = stretch.edges.size
  loop {
    if fit(stretch.part(0, size), expected, known_idle) is some(found) { return found }
    size /= 2
    if size < first_fit_sizes[0] { return none }
  }
}
