// Finds the settings of a recording of any length, and decodes it, in one pass.
//
// It looks at a window of edges at a time. Windows are counted in edges, so neither the idle time
// in a recording nor the sizes of the pieces that it arrives in make any difference.
import ./bank { Expected, Fit, Stretch, fit }
import ./edges { Edge }
import ./frame { usual_shape }
import ./receiver { Reading }
import ./section { Section, Summary }
import ./settings { Settings }

// These are all numbers of edges. A word has about five.
const window_size = 8192
const max_fit_size = 2048
const first_fit_sizes = [24, 48, 96]

pub type Event =
  | unreadable(start: Size, end: Size)
  | opened(start: Size, Settings)
  | decoded(List<Reading>)
  | closed(Summary)

pub type Finder { waiting: List<Edge> = [], progress: Progress = Progress {} }

// Until there's a section, `skipped_from` is the first edge that no settings have fitted.
type Progress { section: Section? = none, skipped_from: Size? = none }

pub fn Finder.new() -> Finder { Finder {} }

pub fn Finder.add(edit self, edges: [Edge], edit events: List<Event>) {
  @waiting.extend(edges)
  var used = 0
  while @waiting.size - used > window_size {
    window = Stretch {
      edges: @waiting[used..used + window_size],
      end: @waiting[used + window_size].at,
    }

    used += @progress.advance(window, edit events)
  }

  @waiting.remove_range(0, used)
}

// `end` is the number of samples in the recording.
pub fn Finder.finish(edit self, end: Size, edit events: List<Event>) {
  var used = 0
  while used < @waiting.size {
    used += @progress.advance(Stretch { edges: @waiting[used..], end }, edit events)
  }

  @progress.close(end, edit events)
}

// Deals with the beginning of a window, and returns how many edges it used up.
fn Progress.advance(edit self, window: Stretch, edit events: List<Event>) -> Size {
  if edit @section is some(section) {
    var readings = List<Reading>()
    section.receive(window.edges, edit readings)
    events.push(:decoded(readings))
    return window.edges.size
  }

  // The last few edges of some noise would fit too easily.
  start = window.edges[0].at
  is_end_of_noise = @skipped_from is not none and window.edges.size < first_fit_sizes[0]
  expected = Expected { shape: usual_shape, idle: :high }
  if not is_end_of_noise and settle(window, expected) is some(found) {
    @close(start, edit events)
    @section = Section(found)
    events.push(:opened(start, found.chosen.settings))
    return 0
  }

  @skipped_from = @skipped_from else start
  edges_to_skip(window)
}

// Ends the section or the unreadable stretch, if there is one.
fn Progress.close(edit self, end: Size, edit events: List<Event>) {
  if @skipped_from.take() is some(start) { events.push(:unreadable(start, end)) }
  if edit @section is some(section) {
    var readings = List<Reading>()
    summary = section.close(end, edit readings)
    events.push(:decoded(readings))
    events.push(:closed(summary))
    @section = none
  }
}

// A signal is likeliest to begin after a pause, so this skips to the end of the longest run nearby.
fn edges_to_skip(window: Stretch) -> Size {
  edges = window.edges.first_items(first_fit_sizes[0] + 1)
  if edges.size == 1 { return 1 }
  var best = 1
  for i in 2..edges.size {
    if edges[i].at - edges[i - 1].at >= edges[best].at - edges[best - 1].at { best = i }
  }

  best
}

// Chooses the settings for a section that begins where the window does.
fn settle(window: Stretch, expected: Expected) -> Fit? {
  first = try shortest_fit(window, expected)
  longest_fit(window.part(0, max_fit_size), expected) else first
}

fn shortest_fit(stretch: Stretch, expected: Expected) -> Fit? {
  for size in first_fit_sizes {
    if fit(stretch.part(0, size), expected) is some(found) { return found }
  }

  none
}

// The whole stretch may not fit, if the signal gives way to noise.
fn longest_fit(stretch: Stretch, expected: Expected) -> Fit? {
  var size = stretch.edges.size
  while size > first_fit_sizes[0] {
    if fit(stretch.part(0, size), expected) is some(found) { return found }
    size /= 2
  }

  none
}
