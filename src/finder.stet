// Finds the settings of a recording of any length, and decodes it, in one pass.
//
// It looks at a window of edges at a time. Windows are counted in edges, so neither the idle time
// in a recording nor the sizes of the pieces that it arrives in make any difference. The settings
// for its first section come from `beginning`, and those for the others from `settling`.
import ./bank { min_convincing_edges }
import ./beginning { Beginning, find_beginning }
import ./change { Change, Search }
import ./hints { Hints }
import ./probe { Watch }
import ./readings { Readings }
import ./section { Section, Summary }
import ./settings { Settings }
import ./settling { evidence_size, first_fit, is_false_alarm, min_fit_size, settle }
import ./stretch { Stretch }

// These are all numbers of edges. A word has about five.
pub const window_size = 8192
const window_step = window_size - 2 * probe.reach

// Bad words are slow to decode. So after this many mistakes, a change is looked for before the rest
// of the window is decoded.
const patience = 32

pub type Event =
  | partial_word(end: Size)
  | unreadable(start: Size, end: Size)
  | opened(Opening)
  | decoded(Readings)
  | closed(Summary)

// `hints` are those that the settings were chosen with. Nothing prints them, but a scout's opening
// is only the same as the real pass's if they match too.
pub data Opening { start: Size, settings: Settings, hints: Hints }

// Roughly how much memory it takes.
pub fn Event.bytes(self) -> Size {
  200 + match self {
    :decoded(readings) => readings.bytes()
    :closed(summary) => 64 * summary.ties.size
    else => 0
  }
}

pub type Finder {
  pub readonly hints: Hints,
  // Whether the recording's beginning is behind it.
  pub readonly has_begun: Bool,
  section: Section? = none,
  // Whether the next edge may begin a section, as it may at first and after a change.
  is_unsettled: Bool = true,
  // Until there's a section, this is the first edge that no settings have fitted.
  skipped_from: Size? = none,
  // How many windows in a row have had no sign of a change.
  quiet_windows: Size = 0,
  // How many of the next window's edges a cruise has already dealt with. Leaving them out keeps the
  // windows where they would have been.
  cruised: Size = 0,
}

pub fn Finder.new(hints: Hints, has_begun: Bool = false) -> Finder { Finder { hints, has_begun } }

// Deals with as many whole windows as there are, and returns how many edges that used up. The rest
// have to begin the next call's stretch.
pub fn Finder.add(edit self, stretch: Stretch, edit events: List<Event>) -> Size {
  var used = 0
  while stretch.edges.size - used > window_size - @cruised {
    used += @advance(stretch.part(used, window_size - @cruised), edit events)
  }

  used
}

// Deals with the stretch that ends the recording.
pub fn Finder.finish(edit self, stretch: Stretch, edit events: List<Event>) {
  var used = 0
  while used < stretch.edges.size {
    used += @advance(stretch.part(used, window_size - @cruised), edit events)
  }

  @close(stretch.end, edit events)
}

pub fn Finder.steady_section(self, windows: Size) -> Section? {
  if @quiet_windows >= max(windows, 1) { @section } else { none }
}

// Takes back the steady section, which has gone on by so many edges with no sign of a change.
pub fn Finder.resume(edit self, take section: Section, edge_count: Size) {
  @section = section
  @cruised = (@cruised + edge_count) % window_step
  @quiet_windows = 0
}

// Deals with the beginning of a window, and returns how many edges it used up. Only the first call
// can use none.
fn Finder.advance(edit self, window: Stretch, edit events: List<Event>) -> Size {
  if not @has_begun { return @begin(window, edit events) }
  was_unsettled = replace(edit @is_unsettled, false)
  has_opened = was_unsettled and @open_section(window, edit events)
  if @section is none {
    @is_unsettled = true
    @skipped_from = @skipped_from else window.edges[0]
    return edges_to_skip(window)
  }

  edit section = @section else panic("that was just tested")
  if was_unsettled and not has_opened {
    // It was a false alarm, so this moves on a little, or else it would be raised again. A real
    // change may follow the next pause, and can only be found if there's an edge before it.
    passed = window.part(0, max(edges_to_skip(window) - 1, 1))
    events.push(:decoded(section.receive(passed)))
    return passed.edges.size
  }

  is_full = replace(edit @cruised, 0) + window.edges.size == window_size
  (used, outlook) = decode_until_change(edit section, window, is_full, @hints, edit events)
  @is_unsettled = outlook is :change
  @quiet_windows = if outlook is :quiet { @quiet_windows + 1 } else { 0 }
  used
}

// Opens the first section, if any settings fit there. Returns how many edges it passed over.
fn Finder.begin(edit self, window: Stretch, edit events: List<Event>) -> Size {
  Beginning { skipped, hints, section } = take find_beginning(window, @hints)
  (@hints, @has_begun) = (hints, true)
  if skipped > 0 { events.push(:partial_word(window.edges[skipped])) }
  if take section is some((start, first_section)) { @open(first_section, start, edit events) }
  skipped
}

type Outlook = quiet | troubled | change

// Returns how many edges were decoded, and what comes next.
fn decode_until_change(
  edit section: Section,
  window: Stretch,
  is_full: Bool,
  hints: Hints,
  edit events: List<Event>,
) -> (Size, Outlook) {
  // A full window has more edges after it. Its end is left for the next window to look at, along
  // with the words that a change found there could go back to.
  held_back = if is_full { probe.reach } else { 0 }
  used = window.edges.size - 2 * held_back

  // Most windows have no change, so this decodes first, and goes back if there turns out to be one.
  var attempt = section.attempt(window.part(0, used), patience)
  if not attempt.is_complete {
    if early_change(window, section, attempt.runner.readings, hints) is some(early) {
      events.push(:decoded(section.receive(window.part(0, early.first))))
      return (early.first, :change)
    }

    attempt = section.attempt(window.part(0, used))
  }

  readings = attempt.preview(window.part(used, window_size))
  found = change_before(used + held_back, window, section, readings, hints) else {
    var watch = Watch()
    events.push(:decoded(section.accept(attempt, window.part(0, used))))
    return (used, if watch.stays_quiet(readings) { :quiet } else { :troubled })
  }

  events.push(:decoded(section.receive(window.part(0, found.first))))
  (found.first, :change)
}

// Looks into just the mistakes whose probes lie within the readings so far.
fn early_change(window: Stretch, section: Section, readings: Readings, hints: Hints) -> Change? {
  known = window.index_at(readings.start_of(readings.size() - 1))
  change_before(max(known - probe.reach, 0), window, section, readings, hints)
}

fn change_before(
  limit: Size,
  window: Stretch,
  section: Section,
  readings: Readings,
  hints: Hints,
) -> Change? {
  (current, goes_on) = (section.settings(), section.has_words())
  Search { stretch: window, current, readings, goes_on, hints }.first_change(limit)
}

// Begins a section at the window's first edge, unless no settings fit there, or the current ones
// do.
fn Finder.open_section(edit self, window: Stretch, edit events: List<Event>) -> Bool {
  // The last few edges of some noise would fit too easily.
  if @skipped_from is not none and window.edges.size < min_convincing_edges { return false }

  // Noise is skipped a few edges at a time, so it's ruled out before the spikes are looked for.
  if @skipped_from is not none and first_fit(window, @hints) is none { return false }

  // One wrong sample can put the true settings out of step for many words, and spare some others.
  raw = window.part(0, evidence_size)
  edges = raw.edges_without_spikes()
  evidence = Stretch { ..raw, edges }
  found = settle(evidence, follows_change: true, @hints) else return false
  if @section is some(current) and is_false_alarm(evidence, found, current.settings()) {
    return false
  }

  section = Section(found.chosen.settings, found.contenders(evidence))
  @open(section, window.edges[0], edit events)
  true
}

fn Finder.open(edit self, take section: Section, start: Size, edit events: List<Event>) {
  @close(start, edit events)
  settings = section.settings()
  events.push(:opened(Opening { start, settings, hints: @hints }))

  // Scouts rely on this keeping nothing of the past.
  self = Finder { hints: @hints.expecting(settings), has_begun: true, section, is_unsettled: false }
}

// Rule 7. Two finders that report the same opening in a full window are then the same in every way,
// whatever each had seen before. So a scout's work from there on is the real pass's.
pub proof fn same_opening_leaves_the_same_finder(a: Finder, b: Finder, window: Stretch) {
  require window.edges.size == window_size

  claim if after_opening(a, window) returns some((real, real_event))
      and after_opening(b, window) returns some((scout, scout_event)) {
    real_event is :opened(_) and (real_event != scout_event or real == scout)
  }
}

// Returns the finder and its last event, if it opens a section. It's only for that proof.
fn after_opening(take finder: Finder, window: Stretch) -> (Finder, Event)? {
  var events = List<Event>()
  if finder.open_section(window, edit events) { (finder, try events.pop()) } else { none }
}

// Ends the section or the unreadable stretch, if there is one.
fn Finder.close(edit self, end: Size, edit events: List<Event>) {
  if @skipped_from.take() is some(start) { events.push(:unreadable(start, end)) }
  if edit @section is some(section) {
    (readings, summary) = section.close(end)
    events.push(:decoded(readings))
    events.push(:closed(summary))
    @section = none
  }
}

// A signal is likeliest to begin after a pause, so this skips to the end of the longest run nearby.
fn edges_to_skip(window: Stretch) -> Size {
  edges = window.edges.first_items(min_fit_size + 1)
  if edges.size == 1 { return 1 }
  var best = 1
  for i in 2..edges.size {
    if edges[i] - edges[i - 1] >= edges[best] - edges[best - 1] { best = i }
  }

  best
}
