// The plain version of ../finder.stet and ../settling.stet, and of the part of ../beginning.stet
// that chooses the first section. The tuned ones have to agree with it.
import ./bank { Fit, cuts_up, fit, min_convincing_edges, pauses_while_active }
import ./beginning { find_beginning, head_starts }
import ./change { Change, first_change }
import ./edges { Edge }
import ../frame { usual_shape }
import ./receiver { Reading }
import ./section { Section, Summary }
import ../settings { Format, Polarity, Settings, format_of, is_within }
import ./stretch { Score, Stretch }

// These are all numbers of edges. A word has about five.
const window_size = 8192
const max_fit_size = 2048
const first_fit_sizes = [24, 48, 96]
const few_edges = 2 * min_convincing_edges

// A change among the last edges that are fitted can only be noticed from those after them. More
// would only find changes that are past the fit, which takes time and makes no difference.
const evidence_size = max_fit_size + 96

const max_settling_rounds = 4

pub type Event =
  | partial_word(end: Size)
  | unreadable(start: Size, end: Size)
  | opened(start: Size, Settings)
  | decoded(List<Reading>)
  | closed(Summary)

pub type Finder { waiting: List<Edge> = [], progress: Progress }

type Progress {
  known_idle: Polarity?,
  // This is none until the first window has been seen.
  expected: Format? = none,
  section: Section? = none,
  // Whether the next edge may begin a section, as it may at first and after a change.
  is_unsettled: Bool = true,
  // Until there's a section, this is the first edge that no settings have fitted.
  skipped_from: Size? = none,
}

pub fn Finder.new(known_idle: Polarity?) -> Finder { Finder { progress: Progress { known_idle } } }

pub fn Finder.add(edit self, edges: [Edge], edit events: List<Event>) {
  @waiting.extend(edges)
  var used = 0
  while @waiting.size - used > window_size {
    window = Stretch {
      edges: @waiting[used..used + window_size],
      end: @waiting[used + window_size].at,
    }

    used += @progress.advance(window, edit events)
  }

  @waiting.remove_range(0, used)
}

// `end` is the number of samples in the recording.
pub fn Finder.finish(edit self, end: Size, edit events: List<Event>) {
  var used = 0
  while used < @waiting.size {
    used += @progress.advance(Stretch { edges: @waiting[used..], end }, edit events)
  }

  @progress.close(end, edit events)
}

// Deals with the beginning of a window, and returns how many edges it used up. Only the first call
// can use none.
fn Progress.advance(edit self, window: Stretch, edit events: List<Event>) -> Size {
  expected = @expected else return @begin(window, edit events)
  was_unsettled = replace(edit @is_unsettled, false)
  has_opened = was_unsettled and @open_section(window, expected, edit events)
  if @section is none {
    @is_unsettled = true
    @skipped_from = @skipped_from else window.edges[0].at
    return edges_to_skip(window)
  }

  edit section = @section else panic("that was just tested")
  var readings = List<Reading>(), used = max(edges_to_skip(window) - 1, 1)
  if was_unsettled and not has_opened {
    // It was a false alarm, so this moves on a little, or else it would be raised again. A real
    // change may follow the next pause, and can only be found if there's an edge before it.
    section.receive(window.edges[..used], edit readings)
  } else {
    (used, @is_unsettled) = decode_until_change(edit section, window, @known_idle, edit readings)
  }

  events.push(:decoded(readings))
  used
}

// Opens the first section, if any settings fit there. Returns how many edges it passed over.
fn Progress.begin(edit self, window: Stretch, edit events: List<Event>) -> Size {
  edges = window.edges_without_spikes()
  evidence = Stretch { ..window, edges }
  beginning = find_beginning(if edges.is_empty() { window } else { evidence }, @known_idle)
  expected = Format { shape: usual_shape, idle: @known_idle else beginning.likely_idle }
  @expected = expected
  rest = evidence.part(beginning.first, evidence_size)
  later = first_choice(rest, expected, @known_idle)

  more_edges = [Edge { at: 0, is_high: not window.edges[0].is_high }] + edges
  triggered = Stretch { ..window, edges: more_edges }
  if choice_from_0(triggered, beginning.first, later, @known_idle) is some(found) {
    contenders = found.contenders(triggered, @known_idle)
    @open(Section.at_beginning(found.chosen.settings, contenders, window), 0, edit events)
    return 0
  }

  var first = 0
  if beginning.first > 0 {
    first = window.index_at(edges[beginning.first].at)
  } else if later is some(found) and window.has_word_at_0(found.chosen.settings) {
    first = window.index_at(edges[1].at)
  }

  if first > 0 { events.push(:partial_word(window.edges[first].at)) }
  if later is some(found) {
    (chosen, contenders) = (found.chosen.settings, found.contenders(rest, @known_idle))
    var section = Section(chosen, contenders)
    section.add_rivals(head_starts(window, triggered, first, chosen, contenders, @known_idle))
    @open(section, window.edges[first].at, edit events)
  }

  first
}

// A recording of a few words may be too short to be convincing, but it's all that there is.
fn first_choice(window: Stretch, expected: Format, known_idle: Polarity?) -> Fit? {
  if settle(window.part(0, evidence_size), follows_change: false, expected, known_idle)
      is some(found) {
    return found
  }

  if window.edges.size >= few_edges { return none }
  fit(window.part(0, min_convincing_edges - 1), expected, known_idle)
}

// Returns settings that begin a word at sample 0, if they make no more mistakes than the `later`
// choice, which passes over `first` edges. `triggered` has an edge at sample 0 too.
fn choice_from_0(triggered: Stretch, first: Size, later: Fit?, known_idle: Polarity?) -> Fit? {
  window = triggered.part(1, window_size)
  if window.edges.size < 2 { return none }
  idle: Polarity = if triggered.edges[0].is_high { :low } else { :high }
  var own = first_choice(triggered, Format { shape: usual_shape, idle }, known_idle)
  if own is some(found) and not window.has_word_at_0(found.chosen.settings) { own = none }
  other = later else return own
  Score { settings, mistakes, .. } = other.chosen

  // If the first level is its idle one, it stays unless it does badly.
  rest = window.part(first, max(other.edge_count, few_edges))
  if settings.idle != idle {
    score = rest.score(settings)
    slack = if first > 0 or pauses_while_active(rest, settings) { 0 } else { score.words / 10 }
    if score.mistakes <= slack { return none }
    from_0 = triggered.part(0, 1 + first + rest.edges.size).score((try own).chosen.settings)
    if from_0.mistakes >= score.mistakes { return none }
  }

  if own is some(found)
      and triggered.part(0, 1 + first + rest.edges.size).score(found.chosen.settings).mistakes
        <= mistakes {
    return own
  }

  from_0 = triggered.part(0, 1 + first + other.edge_count).score(settings)
  if window.has_word_at_0(settings) and from_0.mistakes <= mistakes { later } else { none }
}

// Returns how many edges were decoded, and whether a change comes next.
fn decode_until_change(
  edit section: Section,
  window: Stretch,
  known_idle: Polarity?,
  edit readings: List<Reading>,
) -> (Size, Bool) {
  // A full window has more edges after it. Its end is left for the next window to look at, along
  // with the words that a change found there could go back to.
  held_back = if window.edges.size == window_size { change.reach } else { 0 }
  used = window.edges.size - 2 * held_back

  // Most windows have no change, so this decodes first, and goes back if there turns out to be one.
  before = copy section
  section.receive(window.edges[..used], edit readings)
  reading_count = readings.size
  section.preview(window.part(used, window_size), edit readings)
  found = first_change(
    window,
    section.settings(),
    readings,
    used + held_back,
    before.has_words(),
    known_idle,
  ) else {
    readings.truncate(reading_count)
    return (used, false)
  }

  section = before
  readings.clear()
  section.receive(window.edges[..found.first], edit readings)
  (found.first, true)
}

// Begins a section at the window's first edge, unless no settings fit there, or the current ones
// do.
fn Progress.open_section(
  edit self,
  window: Stretch,
  expected: Format,
  edit events: List<Event>,
) -> Bool {
  // The last few edges of some noise would fit too easily.
  if @skipped_from is not none and window.edges.size < min_convincing_edges { return false }

  // Noise is skipped a few edges at a time, so it's ruled out before the spikes are looked for.
  if @skipped_from is not none and first_fit(window, expected, @known_idle) is none { return false }

  // One wrong sample can put the true settings out of step for many words, and spare some others.
  raw = window.part(0, evidence_size)
  edges = raw.edges_without_spikes()
  evidence = Stretch { ..raw, edges }
  found = settle(evidence, follows_change: true, expected, @known_idle) else return false
  if @section is some(current) and is_false_alarm(evidence, found, current.settings()) {
    return false
  }

  section = Section(found.chosen.settings, found.contenders(evidence, @known_idle))
  @open(section, window.edges[0].at, edit events)
  true
}

fn Progress.open(edit self, take section: Section, start: Size, edit events: List<Event>) {
  @close(start, edit events)
  events.push(:opened(start, section.settings()))
  @expected = format_of(section.settings())
  @section = section
  @is_unsettled = false
}

// At the same speed, no other shape or polarity takes over for twelve bad stop bits or parities.
fn is_false_alarm(stretch: Stretch, found: Fit, current: Settings) -> Bool {
  if not is_within(found.chosen.settings.bit_time, current.bit_time, percent: 1) { return false }
  score = stretch.part(0, found.edge_count).score(current)
  format_of(found.chosen.settings) == format_of(current)
    or (score.timing_mistakes == 0 and score.mistakes <= 12)
}

fn is_much_the_same(a: Settings, b: Settings) -> Bool {
  a.shape == b.shape and a.idle == b.idle and is_within(a.bit_time, b.bit_time, percent: 1)
}

// Ends the section or the unreadable stretch, if there is one.
fn Progress.close(edit self, end: Size, edit events: List<Event>) {
  if @skipped_from.take() is some(start) { events.push(:unreadable(start, end)) }
  if edit @section is some(section) {
    var readings = List<Reading>()
    summary = section.close(end, edit readings)
    events.push(:decoded(readings))
    events.push(:closed(summary))
    @section = none
  }
}

// A signal is likeliest to begin after a pause, so this skips to the end of the longest run nearby.
fn edges_to_skip(window: Stretch) -> Size {
  edges = window.edges.first_items(first_fit_sizes[0] + 1)
  if edges.size == 1 { return 1 }
  var best = 1
  for i in 2..edges.size {
    if edges[i].at - edges[i - 1].at >= edges[best].at - edges[best - 1].at { best = i }
  }

  best
}

// Chooses the settings for a section that begins where the stretch does.
//
// The best choice takes all of the section into account, but only the right settings can tell where
// it ends. So this starts from the first few words, and then goes back and forth between the two.
fn settle(stretch: Stretch, follows_change: Bool, expected: Format, known_idle: Polarity?) -> Fit? {
  var found = try first_fit(stretch, expected, known_idle)
  for _ in 0..max_settling_rounds {
    settings = found.chosen.settings
    var readings = List<Reading>()
    stretch.read(settings, reading => readings.push(reading))
    next = first_change(stretch, settings, readings, stretch.edges.size, goes_on: false, known_idle)
    end = min(next?.first else max_fit_size, max_fit_size)
    if next is some(seen)
        and end < max_fit_size
        and fit_across(stretch, settings, seen, expected, known_idle) is some(across) {
      found = across
      continue
    }

    longest = longest_fit(stretch.part(0, end), expected, known_idle) else break
    found = longest.with_speed_of(settings, stretch, expected, known_idle)
    if is_much_the_same(found.chosen.settings, settings) { break }
  }

  // Any edges after those that were fitted may be a change's.
  found.with_top_bits(stretch, follows_change or found.edge_count < stretch.edges.size)
}

// What looks like a change may only show that the first few words were misleading. Then one choice
// of settings does about as well on both sides of it.
fn fit_across(
  stretch: Stretch,
  current: Settings,
  seen: Change,
  expected: Format,
  known_idle: Polarity?,
) -> Fit? {
  whole = stretch.part(0, seen.horizon)
  across = try fit(whole, expected, known_idle)
  settings = across.chosen.settings

  // Upside down, a repeated byte is often good at another speed.
  if turns_over(current, settings, expected) { return none }

  // Half a word has half the time to drift, so a short shape can span a real change.
  after = whole.part(seen.first, seen.horizon)
  if cuts_up(whole, across.chosen, whole.score(current))
      or cuts_up(after, after.score(settings), after.score(seen.settings)) {
    return none
  }

  has_new_speed = is_within(settings.bit_time, seen.settings.bit_time, percent: 5)
  allowed = seen.mistakes + if has_new_speed { seen.evidence - 1 } else { 0 }
  if across.chosen.mistakes <= allowed { across } else { none }
}

fn turns_over(earlier: Settings, later: Settings, expected: Format) -> Bool {
  earlier.idle == expected.idle and later.idle != expected.idle
}

// Takes in more edges, until they suggest a change: they bring enough mistakes, or turn over a
// flawless choice that was made from more than a few.
fn first_fit(stretch: Stretch, expected: Format, known_idle: Polarity?) -> Fit? {
  var best: Fit? = none
  for size in first_fit_sizes {
    found = fit(stretch.part(0, size), expected, known_idle) else continue
    if best is some(shorter) {
      if found.chosen.mistakes >= shorter.chosen.mistakes + change.speed_evidence { break }
      is_sure = shorter.chosen.mistakes == 0 and shorter.edge_count >= few_edges
      if is_sure and turns_over(shorter.chosen.settings, found.chosen.settings, expected) { break }
    }

    best = found
  }

  best
}

// The whole stretch may not fit, if the signal gives way to noise.
fn longest_fit(stretch: Stretch, expected: Format, known_idle: Polarity?) -> Fit? {
  var size = stretch.edges.size
  loop {
    if fit(stretch.part(0, size), expected, known_idle) is some(found) { return found }
    size /= 2
    if size < first_fit_sizes[0] { return none }
  }
}
