// One pass over a recording, from its samples to the events that are to be reported.
import ./edges { Scanner }
import ./finder { Event, Finder }
import ./hints { Hints }
import ./model { SpecReading, Whole, has_no_edges, readings_from }
import ./readings { Readings }
import ./section { Section }
import ./settings { Polarity, Settings }
import ./stretch { Stretch }

// Enough edges to be worth a runner's setting up, and few enough to stay in the cache.
pub const edges_at_once = 2048

pub type Pass {
  pub readonly scanner: Scanner = Scanner(),
  task: Task,
  pub readonly edge_count: Size = 0,
}

// With known settings it waits for the first edge, which shows whether a word began at sample 0.
type Task = finding(Finder) | waiting(Settings) | decoding(Section)

pub fn Pass.finding(known_idle: Polarity? = none) -> Pass {
  Pass { task: :finding(Finder(Hints(known_idle))) }
}

pub fn Pass.decoding(settings: Settings) -> Pass {
  claim every wire: List<u8> {
    result.is_decoding(wire) and result.to_come(wire) == readings_from(wire, settings, 0)
  }

  claim result.offset() == 0

  Pass { task: :waiting(settings) }
}

// Whether it has known settings, and has dealt with a recording up to its offset.
pub spec fn Pass.is_decoding(self, wire: [u8]) -> Bool {
  @scanner.is_on(wire) and @scanner.stretch().edges.is_empty() and match @task {
    :finding(_) => false
    :waiting(_) => has_no_edges(wire, 0, 8 * @offset())
    :decoding(section) => section.has_reached(wire, 8 * @offset())
  }
}

// The readings that such a pass has still to report.
pub spec fn Pass.to_come(self, wire: [u8]) -> [SpecReading] {
  match @task {
    :finding(_) => []
    :waiting(settings) => readings_from(wire, settings, 0)
    :decoding(section) => section.to_come(wire, 8 * @offset())
  }
}

// Whether one event was added, whose readings are those that are due apart from the `rest`.
spec fn reports(
  events: [Event],
  earlier: [Event],
  due: [SpecReading],
  rest: [SpecReading],
) -> Bool {
  events.size == earlier.size + 1
    and events[..earlier.size] == earlier
    and events[earlier.size] is :decoded(readings)
    and readings.list() + rest == due
}

// Begins finding at some byte of a recording, with no knowledge of what came before.
pub fn Pass.scouting(offset: Size, hints: Hints) -> Pass {
  Pass {
    scanner: Scanner.at(offset, hints.expected.idle is :high),
    task: :finding(Finder(hints, has_begun: true)),
  }
}

// Returns what a scout should go by, once a finder has seen how the recording begins.
pub fn Pass.hints(self) -> Hints? {
  if @task is :finding(search) and search.has_begun { search.hints } else { none }
}

pub fn Pass.is_finding(self) -> Bool { @task is :finding(_) }

// How many of the recording's bytes it has taken.
pub fn Pass.offset(self) -> Size { @scanner.stretch().end / 8 }

// Takes some of the next bytes, and returns how many.
pub fn Pass.add(
  edit self,
  piece: [u8],
  edit events: List<Event>,
  wire: Whole = model.unnamed(),
) -> Size {
  spec applies = (old self).is_decoding(wire) and appears_at(wire, piece, (old self).offset())
  claim @offset() == (old self).offset() + result and (result > 0 or piece.is_empty())

  // With known settings, it reports just what the model reads, however the recording is cut up.
  claim if applies {
    @is_decoding(wire) and reports(events, old events, (old self).to_come(wire), @to_come(wire))
  }

  spec first = 8 * @offset()
  enough = if @is_finding() { finder.window_size + 1 } else { edges_at_once }
  size = @scanner.scan(piece, enough, wire)
  stretch = @scanner.stretch()
  proof if applies and @task is :decoding(section) {
    section.waits(wire, first, stretch.position(0))
  }

  used = @task.add(stretch, edit events, wire)
  @scanner.drop_first(used)
  @edge_count += used
  size
}

pub fn Pass.finish(edit self, edit events: List<Event>, wire: Whole = model.unnamed()) {
  claim if (old self).is_decoding(wire) and (old self).offset() == wire.size {
    reports(events, old events, (old self).to_come(wire), [])
  }

  proof if (old self).is_decoding(wire) and @offset() == wire.size and @task is :waiting(settings) {
    model.quiet_samples_add_nothing(wire, settings, 0, 0, 8 * wire.size)
  }

  @task.finish(@scanner.stretch(), edit events, wire)
}

// For a recording that comes as edges, and needs no scanner. Returns how many it used up. The rest
// have to begin the next call's stretch.
pub fn Pass.add_edges(edit self, stretch: Stretch, edit events: List<Event>) -> Size {
  @task.add(stretch, edit events)
}

// Takes the stretch that ends such a recording.
pub fn Pass.finish_edges(edit self, stretch: Stretch, edit events: List<Event>) {
  used = @task.add(stretch, edit events)
  @task.finish(stretch.part(used, stretch.edges.size), edit events)
}

inline fn Task.add(
  edit self,
  stretch: Stretch,
  edit events: List<Event>,
  wire: Whole = model.unnamed(),
) -> Size {
  if self is :waiting(settings) and not stretch.edges.is_empty() {
    self = :decoding(Section.at_beginning(settings, [], stretch, wire))
  }

  match edit self {
    :finding(search) => search.add(stretch, edit events)
    :waiting(_) => {
      events.push(:decoded(Readings()))
      0
    }
    :decoding(section) => {
      events.push(:decoded(section.receive(stretch, wire)))
      stretch.edges.size
    }
  }
}

// `rest` has the edges that `add` left.
inline fn Task.finish(
  edit self,
  rest: Stretch,
  edit events: List<Event>,
  wire: Whole = model.unnamed(),
) {
  match edit self {
    :finding(search) => search.finish(rest, edit events)
    :waiting(_) => events.push(:decoded(Readings()))
    :decoding(section) => events.push(:decoded(section.close(rest.end, wire).0))
  }
}

// Returns the section, if it has gone this many windows with no sign of a change. It has yet to
// receive the scanner's edges.
pub fn Pass.steady_section(self, windows: Size) -> Section? {
  match @task {
    :finding(search) => search.steady_section(windows)
    :waiting(settings) if 8 * @offset() > settings.word_samples() => Section(settings, [])
    :waiting(_) => none
    :decoding(section) => section
  }
}

// Goes on from where a cruise left the steady section, `edge_count` edges later.
pub fn Pass.resume(edit self, take scanner: Scanner, take section: Section, edge_count: Size) {
  @scanner = scanner
  @edge_count += edge_count
  match edit @task {
    :finding(search) => search.resume(section, edge_count)
    :waiting(_) | :decoding(_) => @task = :decoding(section)
  }
}
