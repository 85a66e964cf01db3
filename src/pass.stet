// One pass over a recording, from its samples to the events that are to be reported.
import ./edges { Scanner }
import ./finder { Event, Finder }
import ./section { Section }
import ./settings { Format, Settings }

// Enough edges to be worth a runner's setting up, and few enough to stay in the cache.
pub const edges_at_once = 2048

pub type Pass {
  pub readonly scanner: Scanner = Scanner(),
  task: Task,
  pub readonly edge_count: Size = 0,
}

type Task = finding(Finder) | decoding(Section)

pub fn Pass.finding() -> Pass { Pass { task: :finding(Finder()) } }
pub fn Pass.decoding(settings: Settings) -> Pass { Pass { task: :decoding(Section(settings, [])) } }

// Begins finding at some byte of a recording, with no knowledge of what came before.
pub fn Pass.scouting(offset: Size, expected: Format) -> Pass {
  Pass { scanner: Scanner.at(offset, expected.idle is :high), task: :finding(Finder(expected)) }
}

pub fn Pass.expected(self) -> Format? {
  if @task is :finding(search) { search.expected } else { none }
}

pub fn Pass.is_finding(self) -> Bool { @task is :finding(_) }

// How many of the recording's bytes it has taken.
pub fn Pass.offset(self) -> Size { @scanner.stretch().end / 8 }

// Takes some of the next bytes, and returns how many.
pub fn Pass.add(edit self, piece: [u8], edit events: List<Event>) -> Size {
  size =
    @scanner.scan(piece, enough: if @is_finding() { finder.window_size + 1 } else { edges_at_once })
  stretch = @scanner.stretch()
  used = match edit @task {
    :finding(search) => search.add(stretch, edit events)
    :decoding(section) => {
      events.push(:decoded(section.receive(stretch)))
      stretch.edges.size
    }
  }

  @scanner.drop_first(used)
  @edge_count += used
  size
}

pub fn Pass.finish(edit self, edit events: List<Event>) {
  match edit @task {
    :finding(search) => search.finish(@scanner.stretch(), edit events)
    :decoding(section) => events.push(:decoded(section.close(@scanner.stretch().end).0))
  }
}

// Returns the section, if it has gone this many windows with no sign of a change. It has yet to
// receive the scanner's edges.
pub fn Pass.steady_section(self, windows: Size) -> Section? {
  match @task {
    :finding(search) => search.steady_section(windows)
    :decoding(section) => section
  }
}

// Goes on from where a cruise left the steady section, `edge_count` edges later.
pub fn Pass.resume(edit self, take scanner: Scanner, take section: Section, edge_count: Size) {
  @scanner = scanner
  @edge_count += edge_count
  match edit @task {
    :finding(search) => search.resume(section, edge_count)
    :decoding(current) => current = section
  }
}
