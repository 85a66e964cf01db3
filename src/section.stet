// A part of a recording that's decoded with one choice of settings.
//
// The rest of the bank keeps running beside the chosen receiver, so that the settings which are
// listed as equally good have been tried on the whole section, and not just on its beginning.
import ./grid { piece_size }
import ./lanes { Wire, framing_of }
import ./model { SpecReading, Whole, readings_from }
import ./readings { Readings }
import ./runner { Runner }
import ./settings { Settings }
import ./stretch { Score, Stretch }

// Running a whole bank all the time would be some hundred times slower, so a rival is retired once
// it has made this many more mistakes than the chosen receiver. That's checked after each piece of
// edges that a runner takes.
const retiring_margin = 64

pub type Section {
  chosen: Runner,
  rivals: List<Runner> = [],
  // Until the first edges come, the rivals are only settings.
  entrants: List<Settings>,
}

// `ties` has the other settings that made no more mistakes than the chosen ones.
pub data Summary { end: Size, chosen: Score, ties: List<Score> }

// Whether the chosen receiver has taken just the edges before a position.
pub spec fn Section.has_reached(self, wire: [u8], at: Int) -> Bool {
  @chosen.keeps_readings and @chosen.has_reached(wire, at)
}

// The readings that it has still to return.
pub spec fn Section.to_come(self, wire: [u8], at: Int) -> [SpecReading] {
  @chosen.outcome(wire, at).readings
}

// The bank may include the chosen settings.
pub fn Section.new(chosen: Settings, bank: [Score]) -> Section {
  Section {
    chosen: Runner(chosen, keeps_readings: true),
    entrants: bank.map(score => score.settings).filter(settings => settings != chosen),
  }
}

// Returns a section for a whole recording, given a stretch that begins with its first edge.
pub fn Section.at_beginning(
  chosen: Settings,
  bank: [Score],
  first: Stretch,
  wire: Whole = model.unnamed(),
) -> Section {
  claim if first.begins(wire) {
    result.has_reached(wire, first.position(0))
      and result.to_come(wire, first.position(0)) == readings_from(wire, chosen, 0)
  }

  others = bank.map(score => score.settings).filter(settings => settings != chosen)
  Section {
    chosen: Runner.at_beginning(chosen, keeps_readings: true, first, wire),
    rivals: others.map(settings => Runner.at_beginning(settings, keeps_readings: false, first)),
    entrants: [],
  }
}

// Adds rivals that are already running, in place of any entrants with their settings.
pub fn Section.add_rivals(edit self, take rivals: List<Runner>) {
  @entrants.retain(settings => not rivals.any(rival => rival.score.settings == settings))
  @rivals.append(rivals)
}

pub fn Section.has_words(self) -> Bool { @chosen.score.words > 0 }
pub fn Section.settings(self) -> Settings { @chosen.score.settings }

// Returns what the chosen receiver read.
pub fn Section.receive(edit self, stretch: Stretch, wire: Whole = model.unnamed()) -> Readings {
  claim if stretch.is_from(wire) and (old self).has_reached(wire, stretch.position(0)) {
    @has_reached(wire, stretch.end)
      and result.list() + @to_come(wire, stretch.end)
        == (old self).to_come(wire, stretch.position(0))
  }

  @accept(@attempt(stretch, wire: wire), stretch, wire)
}

// What the chosen receiver would make of some edges, and its mistakes at each check of the rivals.
pub type Attempt {
  pub readonly runner: Runner,
  mistakes: List<Size>,
  pub readonly is_complete: Bool,
}

// It gives up two pieces after the one that took its new mistakes past `patience`.
pub fn Section.attempt(
  self,
  stretch: Stretch,
  patience: Int = Int.max_value(),
  wire: Whole = model.unnamed(),
) -> Attempt {
  claim result.is_complete or patience < Int.max_value()
  claim if stretch.is_from(wire) and result.is_complete {
    result.runner.follows(@chosen, wire, stretch.position(0), stretch.end)
  }

  var runner = @chosen, mistakes = List<Size>()
  is_complete = runner.receive_while(stretch, (piece, so_far) => {
    mistakes.push(so_far)
    piece < 2 or mistakes[piece - 2] - @chosen.score.mistakes <= patience
  }, wire)

  Attempt { runner, mistakes, is_complete }
}

// Returns the attempt's readings, and then those of the next stretch.
pub fn Attempt.preview(self, next: Stretch) -> Readings {
  var runner = copy @runner
  runner.receive(next)
  runner.finish(next.end)
  runner.take_readings()
}

// Moves on past the stretch that was attempted, and returns what the chosen receiver read.
pub fn Section.accept(
  edit self,
  take attempt: Attempt,
  stretch: Stretch,
  wire: Whole = model.unnamed(),
) -> Readings {
  claim result == attempt.runner.readings and @chosen == attempt.runner.emptied()

  // A rival goes on, with its count right, unless it truly falls 64 mistakes behind.
  claim every rival in old @rivals {
    if stays_close(rival, attempt.mistakes, stretch, wire) {
      any kept in @rivals { kept.follows(rival, wire, stretch.position(0), stretch.end) }
    }
  }

  for settings in without_hopeless(replace(edit @entrants, []), stretch, attempt) {
    @rivals.push(Runner(settings, keeps_readings: false))
  }

  spec before = @rivals
  var running = List<Runner>()
  for i, edit rival in @rivals {
    invariant every j in 0..i {
      if stays_close(before[j], attempt.mistakes, stretch, wire) {
        any kept in running {
          kept.follows(before[j], wire, stretch.position(0), stretch.end)
        }
      }
    }

    if keeps_up(edit rival, attempt.mistakes, stretch, wire) { running.push(rival) }
  }

  (@chosen, @rivals) = (take attempt.runner, running)
  @chosen.take_readings()
}

// Runs a rival over a stretch, and stops at the first check that retires it.
fn keeps_up(edit rival: Runner, chosen_mistakes: [Size], stretch: Stretch, wire: Whole) -> Bool {
  claim if stays_close(old rival, chosen_mistakes, stretch, wire) {
    result and rival.follows(old rival, wire, stretch.position(0), stretch.end)
  }

  rival.receive_while(
    stretch,
    (check, mistakes) => mistakes < chosen_mistakes[check] + retiring_margin,
    wire,
  )
}

// Even by the end of the recording, the model counts under 64 more mistakes than at any check.
spec fn stays_close(rival: Runner, chosen_mistakes: [Size], stretch: Stretch, wire: [u8]) -> Bool {
  stretch.is_from(wire)
    and rival.has_reached(wire, stretch.position(0))
    and every so_far in chosen_mistakes {
      rival.outcome(wire, stretch.position(0)).mistakes < so_far + 64
    }
}

// Nearly all of a bank is retired at one of the first checks, and lanes find those far faster than
// runners would.
fn without_hopeless(
  take entrants: List<Settings>,
  stretch: Stretch,
  attempt: Attempt,
) -> List<Settings> {
  var check = 0
  while entrants.size > 2 and check < attempt.mistakes.size {
    edges = stretch.edges.first_items((check + 1) * piece_size)
    seen = Stretch { ..stretch, edges, end: edges[edges.size - 1] }

    // A check doesn't count the stray edges of a word that's still in progress.
    longest = entrants.map(settings => settings.word_samples()).max() else 0
    uncounted = edges.size - seen.index_at(max(seen.end - longest, 0))
    limit = attempt.mistakes[check] + retiring_margin + uncounted

    var hopeful = List<Settings>()
    for group in entrants.chunks_by(settings => settings.idle) {
      lanes = group.chunks_by(framing_of).list()
      for i, tally in Wire(seen, group[0].idle).tallies(lanes.map(lane => framing_of(lane[0]))) {
        for settings in lanes[i] {
          if tally.score(settings).mistakes < limit { hopeful.push(settings) }
        }
      }
    }

    entrants = hopeful
    check = 2 * check + 1
  }

  entrants
}

// Lets the caller move every receiver on, with no rival retired. `join` sees to that afterward.
pub inline fn Section.each_runner(edit self, visit: fn(edit Runner)) {
  visit(edit @chosen)
  for edit rival in @rivals { visit(edit rival) }
}

pub fn Section.read_into(edit self, take empty: Readings) { @chosen.read_into(empty) }
pub fn Section.take_readings(edit self) -> Readings { @chosen.take_readings() }
pub fn Section.reading_bytes(self) -> Size { @chosen.readings.bytes() }

pub fn Section.is_in_step_with(self, other: Section) -> Bool {
  claim result == @has_each_in_step(other)

  if @rivals.size != other.rivals.size { return false }
  for i, rival in @rivals {
    if not rival.is_in_step_with(other.rivals[i]) { return false }
  }

  @chosen.is_in_step_with(other.chosen)
}

pub spec fn Section.has_each_in_step(self, other: Section) -> Bool {
  @chosen.is_in_step_with(other.chosen)
    and @rivals.size == other.rivals.size
    and every i, rival in @rivals { rival.is_in_step_with(other.rivals[i]) }
}

// Takes over from a copy that restarted its scores here, and went on by `each_runner`. If one of
// the checks on the way could have retired a rival, this does nothing and returns false.
pub fn Section.join(edit self, later: Section) -> Bool {
  claim result or self == old self
  claim if result {
    @chosen.has_joined(old @chosen, later.chosen)
      and @rivals.size == (old @rivals).size
      and every i, rival in @rivals {
        rival.has_joined((old @rivals)[i], later.rivals[i])
          and rival.score.mistakes < old @chosen.score.mistakes + 64
      }
  }

  for i, rival in @rivals {
    mistakes = rival.score.mistakes + later.rivals[i].score.mistakes
    if mistakes >= @chosen.score.mistakes + retiring_margin { return false }
  }

  @chosen.join(later.chosen)
  for i in 0..@rivals.size { @rivals[i].join(later.rivals[i]) }
  true
}

// Returns the last reading, if there's one in progress, and the summary.
pub fn Section.close(edit self, end: Size, wire: Whole = model.unnamed()) -> (Readings, Summary) {
  claim if end == 8 * wire.size and (old self).has_reached(wire, end) {
    result.0.list() == (old self).to_come(wire, end)
  }

  // Each rival is listed if the model counts no more mistakes for it than for the chosen settings.
  claim every rival in old @rivals {
    if end == 8 * wire.size
        and (old self).has_reached(wire, end)
        and rival.has_reached(wire, end)
        and rival.outcome(wire, end).mistakes <= (old @chosen).outcome(wire, end).mistakes {
      any tie in result.1.ties {
        tie.settings == rival.score.settings and tie.mistakes == rival.outcome(wire, end).mistakes
      }
    }
  }

  // That goes by their own counts where a section ends before the recording does.
  claim every rival in @rivals {
    result.1.ties.has(rival.score) or rival.score.mistakes > result.1.chosen.mistakes
  }

  claim every tie in result.1.ties { tie.mistakes <= result.1.chosen.mistakes }
  claim @rivals.size == (old @rivals).size and result.1.chosen == @chosen.score

  @chosen.finish(end, wire)
  for i, edit rival in @rivals {
    invariant every j in 0..i {
      if end == 8 * wire.size and (old @rivals)[j].has_reached(wire, end) {
        @rivals[j].has((old @rivals)[j].outcome(wire, end))
      }
    }

    rival.finish(end, wire)
  }

  ties = ties_with(@chosen.score, @rivals.map(rival => rival.score))
  (@chosen.take_readings(), Summary { end, chosen: @chosen.score, ties })
}

fn ties_with(chosen: Score, rivals: [Score]) -> List<Score> {
  claim every rival in rivals {
    if rival.mistakes <= chosen.mistakes { result.has(rival) }
  }

  claim every tie in result { tie.mistakes <= chosen.mistakes and rivals.has(tie) }

  rivals.filter(rival => rival.mistakes <= chosen.mistakes)
}

pub proof fn Section.waits(self, wire: [u8], first: Int, end: Int) {
  require 0 <= first <= end <= 8 * wire.size,
    model.has_no_edges(wire, first, end),
    @has_reached(wire, first)

  claim @has_reached(wire, end) and @to_come(wire, end) == @to_come(wire, first)

  @chosen.waits(wire, first, end)
}
