// A receiver and its score. It takes good words a batch at a time, and anything else edge by edge.
part proofs/runner

import ./edges { next_edge }
import ./grid { Batch, Grid }
import ./model {
  SpecReading, Whole, good_words, has_no_edges, is_edge, is_high_at, is_piece_of, is_start_edge,
  readings_from,
}
import ./readings { Readings }
import ./receiver { Reading, Receiver }
import ./settings { Settings }
import ./stencil { Stencil, row_size, stencil_for }
import ./stretch { Score, Stretch }

pub type Runner {
  receiver: Receiver,
  pub readonly score: Score,
  // A rival only counts its words and mistakes.
  pub readonly keeps_readings: Bool,
  pub readonly readings: Readings = Readings(),
}
  claim @receiver.settings == @score.settings

// What a runner will have once it has read to the end of a recording.
pub spec data Outcome {
  settings: Settings,
  keeps_readings: Bool,
  readings: [SpecReading],
  words: Int,
  mistakes: Int,
}

// It's what the runner has now, and what the model reads in the rest.
pub spec fn Runner.outcome(self, wire: [u8], at: Int) -> Outcome {
  @outcome_with(@receiver.to_come(wire, at))
}

spec fn Runner.outcome_with(self, rest: [SpecReading]) -> Outcome {
  Outcome {
    settings: @score.settings,
    keeps_readings: @keeps_readings,
    readings: if @keeps_readings { @readings.list() + rest } else { [] },
    words: @score.words + rest.count(reading => reading.kind is :word),
    mistakes: @score.mistakes + rest.sum(reading => reading.mistakes()),
  }
}

pub spec fn Runner.has_reached(self, wire: [u8], at: Int) -> Bool {
  @receiver.has_reached(wire, at)
}

// It has gone on from one position to another, and read and counted just what the model does there.
pub spec fn Runner.follows(self, before: Runner, wire: [u8], from: Int, to: Int) -> Bool {
  not before.has_reached(wire, from)
    or (@has_reached(wire, to) and @outcome(wire, to) == before.outcome(wire, from))
}

pub spec fn Runner.is_new(self) -> Bool {
  @receiver.word_start() is none
    and @readings.list() == []
    and @score.words == 0
    and @score.mistakes == 0
}

pub fn Runner.new(settings: Settings, keeps_readings: Bool) -> Runner {
  claim result.is_new()
    and result.score.settings == settings
    and result.keeps_readings == keeps_readings

  Runner { receiver: Receiver(settings), score: Score { settings }, keeps_readings }
}

// Returns a runner for a whole recording, given a stretch that begins with its first edge.
pub fn Runner.at_beginning(
  settings: Settings,
  keeps_readings: Bool,
  first: Stretch,
  wire: Whole = model.unnamed(),
) -> Runner {
  claim result.keeps_readings == keeps_readings
  claim if first.begins(wire) and keeps_readings {
    result.has_reached(wire, first.position(0))
      and result.outcome(wire, first.position(0)).readings == readings_from(wire, settings, 0)
  }

  Runner {
    receiver: Receiver.at_beginning(settings, first, wire),
    score: Score { settings },
    keeps_readings,
  }
}

pub fn Runner.take_readings(edit self) -> Readings {
  claim result == old @readings and @readings.list() == []
  claim self == (old self).emptied()

  replace(edit @readings, Readings())
}

pub spec fn Runner.emptied(self) -> Runner { Runner { ..self, readings: Readings() } }

// Gives it an empty list, which may have room already.
pub fn Runner.read_into(edit self, take empty: Readings) { @readings = empty }

pub fn Runner.receive(edit self, stretch: Stretch, wire: Whole = model.unnamed()) {
  claim if stretch.is_from(wire) { @follows(old self, wire, stretch.position(0), stretch.end) }

  _is_complete = @receive_while(stretch, (_, _) => true, wire)

  // Nothing tells it to stop.
  prove _is_complete
}

// After each piece of `grid.piece_size` edges, this passes `goes_on` the piece's number and the
// mistakes so far. It returns false if it was told to stop.
pub fn Runner.receive_while(
  edit self,
  stretch: Stretch,
  goes_on: fn(Size, Size) -> Bool,
  wire: Whole = model.unnamed(),
) -> Bool {
  claim if stretch.is_from(wire) and result {
    @follows(old self, wire, stretch.position(0), stretch.end)
  }

  if stretch.edges.is_empty() { return true }
  timing = Grid(@score.settings)
  var batch = Batch {}
  for i in 0..stretch.edges.size.ceil_div(grid.piece_size) {
    invariant if stretch.is_from(wire) {
      @follows(old self, wire, stretch.position(0), stretch.position(i * grid.piece_size))
    }

    @receive_piece(
      stretch.part(i * grid.piece_size, grid.piece_size, wire),
      timing,
      edit batch,
      wire,
    )
    proof mistakes_only_add_up(@receiver.to_come(wire, stretch.position((i + 1) * grid.piece_size)))
    if not goes_on(i, @score.mistakes) { return false }
  }

  true
}

fn Runner.receive_piece(edit self, piece: Stretch, timing: Grid, edit batch: Batch, wire: Whole) {
  require piece.edges.size <= grid.piece_size
  proved require timing.settings == @score.settings
  spec applies = piece.is_from(wire) and (old self).has_reached(wire, piece.position(0))
  claim @score.settings == old @score.settings
  claim if applies { @follows(old self, wire, piece.position(0), piece.end) }

  for first, edge in piece.edges {
    invariant if applies {
      @follows(old self, wire, piece.position(0), piece.position(first))
    }

    @receive_singly(piece.part(first, 1, wire), wire)
    if @receiver.word_start() != edge { continue }

    proof if applies { rest_suits_the_grid(@receiver, wire, piece, first) }
    next_start = timing.read_good_words(piece.edges[first..], edit batch, wire)
    @add_good_words(batch, origin: 0, wire, first: proof_only(edge), next: proof_only(next_start))
    @receiver.forget_word()
    next = piece.edges.find_last_where(other => other == next_start) else panic("it's an edge")
    return @receive_singly(piece.part(next, grid.piece_size, wire), wire)
  }
}

pub fn Runner.stencil(self) -> Stencil? {
  claim if result is some(pattern) { @can_use(pattern) }

  stencil_for(@score.settings, needs_values: @keeps_readings)
}

pub spec fn Runner.can_use(self, pattern: Stencil) -> Bool {
  pattern.settings == @score.settings and pattern.has_values == @keeps_readings
}

// Takes a piece of a recording, whose first sample is at `origin`, without listing its edges.
pub fn Runner.receive_samples(
  edit self,
  edit pattern: Stencil,
  piece: [u8],
  origin: Size,
  was_high: Bool,
  wire: Whole = model.unnamed(),
) {
  spec applies = is_piece_of(wire, piece, origin)
    and was_high == is_high_at(wire, max(origin - 1, 0))
    and (old self).can_use(old pattern)
    and (old self).has_reached(wire, origin)
  claim if applies {
    @follows(old self, wire, origin, origin + 8 * piece.size) and @can_use(pattern)
  }

  var batch = Batch {}, most: Size = grid.batch_size, from: Size = 0, is_high = was_high
  spec var at = 0
  while next_edge(piece, from, is_high) is some(edge) {
    invariant if applies {
      @follows(old self, wire, origin, origin + at)
        and @can_use(pattern)
        and is_search_from(wire, piece, origin, from, at, is_high)
    }

    proof if applies {
      search_finds_the_next_edge(@receiver, wire, piece, origin, from, at, is_high, edge)
    }

    @take_edge(origin + edge, not is_high, wire)
    (from, is_high) = (edge, not is_high)
    spec at = edge + 1
    if @receiver.word_start() != origin + edge { continue }

    loop {
      invariant if applies {
        edge <= from < 8 * piece.size
          and is_start_edge(wire, @score.settings, origin + from)
          and @can_use(pattern)
          and @outcome_with(readings_from(wire, @score.settings, origin + from))
            == (old self).outcome(wire, origin)
      }

      first = from
      from = pattern.read_good_words(piece, first, most, edit batch, origin, wire)
      @add_good_words(batch, origin, wire, proof_only(first), proof_only(from))
      most = if batch.count == most { min(2 * most, grid.batch_size) } else { row_size }
      if batch.count == 0 { break }
    }

    if from > edge {
      @receiver.forget_word()
      is_high = not is_high
      spec at = from
    }
  }

  proof if applies {
    search_finds_the_next_edge(@receiver, wire, piece, origin, from, at, is_high, 8 * piece.size)
  }
}

// The batch has the words from `first` up to `next`. It leaves the receiver as it is.
fn Runner.add_good_words(
  edit self,
  batch: Batch,
  origin: Size,
  wire: Whole,
  first: ProofOnly<Int>,
  next: ProofOnly<Int>,
) {
  spec settings = old @score.settings
  spec applies = batch.is_from(wire, settings, origin, first, next)
    and (not old @keeps_readings or batch.has_the_values(wire, settings, origin))
  claim @receiver == old @receiver and @keeps_readings == old @keeps_readings
  claim if applies {
    @outcome_with(readings_from(wire, settings, origin + next))
      == (old self).outcome_with(readings_from(wire, settings, origin + first))
  }

  claim if applies {
    next == first or (first < next and is_start_edge(wire, settings, origin + next))
  }

  proof if applies {
    batch_is_read(wire, settings, batch, origin, first, next, batch.count)
  }

  @score.words += batch.count
  if @keeps_readings {
    prove if applies {
      words_in(wire, settings, batch, origin, batch.count)
        == good_words(batch.values[..batch.count], batch.starts[..batch.count], origin)
    }

    @readings.add_good_words(batch.values[..batch.count], batch.starts[..batch.count], origin)
  }
}

fn Runner.receive_singly(edit self, stretch: Stretch, wire: Whole) {
  spec applies = stretch.is_from(wire) and (old self).has_reached(wire, stretch.position(0))
  claim @score.settings == old @score.settings
  claim if applies { @follows(old self, wire, stretch.position(0), stretch.end) }

  for i, edge in stretch.edges {
    invariant if applies {
      @follows(old self, wire, stretch.position(0), stretch.position(i))
    }

    @take_edge(edge, stretch.is_high_after(i), wire)
    proof if applies {
      receiver.waiting_changes_nothing(@receiver, wire, edge + 1, stretch.position(i + 1))
    }
  }
}

inline fn Runner.take_edge(edit self, edge: Int, is_high: Bool, wire: Whole) {
  claim @score.settings == old @score.settings and @keeps_readings == old @keeps_readings
  claim if is_edge(wire, edge) and is_high == is_high_at(wire, edge) {
    @follows(old self, wire, edge, edge + 1)
  }

  if @receiver.take_edge(edge, is_high, wire) is some(reading) {
    @add(reading, proof_only(@receiver.to_come(wire, edge + 1)))
  }
}

inline fn Runner.add(edit self, reading: Reading, rest: ProofOnly<List<SpecReading>>) {
  claim @receiver == old @receiver
  claim @outcome_with(rest) == (old self).outcome_with([model.as_spec(reading)] + rest)

  @score.add(reading)
  if @keeps_readings { @readings.push(reading) }
}

// Ends the word in progress, given that there are no more edges before the position `end`.
pub fn Runner.finish(edit self, end: Size, wire: Whole = model.unnamed()) {
  claim if end == 8 * wire.size or (old @receiver).is_complete_at(end) {
    @follows(old self, wire, end, end)
  }

  // At the end of a recording, it has all of its outcome.
  claim if end == 8 * wire.size { @has(@outcome(wire, end)) }

  proof unfold readings_from(wire, @score.settings, end)
  if @receiver.finish(end, wire) is some(reading) {
    @add(reading, proof_only(@receiver.to_come(wire, end)))
  }
}

pub spec fn Runner.has(self, outcome: Outcome) -> Bool {
  @score.settings == outcome.settings
    and @score.words == outcome.words
    and @score.mistakes == outcome.mistakes
    and (not @keeps_readings or @readings.list() == outcome.readings)
}

// The same, but a word that isn't yet complete stays in progress.
pub fn Runner.wait_until(edit self, end: Size, wire: Whole = model.unnamed()) {
  claim @follows(old self, wire, end, end)

  if @receiver.is_complete_at(end) { @finish(end, wire) }
}

pub fn Runner.forget_word(edit self) { @receiver.forget_word() }

pub fn Runner.restart_score(edit self) { @score = Score { settings: @score.settings } }

pub fn Runner.is_in_step_with(self, other: Runner) -> Bool {
  @receiver.is_in_step_with(other.receiver)
}

// Takes over from a runner that restarted its score where this one is.
pub fn Runner.join(edit self, later: Runner) {
  require later.score.settings == @score.settings
  claim @has_joined(old self, later)

  @receiver = later.receiver
  @score.words += later.score.words
  @score.mistakes += later.score.mistakes
  @score.timing_mistakes += later.score.timing_mistakes
}

pub spec fn Runner.has_joined(self, before: Runner, later: Runner) -> Bool {
  @receiver == later.receiver
    and @score.words == before.score.words + later.score.words
    and @score.mistakes == before.score.mistakes + later.score.mistakes
}

// Rule 7. If a core's guess was in step with the real runner, then joining its leg leaves the real
// one with the state, the counts and the readings that it would have got by itself.
pub proof fn leg_in_step_is_exact(
  real: Runner,
  guess: Runner,
  later: Runner,
  joined: Runner,
  wire: List<u8>,
  from: Size,
  to: Size,
) {
  require real.has_reached(wire, from), guess.is_in_step_with(real)
  require later.follows(restarted(guess), wire, from, to), joined.has_joined(real, later)

  spec alone = real.outcome(wire, from)
  claim joined.has_reached(wire, to)
  claim joined.outcome(wire, to).words == alone.words
    and joined.outcome(wire, to).mistakes == alone.mistakes
  claim if real.keeps_readings and guess.keeps_readings {
    real.readings.list() + later.readings.list() + joined.receiver.to_come(wire, to)
      == alone.readings
  }

  // The guess had the same to come.
  prove guess.has_reached(wire, from)
    and guess.receiver.to_come(wire, from) == real.receiver.to_come(wire, from)

  // It began the leg with no readings.
  prove not guess.keeps_readings
    or later.readings.list() + later.receiver.to_come(wire, to) == real.receiver.to_come(wire, from)
}
