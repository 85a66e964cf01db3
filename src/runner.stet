// A receiver and its score. It takes good words a batch at a time, and anything else edge by edge.
import ./edges { next_edge }
import ./grid { Batch, Grid }
import ./readings { Readings }
import ./receiver { Receiver }
import ./settings { Settings }
import ./stencil { Stencil, row_size, stencil_for }
import ./stretch { Score, Stretch }

pub type Runner {
  receiver: Receiver,
  pub readonly score: Score,
  // A rival only counts its words and mistakes.
  keeps_readings: Bool,
  pub readonly readings: Readings = Readings(),
}

pub fn Runner.new(settings: Settings, keeps_readings: Bool) -> Runner {
  Runner { receiver: Receiver(settings), score: Score { settings }, keeps_readings }
}

pub fn Runner.take_readings(edit self) -> Readings { replace(edit @readings, Readings()) }

// Gives it an empty list, which may have room already.
pub fn Runner.read_into(edit self, take empty: Readings) { @readings = empty }

pub fn Runner.receive(edit self, stretch: Stretch) { _ = @receive_while(stretch, (_, _) => true) }

// After each piece of `grid.piece_size` edges, this passes `goes_on` the piece's number and the
// mistakes so far. It returns false if it was told to stop.
pub fn Runner.receive_while(edit self, stretch: Stretch, goes_on: fn(Size, Size) -> Bool) -> Bool {
  if stretch.edges.is_empty() { return true }
  timing = Grid(@score.settings)
  var batch = Batch {}
  for i in 0..stretch.edges.size.ceil_div(grid.piece_size) {
    @receive_piece(stretch.part(i * grid.piece_size, grid.piece_size), timing, edit batch)
    if not goes_on(i, @score.mistakes) { return false }
  }

  true
}

fn Runner.receive_piece(edit self, piece: Stretch, timing: Grid, edit batch: Batch) {
  for first, edge in piece.edges {
    @receive_singly(piece.part(first, 1))
    if @receiver.word_start() != edge { continue }

    next_start = timing.read_good_words(piece.edges[first..], edit batch)
    @add_good_words(batch, origin: 0)
    @receiver.forget_word()
    next = piece.edges.find_last_where(other => other == next_start) else panic("it's an edge")
    return @receive_singly(piece.part(next, grid.piece_size))
  }
}

pub fn Runner.stencil(self) -> Stencil? {
  stencil_for(@score.settings, needs_values: @keeps_readings)
}

// Takes a piece of a recording, whose first sample is at `origin`, without listing its edges.
pub fn Runner.receive_samples(
  edit self,
  edit pattern: Stencil,
  piece: [u8],
  origin: Size,
  was_high: Bool,
) {
  var batch = Batch {}, most: Size = grid.batch_size, from: Size = 0, is_high = was_high
  while next_edge(piece, from, is_high) is some(edge) {
    @receive_singly(Stretch { edges: [origin + edge], was_high: is_high, end: origin + edge })
    (from, is_high) = (edge, not is_high)
    if @receiver.word_start() != origin + edge { continue }

    // What follows a bad word is wasted, so the batches after one begin small.
    loop {
      from = pattern.read_good_words(piece, from, most, edit batch)
      @add_good_words(batch, origin)
      most = if batch.count == most { min(2 * most, grid.batch_size) } else { row_size }
      if batch.count == 0 { break }
    }

    if from > edge {
      @receiver.forget_word()
      is_high = not is_high
    }
  }
}

fn Runner.add_good_words(edit self, batch: Batch, origin: Size) {
  @score.words += batch.count
  if @keeps_readings {
    @readings.add_good_words(batch.values[..batch.count], batch.starts[..batch.count], origin)
  }
}

fn Runner.receive_singly(edit self, stretch: Stretch) {
  @receiver.receive(stretch, reading => {
    @score.add(reading)
    if @keeps_readings { @readings.push(reading) }
  })
}

// Ends the word in progress, given that there are no more edges before the position `end`.
pub fn Runner.finish(edit self, end: Size) {
  reading = @receiver.finish(end) else return
  @score.add(reading)
  if @keeps_readings { @readings.push(reading) }
}

// The same, but a word that isn't yet complete stays in progress.
pub fn Runner.wait_until(edit self, end: Size) {
  if @receiver.is_complete_at(end) { @finish(end) }
}

pub fn Runner.forget_word(edit self) { @receiver.forget_word() }

pub fn Runner.restart_score(edit self) { @score = Score { settings: @score.settings } }

pub fn Runner.is_in_step_with(self, other: Runner) -> Bool {
  @receiver.is_in_step_with(other.receiver)
}

// Takes over from a runner that restarted its score where this one is.
pub fn Runner.join(edit self, later: Runner) {
  @receiver = later.receiver
  @score.words += later.score.words
  @score.mistakes += later.score.mistakes
  @score.timing_mistakes += later.score.timing_mistakes
}
