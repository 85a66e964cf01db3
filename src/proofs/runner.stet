// Why a runner, which goes back and forth between a receiver and the fast readers, misses nothing.
part of runner

spec fn words_in(
  wire: [u8],
  settings: Settings,
  batch: Batch,
  origin: Int,
  count: Int,
) -> [SpecReading] {
  decreases max(count, 0)
  claim result.size == max(count, 0)
  claim result.count(reading => reading.kind is :word) == result.size
    and result.sum(reading => reading.mistakes()) == 0
  claim every i in 0..count {
    start = origin + batch.position(i, 0)
    result[i] == SpecReading { start, value: model.contents_at(wire, settings, start).value }
  }

  if count <= 0 { return [] }
  start = origin + batch.position(count - 1, 0)
  words_in(wire, settings, batch, origin, count - 1)
    + [SpecReading { start, value: model.contents_at(wire, settings, start).value }]
}

proof fn batch_is_read(
  wire: [u8],
  settings: Settings,
  batch: Batch,
  origin: Int,
  first: Int,
  next: Int,
  count: Int,
) {
  require batch.is_from(wire, settings, origin, first, next), 0 <= count <= batch.count
  decreases count

  spec end = batch.position(count, next)
  claim readings_from(wire, settings, origin + first)
    == words_in(wire, settings, batch, origin, count) + readings_from(wire, settings, origin + end)
  claim count == 0 or (first < end and is_start_edge(wire, settings, origin + end))
  claim every i in 0..count { first <= batch.starts[i] <= batch.starts[count - 1] < end }

  if count > 0 {
    batch_is_read(wire, settings, batch, origin, first, next, count - 1)
  }
}

proof fn rest_suits_the_grid(started: Receiver, wire: [u8], piece: Stretch, first: Int) {
  require piece.is_from(wire), 0 <= first < piece.edges.size
  require started.has_reached(wire, piece.position(first + 1)),
    started.word_start() is some(start) and start == piece.edges[first]

  spec last = piece.edges[piece.edges.size - 1]
  claim last < 1 << 56 and is_start_edge(wire, started.settings, piece.edges[first])
  claim model.are_its_edges(wire, piece.edges[first..], started.settings.idle is :high, last + 1)
}

// The runner has taken the edges before `at`, and the search for the next begins at `from`.
spec fn is_search_from(
  wire: [u8],
  piece: [u8],
  origin: Int,
  from: Int,
  at: Int,
  is_high: Bool,
) -> Bool {
  0 <= from <= at <= min(from + 1, 8 * piece.size)
    and is_high == is_high_at(wire, max(origin + at - 1, 0))
}

proof fn search_finds_the_next_edge(
  waiting: Receiver,
  wire: [u8],
  piece: [u8],
  origin: Int,
  from: Int,
  at: Int,
  is_high: Bool,
  edge: Int,
) {
  require is_piece_of(wire, piece, origin), is_search_from(wire, piece, origin, from, at, is_high)
  require waiting.has_reached(wire, origin + at), from <= edge <= 8 * piece.size
  require every other in from..edge { is_high_at(piece, other) == is_high }
  require edge == 8 * piece.size or is_high_at(piece, edge) != is_high

  claim waiting.has_reached(wire, origin + edge)
    and waiting.to_come(wire, origin + edge) == waiting.to_come(wire, origin + at)
  claim edge == 8 * piece.size
    or (is_edge(wire, origin + edge) and is_high_at(wire, origin + edge) != is_high)

  prove every other in origin + from..origin + edge { is_high_at(wire, other) == is_high } by {
    model.piece_has_its_samples(wire, piece, origin / 8, other - origin)
  }

  receiver.waiting_changes_nothing(waiting, wire, origin + at, origin + edge)
}

pub proof fn Runner.waits(self, wire: [u8], first: Int, end: Int) {
  require 0 <= first <= end <= 8 * wire.size, has_no_edges(wire, first, end)

  claim @follows(self, wire, first, end)

  if @has_reached(wire, first) {
    receiver.waiting_changes_nothing(@receiver, wire, first, end)
  }
}

proof fn mistakes_only_add_up(readings: [SpecReading]) {
  claim readings.sum(reading => reading.mistakes()) >= 0
}

// This is how a leg begins.
fn restarted(take runner: Runner) -> Runner {
  runner.restart_score()
  runner.read_into(Readings())
  runner
}
