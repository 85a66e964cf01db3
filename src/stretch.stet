// A stretch of signal that's in memory, and what a receiver makes of it.
import ./model { Whole, are_its_edges, has_no_edges, position_in }
import ./receiver { Reading, Receiver, nearest_bit, span_of }
import ./settings { Settings }

// Some of a recording's edges, each given by the position of the first sample at its new level.
// `was_high` is the level before the first, and the last one's holds until the position `end`.
pub data Stretch { edges: [Int], was_high: Bool, end: Size }

pub fn Stretch.is_high_after(self, edge: Size) -> Bool { @was_high != (edge % 2 == 0) }

pub spec fn Stretch.position(self, edge: Int) -> Int { position_in(@edges, @end, edge) }

pub spec fn Stretch.is_from(self, wire: [u8]) -> Bool {
  are_its_edges(wire, @edges, @was_high, @end)
}

// Whether its first edge is the recording's first.
pub spec fn Stretch.begins(self, wire: [u8]) -> Bool {
  @is_from(wire) and not @edges.is_empty() and has_no_edges(wire, 0, @position(0))
}

// Whether a recording that begins with these edges has a word at sample 0. If its first level lasts
// through the middle of the stop bit, the device was off.
pub fn Stretch.has_word_at_0(self, settings: Settings) -> Bool {
  @was_high != settings.idles_high()
    and @edges.first() is some(edge)
    and edge < span_of(settings.shape.length(), settings.bit_time)
}

pub fn Stretch.part(self, first: Size, count: Size, wire: Whole = model.unnamed()) -> Stretch {
  claim result.position(0) == @position(first) and result.end == @position(first + count)
  claim if @is_from(wire) { result.is_from(wire) }

  last = min(first + count, @edges.size)
  Stretch {
    edges: @edges[first..last],
    was_high: not @is_high_after(first),
    end: if last < @edges.size { @edges[last] } else { @end },
  }
}

// Returns the index of the first edge at or after a position.
pub fn Stretch.index_at(self, position: Size) -> Size {
  @edges.partition_point(edge => edge < position)
}

// Noise has many runs of one sample. A lone one is at least this many edges from any other.
const spike_spacing = 24

// Returns the edges that there would be without the lone wrong samples.
pub fn Stretch.edges_without_spikes(self) -> List<Int> {
  var kept = List<Int>(), copied = 0, at = 0
  while at < @edges.size {
    if not @begins_short_run(at) {
      at += 1
      continue
    }

    count = @spike_edges(at)
    if count > 0 {
      // Beside a real edge, it can't be told which of two samples is wrong, so this goes halfway.
      kept.extend(@edges[copied..at])
      if count == 3 { kept.push(@edges[at + 1]) }
      copied = at + count
    }

    // No run that's this near to a short one is lone, so noise is passed over quickly.
    var next = at + spike_spacing
    while next > at and not @begins_short_run(next) { next -= 1 }
    at = if next > at { next } else { at + spike_spacing }
  }

  kept.extend(@edges[copied..])
  kept
}

// Given an edge that begins a short run, returns how many edges make up its spike, or 0 unless
// that's a lone one.
fn Stretch.spike_edges(self, first: Size) -> Size {
  count = if @begins_short_run(first + 1) { 3 } else { 2 }
  for other in max(first - spike_spacing, 0)..first + count + spike_spacing {
    if @begins_short_run(other) and not (first <= other < first + count - 1) { return 0 }
  }

  count
}

fn Stretch.begins_short_run(self, edge: Size) -> Bool {
  edge + 1 < @edges.size and @edges[edge + 1] == @edges[edge] + 1
}

pub inline fn Stretch.read(self, settings: Settings, report: fn(Reading)) {
  var receiver = Receiver(settings)
  receiver.receive(self, report)
  if receiver.finish(@end) is some(last) { report(last) }
}

// Passes the bit of each edge after a start edge, and its offset in samples from that one.
pub inline fn Stretch.each_edge_in_a_word(self, settings: Settings, visit: fn(Int, Int)) {
  span = span_of(settings.shape.length(), settings.bit_time)
  var start = -span
  for i, edge in @edges {
    offset = edge - start
    if offset < span {
      bit = nearest_bit(offset, settings.bit_time)
      if bit > 0 { visit(bit, offset) } else { start = -span }
    } else if @is_high_after(i) != settings.idles_high() {
      start = edge
    }
  }
}

// How a receiver has done.
pub data Score {
  settings: Settings,
  words: Size = 0,
  mistakes: Size = 0,
  timing_mistakes: Size = 0,
  is_cut_short: Bool = false,
}

pub fn Score.add(edit self, reading: Reading) {
  @words += Int(reading.kind is :word)
  @mistakes += reading.mistakes()
  @timing_mistakes += reading.timing_mistakes()
  @is_cut_short = reading.kind is :cut_short
}

pub fn Stretch.score(self, settings: Settings) -> Score {
  var score = Score { settings }
  @read(settings, reading => score.add(reading))
  score
}

// Returns none as soon as there are more mistakes than `allowed`.
pub fn Stretch.score_within(self, settings: Settings, allowed: Int) -> Score? {
  var score = Score { settings }, receiver = Receiver(settings)
  for first in 0..@edges.size by 8 {
    receiver.receive(@part(first, 8), reading => score.add(reading))
    if score.mistakes > allowed { return none }
  }

  if receiver.finish(@end) is some(last) { score.add(last) }
  if score.mistakes > allowed { none } else { score }
}
