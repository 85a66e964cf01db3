// The plain version of ../stretch.stet, which the tuned one has to agree with.
import ./edges { Edge }
import ./receiver { Reading, Receiver, nearest_bit }
import ../settings { Settings }

// Some of a recording's edges. The last one's level holds until the position `end`.
pub data Stretch { edges: [Edge], end: Size }

pub fn Stretch.part(self, first: Size, count: Size) -> Stretch {
  last = min(first + count, @edges.size)
  Stretch {
    edges: @edges[first..last],
    end: if last < @edges.size { @edges[last].at } else { @end },
  }
}

// Returns the index of the first edge at or after a position.
pub fn Stretch.index_at(self, position: Size) -> Size {
  @edges.partition_point(edge => edge.at < position)
}

// Whether a recording that begins with these edges has a word at sample 0: the first edge is a
// return to idle, before the middle of that word's stop bit has passed.
pub fn Stretch.has_word_at_0(self, settings: Settings) -> Bool {
  @edges.first() is some(edge)
    and edge.is_high == settings.idles_high()
    and nearest_bit(edge.at, settings.bit_time) < settings.shape.length()
}

// Returns the edges, after one at sample 0 if a word begins there.
pub fn Stretch.edges_from_0(self, settings: Settings) -> List<Edge> {
  if not @has_word_at_0(settings) { return @edges }
  [Edge { at: 0, is_high: not settings.idles_high() }] + @edges
}

// Returns the edges that there would be without the wrong samples that are 24 edges from any other.
pub fn Stretch.edges_without_spikes(self) -> List<Edge> {
  var short_runs = List<Int>(), kept = copy @edges
  for i in 1..@edges.size {
    if @edges[i].at - @edges[i - 1].at == 1 { short_runs.push(i - 1) }
  }

  for first in reverse short_runs {
    // Beside a real edge there are two such runs, and the edge is put between them.
    is_double = short_runs.has(first + 1)
    near = short_runs.count(other => first - 24 <= other < first + 26 + Int(is_double))
    if near > 1 + Int(is_double) { continue }
    if is_double { kept[first + 2].at -= 1 }
    kept.remove_range(first, first + 2)
  }

  kept
}

pub inline fn Stretch.read(self, settings: Settings, report: fn(Reading)) {
  var receiver = Receiver(settings)
  receiver.receive(@edges, report)
  receiver.finish(@end, report)
}

// Passes each edge's bit, and its offset in samples from the start edge.
pub inline fn Stretch.each_edge_in_a_word(self, settings: Settings, visit: fn(Int, Int)) {
  var next = 0
  @read(settings, reading => {
    while @edges[next].at < reading.start { next += 1 }
    if reading.kind is not :glitch {
      for edge in @edges[next..] {
        offset = edge.at - reading.start
        bit = nearest_bit(offset, settings.bit_time)
        if bit >= settings.shape.length() { break }
        visit(bit, offset)
      }
    }
  })
}

// How a receiver has done.
pub data Score {
  settings: Settings,
  words: Size = 0,
  mistakes: Size = 0,
  timing_mistakes: Size = 0,
  is_cut_short: Bool = false,
}

pub fn Score.add(edit self, reading: Reading) {
  @words += Int(reading.kind is :word)
  @mistakes += reading.mistakes()
  @timing_mistakes += reading.timing_mistakes()
  @is_cut_short = reading.kind is :cut_short
}

pub fn Stretch.score(self, settings: Settings) -> Score {
  var score = Score { settings }
  @read(settings, reading => score.add(reading))
  score
}
