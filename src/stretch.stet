// A stretch of signal that's in memory, and what a receiver makes of it.
import ./receiver { Reading, Receiver, nearest_bit }
import ./settings { Settings }

// Some of a recording's edges, each given by the position of the first sample at its new level.
// `was_high` is the level before the first, and the last one's holds until the position `end`.
pub data Stretch { edges: [Int], was_high: Bool, end: Size }

pub fn Stretch.is_high_after(self, edge: Size) -> Bool { @was_high != (edge % 2 == 0) }

pub fn Stretch.part(self, first: Size, count: Size) -> Stretch {
  last = min(first + count, @edges.size)
  Stretch {
    edges: @edges[first..last],
    was_high: not @is_high_after(first),
    end: if last < @edges.size { @edges[last] } else { @end },
  }
}

// Returns the index of the first edge at or after a position.
pub fn Stretch.index_at(self, position: Size) -> Size {
  @edges.partition_point(edge => edge < position)
}

pub inline fn Stretch.read(self, settings: Settings, report: fn(Reading)) {
  var receiver = Receiver(settings)
  receiver.receive(self, report)
  receiver.finish(@end, report)
}

// Passes each edge's bit, and its offset in samples from the start edge.
pub inline fn Stretch.each_edge_in_a_word(self, settings: Settings, visit: fn(Int, Int)) {
  var next = 0
  @read(settings, reading => {
    while @edges[next] < reading.start { next += 1 }
    if reading.kind is not :glitch {
      for edge in @edges[next..] {
        offset = edge - reading.start
        bit = nearest_bit(offset, settings.bit_time)
        if bit >= settings.shape.length() { break }
        visit(bit, offset)
      }
    }
  })
}

// How a receiver has done.
pub data Score {
  settings: Settings,
  words: Size = 0,
  mistakes: Size = 0,
  timing_mistakes: Size = 0,
  is_cut_short: Bool = false,
}

pub fn Score.add(edit self, reading: Reading) {
  @words += Int(reading.kind is :word)
  @mistakes += reading.mistakes()
  @timing_mistakes += reading.timing_mistakes()
  @is_cut_short = reading.kind is :cut_short
}

pub fn Stretch.score(self, settings: Settings) -> Score {
  var score = Score { settings }
  @read(settings, reading => score.add(reading))
  score
}
