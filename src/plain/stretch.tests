// The plain version of ../stretch.stet, which the tuned one has to agree with.
import ./edges { Edge }
import ./receiver { Reading, Receiver, nearest_bit }
import ../settings { Settings }

// Some of a recording's edges. The last one's level holds until the position `end`.
pub data Stretch { edges: [Edge], end: Size }

pub fn Stretch.part(self, first: Size, count: Size) -> Stretch {
  last = min(first + count, @edges.size)
  Stretch {
    edges: @edges[first..last],
    end: if last < @edges.size { @edges[last].at } else { @end },
  }
}

// Returns the index of the first edge at or after a position.
pub fn Stretch.index_at(self, position: Size) -> Size {
  @edges.partition_point(edge => edge.at < position)
}

pub inline fn Stretch.read(self, settings: Settings, report: fn(Reading)) {
  var receiver = Receiver(settings)
  receiver.receive(@edges, report)
  receiver.finish(@end, report)
}

// Passes each edge's bit, and its offset in samples from the start edge.
pub inline fn Stretch.each_edge_in_a_word(self, settings: Settings, visit: fn(Int, Int)) {
  var next = 0
  @read(settings, reading => {
    while @edges[next].at < reading.start { next += 1 }
    if reading.kind is not :glitch {
      for edge in @edges[next..] {
        offset = edge.at - reading.start
        bit = nearest_bit(offset, settings.bit_time)
        if bit >= settings.shape.length() { break }
        visit(bit, offset)
      }
    }
  })
}

// How a receiver has done.
pub data Score {
  settings: Settings,
  words: Size = 0,
  mistakes: Size = 0,
  timing_mistakes: Size = 0,
  is_cut_short: Bool = false,
}

pub fn Score.add(edit self, reading: Reading) {
  @words += Int(reading.kind is :word)
  @mistakes += reading.mistakes()
  @timing_mistakes += reading.timing_mistakes()
  @is_cut_short = reading.kind is :cut_short
}

pub fn Stretch.score(self, settings: Settings) -> Score {
  var score = Score { settings }
  @read(settings, reading => score.add(reading))
  score
}
