// Runs a bank of receivers over a stretch of signal, and picks the settings to decode it with.
import ./edges { Edge }
import ./frame { Shape, shapes }
import ./histogram
import ./line_fit { LineFit }
import ./receiver { Reading, Receiver, nearest_bit }
import ./settings { BitTime, Polarity, Settings, bit_time_near }

// Some of a recording's edges. The last one's level holds until the position `end`.
pub data Stretch { edges: [Edge], end: Size }

pub fn Stretch.part(self, first: Size, count: Size) -> Stretch {
  last = min(first + count, @edges.size)
  Stretch {
    edges: @edges[first..last],
    end: if last < @edges.size { @edges[last].at } else { @end },
  }
}

pub inline fn Stretch.read(self, settings: Settings, report: fn(Reading)) {
  var receiver = Receiver(settings)
  receiver.receive(@edges, report)
  receiver.finish(@end, report)
}

// How a receiver has done.
pub data Score {
  settings: Settings,
  words: Size = 0,
  mistakes: Size = 0,
  is_cut_short: Bool = false,
}

pub fn Score.add(edit self, reading: Reading) {
  @words += Int(reading.kind is :word)
  @mistakes += reading.mistakes()
  @is_cut_short = reading.kind is :cut_short
}

pub fn Stretch.score(self, settings: Settings) -> Score {
  var score = Score { settings }
  @read(settings, reading => score.add(reading))
  score
}

// What to assume where the signal doesn't say.
pub data Expected { shape: Shape, idle: Polarity }

// `scores` has every receiver in the bank, including the chosen one.
pub data Fit { chosen: Score, scores: List<Score> }

// Returns none if no settings make sense of the stretch.
pub fn fit(stretch: Stretch, expected: Expected) -> Fit? {
  var scores = List<Score>()
  for idle in Polarity.all {
    for estimate in histogram.bit_times(stretch.edges, idle) {
      rough = try best_of(score_shapes(stretch, estimate, idle), expected)
      bit_time = measure_bit_time(stretch, rough.settings) else estimate
      scores.append(score_shapes(stretch, bit_time, idle))
    }
  }

  best = try best_of(scores, expected)
  if best.words == 0 or best.mistakes > mistakes_allowed(stretch.edges.size) { return none }
  stricter = scores.filter(score => is_stricter_reading(stretch, score, best, expected))
  Fit { chosen: stricter.min_by(score => score.settings.shape.data_bits) else best, scores }
}

// One for every eight edges. Some receiver in a bank can fit a few edges of noise by luck, so the
// first sixteen don't count.
fn mistakes_allowed(edge_count: Size) -> Int { max((edge_count - 16) / 8, 1) }

fn score_shapes(stretch: Stretch, bit_time: BitTime, idle: Polarity) -> List<Score> {
  shapes.map(shape => stretch.score(Settings { bit_time, shape, idle }))
}

// The fewest mistakes win. After that come the expected settings, and then the simplest story.
fn best_of(scores: [Score], expected: Expected) -> Score? {
  scores.min_by(
    score => (
      score.mistakes,
      (
        score.settings.shape != expected.shape,
        score.is_cut_short,
        score.settings.idle != expected.idle,
      ),
      (score.words, score.settings.shape.data_bits, -score.settings.bit_time.units),
    )
  )
}

// Times each edge from its word's start edge. That spans more bits than a run does, so it's more
// exact than the histogram.
fn measure_bit_time(stretch: Stretch, settings: Settings) -> BitTime? {
  var fit = LineFit(), next = 0
  stretch.read(settings, reading => {
    while stretch.edges[next].at < reading.start { next += 1 }
    if reading.kind is :word {
      for edge in stretch.edges[next..] {
        offset = edge.at - reading.start
        bit = nearest_bit(offset, settings.bit_time)
        if bit >= settings.shape.length() { break }
        fit.add(F64(bit), F64(offset))
      }
    }
  })

  bit_time_near((try fit.line()).slope)
}

// Whether `rival` reads the same words as `best`, and shows that their last data bits are really
// parity or idle time.
//
// Counting mistakes can't tell. Every 7E1 word is also a good 8N1 word, so 8N1 would win as soon as
// one had bad parity, and that word would go unflagged. So the rival may fail on one word in ten.
// It has to pass on many different values, though, since a few that repeat can pass by chance.
fn is_stricter_reading(stretch: Stretch, rival: Score, best: Score, expected: Expected) -> Bool {
  slack = best.words / 10
  is_candidate = rival.settings == Settings { ..best.settings, shape: rival.settings.shape }
    and rival.settings.shape.data_bits < best.settings.shape.data_bits
    and rival.words <= best.words + slack
    and rival.mistakes <= best.mistakes + slack
  if not is_candidate { return false }
  if rival.settings.shape == expected.shape { return true }

  var passed = Set<u8>(), failed = Set<u8>()
  stretch.read(rival.settings, reading => {
    if reading.has_bad_parity or reading.has_bad_stop {
      _ = failed.add(reading.value)
    } else if reading.kind is :word {
      _ = passed.add(reading.value)
    }
  })

  // Ten values pass by chance one time in a thousand.
  passed.size >= 10 + 2 * failed.difference(passed).size
}
