// Runs a bank of receivers over a stretch of signal, and picks the settings to decode it with.
import ./edges { Edge }
import ./frame { Shape, max_length, shapes }
import ./histogram
import ./line_fit { LineFit }
import ./receiver { Reading, Receiver, nearest_bit }
import ./settings {
  BitTime, Polarity, Samples, Settings, bit_time_near, is_within, ticks_per_sample,
}

const shapes_by_length: List<Shape> = shapes.sorted_by(shape => shape.length())

// With fewer samples to a bit, almost any edge is near the beginning of one, so nothing could be
// ruled out. This is a little under four, to allow for an estimate's error.
const min_bit_time: BitTime = 3.6

// How many edges are used to compare nearby bit times.
const sample_size = 48

const max_measures = 4

// Fewer edges than this can't be told from noise, so they get the benefit of the doubt.
pub const min_convincing_edges = 24
const convincing_odds = 22.0

// Some of a recording's edges. The last one's level holds until the position `end`.
pub data Stretch { edges: [Edge], end: Size }

pub fn Stretch.part(self, first: Size, count: Size) -> Stretch {
  last = min(first + count, @edges.size)
  Stretch {
    edges: @edges[first..last],
    end: if last < @edges.size { @edges[last].at } else { @end },
  }
}

// Returns the index of the first edge at or after a position.
pub fn Stretch.index_at(self, position: Size) -> Size {
  @edges.partition_point(edge => edge.at < position)
}

pub inline fn Stretch.read(self, settings: Settings, report: fn(Reading)) {
  var receiver = Receiver(settings)
  receiver.receive(@edges, report)
  receiver.finish(@end, report)
}

// How a receiver has done.
pub data Score {
  settings: Settings,
  words: Size = 0,
  mistakes: Size = 0,
  timing_mistakes: Size = 0,
  is_cut_short: Bool = false,
}

pub fn Score.add(edit self, reading: Reading) {
  @words += Int(reading.kind is :word)
  @mistakes += reading.mistakes()
  @timing_mistakes += reading.timing_mistakes()
  @is_cut_short = reading.kind is :cut_short
}

pub fn Stretch.score(self, settings: Settings) -> Score {
  var score = Score { settings }
  @read(settings, reading => score.add(reading))
  score
}

// Settings apart from the speed.
pub data Format { shape: Shape, idle: Polarity }

pub fn format_of(settings: Settings) -> Format {
  Format { shape: settings.shape, idle: settings.idle }
}

fn Format.at_speed(self, bit_time: BitTime) -> Settings {
  Settings { bit_time, shape: @shape, idle: @idle }
}

// `scores` has every receiver in the bank, including the chosen one.
pub data Fit { chosen: Score, scores: List<Score> }

// Returns none if no settings make sense of the stretch. `expected` is what to assume where the
// signal doesn't say.
pub fn fit(stretch: Stretch, expected: Format) -> Fit? {
  var scores = List<Score>()
  for idle in Polarity.all {
    add_receivers(stretch, histogram.bit_times(stretch.edges, idle), idle, edit scores)
  }

  // A receiver that's too slow to finish a word explains nothing.
  scores.retain(score => score.words > 0)
  best = right_way_up(stretch, scores, try best_of(stretch, scores, expected), expected)
  stricter = scores.filter(score => is_stricter_reading(stretch, score, best, expected))
  strictest = stricter.min_by(score => (score.settings.shape.data_bits, score.mistakes))
  Fit { chosen: strictest else best, scores }
}

// Each length of frame works out its own bit time, since one that's too long would take the next
// word's start edge for one of its own.
fn add_receivers(stretch: Stretch, estimates: [BitTime], idle: Polarity, edit scores: List<Score>) {
  for same_length in shapes_by_length.chunks_by(shape => shape.length()) {
    format = Format { shape: same_length[0], idle }
    guesses = estimates.flat_map(estimate => {
      rough = format.at_speed(estimate)
      best_nearby(telling_sample(stretch, rough), rough)
    })

    for bit_time in distinct_measures(stretch, format, guesses) {
      for shape in same_length {
        scores.push(stretch.score(Settings { bit_time, shape, idle }))
      }
    }
  }
}

// Returns some edges from the first word that the estimate gets wrong. The words before it may all
// be too plain to say anything about the bit time.
fn telling_sample(stretch: Stretch, rough: Settings) -> Stretch {
  var first_wrong: Size? = none
  if stretch.edges.size > 2 * sample_size {
    stretch.read(rough, reading => {
      if reading.stray_edges > 0 and first_wrong is none { first_wrong = reading.start }
    })
  }

  first = first_wrong.map(start => stretch.index_at(start)) else 0
  stretch.part(first, sample_size)
}

// Improves each guess until it settles. Most of them settle in the same place.
fn distinct_measures(stretch: Stretch, format: Format, guesses: [BitTime]) -> List<BitTime> {
  var found = List<BitTime>()
  for guess in guesses {
    if found.any(other => is_within(guess, other, percent: 3)) { continue }
    var bit_time = guess
    for _ in 0..max_measures {
      measured = measure_bit_time(stretch, format.at_speed(bit_time)) else break
      if is_within(replace(edit bit_time, measured), measured, percent: 1) { break }
    }

    is_new = not found.any(other => is_within(bit_time, other, percent: 2))
    if is_new and bit_time >= min_bit_time { found.push(bit_time) }
  }

  found
}

// Runs are whole numbers of samples, so an estimate from a few of them can be most of a sample out.
// On a fast wire that's enough to miscount a word's bits. This tries the bit times in that range,
// and returns all that frame the sample perfectly, or else the best.
fn best_nearby(sample: Stretch, rough: Settings) -> List<BitTime> {
  step = rough.bit_time.units / 40
  steps = ticks_per_sample / step
  var best = List<BitTime>(), fewest = Int.max_value()
  for i in 0..=2 * steps {
    // This works outward from the estimate.
    distance = if i % 2 == 0 { i / 2 } else { -(i + 1) / 2 }
    bit_time = BitTime.of(Samples.units(rough.bit_time.units + distance * step)) else continue
    if bit_time < min_bit_time { continue }
    var mistakes = 0
    sample.read(Settings { ..rough, bit_time }, reading => {
      mistakes += reading.mistakes() - Int(reading.has_bad_parity)
    })

    if mistakes < fewest { best.clear() }
    if mistakes < fewest or mistakes == 0 { best.push(bit_time) }
    fewest = min(fewest, mistakes)
  }

  best
}

// The fewest mistakes win. After that come the expected settings, and then the simplest story.
fn best_of(stretch: Stretch, scores: [Score], expected: Format) -> Score? {
  fewest = try scores.map(score => score.mistakes).min()
  scores
    .filter(score => score.mistakes == fewest and is_convincing(stretch, score))
    .min_by(score => preference(stretch, score, expected))
}

// Text that's sent with no gaps is also good upside down, and there a late stop bit passes for a
// gap. So the expected polarity may fail on one word in ten, as long as no pause contradicts it.
fn right_way_up(stretch: Stretch, scores: [Score], best: Score, expected: Format) -> Score {
  if best.settings.idle == expected.idle { return best }
  upright = scores.filter(score => score.settings.idle == expected.idle)
  rival = best_of(stretch, upright, expected) else return best
  is_close = rival.mistakes <= best.mistakes + best.words / 10
  if is_close and not pauses_while_active(stretch, rival.settings) { rival } else { best }
}

fn pauses_while_active(stretch: Stretch, settings: Settings) -> Bool {
  for i, edge in stretch.edges {
    length = stretch.part(i, 1).end - edge.at
    if edge.is_high != settings.idles_high() and length > settings.word_samples() { return true }
  }

  false
}

// Lower is better.
fn preference(stretch: Stretch, score: Score, expected: Format) -> [Int; 7] {
  settings = score.settings
  [
    Int(timing_of(stretch, settings).is_ragged()),
    Int(settings.shape != expected.shape),
    Int(settings.idle != expected.idle),
    score.words + Int(score.is_cut_short),
    Int(score.is_cut_short),
    settings.shape.data_bits,
    -settings.bit_time.units,
  ]
}

// How far the edges inside words are from the beginnings of their bits, in bits.
type Timing { count: F64 = 0.0, error: F64 = 0.0 }

fn timing_of(stretch: Stretch, settings: Settings) -> Timing {
  var timing = Timing {}
  each_edge_in_a_word(stretch, settings, (bit, offset) => {
    timing.error += (F64(offset * ticks_per_sample) / F64(settings.bit_time.units) - F64(bit)).abs()
    timing.count += F64(Int(bit > 0))
  })

  timing
}

// On a fast wire, three quarters of the true bit time can put every edge just within a receiver's
// tolerance. On average they're then over a sixth of a bit out.
fn Timing.is_ragged(self) -> Bool { 6.0 * @error > @count }

// Whether a score is too good to be luck. A bank has so many receivers that one of them often gets
// through a short burst of noise with hardly a mistake.
fn is_convincing(stretch: Stretch, score: Score) -> Bool {
  if score.mistakes > max(stretch.edges.size / 8 - 2, 1) { return false }
  if stretch.edges.size < min_convincing_edges { return true }

  // These are the odds against noise, in bits. Random edges are a quarter of a bit out on average,
  // and random stop bits are good half the time.
  timing = timing_of(stretch, score.settings)
  per_edge = (0.25 * timing.count / (timing.error + 0.01 * timing.count + 0.01)).log2()
  timing.count * per_edge + F64(score.words - 2 * score.mistakes) >= convincing_odds
}

// Times each edge from its word's start edge. That spans more bits than a run does, so it's more
// exact than the histogram.
fn measure_bit_time(stretch: Stretch, settings: Settings) -> BitTime? {
  var counts = [0.0; max_length], totals = [0.0; max_length], fit = LineFit()
  each_edge_in_a_word(stretch, settings, (bit, offset) => {
    counts[bit] += 1.0
    totals[bit] += F64(offset)
  })

  // A word that repeats can be rounded the same way each time, so its edges mustn't outvote the
  // rest.
  for bit, count in counts {
    if count > 0.0 { fit.add(F64(bit), totals[bit] / count, weight: count.sqrt()) }
  }

  bit_time_near((try fit.line()).slope)
}

// Passes each edge's bit, and its offset in samples from the start edge.
inline fn each_edge_in_a_word(stretch: Stretch, settings: Settings, visit: fn(Int, Int)) {
  var next = 0
  stretch.read(settings, reading => {
    while stretch.edges[next].at < reading.start { next += 1 }
    if reading.kind is not :glitch {
      for edge in stretch.edges[next..] {
        offset = edge.at - reading.start
        bit = nearest_bit(offset, settings.bit_time)
        if bit >= settings.shape.length() { break }
        visit(bit, offset)
      }
    }
  })
}

// Whether `rival` reads the same words as `best`, and shows that their last data bits are really
// parity or idle time.
//
// Counting mistakes can't tell. Every 7E1 word is also a good 8N1 word, so 8N1 would win as soon as
// one had bad parity, and that word would go unflagged. So the rival may fail on one word in ten,
// or one in thirty without parity, since a top bit that's mostly 1 is common enough. It has to pass
// on many different values, though, since a few that repeat can pass by chance.
fn is_stricter_reading(stretch: Stretch, rival: Score, best: Score, expected: Format) -> Bool {
  slack = best.words / if rival.settings.shape.has_parity() { 10 } else { 30 }
  is_candidate = rival.settings.idle == best.settings.idle
    and is_within(rival.settings.bit_time, best.settings.bit_time, percent: 5)
    and rival.settings.shape.data_bits < best.settings.shape.data_bits
    and rival.mistakes <= best.mistakes + slack
  if not is_candidate { return false }

  var starts = Set<Size>(), passed = Set<u8>(), failed = Set<u8>(), other_words = 0
  stretch.read(best.settings, reading => { _ = starts.add(reading.start) })
  stretch.read(rival.settings, reading => {
    if not starts.has(reading.start) {
      other_words += 1
    } else if reading.has_bad_parity or reading.has_bad_stop {
      _ = failed.add(reading.value)
    } else if reading.kind is :word {
      _ = passed.add(reading.value)
    }
  })

  // The two receivers can be out of step for a word or so after a mistake. Otherwise that counts
  // against the rival.
  unexplained = max(other_words - 2 * best.mistakes, 0)
  if unexplained > best.words / 10 { return false }
  if rival.settings.shape == expected.shape { return true }

  // Ten values pass by chance one time in a thousand. Each that fails calls for one more, or two if
  // it never passes, since that looks more like data than like damage.
  passed.size >= 10 + failed.size + failed.difference(passed).size + 2 * unexplained
}
