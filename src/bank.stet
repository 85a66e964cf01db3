// Runs a bank of receivers over a stretch of signal, and picks the settings to decode it with.
import ./calibration { calibrate }
import ./frame { Shape, max_length, min_length, shapes, usual_shape }
import ./hints { Hints }
import ./histogram
import ./lanes { Framing, Length, Wire }
import ./settings { BitTime, Format, Polarity, Settings, format_of, polarities, ticks_per_sample }
import ./stretch { Score, Stretch }
import ./tolerance {
  is_duplicate_speed, is_similar_speed, occasional_failures, occasional_failures_or_burst,
  rare_failures,
}
import ./utf8 { reads_utf8 }

const lengths: List<Length> = List.filled_by(max_length - min_length + 1, i => min_length + i)

const shapes_by_length: List<List<Shape>> =
  List.filled_by(max_length + 1, length => shapes.filter(shape => shape.length() == length))

// Fewer edges than this can't be told from noise, so they get the benefit of the doubt.
pub const min_convincing_edges = 24
const convincing_odds = 22.0

// `scores` has every receiver in the bank, including the chosen one, on the first so many edges.
pub data Fit { chosen: Score, scores: List<Score>, edge_count: Size, hints: Hints }

// Returns none if no settings make sense of the stretch.
pub fn fit(stretch: Stretch, hints: Hints) -> Fit? {
  choose(stretch, run_bank(stretch, hints), hints)
}

// Chooses again, with the speed of some `earlier` settings too, if they do better than the chosen
// shape or polarity. The window begins with the stretch that was fitted.
//
// The bank measures an average speed. Across a small change, that can give a long word stray edges
// which a short one dodges, though a speed in between would suit them all.
pub fn Fit.with_speed_of(take self, earlier: Settings, window: Stretch) -> Fit {
  stretch = window.part(0, @edge_count)
  is_worse = format_of(@chosen.settings) != format_of(earlier)
    and stretch.score_within(earlier, @chosen.mistakes - 1) is not none
  if not is_worse { return self }
  choose(stretch, @scores_at(earlier.bit_time, stretch), @hints) else self
}

fn choose(stretch: Stretch, take scores: List<Score>, hints: Hints) -> Fit? {
  expected = hints.expected
  upright = right_way_up(stretch, scores, try best_of(stretch, scores, expected), expected)
  best = in_whole_words(stretch, scores, upright, expected)
  stricter = scores.filter(score => is_stricter_reading(stretch, score, best, expected))
  strictest = stricter.min_by(score => (score.settings.shape.data_bits, score.mistakes))
  found = Fit { chosen: strictest else best, scores, edge_count: stretch.edges.size, hints }

  // A few 7-bit words can pass for UTF-8, so only a whole section's edges unseat the expected
  // shape.
  if found.chosen.settings.shape == expected.shape { found } else { found.with_top_bits(stretch) }
}

pub fn run_bank(stretch: Stretch, hints: Hints) -> List<Score> {
  var scores = List<Score>()
  for idle in polarities(hints.known_idle) { add_receivers(stretch, idle, edit scores) }

  // A receiver that's too slow to finish a word explains nothing.
  scores.retain(score => score.words > 0)
  scores
}

// Returns the receivers that may tie with the chosen one, given a window that begins with the
// stretch that was fitted.
//
// Each length of frame finds its own speed, and one that ends just before the next word can take
// that word's start edge for its own and drift off. So every shape and polarity is also tried at
// the chosen speed, unless the bank has it near that speed already, and doing as well.
pub fn Fit.contenders(self, window: Stretch) -> List<Score> {
  @scores_at(@chosen.settings.bit_time, window)
}

// Returns the scores, and those of any other shapes and polarities at one more speed.
fn Fit.scores_at(self, bit_time: BitTime, window: Stretch) -> List<Score> {
  framings = lengths.map(length => Framing { bit_time, length })
  nearby = @scores.filter(score => is_duplicate_speed(score.settings.bit_time, bit_time))
  var contenders = copy @scores
  for idle in polarities(@hints.known_idle) {
    for i, tally in Wire(window.part(0, @edge_count), idle).tallies(framings) {
      for shape in shapes_by_length[framings[i].length] {
        score = tally.score(Settings { bit_time, shape, idle })
        is_covered = nearby.any(other => {
          format_of(other.settings) == Format { shape, idle } and other.mistakes <= score.mistakes
        })

        if score.words > 0 and not is_covered { contenders.push(score) }
      }
    }
  }

  contenders
}

fn add_receivers(stretch: Stretch, idle: Polarity, edit scores: List<Score>) {
  estimates = histogram.bit_times(stretch, idle)
  if estimates.is_empty() { return }
  wire = Wire(stretch, idle)
  framings = calibrate(wire, estimates)
  for i, tally in wire.tallies(framings) {
    for shape in shapes_by_length[framings[i].length] {
      scores.push(tally.score(Settings { bit_time: framings[i].bit_time, shape, idle }))
    }
  }
}

// The fewest mistakes win. After that come the expected settings, and then the simplest story.
fn best_of(stretch: Stretch, scores: [Score], expected: Format) -> Score? {
  fewest = try scores.map(score => score.mistakes).min()
  scores
    .filter(score => score.mistakes == fewest and is_convincing(stretch, score))
    .min_by(score => preference(stretch, score, expected))
}

// Text that's sent with no gaps is also good upside down, and there a late stop bit passes for a
// gap. So the expected polarity may fail on one word in ten, as long as no pause contradicts it.
fn right_way_up(stretch: Stretch, scores: [Score], best: Score, expected: Format) -> Score {
  if best.settings.idle == expected.idle { return best }
  upright = scores.filter(score => score.settings.idle == expected.idle)
  rival = best_of(stretch, upright, expected) else return best
  is_close = rival.mistakes <= best.mistakes + occasional_failures_or_burst(best.words)
  if is_close and not pauses_while_active(stretch, rival.settings) { rival } else { best }
}

pub fn pauses_while_active(stretch: Stretch, settings: Settings) -> Bool {
  for i, edge in stretch.edges {
    length = stretch.part(i, 1).end - edge
    if stretch.is_high_after(i) != settings.idles_high() and length > settings.word_samples() {
      return true
    }
  }

  false
}

// A letter that's followed by a gap is also two good short words, and then its parity and stop bits
// pass for the second one's data. So a shape that keeps such words whole may fail on one in ten.
fn in_whole_words(stretch: Stretch, scores: [Score], best: Score, expected: Format) -> Score {
  if best.settings.shape == expected.shape { return best }
  whole = scores.filter(score => {
    score.mistakes <= best.mistakes + occasional_failures(score.words)
      and cuts_up(stretch, best, score)
  })

  best_of(stretch, whole, expected) else best
}

// Whether `short` begins a word wherever `long` does, and another inside at least a third of them.
pub fn cuts_up(stretch: Stretch, short: Score, long: Score) -> Bool {
  is_candidate = short.settings.idle == long.settings.idle
    and is_similar_speed(short.settings.bit_time, long.settings.bit_time)
    and 3 * short.words >= 4 * long.words
  if not is_candidate { return false }

  // The two receivers can be out of step for a word or so after a mistake.
  var starts = Set<Size>(), other_words = 0
  stretch.read(short.settings, reading => { _ = starts.add(reading.start) })
  stretch.read(long.settings, reading => { other_words += Int(not starts.has(reading.start)) })
  other_words <= short.mistakes
}

// Lower is better.
fn preference(stretch: Stretch, score: Score, expected: Format) -> [Int; 7] {
  settings = score.settings
  [
    Int(timing_of(stretch, settings).is_ragged()),
    Int(settings.shape != expected.shape),
    Int(settings.idle != expected.idle),
    score.words + Int(score.is_cut_short),
    Int(score.is_cut_short),
    settings.shape.data_bits,
    -settings.bit_time.units,
  ]
}

// How far the edges inside words are from the beginnings of their bits, in bits.
type Timing { count: F64 = 0.0, error: F64 = 0.0 }

fn timing_of(stretch: Stretch, settings: Settings) -> Timing {
  var timing = Timing {}
  stretch.each_edge_in_a_word(settings, (bit, offset) => {
    timing.error += (F64(offset * ticks_per_sample) / F64(settings.bit_time.units) - F64(bit)).abs()
    timing.count += F64(Int(bit > 0))
  })

  timing
}

// On a fast wire, three quarters of the true bit time can put every edge just within a receiver's
// tolerance. On average they're then over a sixth of a bit out.
fn Timing.is_ragged(self) -> Bool { 6.0 * @error > @count }

// Whether a score is too good to be luck. A bank has so many receivers that one of them often gets
// through a short burst of noise with hardly a mistake.
fn is_convincing(stretch: Stretch, score: Score) -> Bool {
  if score.mistakes > max(stretch.edges.size / 8 - 2, 1) { return false }
  if stretch.edges.size < min_convincing_edges { return true }

  // These are the odds against noise, in bits. Random edges are a quarter of a bit out on average,
  // and random stop bits are good half the time.
  timing = timing_of(stretch, score.settings)
  per_edge = (0.25 * timing.count / (timing.error + 0.01 * timing.count + 0.01)).log2()
  timing.count * per_edge + F64(score.words - 2 * score.mistakes) >= convincing_odds
}

// Whether `rival` reads the same words as `best`, and shows that their last data bits are really
// parity or idle time.
//
// Counting mistakes can't tell. Every 7E1 word is also a good 8N1 word, so 8N1 would win as soon as
// one had bad parity, and that word would go unflagged. So the rival may fail now and then. It has
// to pass on many different values, though, since a few that repeat can pass by chance.
fn is_stricter_reading(stretch: Stretch, rival: Score, best: Score, expected: Format) -> Bool {
  slack = if rival.settings.shape.has_parity() {
    occasional_failures_or_burst(best.words)
  } else {
    rare_failures(best.words)
  }

  is_candidate = rival.settings.idle == best.settings.idle
    and is_similar_speed(rival.settings.bit_time, best.settings.bit_time)
    and rival.settings.shape.data_bits < best.settings.shape.data_bits
    and rival.mistakes <= best.mistakes + slack
  if not is_candidate { return false }

  var starts = Set<Size>(), passed = Set<u8>(), failed = Set<u8>(), other_words = 0
  stretch.read(best.settings, reading => { _ = starts.add(reading.start) })
  stretch.read(rival.settings, reading => {
    if not starts.has(reading.start) {
      other_words += 1
    } else if reading.has_bad_parity or reading.has_bad_stop {
      _ = failed.add(reading.value)
    } else if reading.kind is :word {
      _ = passed.add(reading.value)
    }
  })

  // The two receivers can be out of step for a word or so after a mistake. Otherwise that counts
  // against the rival.
  unexplained = max(other_words - 2 * best.mistakes, 0)
  if unexplained > occasional_failures(best.words) { return false }
  if rival.settings.shape == expected.shape { return true }

  // Ten values pass by chance one time in a thousand. Each that never passes calls for two more,
  // since that looks like data. One failure of a value that also passes may be chance, and calls
  // for one more. Several are a burst of damage, which can reach every value of a short line.
  never_passed = failed.difference(passed).size
  may_be_chance = failed.size > never_passed and rival.mistakes == best.mistakes + 1
  passed.size >= 10 + 2 * never_passed + Int(may_be_chance) + 2 * unexplained
}

// Outside ASCII, the top bit of UTF-8 is always 1, and so passes for a stop bit. 8N1 keeps its
// place if it reads such text, though it may fail on one word in ten. The window begins with the
// stretch that was fitted.
pub fn Fit.with_top_bits(take self, window: Stretch, is_beside_change: Bool = false) -> Fit {
  best = @chosen
  if best.settings.shape.data_bits == 8 { return self }
  readers = @scores.filter(score => {
    format_of(score.settings) == Format { shape: usual_shape, idle: best.settings.idle }
      and is_similar_speed(score.settings.bit_time, best.settings.bit_time)
      and score.mistakes <= best.mistakes + occasional_failures(score.words)
      and reads_utf8(window.part(0, @edge_count), score.settings, is_beside_change)
  })

  @chosen = readers.min_by(score => score.mistakes) else best
  self
}
