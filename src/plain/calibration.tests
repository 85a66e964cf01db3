// The plain version of ../calibration.stet, which the tuned one has to agree with.
import ../frame { max_length }
import ./line_fit { LineFit }
import ../settings {
  BitTime, Format, Samples, Settings, bit_time_near, is_within, ticks_per_sample,
}
import ./stretch { Stretch }

// With fewer samples to a bit, almost any edge is near the beginning of one, so nothing could be
// ruled out. This is a little under four, to allow for an estimate's error.
const min_bit_time: BitTime = 3.6

// How many edges are used to compare nearby bit times.
const sample_size = 48

const max_measures = 4

fn Format.at_speed(self, bit_time: BitTime) -> Settings {
  Settings { bit_time, shape: @shape, idle: @idle }
}

// Only the format's polarity and length of frame matter.
pub fn calibrate(stretch: Stretch, format: Format, estimates: [BitTime]) -> List<BitTime> {
  guesses = estimates.flat_map(estimate => {
    rough = format.at_speed(estimate)
    best_nearby(telling_sample(stretch, rough), rough)
  })

  distinct_measures(stretch, format, guesses)
}

// Returns some edges from the first word that the estimate gets wrong. The words before it may all
// be too plain to say anything about the bit time.
fn telling_sample(stretch: Stretch, rough: Settings) -> Stretch {
  var first_wrong: Size? = none
  if stretch.edges.size > 2 * sample_size {
    stretch.read(rough, reading => {
      if reading.stray_edges > 0 and first_wrong is none { first_wrong = reading.start }
    })
  }

  first = first_wrong.map(start => stretch.index_at(start)) else 0
  stretch.part(first, sample_size)
}

// Improves each guess until it settles. Most of them settle in the same place.
fn distinct_measures(stretch: Stretch, format: Format, guesses: [BitTime]) -> List<BitTime> {
  var found = List<BitTime>()
  for guess in guesses {
    if found.any(other => is_within(guess, other, percent: 3)) { continue }
    var bit_time = guess
    for _ in 0..max_measures {
      measured = measure_bit_time(stretch, format.at_speed(bit_time)) else break
      if is_within(replace(edit bit_time, measured), measured, percent: 1) { break }
    }

    is_new = not found.any(other => is_within(bit_time, other, percent: 2))
    if is_new and bit_time >= min_bit_time { found.push(bit_time) }
  }

  found
}

// Runs are whole numbers of samples, so an estimate from a few of them can be most of a sample out.
// On a fast wire that's enough to miscount a word's bits. This tries the bit times in that range,
// and returns all that frame the sample perfectly. If none does, the sample may be a burst of
// noise, which says nothing about the speed, so this returns the estimate as well as the best.
fn best_nearby(sample: Stretch, rough: Settings) -> List<BitTime> {
  step = rough.bit_time.units / 40
  steps = ticks_per_sample / step
  var best = List<BitTime>(), fewest = Int.max_value(), nearest: BitTime? = none
  for i in 0..=2 * steps {
    // This works outward from the estimate.
    distance = if i % 2 == 0 { i / 2 } else { -(i + 1) / 2 }
    bit_time = BitTime.of(Samples.units(rough.bit_time.units + distance * step)) else continue
    if bit_time < min_bit_time { continue }
    nearest = nearest else bit_time
    var mistakes = 0
    sample.read(Settings { ..rough, bit_time }, reading => {
      mistakes += reading.mistakes() - Int(reading.has_bad_parity)
    })

    if mistakes < fewest { best.clear() }
    if mistakes < fewest or mistakes == 0 { best.push(bit_time) }
    fewest = min(fewest, mistakes)
  }

  if fewest > 0 and nearest is some(estimate) { best.push_unique(estimate) }
  best
}

// Times each edge from its word's start edge. That spans more bits than a run does, so it's more
// exact than the histogram.
fn measure_bit_time(stretch: Stretch, settings: Settings) -> BitTime? {
  var counts = [0.0; max_length], totals = [0.0; max_length], fit = LineFit()
  stretch.each_edge_in_a_word(settings, (bit, offset) => {
    counts[bit] += 1.0
    totals[bit] += F64(offset)
  })

  // A word that repeats can be rounded the same way each time, so its edges mustn't outvote the
  // rest.
  for bit, count in counts {
    if count > 0.0 { fit.add(F64(bit), totals[bit] / count, weight: count.sqrt()) }
  }

  bit_time_near((try fit.line()).slope)
}
