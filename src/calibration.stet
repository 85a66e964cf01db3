// Turns the histogram's rough estimates into bit times that a receiver can use.
//
// Each stage gathers its questions for every length of frame, so that they fill the wire's lanes.
import ./frame { max_length, min_length }
import ./lanes { BitEdges, Framing, Wire, width }
import ./line_fit { LineFit, Lines }
import ./settings { BitTime, Samples, bit_time_near, is_within, ticks_per_sample }
import ./tolerance { is_duplicate_speed }

// With fewer samples to a bit, almost any edge is near the beginning of one, so nothing could be
// ruled out. This is a little under four, to allow for an estimate's error.
const min_bit_time: BitTime = 3.6

// How many edges are used to compare nearby bit times.
const sample_size = 48

const max_measures = 4

// These only say when to stop measuring. A guess has settled once a measure moves it this little,
// and one that begins this near to a result would settle there.
const settled_percent = 1
const converging_percent = 3

// Each length of frame works out its own bit times, since one that's too long would take the next
// word's start edge for one of its own. The shortest come first.
pub fn calibrate(wire: Wire, estimates: [BitTime]) -> List<Framing> {
  var roughs = List<Framing>()
  for length in min_length..=max_length {
    for bit_time in estimates { roughs.push(Framing { bit_time, length }) }
  }

  distinct_measures(wire, guesses_near(wire, roughs))
}

// Runs are whole numbers of samples, so an estimate from a few of them can be most of a sample out.
// On a fast wire that's enough to miscount a word's bits. This tries the bit times in that range,
// and returns all that frame a sample perfectly. If none does, the sample may be a burst of noise,
// which says nothing about the speed, so this returns the estimate as well as the best.
fn guesses_near(wire: Wire, roughs: [Framing]) -> List<Framing> {
  // A sample begins at the first word that the estimate gets wrong. The words before it may all be
  // too plain to say anything about the bit time.
  is_long = wire.stretch.edges.size > 2 * sample_size
  firsts = if is_long { wire.first_strays(roughs) } else { List.filled(roughs.size, Size(0)) }

  var guesses = List<(Size, Framing)>(), trials = List<Framing>(), ends = List<(Size, Size)>()
  var mistakes = List<i32>()
  trials.reserve(16 * roughs.size)
  mistakes.reserve(16 * roughs.size)
  for i, first in firsts {
    if firsts[..i].has(first) { continue }
    trials.clear()
    ends.clear()
    for other in i..roughs.size {
      if firsts[other] != first { continue }
      add_nearby(roughs[other], edit trials)
      ends.push((other, trials.size))
    }

    Wire(wire.stretch.part(first, sample_size), wire.idle).count_mistakes(trials, edit mistakes)
    var start = 0
    for (rough, end) in ends {
      each_best(mistakes[start..end], best => guesses.push((rough, trials[start + best])))
      start = end
    }
  }

  if is_long { guesses.sort_by(guess => guess.0) }
  guesses.map(guess => guess.1)
}

fn add_nearby(rough: Framing, edit trials: List<Framing>) {
  step = rough.bit_time.units / 40
  steps = ticks_per_sample / step
  for i in 0..=2 * steps {
    // This works outward from the estimate.
    distance = if i % 2 == 0 { i / 2 } else { -(i + 1) / 2 }
    bit_time = BitTime.of(Samples.units(rough.bit_time.units + distance * step)) else continue
    if bit_time >= min_bit_time { trials.push(Framing { ..rough, bit_time }) }
  }
}

// Passes the index of each trial that made no mistakes, or else of the first best and the first.
inline fn each_best(counts: [i32], visit: fn(Size)) {
  var best = 0, fewest = Int.max_value()
  for i, mistakes in counts {
    if mistakes == 0 { visit(i) }
    if mistakes < fewest { (best, fewest) = (i, Int(mistakes)) }
  }

  if fewest == 0 or counts.is_empty() { return }
  visit(best)
  if best > 0 { visit(0) }
}

// A guess is measured again and again, until it settles.
type Guess { first: BitTime, latest: Framing, measures_left: Size = max_measures }

// Most guesses settle in the same place, so one that's near an earlier result is passed over. Which
// those are isn't known until the earlier ones settle, so each round supposes that they'll stay
// put.
fn distinct_measures(wire: Wire, framings: [Framing]) -> List<Framing> {
  var guesses = framings.map(framing => Guess { first: framing.bit_time, latest: framing })
  var found = List<Framing>(), unsettled = List<Size>()
  loop {
    var same_length = 0
    for i, guess in guesses {
      if i > 0 and guess.latest.length != guesses[i - 1].latest.length { same_length = found.size }
      earlier = found[same_length..]
      if earlier.any(other => is_within(guess.first, other.bit_time, converging_percent)) {
        continue
      }

      if guess.measures_left > 0 { unsettled.push(i) }
      bit_time = guess.latest.bit_time
      is_new = not earlier.any(other => is_duplicate_speed(bit_time, other.bit_time))
      if is_new and bit_time >= min_bit_time { found.push(guess.latest) }
    }

    if unsettled.is_empty() { return found }
    for row in unsettled.chunks(width) {
      slopes = measure_bit_times(wire.bit_edges(row.map(index => guesses[index].latest)))
      for k, index in row { guesses[index].improve(bit_time_near(slopes[k])) }
    }

    found.clear()
    unsettled.clear()
  }
}

fn Guess.improve(edit self, measure: BitTime?) {
  measured = measure else @latest.bit_time
  has_settled = is_within(replace(edit @latest.bit_time, measured), measured, settled_percent)
  @measures_left = if has_settled { 0 } else { @measures_left - 1 }
}

// Times each edge from its word's start edge. That spans more bits than a run does, so it's more
// exact than the histogram. It returns 0 for a lane that has too few edges.
simd fn measure_bit_times(edges: BitEdges) -> [F64; width] {
  // A word that repeats can be rounded the same way each time, so its edges mustn't outvote the
  // rest.
  var fit = LineFit<width>.new(), lines = Lines { slopes: [0.0; width], intercepts: [0.0; width] }
  for bit in 0..max_length {
    for k in 0..width {
      count = edges.counts[bit][k]
      average = edges.totals[bit][k] / if count > 0.0 { count } else { 1.0 }
      fit.add(k, F64(bit), average, weight: count.sqrt())
    }
  }

  fit.update(edit lines)
  lines.slopes
}
