// How close two speeds have to be to count as one, and how many failures can be overlooked.
//
// The callers of each function have to agree with one another. Different functions don't.
import ./burst
import ./settings { BitTime, is_within }

// Whether a new measure leaves a section's speed as it was.
pub fn is_unchanged_speed(bit_time: BitTime, reference: BitTime) -> Bool {
  is_within(bit_time, reference, percent: 1)
}

// Whether a receiver at one speed stands for one at the other, so that only one is run or listed.
pub fn is_duplicate_speed(bit_time: BitTime, reference: BitTime) -> Bool {
  is_within(bit_time, reference, percent: 2)
}

// Whether receivers at the two speeds could be reading the same words. If not, one is a new speed.
pub fn is_similar_speed(bit_time: BitTime, reference: BitTime) -> Bool {
  is_within(bit_time, reference, percent: 5)
}

// How many of its words a likelier choice may fail on, and still win. It's one in ten.
pub fn occasional_failures(words: Size) -> Int { words / 10 }

// The same, or a whole burst once that's no more than one word in five. This is for the choices
// that a burst would otherwise hide behind: a shape with no parity, and the other polarity.
pub fn occasional_failures_or_burst(words: Size) -> Int {
  has_room = words >= 5 * burst.max_mistakes
  max(occasional_failures(words), if has_room { burst.max_mistakes } else { 0 })
}

// One word in thirty, for a shape that takes a top bit for a stop bit. One that's mostly 1 is
// common enough.
pub fn rare_failures(words: Size) -> Int { words / 30 }
