// How many samples a recording has to a second.
pub type SampleRate = Int where it >= 1

// Where a capture has times, positions are nanoseconds unless a rate is given.
pub const default_capture_rate = 1_000_000_000
