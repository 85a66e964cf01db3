// One small receiver, which expects one speed, polarity and word shape.
//
// Like a hardware receiver, it starts its clock at a start bit's edge and reads each bit in the
// middle. It only does work at edges, though: each one flips all the bits that are still to be
// read.
part proofs/receiver

import ./model {
  SpecReading, Whole, as_spec, bit_near, can_start_word, edge_before, has_no_edges, has_word_at_0,
  is_edge, is_high_at, is_idle_at, is_on_time, is_start_edge, middle, reading_at, readings_from,
  strays_before, word_span,
}
import ./settings { BitTime, Settings, ticks_per_sample }
import ./stretch { Stretch }
import ./transmitter

pub type Kind =
  | word
  | glitch     // A start bit that ended before its middle.
  | cut_short  // A word whose stop bit comes after the end of the recording.

// What a receiver made of the signal from one start edge on. Only a word has a value.
pub data Reading {
  start: Size,
  kind: Kind = :word,
  value: u8 = 0,
  // It begins at sample 0, so some of its start bit may be missing.
  has_no_start_edge: Bool = false,
  has_bad_parity: Bool = false,
  has_bad_stop: Bool = false,
  // The edges that came where no bit begins.
  stray_edges: Size = 0,
}

// A word that's cut short or has no start edge isn't a mistake, since a recording can stop or
// begin at any time.
pub fn Reading.mistakes(self) -> Int {
  Int(@has_bad_parity) + Int(@has_bad_stop) + @timing_mistakes()
}

pub fn Reading.timing_mistakes(self) -> Int { @stray_edges + Int(@kind is :glitch) }

pub fn Reading.is_good_word(self) -> Bool {
  @kind is :word and @mistakes() == 0 and not @has_no_start_edge
}

pub type Receiver {
  pub readonly settings: Settings,
  // These two follow from the settings. The span is the samples up to the middle of the stop bit.
  span: Int,
  tolerance: Int,
  // The rest describe the word in progress, if there is one.
  is_in_word: Bool = false,
  start: Size = 0,
  frame: u16 = 0,
  last_bit: Int = 0,
  stray_edges: Size = 0,
}
  claim @span == word_span(@settings) and @tolerance == tolerance(@settings.bit_time)

// What a receiver has still to report, if it has taken the edges before a position.
pub spec fn Receiver.to_come(self, wire: [u8], at: Int) -> [SpecReading] {
  readings_from(wire, @settings, if @is_in_word { @start } else { at })
}

pub fn Receiver.new(settings: Settings) -> Receiver {
  claim result.settings == settings and result.word_start() is none

  Receiver {
    settings,
    span: span_of(settings.shape.length(), settings.bit_time),
    tolerance: tolerance(settings.bit_time),
  }
}

// Returns a receiver for a whole recording, given a stretch that begins with its first edge.
pub fn Receiver.at_beginning(
  settings: Settings,
  first: Stretch,
  wire: Whole = model.unnamed(),
) -> Receiver {
  claim result.settings == settings
  claim if first.begins(wire) {
    result.has_reached(wire, first.position(0))
      and result.to_come(wire, first.position(0)) == readings_from(wire, settings, 0)
  }

  receiver = Receiver { ..Receiver(settings), is_in_word: first.has_word_at_0(settings) }
  proof if first.begins(wire) { first_edge_settles_sample_0(receiver, wire, first) }
  receiver
}

// Takes the next edges, and reports each reading once a later edge shows that it's complete.
pub inline fn Receiver.receive(
  edit self,
  stretch: Stretch,
  report: fn(Reading),
  wire: Whole = model.unnamed(),
) {
  spec applies = stretch.is_from(wire) and (old self).has_reached(wire, stretch.position(0))
  spec due = (old self).to_come(wire, stretch.position(0))

  // It reports just what the recording holds, in order, and the rest is still to come.
  claim before pass_on(reading) {
    not applies or (pass_on.calls.size < due.size and as_spec(reading) == due[pass_on.calls.size])
  }

  claim not applies
    or (@has_reached(wire, stretch.end)
      and is_rest(@to_come(wire, stretch.end), due, pass_on.calls.size))
  claim @settings == old @settings

  for i, edge in stretch.edges {
    invariant not applies
      or (@has_reached(wire, stretch.position(i))
        and is_rest(@to_come(wire, stretch.position(i)), due, pass_on.calls.size))

    if @take_edge(edge, stretch.is_high_after(i), wire) is some(reading) {
      pass_on(reading, report)
    }

    proof if applies {
      waiting_changes_nothing(self, wire, edge + 1, stretch.position(i + 1))
    }
  }
}

inline fn pass_on(reading: Reading, report: fn(Reading)) { report(reading) }

spec fn is_rest(rest: [SpecReading], all: [SpecReading], done: Int) -> Bool {
  0 <= done <= all.size and rest == all[done..]
}

// Returns the reading that this edge shows to be complete, if there is one.
pub inline fn Receiver.take_edge(edit self, edge: Int, is_high: Bool, wire: Whole) -> Reading? {
  spec applies =
    is_edge(wire, edge) and is_high == is_high_at(wire, edge) and (old self).has_reached(wire, edge)
  claim @settings == old @settings
  claim if applies { @has_reached(wire, edge + 1) }
  claim if applies {
    (old self).to_come(wire, edge) == listed(result) + @to_come(wire, edge + 1)
  }

  spec before = self
  offset = edge - @start
  if not @is_in_word or offset >= @span {
    proof if applies and @is_in_word { word_is_complete(self, wire, edge) }
    proof if applies { edge_may_start_a_word(wire, @settings, edge) }
    ended: Reading? = if @is_in_word { @word() } else { none }

    // After a bad stop bit, the next edge is the return to idle, which starts nothing.
    @is_in_word = is_high != @settings.idles_high()
    (@start, @frame, @last_bit, @stray_edges) = (edge, 0, 0, 0)
    return ended
  }

  bit_time = @settings.bit_time
  bit = nearest_bit(offset, bit_time)
  if bit == 0 {
    proof if applies { word_is_a_glitch(self, wire, edge) }
    @is_in_word = false
    return Reading { start: @start, kind: :glitch, has_no_start_edge: @start == 0 }
  }

  is_off_grid = (offset * ticks_per_sample - bit * bit_time.units).abs() > @tolerance
  @stray_edges += Int(is_off_grid | (bit == @last_bit))
  @frame ^= u16.max_value() <<% bit
  @last_bit = bit
  proof if applies { edge_is_inside_the_word(before, self, wire, edge) }
  none
}

// Returns the word in progress, given that there are no more edges before the position `end`.
pub inline fn Receiver.finish(edit self, end: Size, wire: Whole = model.unnamed()) -> Reading? {
  spec applies =
    (old self).has_reached(wire, end) and (end == 8 * wire.size or (old self).is_complete_at(end))
  claim @settings == old @settings and @word_start() is none
  claim if applies {
    (old self).to_come(wire, end) == listed(result) + @to_come(wire, end)
  }

  if not @is_in_word { return none }
  proof if applies and end - @start >= @span { word_is_complete(self, wire, end) }
  proof if applies and end - @start < @span { word_is_cut_short(self, wire) }
  @is_in_word = false
  if end - @start >= @span {
    @word()
  } else {
    Reading {
      start: @start,
      kind: :cut_short,
      has_no_start_edge: @start == 0,
      stray_edges: @stray_edges,
    }
  }
}

pub spec fn listed(reading: Reading?) -> [SpecReading] {
  if reading is some(one) { [as_spec(one)] } else { [] }
}

// Whether a word is in progress that's complete if no edge comes before the position `end`.
pub fn Receiver.is_complete_at(self, end: Size) -> Bool { @is_in_word and end - @start >= @span }

// Whether two receivers would make the same of whatever comes next.
pub fn Receiver.is_in_step_with(self, other: Receiver) -> Bool {
  claim if result {
    every wire: List<u8> {
      every at: Size {
        @has_reached(wire, at) == other.has_reached(wire, at)
          and @to_come(wire, at) == other.to_come(wire, at)
      }
    }
  }

  claim result or self != other

  if @is_in_word { self == other } else { not other.is_in_word and @settings == other.settings }
}

// Returns where the word in progress starts, if there is one.
pub fn Receiver.word_start(self) -> Size? {
  if @is_in_word { @start } else { none }
}

// Drops the word in progress, for a caller that has read it some other way.
pub fn Receiver.forget_word(edit self) { @is_in_word = false }

inline fn Receiver.word(self) -> Reading {
  contents = @settings.shape.decode(@frame)
  Reading {
    start: @start,
    value: contents.value,
    has_no_start_edge: @start == 0,
    has_bad_parity: contents.has_bad_parity,
    has_bad_stop: contents.has_bad_stop,
    stray_edges: @stray_edges,
  }
}

// Returns the bit whose beginning is nearest to this many samples after the start edge.
pub fn nearest_bit(offset: Int, bit_time: BitTime) -> Int {
  (offset * ticks_per_sample + bit_time.units / 2) / bit_time.units
}

// Returns the first offset that's nearer to the end of a frame than to any of its bits' beginnings.
pub fn span_of(length: Int, bit_time: BitTime) -> Int {
  (length * bit_time.units - bit_time.units / 2).ceil_div(ticks_per_sample)
}

// How many ticks an edge may be from a bit's beginning: a quarter of a bit and half a sample.
pub fn tolerance(bit_time: BitTime) -> Int { bit_time.units / 4 + ticks_per_sample / 2 }

// Returns the first offset at which an edge is on time for a bit, and the one after the last.
pub fn on_time_offsets(bit: Int, bit_time: BitTime) -> (Int, Int) {
  require 1 <= bit <= 11

  // At two samples a bit, the tolerance would reach the edges that count for the next one.
  reach = min(tolerance(bit_time), bit_time.units / 2 - 1)
  beginning = bit * bit_time.units
  ((beginning - reach).ceil_div(ticks_per_sample), (beginning + reach) / ticks_per_sample + 1)
}

// Whenever a word begins, at any speed, sampling can't make one of its edges count for the wrong
// bit or look stray. Nor can it put the edge outside its word, or the next start edge inside it.
pub proof fn clean_edges_keep_their_place(start: Size, bit_time: BitTime, length: Int, bit: Int) {
  require 7 <= length <= 11, 0 <= bit <= length

  spec offset = transmitter.first_sample_from(i128(start) + bit * bit_time.units)
    - transmitter.first_sample_from(start)
  claim nearest_bit(offset, bit_time) == bit
  claim (offset * ticks_per_sample - bit * bit_time.units).abs() <= tolerance(bit_time)
  claim (offset < span_of(length, bit_time)) == (bit < length)
}

// The fast readers go by `on_time_offsets`. An edge that it allows is one that the receiver would
// count for the same bit of the same word, and not find stray.
pub proof fn on_time_edges_suit_the_receiver(
  offset: Size,
  bit_time: BitTime,
  length: Int,
  bit: Int,
) {
  require 7 <= length <= 11, 1 <= bit < length
  require on_time_offsets(bit, bit_time).0 <= offset < on_time_offsets(bit, bit_time).1

  claim nearest_bit(offset, bit_time) == bit
  claim (offset * ticks_per_sample - bit * bit_time.units).abs() <= tolerance(bit_time)
  claim offset < span_of(length, bit_time)
}
