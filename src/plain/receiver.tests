// The plain version of ../receiver.stet, which the tuned one has to agree with.
import ./edges { Edge }
import ../settings { BitTime, Settings, ticks_per_sample }

pub type Kind =
  | word
  | glitch     // A start bit that ended before its middle.
  | cut_short  // A word whose stop bit comes after the end of the recording.

// What a receiver made of the signal from one start edge on. Only a word has a value.
pub data Reading {
  start: Size,
  kind: Kind = :word,
  value: u8 = 0,
  // It begins at sample 0, so some of its start bit may be missing.
  has_no_start_edge: Bool = false,
  has_bad_parity: Bool = false,
  has_bad_stop: Bool = false,
  // The edges that came where no bit begins.
  stray_edges: Size = 0,
}

// A word that's cut short or has no start edge isn't a mistake, since a recording can stop or
// begin at any time.
pub fn Reading.mistakes(self) -> Int {
  Int(@has_bad_parity) + Int(@has_bad_stop) + @timing_mistakes()
}

pub fn Reading.timing_mistakes(self) -> Int { @stray_edges + Int(@kind is :glitch) }

pub fn Reading.is_good_word(self) -> Bool {
  @kind is :word and @mistakes() == 0 and not @has_no_start_edge
}

pub type Receiver {
  pub readonly settings: Settings,
  // These two follow from the settings. The span is the samples up to the middle of the stop bit.
  span: Int,
  tolerance: Int,
  // The rest describe the word in progress, if there is one.
  is_in_word: Bool = false,
  start: Size = 0,
  frame: u16 = 0,
  last_bit: Int = 0,
  stray_edges: Size = 0,
}

pub fn Receiver.new(settings: Settings) -> Receiver {
  Receiver {
    settings,
    span: span_of(settings.shape.length(), settings.bit_time),
    tolerance: tolerance(settings.bit_time),
  }
}

// Takes the next edges, and reports each reading once a later edge shows that it's complete.
pub inline fn Receiver.receive(edit self, edges: [Edge], report: fn(Reading)) {
  bit_time = @settings.bit_time
  idles_high = @settings.idles_high()
  for edge in edges {
    offset = edge.at - @start
    if @is_in_word and offset < @span {
      bit = nearest_bit(offset, bit_time)
      if bit == 0 {
        report(Reading { start: @start, kind: :glitch, has_no_start_edge: @start == 0 })
        @is_in_word = false
        continue
      }

      is_off_grid = (offset * ticks_per_sample - bit * bit_time.units).abs() > @tolerance
      @stray_edges += Int(is_off_grid | (bit == @last_bit))
      @frame ^= u16.max_value() <<% bit
      @last_bit = bit
    } else {
      if @is_in_word { report(@word()) }

      // After a bad stop bit, the next edge is the return to idle, which starts nothing.
      @is_in_word = edge.is_high != idles_high
      (@start, @frame, @last_bit, @stray_edges) = (edge.at, 0, 0, 0)
    }
  }
}

// Reports the word in progress, given that there are no more edges before the position `end`.
pub inline fn Receiver.finish(edit self, end: Size, report: fn(Reading)) {
  if not @is_in_word { return }
  @is_in_word = false
  report(
    if end - @start >= @span {
      @word()
    } else {
      Reading {
        start: @start,
        kind: :cut_short,
        has_no_start_edge: @start == 0,
        stray_edges: @stray_edges,
      }
    }
  )
}

inline fn Receiver.word(self) -> Reading {
  contents = @settings.shape.decode(@frame)
  Reading {
    start: @start,
    value: contents.value,
    has_no_start_edge: @start == 0,
    has_bad_parity: contents.has_bad_parity,
    has_bad_stop: contents.has_bad_stop,
    stray_edges: @stray_edges,
  }
}

// Returns the bit whose beginning is nearest to this many samples after the start edge.
pub fn nearest_bit(offset: Int, bit_time: BitTime) -> Int {
  (offset * ticks_per_sample + bit_time.units / 2) / bit_time.units
}

// Returns the first offset that's nearer to the end of a frame than to any of its bits' beginnings.
fn span_of(length: Int, bit_time: BitTime) -> Int {
  (length * bit_time.units - bit_time.units / 2).ceil_div(ticks_per_sample)
}

// How many ticks an edge may be from a bit's beginning: a quarter of a bit and half a sample.
pub fn tolerance(bit_time: BitTime) -> Int { bit_time.units / 4 + ticks_per_sample / 2 }
