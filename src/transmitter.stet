// Makes up recordings.
import random
import ./frame
import ./settings { BitTime, Settings, ticks_per_sample }

pub type IdleBits = F64 where 0.0 <= it <= 1_000_000.0

// Two edges that each moved by half a bit could meet.
pub type Jitter = Int where 0 <= it < 50

pub data Damage { has_bad_parity: Bool = false, has_bad_stop: Bool = false }
pub data TooWide { value: u8 }

// The longest piece of a recording that's held in memory, in bytes.
const piece_size = 1 << 16

pub type Transmitter {
  pub readonly settings: Settings,
  jitter: Jitter,
  rng: random.Rng,
  // The time at which the next bit begins, in ticks.
  now: i128 = 0,
  is_active: Bool = false,
  // The bit time when the last edge was sent, which differs just after a change of speed.
  last_bit_time: BitTime,
  packer: Packer = Packer {},
}

pub fn Transmitter.new(settings: Settings, jitter: Jitter = 0, seed: Int = 0) -> Transmitter {
  Transmitter { settings, jitter, rng: random.new(seed), last_bit_time: settings.bit_time }
}

pub fn Transmitter.change_speed(edit self, bit_time: BitTime) { @settings.bit_time = bit_time }

pub fn Transmitter.rest(edit self, bits: IdleBits) {
  ticks = (bits * F64(@settings.bit_time.units)).to_int() else panic("both factors have ranges")
  @now += ticks
}

// Sends one word, and returns the position of its first sample.
pub fn Transmitter.send<E>(edit self, value: u8, damage: Damage, write: fn([u8]) fails E) -> Size {
  shape = @settings.shape
  if not shape.can_carry(value) { fail TooWide { value } }

  var bits = shape.encode(value), length = shape.length()
  if damage.has_bad_parity { bits ^= shape.parity_mask() }
  if damage.has_bad_stop {
    // The stop bit comes one bit late, so that the next word still begins with an edge.
    bits ^= shape.stop_mask() * 3
    length += 1
  }

  var start: Size = 0
  for at in 0..length {
    if ((bits >> at) & 1 == 0) != @is_active { @toggle(write) }
    if at == 0 { start = @packer.sample_count }
    @now += @settings.bit_time.units
  }

  start
}

// Writes the rest, with enough idle samples to fill the last byte.
pub fn Transmitter.finish<E>(take self, write: fn([u8]) fails E) {
  end = max(first_sample_from(@now), @packer.sample_count + 1).round_up(8)
  @packer.hold(@settings.idles_high(), end, write)
  write(@packer.piece)
}

fn Transmitter.toggle<E>(edit self, write: fn([u8]) fails E) {
  shorter_bit = min(replace(edit @last_bit_time, @settings.bit_time), @settings.bit_time)
  reach = shorter_bit.units * @jitter / 100
  time = @now + if reach == 0 { 0 } else { @rng.between(-reach, reach) }

  // Jitter can't move an edge to or before the previous one, or the recording's first sample.
  end = max(first_sample_from(time), @packer.sample_count + 1)
  @packer.hold(@is_active != @settings.idles_high(), end, write)
  @is_active = not @is_active
}

// Sample n is taken at n * ticks_per_sample.
pub fn first_sample_from(time: i128) -> Int {
  Int((time + ticks_per_sample - 1) / ticks_per_sample)
}

// Packs samples into bytes. `partial` has those that don't yet fill one.
type Packer { sample_count: Size = 0, partial: u8 = 0, piece: List<u8> = [] }

// Adds samples at one level, up to the position `end`.
fn Packer.hold<E>(edit self, is_high: Bool, end: Size, write: fn([u8]) fails E) {
  filler: u8 = if is_high { 0xff } else { 0 }
  while @sample_count < end {
    used = @sample_count % 8
    left = end - @sample_count
    if used == 0 and left >= 8 {
      byte_count = min(left / 8, piece_size - @piece.size)
      @piece.grow_by(byte_count, filler)
      @sample_count += 8 * byte_count
    } else {
      count = min(left, 8 - used)
      @partial |= (filler >> (8 - count)) << used
      @sample_count += count
      if used + count == 8 { @piece.push(replace(edit @partial, 0)) }
    }

    if @piece.size == piece_size {
      write(@piece)
      @piece.clear()
    }
  }
}
