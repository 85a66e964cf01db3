// The `make` command, which decides what the transmitter sends and when.
import cli
import random
import ./frame { Shape, usual_shape }
import ./settings { BitTime, Polarity, Settings }
import ./transmitter { Damage, IdleBits, Jitter, Transmitter }

pub data Plan {
  file: cli.FileOrDash? = none,  // the bytes to send (default: standard input)
  bit_time: BitTime,  // samples per bit, which is the sample rate over the baud rate
  shape: Shape = usual_shape,  // data bits, parity and stop bit
  idle: Polarity = :high,  // the wire's level between words
  margin: IdleBits = 16.0,  // idle time before the first word and after the last
  gap: IdleBits = 0.0,  // idle time between words
  random_gap: IdleBits = 0.0,  // up to this much more, chosen for each word
  jitter: Jitter = 0,  // move each edge by up to this share of a bit
  seed: Int = 0,  // chooses the random gaps and the jitter
  change: List<(Size, BitTime)> = [],  // change speed at this word, counting from 0
  bad_parity: List<Size> = [],  // send this word with the wrong parity
  bad_stop: List<Size> = [],  // send this word with a bad stop bit
} where bad_parity.is_empty() or shape.has_parity(), "--bad-parity needs a shape with parity"

pub Plan is cli.Cli {
  file as "FILE",
  bit_time as "-t --bit-time SAMPLES",
  shape as "-s --shape SHAPE",
  idle as "--idle",
  margin as "--margin BITS",
  gap as "--gap BITS",
  random_gap as "--random-gap BITS",
  jitter as "--jitter PERCENT",
  change as "--change WORD=SAMPLES",
  bad_parity as "--bad-parity WORD",
  bad_stop as "--bad-stop WORD"
}

pub type Maker { plan: read Plan, transmitter: Transmitter, rng: random.Rng, word_count: Size = 0 }

pub fn Maker.new(plan: Plan) -> Maker {
  settings = Settings { bit_time: plan.bit_time, shape: plan.shape, idle: plan.idle }
  var transmitter = Transmitter(settings, plan.jitter, plan.seed)
  transmitter.rest(plan.margin)
  Maker { plan, transmitter, rng: random.stream(plan.seed, 1) }
}

// Sends the next word, and returns the position of its first sample.
pub fn Maker.send<E>(edit self, value: u8, write: fn([u8]) fails E) -> Size {
  index = @word_count
  if index > 0 {
    @transmitter.rest(@plan.gap)
    @transmitter.rest(@plan.random_gap * @rng.float())
  }

  for (word, bit_time) in @plan.change {
    if word == index { @transmitter.change_speed(bit_time) }
  }

  @word_count += 1
  damage = Damage {
    has_bad_parity: @plan.bad_parity.has(index),
    has_bad_stop: @plan.bad_stop.has(index),
  }

  @transmitter.send(value, damage, write)
}

pub data NoSuchWord { word: Size }

// Fails, once the recording is written, if the plan names a word that was never sent.
pub fn Maker.finish<E>(take self, write: fn([u8]) fails E) {
  named = @plan.bad_parity + @plan.bad_stop + @plan.change.map(change => change.0)
  unsent = named.filter(word => word >= @word_count).min()
  var transmitter = take @transmitter
  transmitter.rest(@plan.margin)
  transmitter.finish(write)
  if unsent is some(word) { fail NoSuchWord { word } }
}
