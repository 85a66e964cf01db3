// How a device is configured.
import ./frame { Shape }

pub type Samples = Decimal(3)

// Below two samples a bit, rounding can move an edge past the middle of a bit. The top of the range
// is one baud at a billion samples a second, and keeps a word's arithmetic within an Int.
pub type BitTime = Samples where 2 <= it <= 1_000_000_000

// Time is worked out in thousandths of a sample, which are a BitTime's units.
pub const ticks_per_sample = 1000

pub type Polarity = high | low

// Returns the polarities to try, given the one that the user knows from the wiring, if any.
pub fn polarities(known_idle: Polarity?) -> List<Polarity> {
  Polarity.all.filter(idle => idle == (known_idle else idle))
}

pub data Settings { bit_time: BitTime, shape: Shape, idle: Polarity }

pub Settings is Shown {
  fn text(self) -> Text { "{@shape}, idle {@idle.name}, {@bit_time} samples per bit" }
}

pub fn Settings.idles_high(self) -> Bool { @idle is :high }

pub fn Settings.word_samples(self) -> Int { @shape.length() * @bit_time.units / ticks_per_sample }

// Settings apart from the speed.
pub data Format { shape: Shape, idle: Polarity }

pub fn format_of(settings: Settings) -> Format {
  Format { shape: settings.shape, idle: settings.idle }
}

// Rounds an estimate, which may be outside the range.
pub fn bit_time_near(samples: F64) -> BitTime? {
  BitTime.of(Samples.units(try (samples * F64(ticks_per_sample)).round().to_int()))
}

pub fn is_within(bit_time: BitTime, reference: BitTime, percent: u8) -> Bool {
  100 * (bit_time.units - reference.units).abs() <= percent * reference.units
}
