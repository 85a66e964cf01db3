// What `find` goes by, besides the signal.
import ./frame { usual_shape }
import ./settings { Format, Polarity, Settings, format_of }

pub data Hints {
  // What to assume where the signal doesn't say.
  expected: Format,
  // If the user knows the polarity from the wiring, no other is chosen or listed.
  known_idle: Polarity?,
}

// Returns the hints for a recording of which nothing has been seen.
pub fn Hints.new(known_idle: Polarity? = none) -> Hints {
  Hints { expected: Format { shape: usual_shape, idle: known_idle else :high }, known_idle }
}

// Expects the shape and polarity of some settings.
pub fn Hints.expecting(self, settings: Settings) -> Hints {
  Hints { ..self, expected: format_of(settings) }
}

// Expects the usual shape, one way up.
pub fn Hints.expecting_idle(self, idle: Polarity) -> Hints {
  Hints { ..self, expected: Format { shape: usual_shape, idle } }
}
