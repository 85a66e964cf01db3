// Puts what the finder found into words.
import ./finder { Event }
import ./listing { Listing }
import ./sample_rate { SampleRate }
import ./settings { BitTime, Settings, ticks_per_sample }
import ./stretch { Score }

pub type Report { rate: SampleRate?, is_empty: Bool = true }

pub fn Report.new(rate: SampleRate?) -> Report { Report { rate } }

pub fn Report.add(edit self, events: [Event], edit listing: Listing) {
  unit = listing.unit
  for event in events {
    match event {
      :partial_word(end) => listing.warn("To {unit.place(end)}: the recording begins inside a word")
      :unreadable(start, end) => listing.warn(
        "From {unit.span(start, end)}: no settings fit. "
          + "It's noise, or has under 4 samples per bit"
      )
      :opened(opening) => {
        if not @is_empty { listing.say("") }
        listing.say("From {unit.place(opening.start)}: {@describe(opening.settings)}")
      }
      :decoded(readings) => listing.add_all(readings)
      :closed(summary) => {
        listing.say("To {unit.place(summary.end)}: {counts(summary.chosen)}")
        for tie in summary.ties {
          listing.say("Fits as well: {@describe(tie.settings)}: {counts(tie)}")
        }
      }
    }

    @is_empty = false
  }
}

pub fn Report.finish(self, edit listing: Listing) {
  if @is_empty { listing.warn("No signal: the wire never changes level") }
}

fn Report.describe(self, settings: Settings) -> Text {
  rate = @rate else return "{settings}"
  "{settings} (about {baud(rate, settings.bit_time)} baud)"
}

fn counts(score: Score) -> Text {
  "{score.words.with_noun("word", "words")}, {score.mistakes.with_noun("mistake", "mistakes")}"
}

// Keeps four significant digits, which is about as exact as an estimate gets.
fn baud(rate: SampleRate, bit_time: BitTime) -> Text {
  exact = F64(rate) * F64(ticks_per_sample) / F64(bit_time.units)
  step = F64(10).pow(exact.log10().floor() - 3.0)
  if step >= 1.0 {
    ((exact / step).round() * step).to_fixed(0)
  } else {
    exact.to_fixed(1).trim_suffix(".0")
  }
}

test "baud rates" {
  expect baud(1_000_000, 8.681) == "115200"
  expect baud(1_000_000, 104.167) == "9600"
  expect baud(48_000, 160) == "300"
  expect baud(48_000, 1056.1) == "45.5"
}
