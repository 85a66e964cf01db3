// The plain version of ../report.stet, which the tuned one has to agree with.
import ./finder { Event }
import ./listing { Listing }
import ./seconds { time_text }
import ../settings { BitTime, Settings, ticks_per_sample }
import ./stretch { Score }

pub type SampleRate = Int where it >= 1

pub type Report { rate: SampleRate?, is_empty: Bool = true }

pub fn Report.new(rate: SampleRate?) -> Report { Report { rate } }

pub fn Report.add(edit self, events: [Event], edit listing: Listing) {
  for event in events {
    match event {
      :partial_word(end) =>
        listing.warn("To {place(end, listing)}: the recording begins inside a word")
      :unreadable(start, end) => {
        to = if listing.time_rate is none { "{end}" } else { place(end, listing) }
        span = "From {place(start, listing)} to {to}"
        listing.warn("{span}: no settings fit. It's noise, or has under 4 samples per bit")
      }
      :opened(start, settings) => {
        if not @is_empty { listing.say("") }
        listing.say("From {place(start, listing)}: {@describe(settings)}")
      }
      :decoded(readings) => for reading in readings { listing.add(reading) }
      :closed(summary) => {
        listing.say("To {place(summary.end, listing)}: {counts(summary.chosen)}")
        for tie in summary.ties {
          listing.say("Fits as well: {@describe(tie.settings)}: {counts(tie)}")
        }
      }
    }

    @is_empty = false
  }
}

pub fn Report.finish(self, edit listing: Listing) {
  if @is_empty { listing.warn("No signal: the wire never changes level") }
}

fn Report.describe(self, settings: Settings) -> Text {
  rate = @rate else return "{settings}"
  "{settings} (about {baud(rate, settings.bit_time)} baud)"
}

fn place(sample: Size, listing: Listing) -> Text {
  rate = listing.time_rate else return "sample {sample}"
  "{time_text(sample, rate)} s"
}

fn counts(score: Score) -> Text {
  "{score.words.with_noun("word", "words")}, {score.mistakes.with_noun("mistake", "mistakes")}"
}

// Keeps four significant digits, which is about as exact as an estimate gets.
fn baud(rate: SampleRate, bit_time: BitTime) -> Text {
  exact = F64(rate) * F64(ticks_per_sample) / F64(bit_time.units)
  step = F64(10).pow(exact.log10().floor() - 3.0)
  if step >= 1.0 {
    ((exact / step).round() * step).to_fixed(0)
  } else {
    exact.to_fixed(1).trim_suffix(".0")
  }
}
