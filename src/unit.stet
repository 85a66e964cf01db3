// What positions are shown in.
import ./sample_rate { SampleRate }
import ./seconds { has_time_for_each_sample, time_text }

pub type Unit = samples | seconds(SampleRate)

// Returns a position as it's given in a sentence.
pub fn Unit.place(self, sample: Size) -> Text {
  match self {
    :samples => "sample {sample}"
    :seconds(rate) => "{time_text(sample, rate)} s"
  }
}

// The word "sample" is only said once.
pub fn Unit.span(self, start: Size, end: Size) -> Text {
  "{@place(start)} to {@place(end).trim_prefix("sample ")}"
}

// Whether a position says just which sample it's of.
pub fn Unit.is_exact(self) -> Bool {
  match self {
    :samples => true
    :seconds(rate) => has_time_for_each_sample(rate)
  }
}
