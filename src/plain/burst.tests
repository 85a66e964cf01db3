// The plain version of ../burst.stet, which the tuned one has to agree with.
import ./receiver { Reading, nearest_bit }
import ../settings { Settings }
import ./stretch { Stretch }

pub const max_mistakes = 12

// Whether the same settings hold before and after the word at the edge `trouble`, within 512 edges,
// and make nothing worse than twelve bad stop bits or parities in between.
pub fn is_in_burst(
  stretch: Stretch,
  trouble: Size,
  settings: Settings,
  readings: [Reading],
  goes_on: Bool,
) -> Bool {
  (first, end) = (max(trouble - 512, 0), min(trouble + 512, stretch.edges.size))
  bad = readings.filter(reading => {
    reading.mistakes() > 0
      and reading.start >= stretch.edges[first].at
      and stretch.index_at(reading.start) < end
  })

  // The nth gap comes just before the nth bad word, and there's one more after the last.
  bounds = [first] + bad.map(reading => Int(stretch.index_at(reading.start))) + [end]
  holds_in_gap = List.filled_by(bad.size + 1, n => {
    is_before_framing = n < bad.size and bad[n].timing_mistakes() == 0
    needed = if n < bad.size and bounds[n] == 0 { 0 } else if is_before_framing { 32 } else { 12 }
    gap = stretch.part(bounds[n], bounds[n + 1] - bounds[n])
    edges_that_show_speed(gap, settings).any(edge => edge + needed < gap.edges.size)
  })

  up_to_trouble = bounds[1..].count(bound => bound <= trouble)
  before = holds_in_gap[..up_to_trouble].find_last_where(holds => holds)
  after = holds_in_gap[up_to_trouble..].find(true) else return false
  if before is none and not (first == 0 and goes_on) { return false }
  burst = bad[(before else 0)..up_to_trouble + after]
  burst.all(reading => reading.timing_mistakes() == 0)
    and burst.sum(reading => reading.mistakes()) <= max_mistakes
}

// Whether the settings make at most twelve mistakes up to the last edge that shows their speed.
pub fn precedes_slowdown(probe: Stretch, settings: Settings) -> Bool {
  last = edges_that_show_speed(probe, settings).last() else return false
  probe.part(0, last).score(settings).mistakes <= max_mistakes
}

// Each ends an active run of one bit, or one that has no factor in common with the run before it.
fn edges_that_show_speed(stretch: Stretch, settings: Settings) -> List<Size> {
  var found = List<Size>(), earlier = 0
  for i in 1..stretch.edges.size {
    if stretch.edges[i].is_high != settings.idles_high() { continue }
    run = stretch.edges[i].at - stretch.edges[i - 1].at
    bits = if run < settings.word_samples() { nearest_bit(run, settings.bit_time) } else { 0 }
    if i >= 3 and (bits == 1 or (earlier > 1 and earlier.gcd(bits) == 1)) { found.push(i) }
    earlier = bits
  }

  found
}
