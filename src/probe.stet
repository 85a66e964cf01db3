// Decides where mistakes are worth a probe, which is a run of the bank over the edges after one.
import ./readings { Readings }

// The most edges, before a mistake and after it, that are needed to look into it.
pub const reach = 512

// How many mistakes a change has to save. If the timing doesn't show a change of speed, it takes
// many, or else a burst of bad parity would pass for a change from even to odd, and go unflagged.
pub table ChangeKind | evidence: Int {
  speed              | 4
  shape              | 24
}

// A size is a number of edges. The short probes find short sections, and the long one has room for
// the evidence that a change of shape needs.
pub table Probe | size: Size | looks_for: ChangeKind {
  shortest      | 24         | :speed
  short         | 48         | :speed
  medium        | 96         | :speed
  long          | reach      | :shape
}

// It's only made if it takes in this many mistakes.
pub fn Probe.evidence(self) -> Int { @looks_for.evidence }

// Probes of one size overlap by at most half, so noise takes a bounded time for each edge.
pub type Pacing {
  next_at: [Int; Probe.all.size] = [0; Probe.all.size],
  last_at: Int = -reach,
  // The edge where the latest run of probes began.
  pub readonly onset: Size = 0,
}

pub fn Pacing.new() -> Pacing { Pacing {} }

pub fn Pacing.allows(self, probe: Probe, at: Size) -> Bool { at >= @next_at[Int(probe)] }

// Notes that a probe is made from the edge `at`.
pub fn Pacing.record(edit self, probe: Probe, at: Size) {
  @next_at[Int(probe)] = at + probe.size / 2
  if at >= @last_at + reach { @onset = at }
  @last_at = at
}

// Tells from the readings alone that `first_change` would make no probe. A reading has at least two
// edges, so this can tell how many a probe could take in. It may raise a false alarm.
pub type Watch { count: Size = 0, recent: List<Mistakes> = [] }
type Mistakes { index: Size, count: Int }

// Once this many more readings have been quiet, no probe begins within `reach` edges of a place.
pub const quiet_readings = reach + 4

pub fn Watch.new() -> Watch { Watch {} }

// Takes the next readings.
pub fn Watch.stays_quiet(edit self, readings: Readings) -> Bool {
  for flagged in readings.flagged {
    index = @count + flagged.index
    @recent.retain(other => could_share_probe(other.index, index, reach))
    @recent.push(Mistakes { index, count: flagged.reading.mistakes() })
    for probe in Probe.all {
      total = @recent.sum(other => if could_share_probe(other.index, index, probe.size) {
        other.count
      } else {
        0
      })

      if total >= probe.evidence() { return false }
    }
  }

  @count += readings.size()
  true
}

// A probe at the beginning of a window can also count a word that started before it.
fn could_share_probe(earlier: Size, later: Size, probe_size: Size) -> Bool {
  later - earlier <= probe_size / 2
}
