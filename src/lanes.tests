import random
import ./frame { shapes }
import ./settings { Samples }

// Bit times near each limit, where whole samples fall exactly on the ties and the tolerance.
const round_units = [2000, 4000, 8000, 20_000, 252_000, 256_000, 999_996_000_000]

test "each lane does just what a receiver would" (seed: Int, idle: Polarity, was_high: Bool) {
  var rng = random.new(seed), at = 0
  units = round_units[rng.below(round_units.size)]
  bank = List.filled_by(rng.between(1, double + 4), _ => Settings {
    bit_time: BitTime(Samples.units(units + rng.below([1, 3, 4000][rng.below(3)]))),
    shape: shapes[rng.below(shapes.size)],
    idle,
  })

  // Runs are about a whole number of quarters of a bit, or else of bits.
  step = units / [1, 4][rng.below(2)]
  positions = List.filled_by(1 + rng.below([4, 40, 300][rng.below(3)]), _ => {
    at += max(rng.below(12) * step / 1000 + rng.between(-1, 1), 1)
    if rng.below(40) == 0 { at += 1 << 40 }
    at
  })

  stretch = Stretch { edges: positions[..positions.size - 1], was_high, end: at }
  wire = Wire(stretch, idle)
  framings = bank.map(framing_of)
  (tallies, strays) = (wire.tallies(framings), wire.first_strays(framings))
  rows = framings.chunks(width).map(row => wire.bit_edges(row))
  var mistakes = List<i32>()
  wire.count_mistakes(framings, edit mistakes)
  for i, settings in bank {
    expect mistakes[i] == tallies[i].bad_stops + tallies[i].timing_mistakes
    expect tallies[i].score(settings) == stretch.score(settings)

    var first_stray: Size? = none
    stretch.read(settings, reading => {
      if reading.stray_edges > 0 {
        first_stray = first_stray else stretch.index_at(reading.start)
      }
    })

    expect strays[i] == (first_stray else 0)

    var counts = [0.0; max_length], totals = [0.0; max_length]
    stretch.read(settings, reading => { counts[0] += F64(Int(reading.kind is not :glitch)) })

    stretch.each_edge_in_a_word(settings, (bit, offset) => {
      counts[bit] += 1.0
      totals[bit] += F64(offset)
    })

    expect rows[i / width].counts.map(lanes => lanes[i % width]) == counts[..]
    expect rows[i / width].totals.map(lanes => lanes[i % width]) == totals[..]
  }
}
