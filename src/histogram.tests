import random
import ./bench { record, scanned }
import ./make { Plan }
import ./settings { Samples }

fn is_close(estimate: BitTime, truth: BitTime) -> Bool {
  (estimate.units - truth.units).abs() <= truth.units / 50
}

test "an estimate is within 2% of the truth" (seed: Int, extra: u16, idle: Polarity) {
  var rng = random.new(seed)
  plan = Plan {
    bit_time: Samples.units(4000 + Int(extra)),
    idle,
    random_gap: 20.0,
    jitter: 5,
    seed,
  }

  estimates = bit_times(scanned(record(plan, rng.bytes(100)).samples).stretch(), idle)
  expect estimates.any(estimate => is_close(estimate, plan.bit_time))
}

test "runs that all have one length could be any number of bits" {
  samples = record(Plan { bit_time: 280, gap: 1000.0 }, [0, 0, 0]).samples
  expected: List<BitTime> = [2520, 1260, 840, 630, 504, 420, 360, 315, 280, 252]
  expect bit_times(scanned(samples).stretch(), :high) == expected
}

test "glitches and a break don't move the estimate" {
  samples = record(Plan { bit_time: 100 }, "The quick brown fox").samples
  noise = [u8(0xff), 0xef, 0xff, 0xe7, 0xff, 0xef, 0xff] + List.filled(500, u8(0))
  expect bit_times(scanned(noise + samples).stretch(), :high)[0] == 100
}

test "a driver that's slow to rise doesn't move the estimate" {
  scanner = scanned(record(Plan { bit_time: 100 }, "The quick brown fox").samples)
  stretch = scanner.stretch()
  late =
    List.filled_by(stretch.edges.size, i => stretch.edges[i] + 20 * Int(stretch.is_high_after(i)))
  expect is_close(bit_times(Stretch { ..stretch, edges: late }, :high)[0], 100)
}

test "there's no estimate from white noise, or without a whole run" {
  var rng = random.new(1)
  expect bit_times(scanned(rng.bytes(1000)).stretch(), :high) == []
  expect bit_times(Stretch { edges: [], was_high: true, end: 9 }, :high) == []
  expect bit_times(Stretch { edges: [5], was_high: true, end: 9 }, :high) == []
}
