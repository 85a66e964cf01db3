import random
import ./bench { any_settings, any_traffic, scanned, unpacked }
import ./receiver { Reading }
import ./settings { BitTime, Samples }

// A receiver whose clock is a little off sees edges on both sides of its tolerance.
fn mistuned(edit rng: random.Rng, settings: Settings, scale: Int = 1) -> Settings {
  units = settings.bit_time.units * scale * (1000 + rng.below(2) * rng.between(-50, 50)) / 1000
  Settings { ..settings, bit_time: BitTime(Samples.units(max(units, 2000))) }
}

fn expect_same_as_receiver(runner: Runner, whole: Stretch) {
  var expected = List<Reading>()
  whole.read(runner.score.settings, reading => expected.push(reading))
  if runner.keeps_readings { expect unpacked(runner.readings) == expected }
  expect runner.score == whole.score(runner.score.settings)
}

test "a runner reads edges as a receiver does, at any speed" (seed: Int) {
  var rng = random.new(seed)
  sent = any_settings(edit rng)
  scanner = scanned(any_traffic(edit rng, sent, 200))
  scale = [1, 1, 1, 7, 1_000_000][rng.below(5)]
  edges = scanner.stretch().edges.map(edge => edge * scale + rng.below(scale))
  whole = Stretch {
    edges,
    was_high: scanner.stretch().was_high,
    end: scanner.stretch().end * scale,
  }

  var runner = Runner(mistuned(edit rng, sent, scale), keeps_readings: true)
  piece_size = rng.between(1, [30, 1000][rng.below(2)])
  for first in 0..edges.size by piece_size { runner.receive(whole.part(first, piece_size)) }
  runner.finish(whole.end)
  expect_same_as_receiver(runner, whole)
}

test "a runner reads samples as a receiver reads their edges" (seed: Int) {
  var rng = random.new(seed)
  units = rng.between(4000, [4100, 12_000, 56_000][rng.below(3)])
  sent = Settings { ..any_settings(edit rng), bit_time: BitTime(Samples.units(units)) }
  samples = any_traffic(edit rng, sent, 400)
  scanner = scanned(samples)

  var runner = Runner(mistuned(edit rng, sent), keeps_readings: rng.below(2) == 0)
  var pattern = runner.stencil() else return
  var origin = 0, was_high = scanner.stretch().was_high
  for piece in samples.chunks(rng.between(1, [100, 10_000][rng.below(2)])) {
    runner.receive_samples(edit pattern, piece, origin, was_high)
    (origin, was_high) = (origin + 8 * piece.size, piece[piece.size - 1] >= 0x80)
  }

  runner.finish(origin)
  expect_same_as_receiver(runner, scanner.stretch())
}
