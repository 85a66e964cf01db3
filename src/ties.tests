// Rule 3, checked against a search of its own, which shares nothing with the bank or src/plain.
import random
import ./bench { narrowed, plan_for, prose, record, scanned }
import ./finder { Event, Finder }
import ./frame { Shape, shapes }
import ./hints { Hints }
import ./make { Plan }
import ./settings { BitTime, Polarity, Samples, Settings }
import ./stretch { Score, Stretch }

// Returns the chosen settings' score and then the ties, for a recording that has one section.
fn listed_for(whole: Stretch) -> List<Score> {
  var finder = Finder(Hints()), events = List<Event>()
  used = finder.add(whole, edit events)
  finder.finish(whole.part(used, whole.edges.size), edit events)
  [summary] = events.filter_map(event => if event is :closed(closed) { closed } else { none })
    else panic("expected one section")
  [summary.chosen] + summary.ties
}

// Tries every shape and polarity at one speed, on the whole recording.
fn expect_all_listed(whole: Stretch, listed: [Score], bit_time: BitTime, percent: Int) {
  for shape in shapes {
    for idle in Polarity.all {
      score = whole.score(Settings { bit_time, shape, idle })
      if score.words == 0 or score.mistakes > listed[0].mistakes { continue }
      expect listed.any(other => {
        Settings { ..other.settings, bit_time } == score.settings
          and 100 * (other.settings.bit_time.units - bit_time.units).abs()
            <= percent * bit_time.units
      })
    }
  }
}

test "every shape and polarity that does as well at the chosen speed is listed, and no worse one" (
  seed: Int,
  shape: Shape,
  idle: Polarity,
) {
  expect_ties_listed(seed, shape, idle)
}

test "a longer word is listed, though its own timing is thrown by the next word's start edge" {
  expect_ties_listed(40, Shape { data_bits: 5, parity: :unchecked }, :high)
}

fn expect_ties_listed(seed: Int, shape: Shape, idle: Polarity) {
  var rng = random.new(seed)
  units = 4000 + rng.below([1000, 10_000, 60_000][rng.below(3)])
  truth = Settings { bit_time: BitTime(Samples.units(units)), shape, idle }
  size = rng.between(1, 9)
  pattern = if rng.below(2) == 0 { rng.bytes(size) } else { copy prose[..2 * size] }
  values = narrowed(List.filled(rng.between(1, 8), pattern).join(""), truth)

  // After a gap of a little over half a bit, a longer word only just ends before the next begins.
  gap = [0.0, 0.2, 0.55, 0.6, 0.7, 1.0, 1.6, 2.0, 3.3, 20.0][rng.below(10)]
  scanner = scanned(record(Plan { ..plan_for(truth), gap }, values).samples)
  listed = listed_for(scanner.stretch())
  expect_all_listed(scanner.stretch(), listed, listed[0].settings.bit_time, percent: 2)
  for score in listed {
    expect score == scanner.stretch().score(score.settings) and score.mistakes <= listed[0].mistakes
    expect listed.count(other => other.settings == score.settings) == 1
  }
}

test "whatever byte is repeated, the ties at whole multiples of its speed are listed" {
  set_time_limit(120s)
  gap = each(0.0, 12.0)
  for value in 0..256 {
    scanner = scanned(record(Plan { bit_time: 60, gap }, List.filled(4, u8(value))).samples)
    listed = listed_for(scanner.stretch())
    for multiple in 1..=6 {
      bit_time = BitTime(Samples.units(60_000 / multiple))
      expect_all_listed(scanner.stretch(), listed, bit_time, percent: 2)
    }
  }
}

fn expect_truth_listed(samples: [u8], plan: Plan) {
  scanner = scanned(samples)
  expect listed_for(scanner.stretch())
    .any(score => score.settings.shape == plan.shape and score.settings.idle == plan.idle)
}

test "text that idles low is listed that way up, though it's printed upside down" {
  plan = Plan { bit_time: 8, idle: :low, margin: 2.0 }
  samples = record(plan, "RWC\nMNNR*$.3RRR7$*$\n".repeat(3)).samples
  expect_truth_listed(samples[..samples.size - 2], plan)
}

test "a clean recording's true shape and polarity are listed, with little or no pause around it" {
  set_time_limit(120s)
  var rng = random.new(each(0..400))
  truth = Settings {
    bit_time: BitTime(Samples.units(4000 + rng.below([2000, 30_000][rng.below(2)]))),
    shape: shapes[rng.below(shapes.size)],
    idle: Polarity.all[rng.below(2)],
  }

  size = [2, 5, 15, 60][rng.below(4)]
  pattern = if rng.below(2) == 0 {
    rng.bytes(rng.between(1, 4))
  } else {
    copy prose[rng.below(20)..]
  }

  values = narrowed(List.filled_by(size, i => pattern[i % pattern.size]), truth)
  margin = F64(rng.between(1, 16)) / 4.0
  plan = Plan { ..plan_for(truth), margin, gap: [0.0, 0.0, 0.3, 1.0][rng.below(4)] }
  recording = record(plan, values)
  expect_truth_listed(recording.samples, plan)
  expect_truth_listed(recording.triggered().samples, plan)
}
