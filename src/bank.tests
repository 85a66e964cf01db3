import random
import ./bench { edges_of, is_close, narrowed, plan_for, prose, record }
import ./frame { usual_shape }
import ./make { Plan }
import ./settings { Samples }

const usual = Expected { shape: usual_shape, idle: :high }

fn fit_of(samples: [u8], expected: Expected = usual) -> Fit? {
  fit(Stretch { edges: edges_of(samples), end: 8 * samples.size }, expected)
}

fn choice(plan: Plan, values: [u8], expected: Expected = usual) -> Text {
  found = fit_of(record(plan, values).samples, expected) else return "none"
  "{found.chosen.settings.shape} {found.chosen.mistakes}"
}

fn shape(name: Str) -> Shape { Shape.read(name) else panic("no such shape") }

test "varied data gives the true settings" (seed: Int, extra: u16, shape: Shape, idle: Polarity) {
  var rng = random.new(seed)
  truth = Settings { bit_time: Samples.units(4000 + Int(extra)), shape, idle }
  plan = Plan { ..plan_for(truth), random_gap: F64(rng.below(3) * 8), seed }
  found = try fit_of(record(plan, narrowed(rng.bytes(60), truth)).samples)
  expect is_close(found.chosen.settings, truth) and found.chosen.mistakes == 0
}

test "one bad word doesn't let a laxer shape hide it" {
  expect choice(Plan { bit_time: 10, shape: shape("7E1"), bad_parity: [20] }, prose) == "7E1 1"
  expect choice(Plan { bit_time: 10, shape: shape("7N1"), gap: 2.0, bad_stop: [20] }, prose)
    == "7N1 1"
}

test "a few values that happen to have even parity don't make it 7E1" {
  expect choice(Plan { bit_time: 10 }, "ABBA") == "8N1 0"
  expect choice(Plan { bit_time: 10 }, "{"0".repeat(200)}1") == "8N1 0"
}

test "the expected shape needs no such evidence" {
  plan = Plan { bit_time: 10, shape: shape("7E1") }
  expect choice(plan, "ABBA", Expected { ..usual, shape: plan.shape }) == "7E1 0"
}

test "a letter that's followed by a gap isn't taken for two short words" {
  expect choice(Plan { bit_time: 10, gap: 30.0 }, "abcdefghijklmnopqrstuvwxyz") == "8N1 0"
}

test "runs of random lengths fit no settings" {
  var rng = random.new(1), at = 0
  edges = List.filled_by(500, i => {
    at += rng.between(20, 400)
    Edge { at, is_high: i % 2 == 0 }
  })

  expect fit(Stretch { edges, end: at + 1 }, usual) is none
}

test "three quarters of the bit time isn't chosen for making a more usual shape" {
  var rng = random.new(1)
  plan = Plan { bit_time: 6, shape: shape("6N1"), gap: 16.0 }
  expect choice(plan, rng.bytes(60).map(value => value % 64)) == "6N1 0"
}
