import random
import ./bench { any_recording, is_close, narrowed, plan_for, prose, record, scanned, shape }
import ./frame { usual_shape }
import ./make { Plan }
import ./plain/bank as plain_bank
import ./plain/commands as plain
import ./plain/stretch as plain_stretch
import ./settings { Samples }

const usual = Format { shape: usual_shape, idle: :high }

fn fit_of(samples: [u8], expected: Format = usual) -> Fit? {
  fit(scanned(samples).stretch(), Hints { expected, known_idle: none })
}

fn choice(plan: Plan, values: [u8], expected: Format = usual) -> Text {
  found = fit_of(record(plan, values).samples, expected) else return "none"
  "{found.chosen.settings.shape} {found.chosen.mistakes}"
}

test "varied data gives the true settings" (seed: Int, extra: u16, shape: Shape, idle: Polarity) {
  var rng = random.new(seed)
  truth = Settings { bit_time: Samples.units(4000 + Int(extra)), shape, idle }
  plan = Plan { ..plan_for(truth), random_gap: F64(rng.below(3) * 8), seed }
  found = try fit_of(record(plan, narrowed(rng.bytes(60), truth)).samples)
  expect is_close(found.chosen.settings, truth) and found.chosen.mistakes == 0
  expect found.scores.all(score => found.scores.count(other => other == score) == 1)
}

test "one bad word doesn't let a laxer shape hide it" {
  expect choice(Plan { bit_time: 10, shape: shape("7E1"), bad_parity: [20] }, prose) == "7E1 1"
  expect choice(Plan { bit_time: 10, shape: shape("7N1"), gap: 2.0, bad_stop: [20] }, prose)
    == "7N1 1"
}

test "a few values that happen to have even parity don't make it 7E1" {
  expect choice(Plan { bit_time: 10 }, "ABBA") == "8N1 0"
  expect choice(Plan { bit_time: 10 }, "{"0".repeat(200)}1") == "8N1 0"
}

test "the expected shape needs no such evidence" {
  plan = Plan { bit_time: 10, shape: shape("7E1") }
  expect choice(plan, "ABBA", Format { ..usual, shape: plan.shape }) == "7E1 0"
}

test "a letter that's followed by a gap isn't taken for two short words" {
  expect choice(Plan { bit_time: 10, gap: 30.0 }, "abcdefghijklmnopqrstuvwxyz") == "8N1 0"
}

test "runs of random lengths fit no settings" {
  var rng = random.new(1), at = 0
  edges = List.filled_by(500, _ => {
    at += rng.between(20, 400)
    at
  })

  expect fit(Stretch { edges, was_high: false, end: at + 1 }, Hints()) is none
}

test "three quarters of the bit time isn't chosen for making a more usual shape" {
  var rng = random.new(1)
  plan = Plan { bit_time: 6, shape: shape("6N1"), gap: 16.0 }
  expect choice(plan, rng.bytes(60).map(value => value % 64)) == "6N1 0"
}

test "a few varied words among many plain ones give the bit time" (seed: Int) {
  expect_sparse_words_read(seed)
}

test "they do even if none of them has a stray edge at the histogram's estimate" {
  expect_sparse_words_read(22574)
}

test "they do even if the first of them fits several bit times" { expect_sparse_words_read(-256) }

test "a shorter word that cuts them in two is no stricter reading" {
  expect_sparse_words_read(Int.min_value())
}

test "ten values with even parity don't make the eleventh a bad word" {
  expect_sparse_words_read(37096)
}

fn expect_sparse_words_read(seed: Int) {
  // Each word is just 43 samples, so every start bit is rounded the same way.
  var rng = random.new(seed)
  values = List.filled_by(400, i => if i % 40 == 39 { u8(rng.below(256)) } else { 0xff })
  found = fit_of(record(Plan { bit_time: 4.3, margin: 16.0 + rng.float() }, values).samples)
    else panic("nothing fits")

  // Ten random values can all have the same parity or top bit, and then seven bits fit as well.
  truth = Settings { bit_time: 4.3, shape: usual_shape, idle: :high }
  expect found.chosen.mistakes == 0
  expect found.scores.any(score => is_close(score.settings, truth) and score.mistakes == 0)
}

test "the whole bank has the plain version's settings and scores" (seed: Int) {
  var rng = random.new(seed)
  max_words = [5, 15, 50][rng.below(3)]
  samples = any_recording(edit rng, devices: 2, max_words: max_words)
  whole = plain_stretch.Stretch { edges: plain.edges_of(samples), end: 8 * samples.size }
  expect fit_of(samples).map(found => "{(found.chosen, found.scores, found.edge_count)}")
    == plain_bank.fit(whole, usual, none)
      .map(found => "{(found.chosen, found.scores, found.edge_count)}")
}
