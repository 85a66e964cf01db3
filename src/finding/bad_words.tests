// Rules 2 and 15. Bad stop bits and parities are flagged, alone or in a burst, and open no section.
import random
import ../bench { narrowed, plan_for, shape }
import ./findings { expect_no_false_section, expect_read_as_sent }
import ../frame { Shape }
import ../make { Plan }
import ../settings { Polarity, Samples, Settings }
import ./traffic { any_log, any_other_bit_time, any_text, any_text_plan, words_from }

fn expect_damage_flagged(seed: Int, extra: u16, shape: Shape, idle: Polarity) {
  var rng = random.new(seed)
  truth = Settings { bit_time: Samples.units(4000 + Int(extra) / 4), shape, idle }
  values = narrowed(rng.bytes(150), truth)
  bad_stop = List.filled_by(3, _ => Size(rng.below(150)))
  bad_parity = List.filled_by(if shape.has_parity() { 3 } else { 0 }, _ => Size(rng.below(150)))
  plan = Plan { ..plan_for(truth), random_gap: F64(rng.below(3) * 4), seed, bad_stop, bad_parity }
  expect_read_as_sent(plan, values)
}

// Damages some words, from `first` on, that are `step` apart.
fn add_burst(edit plan: Plan, edit rng: random.Rng, first: Size, count: Size, step: Size) {
  parity_share = if plan.shape.has_parity() { rng.below(3) } else { 0 }
  for i in 0..count {
    edit faults = if rng.below(2) < parity_share { plan.bad_parity } else { plan.bad_stop }
    faults.push(first + i * step)
  }
}

test "damaged words are flagged, though the settings had to be found" (
  seed: Int,
  extra: u16,
  shape: Shape,
  idle: Polarity,
) {
  expect_damage_flagged(seed, extra, shape, idle)
}

test "two bad words among the first six don't get a section of their own" {
  expect_damage_flagged(4002, 13032, shape("8E1"), :low)
}

test "a bad word doesn't get typed letters read as two short words each" {
  plan = Plan { bit_time: 10, gap: 30.0 }
  expect_read_as_sent(Plan { ..plan, bad_stop: [4] }, "hello world this is typed text")
  expect_read_as_sent(
    Plan { ..plan, shape: shape("8E1"), bad_parity: [4] },
    "temperature is normal and the fan is on",
  )
}

test "damaged words are flagged in text, whatever its alphabet and its gaps" {
  set_time_limit(120s)
  var rng = random.new(each(0..300))
  var plan = any_text_plan(edit rng)
  for _ in 0..rng.between(1, 4) {
    is_parity = plan.shape.has_parity() and rng.below(2) == 0
    edit faults = if is_parity { plan.bad_parity } else { plan.bad_stop }
    faults.push(rng.below(150))
  }

  expect_read_as_sent(plan, any_text(edit rng, 150))
}

test "bad stop bits among zeros don't pass for a change of speed" {
  plan = Plan { bit_time: 10, gap: 20.0, bad_stop: words_from(221, 4) }
  expect_no_false_section(plan, "0x80000000 OK 2.4.1 quick fox\r\n".repeat(10))
}

test "bad stop bits among zeros don't turn the rest into 5N1" {
  expect_no_false_section(
    Plan { bit_time: 10, gap: 20.0, bad_stop: words_from(634, 7) },
    "kernel loading root ready root 0x80000000\r\n".repeat(18),
  )
  expect_no_false_section(
    Plan { bit_time: 10, gap: 20.0, bad_stop: words_from(10, 4) },
    "error 0x80000000 mount DRAM:\r\n".repeat(each(5, 60)),
  )
}

test "a burst of bad parity doesn't make a line that's repeated in 7E1 pass for 8N1" {
  plan = Plan { bit_time: 10, shape: shape("7E1"), bad_parity: words_from(70, each(4, 12)) }
  expect_no_false_section(plan, "kernel init done\r\n".repeat(each(6, 10)))

  // This has just the ten values that parity needs.
  expect_no_false_section(plan, "kernel init\r\n".repeat(10))
}

test "up to twelve bad words amid steady text are each flagged, and open no section" {
  set_time_limit(120s)
  var rng = random.new(each(0..400))
  var plan = any_text_plan(edit rng)
  values = any_log(edit rng, [160, 160, 700][rng.below(3)])

  // It begins on a new line, or anywhere.
  anywhere = rng.between(30, values.size - 100)
  line_end = values[anywhere..].find('\n') else panic("no line is that long")
  first = anywhere + [0, min(line_end + 1, 50)][rng.below(2)]
  (count, step) = (rng.between(1, 12), [1, 1, 3][rng.below(3)])
  add_burst(edit plan, edit rng, first, count, step)
  expect_no_false_section(plan, values)
}

test "bad parity before a change of speed doesn't open a section of 8N1" {
  plan = Plan { bit_time: 10, shape: shape("7E1"), gap: 5.0, bad_parity: [85], change: [(100, 20)] }
  expect_no_false_section(plan, "kernel init done\r\n".repeat(10))
}

test "bad words before a change of speed are each flagged, and open no section of their own" {
  set_time_limit(120s)
  var rng = random.new(each(0..120))
  var plan = Plan { ..any_text_plan(edit rng), gap: [0.0, 5.0, 5.0, 20.0][rng.below(4)] }
  if rng.below(2) == 0 { plan.shape = shape(["7E1", "7O1", "8O1"][rng.below(3)]) }

  // A word with few edges can be good at both speeds, so those beside the change have many.
  before = concat([any_log(edit rng, 120), "U"])
  plan.change.push((before.size, any_other_bit_time(edit rng, plan)))
  count = [1, rng.between(2, 12)][rng.below(2)]
  first = before.size - count - rng.between(8, 30)
  add_burst(edit plan, edit rng, first, count, step: 1)
  expect_no_false_section(plan, concat([before, "U", any_log(edit rng, 100)]))
}

test "a few bad words just before a change of speed don't get a shape of their own" {
  plan = Plan { bit_time: 8.681, gap: 5.0, bad_stop: words_from(88, 11), change: [(100, 14.324)] }
  expect_no_false_section(plan, "DRAM: error sensor MiB ======\r\n".repeat(6))
}
