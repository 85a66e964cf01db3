import random
import ./bench { any_recording, any_settings, any_traffic, narrowed, plan_for, prose, record }
import ./make { Plan }
import ./pass { Pass }
import ./plain/commands as plain
import ./report { Report }
import ./settings { Polarity }

// Nothing is printed on the way, so the listing keeps it all.
fn printed(take pass: Pass, samples: [u8], is_raw: Bool, pace: Pace) -> plain.Printed {
  var job = Job { pass, report: Report(none), listing: Listing(is_raw) }
  job = run_on_file(
    job,
    samples.size,
    pace,
    (at, edit buffer) => buffer.copy_from(samples[at..at + buffer.size]),
    (edit _) => {},
  )
  job.finish()
  plain.Printed {
    output: job.listing.output,
    remarks: job.listing.remarks,
    has_trouble: job.listing.has_trouble,
  }
}

test "decoding in legs prints what the plain version does" (seed: Int, is_raw: Bool) {
  var rng = random.new(seed)
  settings = any_settings(edit rng)
  samples = any_traffic(edit rng, settings, 700)
    + any_recording(edit rng, 1, 20)
    + any_traffic(edit rng, settings, 300)
  pace = Pace { leg_words: [8, 100, 400][rng.below(3)] }
  expect printed(Pass.decoding(settings), samples, is_raw, pace)
    == plain.decode(samples, settings, is_raw)
}

test "a triggered recording decodes to its bytes, and just the first is flagged" (seed: Int) {
  var rng = random.new(seed)
  settings = any_settings(edit rng)
  values = narrowed(rng.bytes(rng.between(1, 60)), settings)
  plan = Plan { ..plan_for(settings), random_gap: F64(rng.below(3) * 4), seed }
  samples = record(plan, values).triggered().samples
  expect printed(Pass.decoding(settings), samples, true, Pace { leg_words: 8 }) == plain.Printed {
    output: values,
    remarks: ["           0  {values[0].hex(2)}  ! no start edge"],
    has_trouble: true,
  }
}

test "a recording that begins anywhere prints what the plain version does" (
  seed: Int,
  known_idle: Polarity?,
) {
  var rng = random.new(seed)
  settings = any_settings(edit rng)
  whole = any_traffic(edit rng, settings, [2, 8, 40][rng.below(3)])
  samples = whole[rng.below(whole.size / 2 + 1)..]
  expect printed(Pass.finding(known_idle), samples, false, Pace {})
    == plain.find(samples, false, known_idle)
  expect printed(Pass.decoding(settings), samples, false, Pace { leg_words: 8 })
    == plain.decode(samples, settings, false)
}

test "finding in long sections prints what the plain version does" {
  set_time_limit(120s)
  var rng = random.new(each(0..24))
  samples = any_recording(edit rng, devices: 2, max_words: 7000)
  pace = Pace { quiet_windows: 1, leg_words: [30, 300, 1000][rng.below(3)] }
  expect printed(Pass.finding(), samples, false, pace) == plain.find(samples, false)
}

test "a cruise hands back in time for a change, wherever that falls in a window" {
  set_time_limit(120s)

  // Each U has ten edges, so the third window begins at word 1,433.
  count = 1400 + 20 * each(0..16)
  plan = Plan { bit_time: 9, random_gap: 3.0, change: [(count, 27)], bad_stop: [count - 70] }
  samples = record(plan, List.filled(count, u8('U')) + prose).samples
  pace = Pace { quiet_windows: 1, leg_words: 20 }
  expect printed(Pass.finding(), samples, false, pace) == plain.find(samples, false)
}

test "a rival is retired during a cruise, though the chosen receiver later makes more mistakes" {
  // As 7N1, each A has a bad stop bit.
  faults = each(63, 64)
  values = List.filled_by(14_000, i => if i >= 3000 and i % 20 == 0 and i < 3000 + 20 * faults {
    u8('A')
  } else {
    u8(128 + i % 7)
  })

  plan = Plan { bit_time: 6, gap: 12.0, bad_stop: List.filled_by(70, i => Size(6000 + 100 * i)) }
  samples = record(plan, values).samples
  expected = plain.find(samples, true)
  expect expected.remarks.any(line => line.starts_with("Fits as well: 7N1")) == (faults < 64)
  expect printed(Pass.finding(), samples, true, Pace { quiet_windows: 1, leg_words: 300 })
    == expected
}

test "scouts find the sections that the plain version does" {
  set_time_limit(120s)
  var rng = random.new(each(0..6))
  samples = any_recording(edit rng, devices: 20, max_words: 1500)
  pace = Pace { short_sections: 1, scout_bytes: [15_000, 30_000][rng.below(2)] }
  expect printed(Pass.finding(), samples, false, pace) == plain.find(samples, false)
}

test "scouts keep to the polarity that was given" {
  set_time_limit(120s)
  var plan = Plan { bit_time: 9 }
  for i in 1..12 {
    plan.change.push((600 * i, if i % 2 == 0 { 9 } else { 5.5 }))
  }

  // Each U reads as well either way up.
  samples = record(plan, List.filled(7200, u8('U'))).samples
  pace = Pace { short_sections: 1, scout_bytes: 15_000 }
  found = printed(Pass.finding(:low), samples, true, pace)
  expect found == plain.find(samples, true, known_idle: :low)
  expect found.remarks.count(line => line.starts_with("From sample")) == 12
  expect not found.remarks.any(line => line.contains("idle high"))
}

test "scouts follow a board that keeps rebooting, and a cruise takes over when it stops" {
  set_time_limit(120s)
  var plan = Plan { bit_time: 9 }
  for i in 1..24 {
    plan.change.push((600 * i, if i % 2 == 0 { 9 } else { 5.5 }))
  }

  samples = record(plan, List.filled(350, copy prose).join("")).samples
  pace = Pace { quiet_windows: 2, leg_words: 300, short_sections: 2, scout_bytes: 25_000 }
  expect printed(Pass.finding(), samples, true, pace) == plain.find(samples, true)
}

test "after a cruise, rivals are checked at the same edges as they would have been" {
  set_time_limit(120s)

  // 7N1 is 64 mistakes behind for just 70 words, so it matters whether a check falls among them.
  first = 3000 + 40 * each(0..4)
  last = first + 20 * 63
  values = List.filled_by(12_000, i => if first <= i <= last and i % 20 == 0 {
    u8('A')
  } else {
    u8(128 + i % 7)
  })

  bad_stop = List.filled_by(70, i => Size(last + 70 + 100 * i))
  samples = record(Plan { bit_time: 6, gap: 12.0, bad_stop }, values).samples
  pace = Pace { quiet_windows: 1, leg_words: each(130, 300, 470) }
  expect printed(Pass.finding(), samples, true, pace) == plain.find(samples, true)
}
