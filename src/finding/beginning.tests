// Recordings that begin with a short pause, with a start bit, or inside a word.
import random
import ../bench { prose, readings_of, record, shape }
import ./findings { expect_read_as_sent, find, names }
import ../frame { usual_shape }
import ../make { Plan }
import ./traffic { any_text, any_text_plan }

// A recording that's triggered by the first word has only a little of the pause before it.
fn expect_read_from_the_first_word(plan: Plan, values: [u8]) {
  recording = record(plan, values)
  pause = record(Plan { ..plan, margin: 16.0 }, []).samples
  findings = find(recording.samples + pause)
  expect findings.unreadable == []
  expect findings.readings == recording.sent
}

test "a pause before the first word counts, though some slower words would outlast it" {
  plan = Plan { bit_time: 4, shape: shape("5E1"), idle: :low, gap: 0.5 }
  recording = record(plan, List.filled_by(49, i => if i % 7 == 0 { u8(6) } else { 0 }))
  findings = find(recording.samples)
  expect findings.starts == [recording.starts[0]] and findings.summaries[0].chosen.mistakes == 0
}

test "a wire that idles low is read from its first word, though the pause before that is short" {
  plan = Plan { bit_time: 10, idle: :low, margin: 4.0 }
  expect_read_from_the_first_word(plan, List.filled_by(256, i => u8(i)))
  expect_read_from_the_first_word(plan, prose)
}

test "clean text is read in full, however short the pause before it" {
  set_time_limit(120s)
  var rng = random.new(each(0..400))
  plan = Plan { ..any_text_plan(edit rng), margin: F64(rng.between(1, 48)) / 4.0 }
  expect_read_from_the_first_word(plan, any_text(edit rng, 150))
}

test "a short pause isn't taken for a start bit, though a bad word makes that fit as well" {
  plan = Plan { bit_time: 8, margin: each(2.0, 3.0, 4.0), bad_stop: [each(2..5)] }
  expect_read_as_sent(plan, "Hello")
}

test "a triggered recording is read from sample 0, and just that word is flagged" {
  set_time_limit(120s)
  var rng = random.new(each(0..200))
  var plan = any_text_plan(edit rng)
  values = any_text(edit rng, [8, 15, 60][rng.below(3)])

  // A few words may be too alike to show that they have parity.
  if values.size < 60 { plan.shape = usual_shape }
  recording = record(plan, values).triggered()
  findings = find(recording.samples)
  expect findings.starts == [0] and findings.unreadable == []
  expect findings.readings == recording.sent
}

test "a recording can begin and end in the middle of a word" {
  samples = record(Plan { bit_time: 16, random_gap: 8.0 }, prose).samples
  findings = find(samples[each(35, 40, 45)..samples.size - 40])
  expect findings.summaries.map(names) == ["8N1 high"]
  expect findings.values().contains(prose[4..prose.size - 1])
  expect findings.readings[findings.readings.size - 1].kind is :cut_short
}

test "a recording that begins inside unbroken text is read in step, and the right way up" {
  recording = record(Plan { bit_time: 8, margin: 0.0 }, concat([prose, prose]))

  // Each byte of the recording is one bit on the wire.
  for cut in 1..60 {
    findings = find(recording.samples[cut..recording.samples.size - 1])
    whole_words = prose[cut / 10 + 1..]
    expect findings.summaries.map(summary => summary.chosen.settings.idle) == [:high]
    expect findings.values().contains(whole_words[3..])
    expect findings.summaries[0].chosen.mistakes == 0
  }
}

test "a recording that begins inside a word has a flag at sample 0, or says what it passed over" {
  set_time_limit(120s)
  var rng = random.new(each(0..200))
  plan = any_text_plan(edit rng)
  recording = record(plan, any_text(edit rng, [8, 15, 60][rng.below(3)]))
  cut = recording.starts[0] + rng.below(9 * plan.bit_time.units / 1000)
  samples = recording.samples[cut / 8..]
  findings = find(samples)
  chosen = findings.summaries[0].chosen
  if findings.starts[0] == 0 {
    expect findings.readings[0].start == 0 and findings.readings[0].has_no_start_edge
  } else if (samples[0] & 1 == 1) != chosen.settings.idles_high() {
    // Reading from sample 0 has to be worse.
    [(0, end)] = findings.unreadable else panic("expected a partial word")
    from_0 = readings_of(samples, chosen.settings)
    expect end == findings.starts[0] and from_0.sum(reading => reading.mistakes()) > chosen.mistakes
  }
}
