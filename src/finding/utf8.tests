// Rule 8. The top bits of UTF-8 can pass for stop bits, and 7-bit words can pass for UTF-8.
import random
import ../bench { prose, record, shape }
import ./findings { expect_no_false_section, expect_read_as_sent, find, names }
import ../frame { usual_shape }
import ../make { Plan }
import ./traffic { any_text_plan, any_utf8, slower_line }

test "Chinese in UTF-8 keeps its top bits, and 7N1 is listed" {
  values = "温度传感器初始化完成"
  findings = find(record(Plan { bit_time: 10 }, values).samples)
  expect findings.values() == values.bytes
  expect findings.summaries.map(names) == ["8N1 high, 7N1 high"]
}

test "UTF-8 is read as it was sent, whatever its script, its length and its gaps" {
  set_time_limit(120s)
  var rng = random.new(each(0..200))
  var plan = Plan { ..any_text_plan(edit rng), shape: usual_shape }
  values = any_utf8(edit rng, [2, 5, 12, 40, 250][rng.below(5)])
  if values.size >= 40 and rng.below(2) == 0 { plan.bad_stop.push(rng.below(values.size)) }
  expect_read_as_sent(plan, values)
}

test "UTF-8 keeps its top bits, though the section before it had seven data bits" {
  set_time_limit(120s)
  var rng = random.new(each(0..40))
  plan = Plan { bit_time: 30, shape: shape(each("7N1", "7E1")), gap: 1.0 }
  values = any_utf8(edit rng, 40)
  samples = record(plan, prose).samples + record(Plan { bit_time: 11 }, values).samples
  expect find(samples).values() == concat([prose, values])
}

test "UTF-8 keeps its top bits, though a character is cut off at each end" {
  values = "😀温度传感器初始化完成😀".bytes
  expect_read_as_sent(Plan { bit_time: 10 }, values[each(1..4)..values.size - each(1..4)])
}

test "UTF-8 keeps its top bits, though a word beside a change is read at the wrong speed" {
  (before, after) = ("温度传感器初始化完成连", "温度传感器初始化完成")
  plan = Plan { bit_time: 10, gap: 30.0, change: [(before.size, 20)] }
  values = find(record(plan, before + after).samples).values()
  expect values.starts_with(before.bytes[..before.size - 1]) and values.ends_with(after)
}

test "UTF-8 keeps its top bits, though two words beside a change are read at the wrong speed" {
  misread = concat(["温度传感器初始化完成".repeat(2), [0xfe, 0xfe]])
  plan = Plan { bit_time: 10, change: [(misread.size, 33)] }
  expect_read_as_sent(plan, concat([misread, "U", prose]))
}

test "UTF-8 keeps its top bits, though the speed changes just before the last edge that's fitted" {
  before = "温度传感器初始化完成".repeat(13) + "温度"
  expect_no_false_section(Plan { bit_time: 8.681, change: [(396, 17.361)] }, before + slower_line)
}

test "7N1 that's UTF-8 only without its first word stays 7N1" {
  expect_read_as_sent(Plan { bit_time: 7, shape: shape("7N1"), gap: 2.0 }, "377 c25d7\nc 2b,")
}

test "a change of speed in 7N1 is found at its word, though the next few pass for UTF-8" {
  plan = Plan { bit_time: 16, shape: shape("7N1"), gap: 1.0, change: [(22, 8)] }
  expect_read_as_sent(plan, "The quick brown fox 0.d67e30d59e5c")
}

test "a character that's cut off doesn't make 7E1 pass for UTF-8" {
  // With even parity, just the first and last of these have a top bit.
  expect_read_as_sent(Plan { bit_time: 10, shape: shape("7E1") }, "10356ABDGHKMNPSUVYZE")
}
