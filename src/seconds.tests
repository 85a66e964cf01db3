import random
import ./plain/seconds as plain

test "a time has six decimals, and at least one digit before the point" {
  expect time_text(0, 1) == "0.000000"
  expect time_text(1667, 1_000_000) == "0.001667"
  expect time_text(96_000, 48_000) == "2.000000"
  expect time_text(604_800_011_458_333, 1_000_000_000) == "604800.011458"
}

test "a time is rounded to the nearest microsecond, with halves going up" {
  expect time_text(1, 3) == "0.333333" and time_text(2, 3) == "0.666667"
  expect time_text(499, 1_000_000_000) == "0.000000"
  expect time_text(1, 2_000_000) == "0.000001" and time_text(5, 2_000_000) == "0.000003"
  expect time_text(9_999_999_500, 1_000_000_000) == "10.000000"
}

test "no sample or rate is too large" {
  expect time_text(1 << 56, 1) == "72057594037927936.000000"
  expect time_text(1 << 56, 3) == "24019198012642645.333333"
  expect time_text(1 << 56, Int.max_value()) == "0.007813"
  expect time_text((1 << 56) - 1, Int.max_value()) == "0.007812"
}

test "a time is what long division gives" (seed: Int) {
  var rng = random.new(seed)
  sample = rng.below(1 << rng.below(57))
  rate = 1 + rng.below(1 << rng.below(63))
  expect time_text(sample, rate) == plain.time_text(sample, rate)
}
