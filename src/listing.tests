import random
import ./plain/seconds as plain
import ./sample_rate { SampleRate }

fn lines_of(listing: Listing) -> List<Text> {
  listing.output.utf8_lossy().lines().map(line => copy line) + listing.remarks
}

test "good words go sixteen to a row, which begins with its first word's position" {
  var listing = Listing(is_raw: false)
  for i, value in "Hello, world.\r\n\0~!".bytes { listing.add(Reading { start: 100 * i, value }) }
  listing.end_row()
  expect lines_of(listing) == [
    "           0  48 65 6c 6c 6f 2c 20 77 6f 72 6c 64 2e 0d 0a 00  Hello, world....",
    "        1600  7e 21                                            ~!",
  ]
  expect not listing.has_trouble
}

test "a position that's wider than its column is printed whole" {
  expect flag(Reading { start: 1 << 50, kind: :glitch }) == "1125899906842624  --  ! glitch"
}

test "a time takes a position's place, and a long one pushes its line along" {
  var listing = Listing(is_raw: false, :seconds(1000))
  for start in [5, 99_999_999, 100_000_000] {
    listing.add(Reading { start, value: 'A' })
    listing.end_row()
  }

  listing.add(Reading { start: 100_000_020, kind: :glitch })
  expect lines_of(listing) == [
    "    0.005000  41                                               A",
    "99999.999000  41                                               A",
    "100000.000000  41                                               A",
    "100000.020000  --  ! glitch",
  ]
}

test "a bad stop bit or parity is given its sample too, where several samples share a time" {
  word = Reading { start: 3_000_001, value: 'A' }
  expect flag(Reading { ..word, has_bad_stop: true }, :seconds(1_000_000))
    == "    3.000001  41  ! bad stop bit"
  expect flag(Reading { ..word, has_bad_stop: true }, :seconds(1_000_001))
    == "    2.999998  41  ! bad stop bit (sample 3000001)"
  expect flag(Reading { ..word, has_bad_parity: true, stray_edges: 1 }, :seconds(1_000_000_000))
    == "    0.003000  41  ! bad parity, bad timing (sample 3000001)"
  expect flag(Reading { ..word, stray_edges: 1 }, :seconds(1_000_000_000))
    == "    0.003000  41  ! bad timing"
}

// Rule 2.
test "a bad word's exact sample can be read from its line, at any rate" (seed: Int, is_raw: Bool) {
  var rng = random.new(seed)
  rate = [1 + rng.below(1 << rng.below(40)), 999_990 + rng.below(20)][rng.below(2)]
  start = rng.below(1 << rng.below(57))
  has_bad_stop = rng.below(2) == 0
  var listing = Listing(is_raw, :seconds(rate))
  listing.add(Reading { start, value: 'A', has_bad_stop, has_bad_parity: not has_bad_stop })
  line = (if is_raw { listing.remarks } else { lines_of(listing) })[0]
  micros = i128.parse(line.words().list()[0].replace(".", ""))
  expect line.ends_with(" (sample {start})") or micros.mul_div(rate, 1_000_000, :half_up) == start
}

test "every bad word gets a line with its position and faults, in either layout" (
  words: List<(u8, Bool, Bool)>,
  is_raw: Bool,
) {
  var listing = Listing(is_raw), expected = List<Text>()
  for i, (value, has_bad_parity, has_bad_stop) in words {
    listing.add(Reading { start: 7 * i, value, has_bad_parity, has_bad_stop })
    match (has_bad_parity, has_bad_stop) {
      (true, true) => expected.push("{7 * i}  {value.hex(2)}  ! bad parity, bad stop bit")
      (true, false) => expected.push("{7 * i}  {value.hex(2)}  ! bad parity")
      (false, true) => expected.push("{7 * i}  {value.hex(2)}  ! bad stop bit")
      (false, false) => {}
    }
  }

  listing.end_row()
  lines = if is_raw { listing.remarks } else { lines_of(listing) }
  expect lines.filter(line => line[16..].starts_with("  ! ")).map(line => copy line.trim())
    == expected
  expect listing.has_trouble == (expected.size > 0)
  if is_raw { expect listing.output == words.map(word => word.0) }
}

test "many readings at once are laid out as they would be one at a time" (seed: Int, is_raw: Bool) {
  var rng = random.new(seed), together = Listing(is_raw), singly = Listing(is_raw)

  // The positions pass a power of ten, up to one that's too wide for its column.
  var start =
    max(Int(10).pow(rng.below(15)) - rng.below(300), 0) * [1, 1, rng.below(10)][rng.below(3)]
  for _ in 0..3 {
    var readings = Readings()
    for value in rng.bytes(rng.below(100)) {
      reading = Reading { start, value, has_bad_stop: rng.below(50) == 0 }
      readings.push(reading)
      singly.add(reading)
      start += rng.below(5)
    }

    together.add_all(readings)
  }

  together.end_row()
  singly.end_row()
  expect together.output == singly.output and together.remarks == singly.remarks
  expect together.has_trouble == singly.has_trouble
}

fn expect_true_positions(seed: Int, unit: Unit) {
  var rng = random.new(seed), readings = Readings(), expected = List<Text>(), in_row = 0
  var start = rng.below(Int(10).pow(rng.below(15)))
  longest_step = [100, 1 << 26, 1 << 28, 1 << 33][rng.below(4)]
  for value in rng.bytes(200) {
    has_bad_stop = rng.below(80) == 0
    readings.push(Reading { start, value, has_bad_stop })
    position = if unit is :seconds(rate) { plain.time_text(start, rate) } else { "{start}" }
    if has_bad_stop or in_row == 0 { expected.push("{position.pad_start(12)}  {value.hex(2)}") }
    in_row = if has_bad_stop { 0 } else { (in_row + 1) % 16 }
    start += 1 + rng.below(longest_step)
  }

  var listing = Listing(is_raw: false, unit)
  listing.add_all(readings)
  listing.end_row()
  lines = lines_of(listing)
  expect lines.size == expected.size
  for i, line in lines { expect line.starts_with(expected[i]) }
}

test "each row and flag has its true position, however far apart the words are" (seed: Int) {
  expect_true_positions(seed, :samples)
}

test "each row and flag has its true time" (seed: Int, rate: SampleRate) {
  expect_true_positions(seed, :seconds(rate))
}
