// Recognizes UTF-8 among the words of a section, whose first and last few may be cut off or
// misread.
import ./settings { Settings }
import ./stretch { Stretch }

// Whether the bytes are UTF-8 and not all ASCII. Words beside a change may be misread, so eight
// bytes outside ASCII are enough without one word at each end, or without a sixteenth of them.
pub fn reads_utf8(stretch: Stretch, settings: Settings, is_beside_change: Bool) -> Bool {
  var values = List<u8>()
  stretch.read(settings, reading => {
    if reading.kind is :word { values.push(reading.value) }
  })

  if count_top_bits(values) > 0 { return true }
  is_beside_change
    and values.size > 2
    and [1, values.size / 16].any(cut => count_top_bits(values[cut..values.size - cut]) >= 8)
}

// Counts the bytes outside ASCII, ignoring a character that's cut off at either end. It's 0 unless
// the rest is valid UTF-8.
fn count_top_bits(values: [u8]) -> Size {
  // Up to three bytes continue a character.
  var first = 0
  while first < min(values.size, 3) and values[first] is 0x80..=0xbf { first += 1 }
  text = values[first..].trim_partial_char()
  if text.utf8() is none { 0 } else { text.count(value => value >= 0x80) }
}

test "only valid UTF-8 counts, apart from a character that's cut off at either end" {
  expect count_top_bits("plain") == 0 and count_top_bits("25°C") == 2
  expect count_top_bits("温度传".bytes[1..8]) == 3
  expect count_top_bits(concat(["温", [0xfe], "度"])) == 0
}
