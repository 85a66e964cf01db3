import random

data Edge { at: Size, is_high: Bool }

fn scan_in_pieces(recording: [u8], piece_size: Int) -> List<Edge> {
  var scanner = Scanner {}
  for piece in recording.chunks(piece_size) { _ = scanner.scan(piece) }
  stretch = scanner.stretch()
  expect stretch.end == 8 * recording.size
  List.filled_by(stretch.edges.size, i => Edge {
    at: stretch.edges[i],
    is_high: stretch.is_high_after(i),
  })
}

fn plain_edges(recording: [u8]) -> List<Edge> {
  levels = List.filled_by(8 * recording.size, i => (recording[i / 8] >> (i % 8)) & 1 == 1)
  var edges = List<Edge>()
  for at in 1..levels.size {
    if levels[at] != levels[at - 1] { edges.push(Edge { at, is_high: levels[at] }) }
  }

  edges
}

test "the earliest sample is the lowest bit, and the first sample isn't an edge" {
  expect scan_in_pieces([0b0000_0111, 0b1111_1110], 2)
    == [Edge { at: 3, is_high: false }, Edge { at: 9, is_high: true }]
}

// Random bytes alone would never hold a level for a whole machine word.
type Part = low(Length) | high(Length) | mixed(u8)
type Length = Int where 1 <= it <= 40

test "the scanner agrees with one that takes a sample at a time" (
  parts: List<Part>,
  piece_size: Length,
) {
  var recording = List<u8>()
  for part in parts {
    match part {
      :low(length) => recording.grow_by(length, 0)
      :high(length) => recording.grow_by(length, 0xff)
      :mixed(samples) => recording.push(samples)
    }
  }

  expect scan_in_pieces(recording, piece_size) == plain_edges(recording)
}

test "one odd sample is found anywhere in an idle stretch" {
  for idle in [u8(0), 0xff] {
    for at in 0..27 * 8 {
      var recording = List.filled(27, idle)
      recording[at / 8] ^= u8(1) << (at % 8)
      expect scan_in_pieces(recording, 27) == plain_edges(recording)
    }
  }
}

test "whole blocks and pages are scanned alike, however the density of their edges changes" (
  seed: Int,
) {
  var rng = random.new(seed), recording = List<u8>()
  while recording.size < 2 * page_size {
    longest = [1, 3, 20, 700][rng.below(4)]
    for i in 0..600 / longest + 2 {
      recording.grow_by(rng.below(longest + 1), if i % 2 == 0 { 0 } else { 0xff })
      if rng.below(8 * longest) == 0 { recording.extend(rng.bytes(3)) }
    }
  }

  expected = plain_edges(recording)
  expect count_edges(recording, recording[0] & 1 == 1, enough: 1 << 40)
    == (expected.size, recording.size)
  expect scan_in_pieces(recording, block_size + rng.below(2 * page_size)) == expected
}

test "a block can have an edge at every sample" {
  recording = List.filled(3 * block_size, u8(0x55))
  expect scan_in_pieces(recording, recording.size) == plain_edges(recording)
}
