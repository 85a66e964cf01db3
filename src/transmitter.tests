import ./frame { Shape, usual_shape }
import ./settings { Polarity }

// Draws the samples of one word, which has a bit of idle time before it.
fn drawing(settings: Settings, value: u8, damage: Damage = Damage {}) -> Text {
  var transmitter = Transmitter(settings), recording = List<u8>(), drawn = ""
  transmitter.rest(1.0)
  start = transmitter.send(value, damage, piece => recording.extend(piece))
  transmitter.finish(piece => recording.extend(piece))
  for at in 0..8 * recording.size {
    if at == start { drawn.push('|') }
    drawn.push(if (recording[at / 8] >> (at % 8)) & 1 == 1 { '#' } else { '_' })
  }

  drawn
}

fn fastest(shape: Shape, idle: Polarity = :high) -> Settings {
  Settings { bit_time: 2, shape, idle }
}

test "a word, drawn by hand" {
  expect drawing(fastest(usual_shape), 'A') == "##|__##__________##__####"
  expect drawing(fastest(usual_shape, :low), 'A') == "__|##__##########__##____"
}

test "a bit time needn't be a whole number of samples" {
  expect drawing(Settings { bit_time: 2.5, shape: usual_shape, idle: :high }, 0x55)
    == "###|__###__###__###__###__#######"
}

test "damage" {
  settings = fastest(Shape { data_bits: 5, parity: :even })
  expect drawing(settings, 1) == "##|__##________##########"
  expect drawing(settings, 1, Damage { has_bad_parity: true }) == "##|__##__________########"
  expect drawing(settings, 1, Damage { has_bad_stop: true }) == "##|__##________##__######"
}

test "a byte that doesn't fit the word is refused" {
  expect drawing(fastest(Shape { data_bits: 7, parity: :odd }), 0x80) fails TooWide { value: 0x80 }
}

test "a long rest is written a piece at a time" {
  var transmitter = Transmitter(fastest(usual_shape)), sizes = List<Int>()
  transmitter.rest(600_000.0)
  transmitter.finish(piece => {
    expect piece.all(samples => samples == 0xff)
    sizes.push(piece.size)
  })

  expect sizes == [65_536, 65_536, 18_928]
}

test "jitter can't move a slow word's start edge into the fast word before it" (seed: Int) {
  var transmitter = Transmitter(Settings { ..fastest(usual_shape), bit_time: 10 }, 10, seed)
  transmitter.rest(1.0)
  _ = transmitter.send(0, Damage {}, _ => {})
  transmitter.change_speed(1000)
  expect 109 <= transmitter.send(0, Damage {}, _ => {}) <= 111
}
