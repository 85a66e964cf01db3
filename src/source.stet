// Reads a recording that's in a file, where several cores can each take their own part.
import ./spares { Spares }

// Small enough to stay in a core's cache, and large enough to make a read's own cost negligible.
const piece_size = 1 << 17

// Passes on the bytes from `start` to `end`, until `handle` returns none. Otherwise it returns how
// many of them it took. `fetch` fills a buffer with the recording's bytes from some offset on.
pub inline fn each_piece<E>(
  start: Size,
  end: Size,
  fetch: fn(Size, edit [u8]) fails E,
  handle: fn([u8]) -> Size? fails E,
) {
  var buffer = Spares.take_buffer(), offset = start, size = 0, used = 0
  buffer.grow_to(piece_size, 0)
  while used < size or offset < end {
    if used == size {
      (size, used) = (min(end - offset, piece_size), 0)
      fetch(offset, edit buffer[..size])
      offset += size
    }

    used += handle(buffer[used..size]) else break
  }

  Spares.put_buffer(buffer)
}
