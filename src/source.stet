// Reads a recording that's in a file, where several cores can each take their own part.

// Small enough to stay in a core's cache, and large enough to make a read's own cost negligible.
const piece_size = 1 << 16

// Passes on the bytes from `start` to `end`, until `handle` returns none. Otherwise it returns how
// many of them it took. `fetch` fills a buffer with the recording's bytes from some offset on.
pub inline fn each_piece<E>(
  start: Size,
  end: Size,
  fetch: fn(Size, edit [u8]) fails E,
  handle: fn([u8]) -> Size? fails E,
) {
  var buffer = List.filled((end - start).clamp(0, piece_size), u8(0))
  for offset in start..end by piece_size {
    size = min(end - offset, piece_size)
    fetch(offset, edit buffer[..size])
    var used = 0
    while used < size { used += handle(buffer[used..size]) else return }
  }
}
