// Takes a pass through a recording, sharing the work among the cores wherever it can.
import ./cruise { cruise }
import ./finder { Event }
import ./listing { Listing }
import ./pass { Pass }
import ./report { Report }
import ./source { each_piece }

// How the work is divided, which makes no difference to what's printed. Tests use small numbers.
pub data Pace {
  // A cruise begins after this many quiet windows, and has about this many words in a leg.
  quiet_windows: Size = 8,
  leg_words: Size = 16_384,
}

pub data Job { pass: Pass, report: Report, listing: Listing }

// Takes some of the next bytes, and returns how many.
pub fn Job.add(edit self, piece: [u8]) -> Size {
  var events = List<Event>()
  size = @pass.add(piece, edit events)
  @report.add(events, edit @listing)
  size
}

pub fn Job.finish(edit self) {
  var events = List<Event>()
  @pass.finish(edit events)
  @report.add(events, edit @listing)
  if @pass.is_finding() { @report.finish(edit @listing) }
  @listing.end_row()
}

// Takes a whole recording of `size` bytes, any of which `fetch` can read at any time.
pub fn Job.add_file<E: Copy>(
  edit self,
  size: Size,
  pace: Pace,
  fetch: concurrent fn(Size, edit [u8]) fails E,
  print: concurrent fn(edit Listing) fails E,
) {
  var trouble_end = 0
  while @pass.offset() < size {
    each_piece(@pass.offset(), size, fetch, piece => {
      used = @add(piece)
      print(edit @listing)
      is_steady =
        @pass.offset() >= trouble_end and @pass.steady_section(pace.quiet_windows) is not none
      if is_steady { none } else { used }
    })

    if @pass.offset() == size { break }
    if @pass.steady_section(pace.quiet_windows) is some(section) {
      trouble_end = cruise(edit @pass, section, edit @listing, size, pace.leg_words, fetch, print)
    }
  }
}
