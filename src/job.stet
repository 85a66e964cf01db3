// A pass, and what it has to print.
import ./finder { Event }
import ./listing { Listing }
import ./pass { Pass }
import ./report { Report }

pub data Job { pass: Pass, report: Report, listing: Listing }

// Takes some of the next bytes, and returns how many.
pub fn Job.add(edit self, piece: [u8]) -> Size {
  var events = List<Event>()
  size = @pass.add(piece, edit events)
  @list(events)
  size
}

pub fn Job.list(edit self, events: [Event]) { @report.add(events, edit @listing) }

pub fn Job.finish(edit self) {
  var events = List<Event>()
  @pass.finish(edit events)
  @list(events)
  if @pass.is_finding() { @report.finish(edit @listing) }
  @listing.end_row()
}
