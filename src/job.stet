// A pass, and what it has to print.
import ./finder { Event }
import ./listing { Listing }
import ./pass { Pass }
import ./report { Report }
import ./stretch { Stretch }

pub data Job { pass: Pass, report: Report, listing: Listing }

// Takes some of the next bytes, and returns how many.
pub fn Job.add(edit self, piece: [u8]) -> Size {
  var events = List<Event>()
  size = @pass.add(piece, edit events)
  @list(events)
  size
}

// The same, for a recording that comes as edges. Returns how many it used up.
pub fn Job.add_edges(edit self, stretch: Stretch) -> Size {
  var events = List<Event>()
  count = @pass.add_edges(stretch, edit events)
  @list(events)
  count
}

pub fn Job.list(edit self, events: [Event]) { @report.add(events, edit @listing) }

pub fn Job.finish(edit self) {
  var events = List<Event>()
  @pass.finish(edit events)
  @list_last(events)
}

pub fn Job.finish_edges(edit self, stretch: Stretch) {
  var events = List<Event>()
  @pass.finish_edges(stretch, edit events)
  @list_last(events)
}

fn Job.list_last(edit self, events: [Event]) {
  @list(events)
  if @pass.is_finding() { @report.finish(edit @listing) }
  @listing.end_row()
}
