// What `find` and `decode` print, by the plain code in this folder: one edge and one receiver at a
// time, on one core.
import ../settings { Polarity, Settings }
import ./edges { Edge, Scanner }
import ./finder { Event, Finder }
import ./listing { Listing }
import ./report { Report, SampleRate }
import ./stretch { Stretch }

pub data Printed { output: List<u8>, remarks: List<Text>, has_trouble: Bool }

pub fn edges_of(samples: [u8]) -> List<Edge> {
  var scanner = Scanner(), edges = List<Edge>()
  scanner.scan(samples, edit edges)
  edges
}

// The last `padding` samples aren't part of the recording, and have to repeat the one before them.
pub fn find(
  samples: [u8],
  is_raw: Bool,
  known_idle: Polarity? = none,
  padding: Size = 0,
  rate: SampleRate? = none,
  time_rate: SampleRate? = none,
) -> Printed {
  var finder = Finder(known_idle)
  var events = List<Event>()
  var report = Report(rate)
  var listing = Listing(is_raw, time_rate)
  finder.add(edges_of(samples), edit events)
  finder.finish(8 * samples.size - padding, edit events)
  report.add(events, edit listing)
  report.finish(edit listing)
  printed(listing)
}

pub fn decode(
  samples: [u8],
  settings: Settings,
  is_raw: Bool,
  padding: Size = 0,
  time_rate: SampleRate? = none,
) -> Printed {
  var listing = Listing(is_raw, time_rate)
  whole = Stretch { edges: edges_of(samples), end: 8 * samples.size - padding }
  edges = whole.edges_from_0(settings)
  Stretch { ..whole, edges }.read(settings, reading => listing.add(reading))
  printed(listing)
}

fn printed(take listing: Listing) -> Printed {
  listing.end_row()
  Printed { output: listing.output, remarks: listing.remarks, has_trouble: listing.has_trouble }
}
