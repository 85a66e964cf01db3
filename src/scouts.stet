// Follows a device that keeps changing its settings, on all cores.
//
// Each core scouts a part of the recording with a finder of its own, which begins knowing nothing.
// But all that a finder does after it opens a section follows from where that was, and the hints
// that it had there. So the real pass only has to go on until it opens a section just as the
// scout did, and the rest of the scout's work is then its own.
import cores
import ./finder { Event }
import ./hints { Hints }
import ./job { Job }
import ./listing { Listing }
import ./pass { Pass }
import ./source { each_piece }

// A scout stops early if its events take too much memory, or after this many edges, as in noise.
const max_edges = 1 << 20

const scouts_per_round = 256

// Its pass has taken the bytes up to `end`, unless it stopped early.
type Scout { pass: Pass, events: List<Event>, end: Size }

fn Scout.new<E>(
  start: Size,
  end: Size,
  hints: Hints,
  max_event_bytes: Size,
  fetch: fn(Size, edit [u8]) fails E,
) -> Scout {
  var pass = Pass.scouting(start, hints), events = List<Event>(), bytes = 0
  each_piece(start, end, fetch, piece => {
    known = events.size
    used = pass.add(piece, edit events)
    for edit event in events[known..] {
      if edit event is :decoded(readings) { readings.shrink_to_fit() }
      bytes += event.bytes()
    }

    if bytes > max_event_bytes or pass.edge_count > max_edges { none } else { used }
  })

  Scout { pass, events, end }
}

// A fold only stops early by failing, so this carries the job out of it.
type Halt { job: Job }

// The indexes of one opening among the real pass's events, and among a scout's.
data Meeting { real: Size, scouted: Size }

// Finds the first of the real pass's openings that the scout made too.
fn find_meeting(real: [Event], scouted: [Event]) -> Meeting? {
  claim if result is some(meeting) {
    real[meeting.real] is :opened(ours)
      and scouted[meeting.scouted] is :opened(theirs)
      and ours == theirs
  }

  claim every event in real[..result?.real else real.size] {
    event is not :opened(_) or not scouted.has(event)
  }

  for i, event in real {
    if event is :opened(_) and scouted.find(event) is some(same) {
      return Meeting { real: i, scouted: same }
    }
  }

  none
}

// Moves the job on to where the scout stopped, and returns whether the scout was of any use.
fn follow<E>(
  edit job: Job,
  take scout: Scout,
  fetch: fn(Size, edit [u8]) fails E,
  print: fn(edit Listing) fails E,
) -> Bool {
  // A scout's work is used if the real pass met it, and not otherwise.
  claim if succeeds { result == (find_meeting returned some(_)) }

  var meeting: Meeting? = none, events = List<Event>()
  each_piece(job.pass.offset(), scout.pass.offset(), fetch, piece => {
    used = job.pass.add(piece, edit events)
    meeting = find_meeting(events, scout.events)
    job.list(events[..meeting?.real else events.size])
    if meeting is not none { return none }
    events.clear()
    print(edit job.listing)
    used
  })

  first = meeting?.scouted else return false
  for some_events in scout.events[first..].chunks(8) {
    job.list(some_events)
    print(edit job.listing)
  }

  job.pass = take scout.pass
  true
}

// Moves a job on, in parts of up to `max_part` bytes, for as long as scouts are of use.
pub fn send_scouts<E: Copy>(
  take initial: Job,
  size: Size,
  max_part: Size,
  max_event_bytes: Size,
  fetch: concurrent fn(Size, edit [u8]) fails E,
  print: concurrent fn(edit Listing) fails E,
) -> Job {
  first = initial.pass.offset()
  hints = initial.pass.hints() else return initial
  if size - first < 2 * max_part { return initial }

  // Equal parts, and as many for each core, finish at about the same time.
  count = (size - first).ceil_div(max_part).round_up(cores.count())
  part = (size - first).ceil_div(count)
  starts = List.filled_by(min(count, scouts_per_round), i => Size(min(first + i * part, size)))
  cores.fold(
    starts,
    :in_order,
    initial,
    start => Scout(start, min(start + part, size), hints, max_event_bytes, fetch),
    (edit job, take scout) => {
      end = scout.end
      if not follow(edit job, scout, fetch, print) or job.pass.offset() < end { fail Halt { job } }
    },
  ) catch Halt(halt) {
    halt.job
  }
}
