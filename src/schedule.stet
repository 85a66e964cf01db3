// Takes a job through a recording, sharing the work among the cores wherever it can.
import ./cruise { cruise }
import ./finder { Event }
import ./job { Job }
import ./listing { Listing }
import ./scouts { send_scouts }
import ./section { Section }
import ./source { each_piece }

// How the work is divided, which makes no difference to what's printed. Tests use small numbers.
pub data Pace {
  // A cruise begins after this many quiet windows, and has about this many words in a leg.
  quiet_windows: Size = 8,
  leg_words: Size = 16_384,
  // Scouts are sent after this many sections that were too short for that. Each is given enough of
  // the recording for its events to take about this much memory.
  short_sections: Size = 3,
  scout_bytes: Size = 320_000,
}

// Takes a whole recording of `size` bytes, any of which `fetch` can read at any time.
pub fn run_on_file<E: Copy>(
  take job: Job,
  size: Size,
  pace: Pace,
  fetch: concurrent fn(Size, edit [u8]) fails E,
  print: concurrent fn(edit Listing) fails E,
) -> Job {
  var trouble_end: Size = 0
  loop {
    match run_alone(edit job, size, trouble_end, pace, fetch, print) {
      :finished => return job
      :steady(section) => {
        trouble_end =
          cruise(edit job.pass, section, edit job.listing, size, pace.leg_words, fetch, print)
      }
      :changing(part) => job = send_scouts(job, size, part, 2 * pace.scout_bytes, fetch, print)
    }
  }
}

type Outcome = finished | steady(Section) | changing(part_size: Size)

// Goes on with one core until others could help. A cruise can't begin before `trouble_end`.
fn run_alone<E>(
  edit job: Job,
  size: Size,
  trouble_end: Size,
  pace: Pace,
  fetch: fn(Size, edit [u8]) fails E,
  print: fn(edit Listing) fails E,
) -> Outcome {
  var outcome = Outcome.finished, events = List<Event>(), openings = List<Size>(), event_bytes = 0
  each_piece(job.pass.offset(), size, fetch, piece => {
    used = job.pass.add(piece, edit events)
    job.list(events)
    print(edit job.listing)
    for event in events {
      if event is :opened(opening) { openings.push(opening.start / 8) }
      if not openings.is_empty() { event_bytes += event.bytes() }
    }

    events.clear()
    if job.pass.offset() >= trouble_end
        and job.pass.steady_section(pace.quiet_windows) is some(section) {
      outcome = :steady(section)
    } else if openings.size > pace.short_sections {
      length = openings[openings.size - 1] - openings[0] + 1
      outcome = :changing(length * max(pace.scout_bytes / event_bytes, 1))
    }

    if outcome is :finished { used } else { none }
  })

  outcome
}
