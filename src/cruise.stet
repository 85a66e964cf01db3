// Decodes a steady section on all cores, until there's a sign that it may change.
//
// Each core takes a leg of the recording. Its receivers begin a little early, which nearly always
// gets them in step. As the legs are joined, that's checked against where the one before left them,
// and a leg that was out of step is done again.
import cores
import ./edges { Scanner, count_edges }
import ./listing { Listing }
import ./pass { Pass, edges_at_once }
import ./probe { Watch }
import ./readings { Readings }
import ./section { Section }
import ./source { each_piece }
import ./spares { Spares }
import ./stencil { Stencil }

// In bytes. On a mostly idle wire, longer legs would leave cores with nothing to do at the end.
const max_leg_size = 1 << 22

// A leg's receivers begin early by this fraction of its size.
const lead_divisor = 64

// The most that stencils take at a time, which limits the readings that a burst of noise can add.
const stencil_edges_at_once = 40_000

// Legs are planned in rounds, so that their size can follow the traffic.
const legs_per_round = 512

// A section that has received every edge before the byte `offset`, where the level is `is_high`.
type Place { section: Section, offset: Size, is_high: Bool, edge_count: Size = 0 }

spec fn Place.is_same_as(self, other: Place) -> Bool {
  @offset == other.offset and @is_high == other.is_high and @section.has_each_in_step(other.section)
}

// The scores at its end count only the leg's own words.
type Leg { start: Place, end: Place, readings: Readings }

// Goes on to the byte `end`, unless its readings come to more than `max_bytes` of memory.
fn Place.travel<E>(
  edit self,
  end: Size,
  max_bytes: Size,
  fetch: fn(Size, edit [u8]) fails E,
) -> Readings {
  var stencils = List<Stencil?>(), scanner = Scanner.at(@offset, @is_high)
  @section.each_runner((edit runner) => stencils.push(runner.stencil()))
  needs_edges = stencils.any(pattern => pattern is none)

  each_piece(@offset, end, fetch, rest => {
    if @section.reading_bytes() > max_bytes { return none }
    (count, size) = if needs_edges {
      scanned = scanner.scan(rest, enough: edges_at_once)
      (Size(scanner.stretch().edges.size), scanned)
    } else {
      count_edges(rest, @is_high, enough: stencil_edges_at_once)
    }

    piece = rest[..size]
    (origin, was_high, stretch) = (8 * @offset, @is_high, scanner.stretch())
    var index = 0
    @section.each_runner((edit runner) => {
      match edit stencils[index] {
        some(pattern) => runner.receive_samples(edit pattern, piece, origin, was_high)
        none => runner.receive(stretch)
      }

      index += 1
    })

    if needs_edges { scanner.drop_first(count) }
    @edge_count += count
    @offset += size
    @is_high = piece[size - 1] >= 0x80
    size
  })

  position = 8 * @offset
  @section.each_runner((edit runner) => runner.wait_until(position))
  @section.take_readings()
}

fn Leg.new<E>(
  take start: Place,
  end: Size,
  words: Size,
  fetch: fn(Size, edit [u8]) fails E,
) -> Leg {
  claim if succeeds { result.start == start }

  var place = Place { ..start, edge_count: 0 }, room = Spares.take_readings()
  room.reserve(words + words / 8)
  place.section.read_into(room)
  place.section.each_runner((edit runner) => runner.restart_score())
  readings = place.travel(end, max_bytes: 16 * words, fetch)
  Leg { start, end: place, readings }
}

// The section's receivers know nothing of this part of the recording.
fn guess_leg<E>(
  section: Section,
  start: Size,
  end: Size,
  words: Size,
  fetch: fn(Size, edit [u8]) fails E,
) -> Leg {
  lead = min((end - start).ceil_div(lead_divisor), start)
  var place = Place { section, offset: start - lead, is_high: section.settings().idles_high() }
  place.section.each_runner((edit runner) => runner.forget_word())
  _ = place.travel(start, max_bytes: 16 * words, fetch)
  Leg(place, end, words, fetch)
}

type Cruise {
  listing: Listing,
  // This is none if the settings are known, and so can't change.
  watch: Watch?,
  // The end of the legs so far, and of those that have been listed.
  ahead: Place,
  listed: Place? = none,
  // A change may go back into a leg, so its readings are held until enough quiet ones follow. Then
  // `pending` is listed, which is the end of the first `pending_count` of them.
  held: List<Readings> = [],
  pending: Place? = none,
  pending_count: Size = 0,
  // The size for the next round's legs, in bytes.
  leg_size: Size,
  is_over: Bool = false,
}

// A fold only stops early by failing, so this carries the cruise out of it.
type Halt { cruise: Cruise }

fn Cruise.join(edit self, take leg: Leg, words: Size) {
  // No core's guess is used unless it turned out to be right.
  proved require leg.start.is_same_as(@ahead)

  size = leg.end.offset - leg.start.offset
  @leg_size =
    (size * words * readings.good_word_bytes / max(leg.readings.bytes(), 1)).clamp(1, max_leg_size)
  (@ahead.offset, @ahead.is_high) = (leg.end.offset, leg.end.is_high)
  @ahead.edge_count += leg.end.edge_count
  if @ahead.section.join(leg.end.section) { @hold(take leg.readings) } else { @is_over = true }
}

fn Cruise.hold(edit self, take latest: Readings) {
  edit watch = @watch else {
    @list(latest)
    @listed = @ahead
    return
  }

  @is_over = not watch.stays_quiet(latest)
  if @is_over or latest.size() == 0 { return Spares.put_readings(latest) }
  if is_short(latest) {
    @held.push(copy latest)
    Spares.put_readings(latest)
  } else {
    @held.push(latest)
  }

  if @held[@pending_count..].sum(later => later.size()) >= probe.quiet_readings
      and @pending is not none {
    for _ in 0..@pending_count { @list(@held.remove(0)) }
    @listed = @pending.take()
  }

  if @pending is none { (@pending, @pending_count) = (@ahead, @held.size) }
}

fn Cruise.list(edit self, take done: Readings) {
  @listing.add_all(done)
  if not is_short(done) { Spares.put_readings(done) }
}

// Hundreds of short legs may be held at once, so they're copied out of their large lists.
fn is_short(leg: Readings) -> Bool { leg.size() < probe.quiet_readings }

// Moves a pass on through its steady `section`, in legs of about so many `words`. Returns the
// offset up to which it looked, which is past any trouble that stopped it.
pub fn cruise<E: Copy>(
  edit pass: Pass,
  take section: Section,
  edit listing: Listing,
  size: Size,
  words: Size,
  fetch: concurrent fn(Size, edit [u8]) fails E,
  print: concurrent fn(edit Listing) fails E,
) -> Size {
  // The edges that the pass was holding make a leg of their own.
  waiting = pass.scanner.stretch()
  start = Place {
    section,
    offset: pass.offset(),
    is_high: not waiting.is_high_after(waiting.edges.size),
  }

  var end = Place { ..start, edge_count: waiting.edges.size }
  end.section.read_into(Spares.take_readings())
  end.section.each_runner((edit runner) => {
    runner.restart_score()
    runner.receive(waiting)
    runner.wait_until(waiting.end)
  })

  var state = Cruise {
    listing,
    watch: if pass.is_finding() { Watch() } else { none },
    ahead: start,
    leg_size: 0,
  }

  first_readings = end.section.take_readings()
  state.join(Leg { start, end, readings: first_readings }, words)

  // One leg on this core shows how large the rest should be.
  if not state.is_over {
    trial_size = min(words / 4 * section.settings().word_samples() / 8 + 1, max_leg_size)
    state.join(Leg(state.ahead, min(state.ahead.offset + trial_size, size), words, fetch), words)
  }

  while not state.is_over and state.ahead.offset < size {
    state = run_round(state, size, words, fetch, print) catch Halt(halt) { halt.cruise }
  }

  listing = take state.listing
  if state.listed is some(place) {
    pass.resume(Scanner.at(place.offset, place.is_high), place.section, place.edge_count)
  }

  state.ahead.offset
}

fn run_round<E: Copy>(
  take initial: Cruise,
  size: Size,
  words: Size,
  fetch: concurrent fn(Size, edit [u8]) fails E,
  print: concurrent fn(edit Listing) fails E,
) -> Cruise {
  (section, first, leg_size) = (copy initial.ahead.section, initial.ahead.offset, initial.leg_size)
  starts = List.filled_by(
    min((size - first).ceil_div(leg_size), legs_per_round),
    i => Size(first + i * leg_size),
  )
  cores.fold(
    starts,
    :in_order,
    initial,
    start => (
      Size(min(start + leg_size, size)),
      guess_leg(section, start, min(start + leg_size, size), words, fetch),
    ),
    (edit state, take result) => {
      (end, leg) = take result
      is_in_step = leg.start.offset == state.ahead.offset
        and leg.start.is_high == state.ahead.is_high
        and leg.start.section.is_in_step_with(state.ahead.section)
      state.join(if is_in_step { leg } else { Leg(state.ahead, end, words, fetch) }, words)
      print(edit state.listing)
      if state.is_over or state.ahead.offset < end { fail Halt { cruise: state } }
    },
  )
}
