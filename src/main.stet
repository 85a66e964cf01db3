// serial-finder: the command line, and all input and output.
import cli
import io
import ./edges { Scanner }
import ./finder { Event, Finder }
import ./frame { Shape, usual_shape }
import ./listing { Listing }
import ./make { Maker, NoSuchWord, Plan }
import ./report { Report, SampleRate }
import ./runner { Runner }
import ./settings { BitTime, Polarity, Settings }
import ./stretch { Stretch }
import ./transmitter { TooWide }

// Recovers bytes from a recording of a serial wire. A recording has one bit for each sample, with
// the earliest in the lowest bit of each byte.
type Command =
  | find(Find)      // work out a recording's settings, and decode it
  | decode(Decode)  // decode a recording whose settings you know
  | make(Plan)      // make up a recording of some bytes, on standard output

data Find {
  file: cli.FileOrDash?,  // the recording (default: standard input)
  rate: SampleRate?,      // samples per second, to show speeds in baud too
  raw: Bool,              // write just the bytes, and all else to standard error
}

data Decode {
  file: cli.FileOrDash?,       // the recording (default: standard input)
  bit_time: BitTime,           // samples per bit, which is the sample rate over the baud rate
  shape: Shape = usual_shape,  // data bits, parity and stop bit
  idle: Polarity = :high,      // the wire's level between words
  raw: Bool,                   // write just the bytes, and all else to standard error
}

Command is cli.Cli

Find is cli.Cli { file as "FILE", rate as "-r --rate HZ" }

Decode is cli.Cli {
  file as "FILE", bit_time as "-t --bit-time SAMPLES", shape as "-s --shape SHAPE", idle as "--idle"
}

// A byte can hold eight edges, so scanning a little at a time keeps the list of them in the cache.
const scan_size = 4096

fn write_output(bytes: [u8]) {
  io.write_stdout(bytes) catch e { fail OutputLost { cause: e } }
}

data OutputLost { cause: io.Error }

// Passes on a recording's edges as they're read. `handle` returns how many it has finished with,
// and the scanner is left with the rest.
fn each_stretch<E>(file: cli.FileOrDash?, handle: fn(Stretch) -> Size fails E) -> Scanner {
  var input = io.reader_or_stdin(file?.path()), scanner = Scanner()
  while input.fill(1) > 0 {
    size = min(input.buffered().size, scan_size)
    scanner.scan(input.buffered()[..size])
    input.skip(size)
    used = handle(scanner.stretch())
    scanner.drop_first(used)
  }

  scanner
}

fn print(edit listing: Listing) {
  if not listing.output.is_empty() { write_output(listing.output) }
  if not listing.remarks.is_empty() { io.print_error(listing.remarks.join("\n")) }
  listing.clear()
}

// Prints the rest of a listing, and returns the exit code.
fn print_last(take listing: Listing) -> u8 {
  listing.end_row()
  print(edit listing)
  if listing.has_trouble { 1 } else { 0 }
}

fn run_find(options: Find) -> u8 {
  var finder = Finder(), events = List<Event>()
  var report = Report(options.rate), listing = Listing(options.raw)
  rest = each_stretch(options.file, stretch => {
    used = finder.add(stretch, edit events)
    report.add(events, edit listing)
    events.clear()
    print(edit listing)
    used
  })

  finder.finish(rest.stretch(), edit events)
  report.add(events, edit listing)
  report.finish(edit listing)
  print_last(listing)
}

fn run_decode(options: Decode) -> u8 {
  settings = Settings { bit_time: options.bit_time, shape: options.shape, idle: options.idle }
  var runner = Runner(settings, keeps_readings: true), listing = Listing(options.raw)
  rest = each_stretch(options.file, stretch => {
    runner.receive(stretch)
    listing.add_all(runner.take_readings())
    print(edit listing)
    stretch.edges.size
  })

  runner.finish(rest.stretch().end)
  listing.add_all(runner.take_readings())
  print_last(listing)
}

fn run_make(plan: Plan) -> u8 {
  var maker = Maker(plan)
  for piece in io.reader_or_stdin(plan.file?.path()) {
    for value in piece { _ = maker.send(value, samples => write_output(samples)) }
  }

  maker.finish(samples => write_output(samples))
  0
}

fn run(command: Command) -> u8 {
  match command {
    :find(options) => run_find(options)
    :decode(options) => run_decode(options)
    :make(plan) => run_make(plan)
  }
}

fn main() -> u8 {
  command = cli.read<Command>("serial-finder") catch e { return cli.report(e) }
  run(command) catch failure {
    match failure {
      io.Error(e) => io.report(2, "serial-finder: {e}")
      TooWide(e) => io.report(2, "serial-finder: the byte {e.value} doesn't fit in the data bits")
      NoSuchWord(e) => io.report(2, "serial-finder: there's no word {e.word}, counting from 0")
      // As with other tools, `| head` isn't worth a message.
      OutputLost(e) if e.cause.reason is :closed => 141
      OutputLost(e) => io.report(3, "serial-finder: the output is incomplete: {e.cause}")
    }
  }
}
