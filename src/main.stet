// serial-finder: the command line, and all input and output.
import cli
import cores
import io
import system
import unix { Stderr }
import ./baud { Baud }
import ./capture/capture { Capture }
import ./capture/choice { NoChoice }
import ./capture/sample_bytes { bit_named }
import ./capture/text { BadLine, NoHeader }
import ./frame { Shape, usual_shape }
import ./job { Job }
import ./listing { Listing }
import ./make { Maker, NoSuchWord, Plan }
import ./pass { Pass }
import ./report { Report }
import ./sample_rate { SampleRate, default_capture_rate }
import ./schedule { Pace, run_on_file }
import ./settings { BitTime, Polarity, Settings }
import ./transmitter { TooWide }

// Recovers bytes from a recording of a serial wire. Unless --format says otherwise, a recording has
// one bit for each sample, with the earliest in the lowest bit of each byte.
type Command =
  | find(Find)      // work out a recording's settings, and decode it
  | decode(Decode)  // decode a recording whose settings you know
  | make(Plan)      // make up a recording of some bytes, on standard output

type FileFormat = bits | bytes | csv | vcd

// A format, with the rate that's in use. Those that have times always have one.
type Storage = bits(SampleRate?) | bytes(SampleRate?) | csv(SampleRate) | vcd(SampleRate)

fn FileFormat.at_rate(self, given: SampleRate?) -> Storage {
  capture_rate = given else default_capture_rate
  match self {
    :bits => :bits(given)
    :bytes => :bytes(given)
    :csv => :csv(capture_rate)
    :vcd => :vcd(capture_rate)
  }
}

fn Storage.rate(self) -> SampleRate? {
  match self {
    :bits(given) | :bytes(given) => given
    :csv(rate) | :vcd(rate) => rate
  }
}

data Find {
  file: cli.FileOrDash?,       // the recording (default: standard input)
  format: FileFormat = :bits,  // how the recording is stored
  channel: Text?,              // the wire's name in csv or vcd, or its bit in bytes (default: 0)
  rate: SampleRate?,           // samples per second, to show baud (csv and vcd: 10^9 by default)
  idle: Polarity?,             // the wire's level between words, if you know it
  seconds: Bool,               // show times in seconds, in place of sample numbers
  raw: Bool,                   // write just the bytes, and all else to standard error
}

data Decode {
  file: cli.FileOrDash?,       // the recording (default: standard input)
  format: FileFormat = :bits,  // how the recording is stored
  channel: Text?,              // the wire's name in csv or vcd, or its bit in bytes (default: 0)
  rate: SampleRate?,           // samples per second (csv and vcd: 10^9 by default)
  baud: Baud?,                 // bits per second, in place of --bit-time
  bit_time: BitTime?,          // samples per bit, which is the sample rate over the baud rate
  shape: Shape = usual_shape,  // data bits, parity and stop bit
  idle: Polarity = :high,      // the wire's level between words
  seconds: Bool,               // show times in seconds, in place of sample numbers
  raw: Bool,                   // write just the bytes, and all else to standard error
}

Command is cli.Cli

Find is cli.Cli {
  file as "FILE",
  format as "--format",
  channel as "--channel CHANNEL",
  rate as "-r --rate HZ",
  idle as "--idle"
}

Decode is cli.Cli {
  file as "FILE",
  format as "--format",
  channel as "--channel CHANNEL",
  rate as "-r --rate HZ",
  baud as "--baud BAUD",
  bit_time as "-t --bit-time SAMPLES",
  shape as "-s --shape SHAPE",
  idle as "--idle"
}

fn refusal(message: LogLine) -> cli.Error { cli.invalid("serial-finder", message) }

fn Decode.settings(self, known_rate: SampleRate?) -> Settings {
  bit_time = match (@bit_time, @baud) {
    (some(given), none) => given
    (none, some(speed)) => {
      rate = known_rate else fail refusal("--baud needs --rate")
      speed.bit_time(rate) else fail refusal("--baud has to give 2 to 1000000000 samples per bit")
    }
    (none, none) => fail refusal("--bit-time or --baud is needed")
    (some(_), some(_)) => fail refusal("--bit-time and --baud can't both be given")
  }

  Settings { bit_time, shape: @shape, idle: @idle }
}

// Returns none for packed bits, which are a recording as they stand.
fn capture_for(storage: Storage, channel: Text?) -> Capture? {
  name = channel.map(text => system.raw_name_bytes(text))
  match storage {
    :bits(_) => if channel is none { none } else { fail refusal("--format bits has no --channel") }
    :bytes(_) => Capture.of_bytes(
      bit_named(channel else "0") else fail refusal("--channel has to be a bit, from 0 to 7")
    )
    :csv(rate) => Capture.of_csv(name, rate)
    :vcd(rate) => Capture.of_vcd(name, rate)
  }
}

fn listing_for(is_raw: Bool, is_in_seconds: Bool, rate: SampleRate?) -> Listing {
  if not is_in_seconds { return Listing(is_raw) }
  Listing(is_raw, :seconds(rate else fail refusal("--seconds needs --rate")))
}

// In bytes. A shorter recording is over before other cores could help.
const min_shared_size = 1 << 18

// Only one core prints at a time, so many more would mostly just take memory.
const max_cores = 8

fn write_output(bytes: [u8]) {
  io.write_stdout(bytes) catch e { fail OutputLost { cause: e } }
}

// With --raw these are the settings and the flags, so they can't be dropped as a message could.
fn write_remarks(lines: [Text]) {
  if Stderr.write(lines.join("\n") + "\n") is :failed(reason) {
    fail OutputLost { cause: io.Error { path: "standard error", reason } }
  }
}

data OutputLost { cause: io.Error }

fn print(edit listing: Listing) {
  if not listing.output.is_empty() { write_output(listing.output) }
  if not listing.remarks.is_empty() { write_remarks(listing.remarks) }
  listing.clear()
}

// Several cores can read a file at once, but a stream has to be read in order.
type Input = file(io.File) | stream(io.Reader)

fn open(name: cli.FileOrDash?) -> Input {
  opened = if name?.path() is some(path) { some(io.open(path)) } else { io.open_stdin() }
  file = take opened else return :stream(io.stdin())
  stat = file.stat()
  if stat.kind is :file and stat.size >= min_shared_size {
    :file(file)
  } else {
    :stream(file.into_reader())
  }
}

// Fails if the file has become shorter.
fn fetch(file: io.File, offset: Size, edit buffer: [u8]) {
  if file.read_at(offset, edit buffer) < buffer.size { fail file.error(:changed) }
}

// Returns false at the end of the input. Nothing sets a time limit, so a reader only says that it's
// busy if its file has become shorter.
fn has_more(edit reader: io.Reader) -> Bool {
  size = reader.fill(1) catch e {
    fail io.Error { ..e, reason: if e.reason is :busy { :changed } else { e.reason } }
  }

  size > 0
}

fn read_bits(take job: Job, take input: Input) -> Job {
  cores.at_most(max_cores)
  match edit input {
    :file(file) => job = run_on_file(
      job,
      file.size(),
      Pace {},
      (offset, edit buffer) => fetch(file, offset, edit buffer),
      print,
    )
    :stream(reader) => while has_more(edit reader) {
      size = job.add(reader.buffered())
      reader.skip(size)
      print(edit job.listing)
    }
  }

  job.finish()
  print(edit job.listing)
  job
}

// At a bad line, it prints what the capture would give if it ended there, and then fails.
fn read_capture(take job: Job, take capture: Capture, take input: Input) -> Job {
  var reader = match take input {
    :file(file) => file.into_reader()
    :stream(stream) => stream
  }

  var bad_line: BadLine? = none
  {
    while has_more(edit reader) {
      capture.add(reader.buffered())
      reader.skip(reader.buffered().size)
      used = job.add_edges(capture.levels.settled())
      capture.levels.drop_first(used)
      print(edit job.listing)
    }

    capture.finish()
  } catch BadLine(e) {
    if e.is_in_header { fail e }
    bad_line = e
  }

  job.finish_edges(capture.levels.stretch())
  print(edit job.listing)
  if bad_line is some(e) { fail e }
  job
}

// Prints all that a job makes of a recording, and returns the exit code.
fn run_job(take job: Job, take capture: Capture?, name: cli.FileOrDash?) -> u8 {
  job = match take capture {
    none => read_bits(job, open(name))
    some(unread) => read_capture(job, unread, open(name))
  }

  if job.listing.has_trouble { 1 } else { 0 }
}

fn run_find(options: Find) -> u8 {
  storage = options.format.at_rate(options.rate)
  listing = listing_for(options.raw, options.seconds, storage.rate())
  job = Job { pass: Pass.finding(options.idle), report: Report(storage.rate()), listing }
  run_job(job, capture_for(storage, options.channel), options.file)
}

fn run_decode(options: Decode) -> u8 {
  storage = options.format.at_rate(options.rate)
  listing = listing_for(options.raw, options.seconds, storage.rate())
  job = Job { pass: Pass.decoding(options.settings(storage.rate())), report: Report(none), listing }
  run_job(job, capture_for(storage, options.channel), options.file)
}

fn run_make(plan: Plan) -> u8 {
  var maker = Maker(plan), reader = io.reader_or_stdin(plan.file?.path())
  while has_more(edit reader) {
    for value in reader.buffered() { _ = maker.send(value, samples => write_output(samples)) }
    reader.skip(reader.buffered().size)
  }

  maker.finish(samples => write_output(samples))
  0
}

fn run(command: Command) -> u8 {
  match command {
    :find(options) => run_find(options)
    :decode(options) => run_decode(options)
    :make(plan) => run_make(plan)
  }
}

fn main() -> u8 {
  command = cli.read<Command>("serial-finder") catch e { return cli.report(e) }
  run(command) catch failure {
    match failure {
      cli.Error(e) => cli.report(e)
      io.Error(e) => io.report(2, "serial-finder: {e}")
      BadLine(e) => io.report(2, "serial-finder: line {e.number}: {e.fault.message}")
      NoHeader(_) => io.report(2, "serial-finder: the capture's header is missing or unfinished")
      NoChoice(e) => io.report(2, "serial-finder: {system.unquoted_line(e.message())}")
      TooWide(e) => io.report(2, "serial-finder: the byte {e.value} doesn't fit in the data bits")
      NoSuchWord(e) => io.report(2, "serial-finder: there's no word {e.word}, counting from 0")
      // As with other tools, `| head` isn't worth a message.
      OutputLost(e) if e.cause.reason is :closed => 141
      OutputLost(e) => io.report(3, "serial-finder: the output is incomplete: {e.cause}")
    }
  }
}
