// serial-finder: the command line, and all input and output.
import cli
import io
import ./make { Maker, Plan }
import ./transmitter { TooWide }

// Recovers bytes from a recording of a serial wire. A recording has one bit for each sample, with
// the earliest in the lowest bit of each byte.
type Command =
  | make(Plan)  // make up a recording of some bytes, on standard output

Command is cli.Cli

fn write_output(bytes: [u8]) {
  io.write_stdout(bytes) catch e { fail OutputLost { cause: e } }
}

data OutputLost { cause: io.Error }

fn run_make(plan: Plan) -> u8 {
  var maker = Maker(plan)
  for piece in io.reader_or_stdin(plan.file?.path()) {
    for value in piece { _ = maker.send(value, samples => write_output(samples)) }
  }

  maker.finish(samples => write_output(samples))
  0
}

fn run(command: Command) -> u8 {
  match command {
    :make(plan) => run_make(plan)
  }
}

fn main() -> u8 {
  command = cli.read<Command>("serial-finder") catch e { return cli.report(e) }
  run(command) catch failure {
    match failure {
      io.Error(e) => io.report(2, "serial-finder: {e}")
      TooWide(e) => io.report(2, "serial-finder: the byte {e.value} doesn't fit in the data bits")
      OutputLost(e) => io.report(3, "serial-finder: the output is incomplete: {e.cause}")
    }
  }
}
