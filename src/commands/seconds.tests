// The option `--seconds`.
import random
import server/scenarios { CommandResult, run_command, write_file }
import ../bench { any_recording, any_settings, any_traffic, record, shape }
import ../main { options_for, refused, result_of, with_tool }
import ../make { Plan }
import ../plain/commands as plain
import ../sample_rate { SampleRate }
import ./signals { csv_rows, digits_of, edges_of, vcd_of }

// The rows of a csv that sends some bytes at 10,000 baud, from a time in nanoseconds.
fn rows_sending(values: [u8], start: Int) -> Text {
  csv_rows([
    edges_of(Plan { bit_time: 100 }, values, start: 0).map(micros => start + 1000 * micros),
  ])
}

const row_of_zeros = [u8(0); 16]

fn any_rate(edit rng: random.Rng) -> SampleRate { 1 + rng.below(1 << rng.below(40)) }

const position_characters = ascii_set("0123456789.")

// Leaves out every position from some lines, whether it's a sample or a time.
fn without_positions(lines: Str) -> List<Text> {
  lines.lines().map(line => if line.starts_with("From ") or line.starts_with("To ") {
    "{line.cut(' ').0}{line[line.find(':') else panic("it has a colon")..]}"
  } else {
    copy line.trim_start()[line.trim_start().bytes.skip(0, position_characters)..]
      .cut_text(" (sample ").0
  })
}

test "decode shows times, from 0 at a capture's first time" with scenarios {
  with_tool(() => {
    // The letter A begins at the time 0.
    capture =
      "Time [s],RX\n-0.001,1\n0,0\n0.0001,1\n0.0002,0\n0.0007,1\n0.0008,0\n0.0009,1\n0.002,1\n"
    expect run_command("decode --format csv --baud 10000 --seconds", input: capture)
      == CommandResult {
        stdout: "    0.001000  41                                               A\n",
      }

    samples = digits_of(edges_of(Plan { bit_time: 2 }, "K", start: 2), size: 24)
    expect run_command("decode --format bytes --rate 3 -t 2 --seconds", input: samples)
      == CommandResult {
        stdout: "    0.666667  4b                                               K\n",
      }
  })
}

test "a row's time is rounded to the nearest microsecond, with halves going up" with scenarios {
  with_tool(() => {
    capture = "Time [s],RX\n0,1\n"
      + rows_sending(row_of_zeros, 1_000_500)
      + rows_sending(row_of_zeros, 500_000_499)
      + rows_sending("Z", 999_999_500)
      + "2,1\n"
    expect run_command("decode --format csv --baud 10000 --seconds", input: capture)
      == CommandResult {
        stdout: """
              0.001001  00 00 00 00 00 00 00 00 00 00 00 00 00 00 00 00  ................
              0.500000  00 00 00 00 00 00 00 00 00 00 00 00 00 00 00 00  ................
              1.000000  5a                                               Z

          """,
      }
  })
}

test "a time that's wider than its column pushes its row along" with scenarios {
  with_tool(() => {
    capture = "Time [s],RX\n0,1\n"
      + rows_sending(row_of_zeros, 99_999_250_000_000)
      + rows_sending("ok", 604_800_011_458_500)
      + "604801,1\n"
    expect run_command("decode --format csv --baud 10000 --seconds", input: capture)
      == CommandResult {
        stdout: """
          99999.250000  00 00 00 00 00 00 00 00 00 00 00 00 00 00 00 00  ................
          604800.011459  6f 6b                                            ok

          """,
      }
  })
}

test "in nanoseconds, a bad word has its sample as well as its time" with scenarios {
  with_tool(() => {
    plan = Plan { bit_time: 100_000, shape: shape("7E1"), bad_parity: [1] }
    capture = "Time [s],RX\n0,1\n{csv_rows([edges_of(plan, "AB", start: 1_000_250)])}0.004,1\n"
    result = run_command("decode --format csv --baud 10000 -s 7E1 --seconds", input: capture)
    expect result == CommandResult {
      exit_code: 1,
      stdout: """
            0.001000  41                                               A
            0.002000  42  ! bad parity (sample 2000250)

        """,
    }
  })
}

test "find's own lines have times, and its bit times stay in samples" with scenarios {
  with_tool(() => {
    text = "Température: 21 °C, prêt\r\n"
    edges = edges_of(Plan { bit_time: 100, gap: 1.0 }, text, start: 1_250_000)
    capture = vcd_of(edges, last_time: 1_999_999)
    expect run_command("find --format vcd --rate 1000000 --seconds", input: capture)
      == CommandResult {
        stdout: """
          From 1.250000 s: 8N1, idle high, 100.000 samples per bit (about 10000 baud)
              1.250000  54 65 6d 70 c3 a9 72 61 74 75 72 65 3a 20 32 31  Temp..rature: 21
              1.267600  20 c2 b0 43 2c 20 70 72 c3 aa 74 0d 0a            ..C, pr..t..
          To 2.000000 s: 29 words, 0 mistakes

          """,
      }
  })
}

test "find has times for noise, and for a recording that begins inside a word" with scenarios {
  with_tool(() => {
    expect run_command("find --rate 10000 --seconds", input: List.filled(50, u8(0x55)))
      == CommandResult {
        exit_code: 1,
        stdout: "From 0.000100 s to 0.040000 s: no settings fit. "
          + "It's noise, or has under 4 samples per bit\n",
      }

    samples = record(Plan { bit_time: 8 }, "The quick brown fox jumps").samples[18..]
    expect run_command("find --rate 1000 --seconds", input: samples).stdout
      .starts_with("To 0.064000 s: the recording begins inside a word\n")
  })
}

test "with --raw, the lines on standard error have times" with scenarios {
  with_tool(() => {
    edges = edges_of(Plan { bit_time: 4, gap: 1.0 }, "Ready for commands.\r\n", start: 100)
    samples = digits_of(edges, size: 1064)
    expect run_command("find --format bytes --rate 38400 --raw --seconds", input: samples)
      == CommandResult {
        stdout: "Ready for commands.\r\n",
        stderr: """
          From 0.002604 s: 8N1, idle high, 4.000 samples per bit (about 9600 baud)
          To 0.027708 s: 21 words, 0 mistakes

          """,
      }

    write_file("wire", record(Plan { bit_time: 10, bad_stop: [1] }, "Hi!").samples)
    expect run_command("decode wire -t 10 --rate 1000000 --raw --seconds")
      == CommandResult { exit_code: 1, stdout: "Hi!", stderr: "    0.000260  69  ! bad stop bit\n" }
    expect run_command("decode wire -t 10 --rate 24000000 --raw --seconds").stderr
      == "    0.000011  69  ! bad stop bit (sample 260)\n"
  })
}

test "bits and bytes have no times without a rate" with scenarios {
  with_tool(() => {
    expect run_command("find --seconds", input: "UUUU") == refused("--seconds needs --rate")
    samples = digits_of(edges_of(Plan { bit_time: 2 }, "A", start: 2), size: 26)
    expect run_command("decode --format bytes -t 2 --seconds", input: samples)
      == refused("--seconds needs --rate")
  })
}

test "in seconds, find and decode print what the plain version does" (seed: Int) with scenarios {
  var rng = random.new(seed)
  settings = any_settings(edit rng)
  samples = any_traffic(edit rng, settings, 60) + any_recording(edit rng, 1, 20)
  rate = any_rate(edit rng)
  options = options_for(settings)
  with_tool(() => {
    expect run_command("find -r {rate} --seconds", input: samples)
      == result_of(plain.find(samples, is_raw: false, rate: rate, time_rate: rate))
    expect run_command("decode {options} -r {rate} --seconds", input: samples)
      == result_of(plain.decode(samples, settings, is_raw: false, time_rate: rate))
  })
}

// Rule 13.
test "--seconds changes nothing but the positions" (seed: Int, is_raw: Bool) with scenarios {
  var rng = random.new(seed)
  settings = any_settings(edit rng)
  samples = any_traffic(edit rng, settings, 40) + any_recording(edit rng, 1, 20)
  command = ["find", "decode -t {settings.bit_time}"][rng.below(2)]
  options = "-r {any_rate(edit rng)}{if is_raw { " --raw" } else { "" }}"
  with_tool(() => {
    in_samples = run_command("{command} {options}", input: samples)
    in_seconds = run_command("{command} {options} --seconds", input: samples)
    expect in_seconds.exit_code == in_samples.exit_code
    expect without_positions(in_seconds.stderr) == without_positions(in_samples.stderr)
    if is_raw {
      expect in_seconds.stdout == in_samples.stdout
    } else {
      expect without_positions(in_seconds.stdout) == without_positions(in_samples.stdout)
    }
  })
}
