// A logic analyzer's bytes, CSV and VCD.
import random
import server/scenarios { CommandResult, run_command, write_file }
import ../bench { any_recording, any_settings, any_traffic, prose, record, shape }
import ../capture/exports { Waveform, as_bytes, as_csv, as_vcd }
import ../main { options_for, refused, result_of, with_tool }
import ../make { Plan }
import ../plain/commands as plain
import ../settings { Settings }
import ./signals { csv_rows, edges_of, level_at, vcd_lines }

// Rule 11. The capture is of `waveform`, with a sample each microsecond, and `format` has its
// options.
fn expect_same_as_bits(capture: [u8], format: Str, waveform: Waveform, settings: Settings) {
  (samples, padding) = waveform.packed()
  options = options_for(settings)
  with_tool(() => {
    write_file("capture", capture)
    expect run_command("decode {options} {format} -r 1000000 capture")
      == result_of(plain.decode(samples, settings, is_raw: false, padding))
    expect run_command("find {format} -r 1000000", input: capture)
      == result_of(plain.find(samples, is_raw: false, padding: padding, rate: 1_000_000))
  })
}

// It may begin and end at any sample.
fn any_waveform(edit rng: random.Rng, settings: Settings) -> Waveform {
  Waveform.of(any_traffic(edit rng, settings, rng.below(40)) + any_recording(edit rng, 1, 10))
    .any_part(edit rng)
}

fn only_message(message: Str) -> CommandResult {
  CommandResult { exit_code: 2, stderr: "serial-finder: {message}\n" }
}

test "bytes give what their samples would as bits" (seed: Int) with scenarios {
  var rng = random.new(seed)
  settings = any_settings(edit rng)
  waveform = any_waveform(edit rng, settings)
  bit = rng.below(8)
  expect_same_as_bits(
    as_bytes(waveform, bit, edit rng),
    "--format bytes --channel {bit}",
    waveform,
    settings,
  )
}

test "decode reads one bit of each byte, with no padding" with scenarios {
  with_tool(() => {
    // Bit 2 ends inside its third word, and the two below it keep changing.
    edges = edges_of(Plan { bit_time: 4 }, ['O', 'k', 0xf0], start: 7)
    samples =
      List.filled_by(124, at => '0' + u8(4 * level_at(at, edges) + 2 * (at / 7 % 2) + at / 3 % 2))
    expect run_command("decode --format bytes --channel 2 -t 4", input: samples) == CommandResult {
      exit_code: 1,
      stdout: """
                   7  4f 6b                                            Ok
                  87  --  ! cut short

        """,
    }

    expect run_command("decode --format bytes -t 4", input: samples)
      == run_command("decode --format bytes -t 4 --channel 0", input: samples)
  })
}

test "bits have no channel, and bytes have eight" with scenarios {
  with_tool(() => {
    command = each("find", "decode -t 4")
    expect run_command("{command} --channel 0") == refused("--format bits has no --channel")
    expect run_command("{command} --format bytes --channel={each("8", "-1", "D0", "")}")
      == refused("--channel has to be a bit, from 0 to 7")
  })
}

test "a csv gives what its samples would as bits" (seed: Int) with scenarios {
  var rng = random.new(seed)
  settings = any_settings(edit rng)
  waveform = any_waveform(edit rng, settings)
  expect_same_as_bits(as_csv(waveform, edit rng), "--format csv --channel RX", waveform, settings)
}

test "decode reads a named column, from a time before the trigger" with scenarios {
  with_tool(() => {
    // It's 9600 baud, in microseconds.
    plan = Plan { bit_time: 104.166 }
    channels = [edges_of(plan, "AT", start: 0), edges_of(plan, "OK", start: 1500)]
    capture = "Time [s],Channel 0,Channel 1\n-0.002000000,1,1\n"
      + csv_rows(channels, unit: 1000)
      + "0.005000000,1,1\n"
    write_file("digital.csv", capture.replace("\n", "\r\n"))
    options = "--format csv --channel 'Channel 1' --rate 1000000 --baud 9600"
    expect run_command("decode {options} digital.csv") == CommandResult {
      stdout: "        3500  4f 4b                                            OK\n",
    }
  })
}

test "find gives a csv's positions in nanoseconds, and its speed in baud" with scenarios {
  with_tool(() => {
    edges = edges_of(Plan { bit_time: 10_000, gap: 2.0 }, "login: root\r\n", start: 1_000_000)
    capture = "Time [s],TX\n0.000000000,1\n{csv_rows([edges])}0.002999999,1\n"
    expect run_command("find --format csv", input: capture) == CommandResult {
      stdout: """
        From sample 1000000: 8N1, idle high, 10000.000 samples per bit (about 100000 baud)
             1000000  6c 6f 67 69 6e 3a 20 72 6f 6f 74 0d 0a           login: root..
        To sample 3000000: 13 words, 0 mistakes

        """,
    }
  })
}

test "a csv may have comments, quotes, exponents and several rows in one sample" with scenarios {
  with_tool(() => {
    capture = """
      ; triggered by the first start bit
      "Time", "RX", "Volts"

      0.1, 0, 0.02
      1.1e-1, 1, 3.3
      0.12, 0, 0.01
      0.17, 1, 3.3
      0.18, 0, 0
      0.19, 1, 3.3
      0.2501, 0, 0.4
      0.2504, 1, 3.2
      +0.3005, 0, 0
      0.3205, 1, 3.3
      3.305E-1, 0, 0
      0.3705, 1, 3.3
      0.3805, 0, 0
      0.3905, 1, 3.3
      0.5, 1, 3.3
      """
    expect run_command("decode --format csv --channel RX --rate 1000 -t 10", input: capture)
      == CommandResult {
        exit_code: 1,
        stdout: """
                     0  41  ! no start edge
                   201  42                                               B

          """,
      }
  })
}

test "a vcd gives what its samples would as bits" (seed: Int) with scenarios {
  var rng = random.new(seed)
  settings = any_settings(edit rng)
  waveform = any_waveform(edit rng, settings)
  expect_same_as_bits(
    as_vcd(waveform, edit rng),
    "--format vcd --channel top.uart.rx",
    waveform,
    settings,
  )
}

test "find reads a named variable of a vcd" with scenarios {
  with_tool(() => {
    // Both are 19,200 baud. D0 asks a question, and D1 gives a Modbus reply.
    question = edges_of(Plan { bit_time: 52.083 }, "?", start: 100)
    reply = edges_of(
      Plan { bit_time: 52.083, shape: shape("8E1"), gap: 1.0 },
      [0x01, 0x03, 0x06, 0x00, 0xe7, 0x01, 0xf4, 0x00, 0x2a, 0x5c, 0xb3],
      start: 1000,
    )
    header = """
      $date Thu Jan 7 2027 $end
      $comment
        2 channels at 1 MHz
      $end
      $timescale 1 us $end
      $scope module capture $end
      $var wire 1 ! D0 $end
      $var wire 1 " D1 $end
      $upscope $end
      $enddefinitions $end
      #0 1! 0"

      """
    capture = header + vcd_lines(question, "!") + vcd_lines(reply, "\"", idle: :low) + "#9999\n"
    write_file("bus.vcd", capture)
    expect run_command("find --format vcd --channel D1 --rate 1000000 bus.vcd") == CommandResult {
      stdout: "From sample 1000: 8E1, idle low, 52.059 samples per bit (about 19210 baud)\n"
        + "        1000  01 03 06 00 e7 01 f4 00 2a 5c b3                 ........*\\.\n"
        + "To sample 10000: 11 words, 0 mistakes\n",
    }
  })
}

test "decode reads a vcd by a full name, across a week's pause" with scenarios {
  with_tool(() => {
    header = """
      $timescale
        100ns
      $end
      $scope module top $end
      $var wire 1 ! tx $end
      $scope module uart $end
      $var reg 8 $ data [7:0] $end
      $var wire 1 # tx $end
      $upscope $end
      $upscope $end
      $enddefinitions $end

      """

    // Each time and each value has a line of its own.
    plan = Plan { bit_time: 1000, shape: shape("7E1") }
    early = edges_of(plan, "A", start: 10_000)
    late = edges_of(Plan { ..plan, bad_parity: [0] }, "BC", start: 6_048_000_000_000)
    capture = header
      + "$dumpvars\n0!\nx#\nbxxxxxxxx $\n$end\n#50\n1#\nb1000001 $\n"
      + vcd_lines(early, "#").replace(" ", "\n")
      + "#30000\nz#\n1!\n$comment #5 0# $end\nb1000010 $\n"
      + vcd_lines(late, "#").replace(" ", "\n")
      + "#6048010000000\n"
    options = "--format vcd --channel top.uart.tx --baud 10000 -s 7E1"
    expect run_command("decode {options}", input: capture) == CommandResult {
      exit_code: 1,
      stdout: """
             1000000  41                                               A
        604800000000000  42  ! bad parity
        604800001000000  43                                               C

        """,
    }
  })
}

test "decode ignores strings and VHDL's values in a vcd's other variables" with scenarios {
  with_tool(() => {
    // tx sends the letter A.
    capture = """
      $timescale 1 us $end
      $var wire 1 ! tx $end
      $var reg 1 " q $end
      $var reg 4 # bus $end
      $var string 1 % state $end
      $enddefinitions $end
      #0 1! U"
      bUU01 #
      sIDLE %
      #500 0!
      H"
      sSTART %
      #600 1!
      -"
      #700 0!
      bwlh- #
      #1200 1!
      l"
      #1300 0!
      #1400 1!
      #2000

      """
    options = "--format vcd --channel tx --rate 1000000 --baud 10000"
    expect run_command("decode {options}", input: capture) == CommandResult {
      stdout: "         500  41                                               A\n",
    }
  })
}

test "one bit of a bus is a channel, and VHDL's U on it is a bad line" with scenarios {
  with_tool(() => {
    // data[3] sends the letter A.
    capture = """
      $timescale 1 us $end
      $var wire 1 " data [2] $end
      $var wire 1 ! data [3] $end
      $enddefinitions $end
      #0 1! U"
      #500 0! #600 1! #700 0! #1200 1! #1300 0! #1400 1!
      #2000
      #2500 U!
      #3000 1!

      """
    options = "--format vcd --rate 1000000 --channel data[3] --baud 10000"
    expect run_command("decode {options}", input: capture) == CommandResult {
      exit_code: 2,
      stdout: "         500  41                                               A\n",
      stderr: "serial-finder: line 8: it has something that isn't a time, a value or a comment\n",
    }
  })
}

test "a capture ends just before its first bad line" with scenarios {
  with_tool(() => {
    capture = "Time,RX\n0,1\n# A, and then part of B\n0.10,0\n0.11,1\n0.12,0\n0.17,1\n0.18,0\n"
      + "0.19,1\n0.20,0\n0.22,1\n0.23,0\n0.22,1\n0.5,1\n"
    write_file("cut.csv", capture)
    expect run_command("decode --format csv --rate 1000 --baud 100 cut.csv") == CommandResult {
      exit_code: 2,
      stdout: """
                 100  41                                               A
                 200  --  ! cut short

        """,
      stderr: "serial-finder: line 13: the time goes backward\n",
    }

    expect run_command("find --format csv", input: "Time,RX\n0,2\n") == CommandResult {
      exit_code: 2,
      stdout: "No signal: the wire never changes level\n",
      stderr: "serial-finder: line 2: the channel isn't 0 or 1\n",
    }
  })
}

test "a bad header, or no one channel, gives only a message" with scenarios {
  with_tool(() => {
    capture = "Time [s],MODEM_TX,MODEM_RX\n0,1,1\n0.001,0,1\n0.002,1,1\n"
    names = `The channels are "MODEM_TX", "MODEM_RX"`
    expect run_command("find --format csv", input: capture)
      == only_message("--channel has to pick just one. {names}")
    expect run_command("find --format csv --channel TX", input: capture)
      == only_message("there's no such channel. {names}")
    expect run_command("find --format csv", input: "0,1\n1,0\n")
      == only_message("line 1: the header is missing")
    expect run_command("find --format csv")
      == only_message("the capture's header is missing or unfinished")
  })
}

test "a bad line gives what the lines before it would" (seed: Int, is_vcd: Bool) with scenarios {
  var rng = random.new(seed)
  waveform = Waveform.of(record(Plan { bit_time: 5 }, prose[..12]).samples)
  text = if is_vcd { as_vcd(waveform, edit rng) } else { as_csv(waveform, edit rng) }
  lines = text.split('\n').list()
  count = lines.size / 2 + rng.below(lines.size / 2)
  before = lines[..count].join("\n") + "\n"

  // In a vcd, its first words are good: they end anything that's open, and go on to the last time.
  last_time = text.words()
      .list()
      .filter_map(word => word.strip_prefix("#"))
      .filter(time => time.size > 1)
      .last()
    else "0"
  bad = if is_vcd { "$end #{last_time} 0#1 oops" } else { "1e10,0,0" }
  format = if is_vcd { "vcd --channel top.uart.rx" } else { "csv --channel RX" }
  command = "{["find", "decode -t 5"][rng.below(2)]} -r 1000000 --format {format}"
  with_tool(() => {
    result = run_command(command, input: "{before}{bad}\n{lines[count..].join("\n")}")
    expect result.exit_code == 2 and result.stderr.contains("line {count + 1}:")
    expect result.stdout == run_command(command, input: before).stdout
  })
}

// Rule 12. Packed bits could never have had such long runs.
test "runs of any length, up to the last sample, cause no crash" (seed: Int) with scenarios {
  var rng = random.new(seed), capture = "Time,RX\n0,1\n", time = 0, level = 1
  for _ in 0..4 {
    bit_time = 1 + rng.below(1 << rng.below(40))
    for _ in 0..rng.below(60) {
      time += if rng.below(20) == 0 { rng.below(1 << 41) } else { bit_time * (1 + rng.below(3)) }
      level = 1 - level
      capture.add("{time}e-9,{level}\n")
    }
  }

  capture.add("1000000,{rng.below(2)}\n")
  with_tool(() => {
    for command in ["find", "decode -t 2", "decode -t 1000000000"] {
      result = run_command("{command} --format csv", input: capture)
      expect result.exit_code <= 1 and result.stderr == ""
    }
  })
}
