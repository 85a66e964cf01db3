// Runs the real main on a simulated machine. The tests that do so are in src/commands, by subject.
import random
import server/scenarios { CommandResult, run_command, start_command, write_file }
import ./bench { any_recording, any_settings, any_traffic, prose, record }
import ./capture/exports { Waveform, as_bytes, as_csv, as_vcd }
import ./plain/commands as plain

pub fn with_tool(scene: fn()) {
  scenarios.run(main, autostart: false, files: [("letter", "A")], scene)
}

pub fn options_for(settings: Settings) -> Text {
  "-t {settings.bit_time} -s {settings.shape} --idle {settings.idle.name}"
}

pub fn refused(message: Str) -> CommandResult {
  CommandResult { exit_code: 2, stderr: "serial-finder: {message} (see --help)\n" }
}

pub fn result_of(printed: plain.Printed) -> CommandResult {
  CommandResult { exit_code: Int(printed.has_trouble), stdout: printed.output.utf8_lossy() }
}

test "a reader that goes away ends the tool with 141" with scenarios {
  with_tool(() => {
    process = start_command("make letter -t 8")
    process.close_output()
    expect process.wait_for_exit(1m) == 141
  })
}

test "decode reads one bit of each byte, with no padding" with scenarios {
  with_tool(() => {
    samples =
      "4445554223376645554447776663110001176663330445510227776645510007776223154445576223374"
        + "441110223332201110003376667554445576667"
    expect run_command("decode --format bytes --channel 2 -t 4", input: samples) == CommandResult {
      exit_code: 1,
      stdout: """
                   7  4f 6b                                            Ok
                  87  --  ! cut short

        """,
    }

    expect run_command("decode --format bytes -t 4", input: samples)
      == run_command("decode --format bytes -t 4 --channel 0", input: samples)
  })
}

test "bits have no channel, and bytes have eight" with scenarios {
  with_tool(() => {
    command = each("find", "decode -t 4")
    expect run_command("{command} --channel 0") == refused("--format bits has no --channel")
    expect run_command("{command} --format bytes --channel={each("8", "-1", "D0", "")}")
      == refused("--channel has to be a bit, from 0 to 7")
  })
}

// Rule 11. The capture is of `waveform`, with a sample each microsecond, and `format` has its
// options.
fn expect_same_as_bits(capture: [u8], format: Str, waveform: Waveform, settings: Settings) {
  (samples, padding) = waveform.packed()
  options = options_for(settings)
  with_tool(() => {
    write_file("capture", capture)
    expect run_command("decode {options} {format} -r 1000000 capture")
      == result_of(plain.decode(samples, settings, is_raw: false, padding))
    expect run_command("find {format} -r 1000000", input: capture)
      == result_of(plain.find(samples, is_raw: false, padding: padding, rate: 1_000_000))
  })
}

// It may begin and end at any sample.
fn any_waveform(edit rng: random.Rng, settings: Settings) -> Waveform {
  Waveform.of(any_traffic(edit rng, settings, rng.below(40)) + any_recording(edit rng, 1, 10))
    .any_part(edit rng)
}

test "bytes give what their samples would as bits" (seed: Int) with scenarios {
  var rng = random.new(seed)
  settings = any_settings(edit rng)
  waveform = any_waveform(edit rng, settings)
  bit = rng.below(8)
  expect_same_as_bits(
    as_bytes(waveform, bit, edit rng),
    "--format bytes --channel {bit}",
    waveform,
    settings,
  )
}

test "a csv gives what its samples would as bits" (seed: Int) with scenarios {
  var rng = random.new(seed)
  settings = any_settings(edit rng)
  waveform = any_waveform(edit rng, settings)
  expect_same_as_bits(as_csv(waveform, edit rng), "--format csv --channel RX", waveform, settings)
}

test "decode reads a named column, from a time before the trigger" with scenarios {
  with_tool(() => {
    capture = "Time [s],Channel 0,Channel 1\r\n-0.002000000,1,1\r\n0.000000000,0,1\r\n"
      + "0.000105000,1,1\r\n0.000209000,0,1\r\n0.000730000,1,1\r\n0.000834000,0,1\r\n"
      + "0.000938000,1,1\r\n0.001042000,0,1\r\n0.001355000,1,1\r\n0.001459000,0,1\r\n"
      + "0.001500000,0,0\r\n0.001563000,1,0\r\n0.001605000,1,1\r\n0.001667000,0,1\r\n"
      + "0.001771000,1,1\r\n0.001875000,0,1\r\n0.001980000,1,1\r\n0.002021000,1,0\r\n"
      + "0.002230000,1,1\r\n0.002334000,1,0\r\n0.002438000,1,1\r\n0.002542000,1,0\r\n"
      + "0.002646000,1,1\r\n0.002855000,1,0\r\n0.002959000,1,1\r\n0.003063000,1,0\r\n"
      + "0.003271000,1,1\r\n0.003375000,1,0\r\n0.003480000,1,1\r\n0.005000000,1,1\r\n"
    write_file("digital.csv", capture)
    options = "--format csv --channel 'Channel 1' --rate 1000000 --baud 9600"
    expect run_command("decode {options} digital.csv") == CommandResult {
      stdout: "        3500  4f 4b                                            OK\n",
    }
  })
}

test "find gives a csv's positions in nanoseconds, and its speed in baud" with scenarios {
  with_tool(() => {
    // These are in tens of microseconds.
    edges = "100 103 105 106 108 109 112 113 117 118 120 121 124 125 128 130 132 133 136 137 "
      + "138 140 141 142 144 145 148 150 153 154 156 157 160 162 163 164 167 169 172 178 "
      + "179 181 184 186 187 189 192 193 196 197 201 202 204 205 208 209 213 214 216 217 "
      + "220 223 224 225 228 229 232 233 234 235 237 241 244 246 247 248 249 253"
    var capture = "Time [s],TX\n0.000000000,1\n"
    for i, edge in edges.words().list() { capture.add("0.00{edge}0000,{i % 2}\n") }
    expect run_command("find --format csv", input: capture + "0.002999999,1\n") == CommandResult {
      stdout: """
        From sample 1000000: 8N1, idle high, 10000.000 samples per bit (about 100000 baud)
             1000000  6c 6f 67 69 6e 3a 20 72 6f 6f 74 0d 0a           login: root..
        To sample 3000000: 13 words, 0 mistakes

        """,
    }
  })
}

test "a csv may have comments, quotes, exponents and several rows in one sample" with scenarios {
  with_tool(() => {
    capture = """
      ; triggered by the first start bit
      "Time", "RX", "Volts"

      0.1, 0, 0.02
      1.1e-1, 1, 3.3
      0.12, 0, 0.01
      0.17, 1, 3.3
      0.18, 0, 0
      0.19, 1, 3.3
      0.2501, 0, 0.4
      0.2504, 1, 3.2
      +0.3005, 0, 0
      0.3205, 1, 3.3
      3.305E-1, 0, 0
      0.3705, 1, 3.3
      0.3805, 0, 0
      0.3905, 1, 3.3
      0.5, 1, 3.3
      """
    expect run_command("decode --format csv --channel RX --rate 1000 -t 10", input: capture)
      == CommandResult {
        exit_code: 1,
        stdout: """
                     0  41  ! no start edge
                   201  42                                               B

          """,
      }
  })
}

test "a capture ends just before its first bad line" with scenarios {
  with_tool(() => {
    capture = "Time,RX\n0,1\n# A, and then part of B\n0.10,0\n0.11,1\n0.12,0\n0.17,1\n0.18,0\n"
      + "0.19,1\n0.20,0\n0.22,1\n0.23,0\n0.22,1\n0.5,1\n"
    write_file("cut.csv", capture)
    expect run_command("decode --format csv --rate 1000 --baud 100 cut.csv") == CommandResult {
      exit_code: 2,
      stdout: """
                 100  41                                               A
                 200  --  ! cut short

        """,
      stderr: "serial-finder: line 13: the time goes backward\n",
    }

    expect run_command("find --format csv", input: "Time,RX\n0,2\n") == CommandResult {
      exit_code: 2,
      stdout: "No signal: the wire never changes level\n",
      stderr: "serial-finder: line 2: the channel isn't 0 or 1\n",
    }
  })
}

fn only_message(message: Str) -> CommandResult {
  CommandResult { exit_code: 2, stderr: "serial-finder: {message}\n" }
}

test "a bad header, or no one channel, gives only a message" with scenarios {
  with_tool(() => {
    capture = "Time [s],MODEM_TX,MODEM_RX\n0,1,1\n0.001,0,1\n0.002,1,1\n"
    names = `The channels are "MODEM_TX", "MODEM_RX"`
    expect run_command("find --format csv", input: capture)
      == only_message("--channel has to pick just one. {names}")
    expect run_command("find --format csv --channel TX", input: capture)
      == only_message("there's no such channel. {names}")
    expect run_command("find --format csv", input: "0,1\n1,0\n")
      == only_message("line 1: the header is missing")
    expect run_command("find --format csv")
      == only_message("the capture's header is missing or unfinished")
  })
}

test "a vcd gives what its samples would as bits" (seed: Int) with scenarios {
  var rng = random.new(seed)
  settings = any_settings(edit rng)
  waveform = any_waveform(edit rng, settings)
  expect_same_as_bits(
    as_vcd(waveform, edit rng),
    "--format vcd --channel top.uart.rx",
    waveform,
    settings,
  )
}

test "find reads a named variable of a vcd" with scenarios {
  with_tool(() => {
    capture = "$date Thu Jan 7 2027 $end\n$comment\n  2 channels at 1 MHz\n$end\n"
      + "$timescale 1 us $end\n$scope module capture $end\n$var wire 1 ! D0 $end\n"
      + "$var wire 1 \" D1 $end\n$upscope $end\n$enddefinitions $end\n#0 1! 0\"\n#100 0!\n"
      + "#153 1!\n#465 0!\n#569 1!\n#1000 1\"\n#1053 0\"\n#1105 1\"\n#1469 0\"\n#1625 1\"\n"
      + "#1678 0\"\n#1782 1\"\n#2146 0\"\n#2250 1\"\n#2355 0\"\n#2459 1\"\n#2771 0\"\n"
      + "#2875 1\"\n#3396 0\"\n#3500 1\"\n#3553 0\"\n#3709 1\"\n#3813 0\"\n#3969 1\"\n"
      + "#4021 0\"\n#4125 1\"\n#4178 0\"\n#4230 1\"\n#4594 0\"\n#4750 1\"\n#4907 0\"\n"
      + "#4959 1\"\n#5011 0\"\n#5375 1\"\n#5896 0\"\n#6000 1\"\n#6105 0\"\n#6157 1\"\n"
      + "#6209 0\"\n#6261 1\"\n#6313 0\"\n#6365 1\"\n#6469 0\"\n#6625 1\"\n#6782 0\"\n"
      + "#6938 1\"\n#6990 0\"\n#7042 1\"\n#7146 0\"\n#7250 1\"\n#7303 0\"\n#7407 1\"\n"
      + "#7511 0\"\n#7615 1\"\n#7667 0\"\n#9999\n"
    write_file("bus.vcd", capture)
    expect run_command("find --format vcd --channel D1 --rate 1000000 bus.vcd") == CommandResult {
      stdout: "From sample 1000: 8E1, idle low, 52.059 samples per bit (about 19210 baud)\n"
        + "        1000  01 03 06 00 e7 01 f4 00 2a 5c b3                 ........*\\.\n"
        + "To sample 10000: 11 words, 0 mistakes\n",
    }
  })
}

test "decode reads a vcd by a full name, across a week's pause" with scenarios {
  with_tool(() => {
    capture = "$timescale\n  100ns\n$end\n$scope module top $end\n$var wire 1 ! tx $end\n"
      + "$scope module uart $end\n$var reg 8 $ data [7:0] $end\n$var wire 1 # tx $end\n"
      + "$upscope $end\n$upscope $end\n$enddefinitions $end\n$dumpvars\n0!\nx#\nbxxxxxxxx $\n"
      + "$end\n#50\n1#\nb1000001 $\n#10000\n0#\n#11000\n1#\n#12000\n0#\n#17000\n1#\n#18000\n"
      + "0#\n#19000\n1#\n#30000\nz#\n1!\n$comment #5 0# $end\nb1000010 $\n#6048000000000\n0#\n"
      + "#6048000002000\n1#\n#6048000003000\n0#\n#6048000007000\n1#\n#6048000010000\n0#\n"
      + "#6048000011000\n1#\n#6048000013000\n0#\n#6048000017000\n1#\n#6048010000000\n"
    options = "--format vcd --channel top.uart.tx --baud 10000 -s 7E1"
    expect run_command("decode {options}", input: capture) == CommandResult {
      exit_code: 1,
      stdout: """
             1000000  41                                               A
        604800000000000  42  ! bad parity
        604800001000000  43                                               C

        """,
    }
  })
}

test "decode ignores strings and VHDL's values in a vcd's other variables" with scenarios {
  with_tool(() => {
    capture = "$timescale 1 us $end\n$var wire 1 ! tx $end\n$var reg 1 \" q $end\n"
      + "$var reg 4 # bus $end\n$var string 1 % state $end\n$enddefinitions $end\n#0 1! U\"\n"
      + "bUU01 #\nsIDLE %\n#500 0!\nH\"\nsSTART %\n#600 1!\n-\"\n#700 0!\nbwlh- #\n#1200 1!\n"
      + "l\"\n#1300 0!\n#1400 1!\n#2000\n"
    options = "--format vcd --channel tx --rate 1000000 --baud 10000"
    expect run_command("decode {options}", input: capture) == CommandResult {
      stdout: "         500  41                                               A\n",
    }
  })
}

test "a bad line gives what the lines before it would" (seed: Int, is_vcd: Bool) with scenarios {
  var rng = random.new(seed)
  waveform = Waveform.of(record(Plan { bit_time: 5 }, prose[..12]).samples)
  text = if is_vcd { as_vcd(waveform, edit rng) } else { as_csv(waveform, edit rng) }
  lines = text.split('\n').list()
  count = lines.size / 2 + rng.below(lines.size / 2)
  before = lines[..count].join("\n") + "\n"

  // In a vcd, its first words are good: they end anything that's open, and go on to the last time.
  last_time = text.words()
      .list()
      .filter_map(word => word.strip_prefix("#"))
      .filter(time => time.size > 1)
      .last()
    else "0"
  bad = if is_vcd { "$end #{last_time} 0#1 oops" } else { "1e10,0,0" }
  format = if is_vcd { "vcd --channel top.uart.rx" } else { "csv --channel RX" }
  command = "{["find", "decode -t 5"][rng.below(2)]} -r 1000000 --format {format}"
  with_tool(() => {
    result = run_command(command, input: "{before}{bad}\n{lines[count..].join("\n")}")
    expect result.exit_code == 2 and result.stderr.contains("line {count + 1}:")
    expect result.stdout == run_command(command, input: before).stdout
  })
}

// Rule 12. Packed bits could never have had such long runs.
test "runs of any length, up to the last sample, cause no crash" (seed: Int) with scenarios {
  var rng = random.new(seed), capture = "Time,RX\n0,1\n", time = 0, level = 1
  for _ in 0..4 {
    bit_time = 1 + rng.below(1 << rng.below(40))
    for _ in 0..rng.below(60) {
      time += if rng.below(20) == 0 { rng.below(1 << 41) } else { bit_time * (1 + rng.below(3)) }
      level = 1 - level
      capture.add("{time}e-9,{level}\n")
    }
  }

  capture.add("1000000,{rng.below(2)}\n")
  with_tool(() => {
    for command in ["find", "decode -t 2", "decode -t 1000000000"] {
      result = run_command("{command} --format csv", input: capture)
      expect result.exit_code <= 1 and result.stderr == ""
    }
  })
}

test "decode shows times, from 0 at a capture's first time" with scenarios {
  with_tool(() => {
    capture =
      "Time [s],RX\n-0.001,1\n0,0\n0.0001,1\n0.0002,0\n0.0007,1\n0.0008,0\n0.0009,1\n0.002,1\n"
    expect run_command("decode --format csv --baud 10000 --seconds", input: capture)
      == CommandResult {
        stdout: "    0.001000  41                                               A\n",
      }

    samples = "110011110011000011001111"
    expect run_command("decode --format bytes --rate 3 -t 2 --seconds", input: samples)
      == CommandResult {
        stdout: "    0.666667  4b                                               K\n",
      }
  })
}

// The rows of a csv at 10,000 baud, with an edge at each of these bits after a time in nanoseconds.
fn rows_of_edges(start: Int, bits: [Int]) -> Text {
  var rows = ""
  for i, bit in bits {
    time = start + 100_000 * bit
    rows.add("{time / 1_000_000_000}.{(time % 1_000_000_000).zero_pad(9)},{i % 2}\n")
  }

  rows
}

fn rows_of_16_zeros(start: Int) -> Text {
  rows_of_edges(start, List.filled_by(32, i => 10 * (i / 2) + 9 * (i % 2)))
}

test "a row's time is rounded to the nearest microsecond, with halves going up" with scenarios {
  with_tool(() => {
    capture = "Time [s],RX\n0,1\n"
      + rows_of_16_zeros(1_000_500)
      + rows_of_16_zeros(500_000_499)
      + rows_of_edges(999_999_500, [0, 2, 3, 4, 6, 7, 8, 9])
      + "2,1\n"
    expect run_command("decode --format csv --baud 10000 --seconds", input: capture)
      == CommandResult {
        stdout: """
              0.001001  00 00 00 00 00 00 00 00 00 00 00 00 00 00 00 00  ................
              0.500000  00 00 00 00 00 00 00 00 00 00 00 00 00 00 00 00  ................
              1.000000  5a                                               Z

          """,
      }
  })
}

test "a time that's wider than its column pushes its row along" with scenarios {
  with_tool(() => {
    capture = "Time [s],RX\n0,1\n"
      + rows_of_16_zeros(99_999_250_000_000)
      + rows_of_edges(604_800_011_458_500, [0, 1, 5, 6, 8, 9, 10, 11, 13, 14, 15, 16, 18, 19])
      + "604801,1\n"
    expect run_command("decode --format csv --baud 10000 --seconds", input: capture)
      == CommandResult {
        stdout: """
          99999.250000  00 00 00 00 00 00 00 00 00 00 00 00 00 00 00 00  ................
          604800.011459  6f 6b                                            ok

          """,
      }
  })
}

test "find's own lines have times, and its bit times stay in samples" with scenarios {
  with_tool(() => {
    // These are in bits, from the first start bit.
    edges =
      "0 3 4 5 6 7 8 9 11 12 13 14 15 17 19 20 22 23 24 25 27 28 30 31 33 38 41 42 44 45 47 51 "
        + "55 56 57 59 60 61 62 63 66 68 69 71 74 75 77 78 79 83 85 86 88 91 92 93 96 97 99 100 101"
        + " 102 103 104 107 108 110 112 113 115 118 119 121 122 123 124 125 127 129 130 132 134 135"
        + " 136 139 141 143 149 150 152 154 156 157 159 161 163 165 166 167 170 172 174 176 182 183"
        + " 185 187 189 190 194 198 203 205 206 209 210 212 216 217 218 220 223 225 226 227 229 231"
        + " 237 238 240 242 247 250 251 253 255 256 258 261 262 264 265 267 271 275 277 278 279 280"
        + " 281 282 283 286 289 290 291 294 295 297 298 299 300 302 306 308 310 311 312 313 317"
    var capture = "$timescale 1 us $end\n$var wire 1 ! tx $end\n$enddefinitions $end\n#0 1!\n"
    for i, edge in edges.words().list() {
      capture.add("#{1_250_000 + 100 * (edge.to_int() else panic("it's a number"))} {i % 2}!\n")
    }

    capture.add("#1999999\n")
    expect run_command("find --format vcd --rate 1000000 --seconds", input: capture)
      == CommandResult {
        stdout: """
          From 1.250000 s: 8N1, idle high, 100.000 samples per bit (about 10000 baud)
              1.250000  54 65 6d 70 c3 a9 72 61 74 75 72 65 3a 20 32 31  Temp..rature: 21
              1.267600  20 c2 b0 43 2c 20 70 72 c3 aa 74 0d 0a            ..C, pr..t..
          To 2.000000 s: 29 words, 0 mistakes

          """,
      }
  })
}

test "find has times for noise, and for a recording that begins inside a word" with scenarios {
  with_tool(() => {
    expect run_command("find --rate 10000 --seconds", input: List.filled(50, u8(0x55)))
      == CommandResult {
        exit_code: 1,
        stdout: "From 0.000100 s to 0.040000 s: no settings fit. "
          + "It's noise, or has under 4 samples per bit\n",
      }

    samples = record(Plan { bit_time: 8 }, "The quick brown fox jumps").samples[18..]
    expect run_command("find --rate 1000 --seconds", input: samples).stdout
      .starts_with("To 0.064000 s: the recording begins inside a word\n")
  })
}

test "with --raw, the lines on standard error have times" with scenarios {
  with_tool(() => {
    bits =
      "1111111111111111111111111001001010110101001101101000011011000100110110100111101100000010"
        + "0110011001101101111011011001001110110000001001101100011011011110110110101101101101011011"
        + "0110100001101100111011011000100110110110011101100111010011010110000110010100001111111111"
        + "11"
    samples = bits.bytes.flat_map(bit => List.filled(4, bit))
    expect run_command("find --format bytes --rate 38400 --raw --seconds", input: samples)
      == CommandResult {
        stdout: "Ready for commands.\r\n",
        stderr: """
          From 0.002604 s: 8N1, idle high, 4.000 samples per bit (about 9600 baud)
          To 0.027708 s: 21 words, 0 mistakes

          """,
      }

    write_file("wire", record(Plan { bit_time: 10, bad_stop: [1] }, "Hi!").samples)
    expect run_command("decode wire -t 10 --rate 1000000 --raw --seconds")
      == CommandResult { exit_code: 1, stdout: "Hi!", stderr: "    0.000260  69  ! bad stop bit\n" }
    expect run_command("decode wire -t 10 --rate 24000000 --raw --seconds").stderr
      == "    0.000011  69  ! bad stop bit (sample 260)\n"
  })
}

test "bits and bytes have no times without a rate" with scenarios {
  with_tool(() => {
    expect run_command("find --seconds", input: "UUUU") == refused("--seconds needs --rate")
    expect run_command("decode --format bytes -t 2 --seconds", input: "11001100000000001100111111")
      == refused("--seconds needs --rate")
  })
}

fn any_rate(edit rng: random.Rng) -> SampleRate { 1 + rng.below(1 << rng.below(40)) }

test "in seconds, find and decode print what the plain version does" (seed: Int) with scenarios {
  var rng = random.new(seed)
  settings = any_settings(edit rng)
  samples = any_traffic(edit rng, settings, 60) + any_recording(edit rng, 1, 20)
  rate = any_rate(edit rng)
  options = options_for(settings)
  with_tool(() => {
    expect run_command("find -r {rate} --seconds", input: samples)
      == result_of(plain.find(samples, is_raw: false, rate: rate, time_rate: rate))
    expect run_command("decode {options} -r {rate} --seconds", input: samples)
      == result_of(plain.decode(samples, settings, is_raw: false, time_rate: rate))
  })
}

// Leaves out every position from some lines, whether it's a sample or a time.
fn without_positions(lines: Str) -> List<Text> {
  lines.lines().map(line => if line.starts_with("From ") or line.starts_with("To ") {
    "{line.cut(' ').0}{line[line.find(':') else panic("it has a colon")..]}"
  } else {
    copy line.trim_start()[line.trim_start().bytes.skip(0, position_characters)..]
      .cut_text(" (sample ").0
  })
}

const position_characters = ascii_set("0123456789.")

// Rule 13.
test "--seconds changes nothing but the positions" (seed: Int, is_raw: Bool) with scenarios {
  var rng = random.new(seed)
  settings = any_settings(edit rng)
  samples = any_traffic(edit rng, settings, 40) + any_recording(edit rng, 1, 20)
  command = ["find", "decode -t {settings.bit_time}"][rng.below(2)]
  options = "-r {any_rate(edit rng)}{if is_raw { " --raw" } else { "" }}"
  with_tool(() => {
    in_samples = run_command("{command} {options}", input: samples)
    in_seconds = run_command("{command} {options} --seconds", input: samples)
    expect in_seconds.exit_code == in_samples.exit_code
    expect without_positions(in_seconds.stderr) == without_positions(in_samples.stderr)
    if is_raw {
      expect in_seconds.stdout == in_samples.stdout
    } else {
      expect without_positions(in_seconds.stdout) == without_positions(in_samples.stdout)
    }
  })
}
