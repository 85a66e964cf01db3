// A logic analyzer's bytes, CSV and VCD.
import random
import server/scenarios { CommandResult, run_command, write_file }
import ../bench { any_recording, any_settings, any_traffic, prose, record }
import ../capture/exports { Waveform, as_bytes, as_csv, as_vcd }
import ../main { options_for, refused, result_of, with_tool }
import ../make { Plan }
import ../plain/commands as plain
import ../settings { Settings }

// Rule 11. The capture is of `waveform`, with a sample each microsecond, and `format` has its
// options.
fn expect_same_as_bits(capture: [u8], format: Str, waveform: Waveform, settings: Settings) {
  (samples, padding) = waveform.packed()
  options = options_for(settings)
  with_tool(() => {
    write_file("capture", capture)
    expect run_command("decode {options} {format} -r 1000000 capture")
      == result_of(plain.decode(samples, settings, is_raw: false, padding))
    expect run_command("find {format} -r 1000000", input: capture)
      == result_of(plain.find(samples, is_raw: false, padding: padding, rate: 1_000_000))
  })
}

// It may begin and end at any sample.
fn any_waveform(edit rng: random.Rng, settings: Settings) -> Waveform {
  Waveform.of(any_traffic(edit rng, settings, rng.below(40)) + any_recording(edit rng, 1, 10))
    .any_part(edit rng)
}

fn only_message(message: Str) -> CommandResult {
  CommandResult { exit_code: 2, stderr: "serial-finder: {message}\n" }
}

test "bytes give what their samples would as bits" (seed: Int) with scenarios {
  var rng = random.new(seed)
  settings = any_settings(edit rng)
  waveform = any_waveform(edit rng, settings)
  bit = rng.below(8)
  expect_same_as_bits(
    as_bytes(waveform, bit, edit rng),
    "--format bytes --channel {bit}",
    waveform,
    settings,
  )
}

test "decode reads one bit of each byte, with no padding" with scenarios {
  with_tool(() => {
    samples =
      "4445554223376645554447776663110001176663330445510227776645510007776223154445576223374"
        + "441110223332201110003376667554445576667"
    expect run_command("decode --format bytes --channel 2 -t 4", input: samples) == CommandResult {
      exit_code: 1,
      stdout: """
                   7  4f 6b                                            Ok
                  87  --  ! cut short

        """,
    }

    expect run_command("decode --format bytes -t 4", input: samples)
      == run_command("decode --format bytes -t 4 --channel 0", input: samples)
  })
}

test "bits have no channel, and bytes have eight" with scenarios {
  with_tool(() => {
    command = each("find", "decode -t 4")
    expect run_command("{command} --channel 0") == refused("--format bits has no --channel")
    expect run_command("{command} --format bytes --channel={each("8", "-1", "D0", "")}")
      == refused("--channel has to be a bit, from 0 to 7")
  })
}

test "a csv gives what its samples would as bits" (seed: Int) with scenarios {
  var rng = random.new(seed)
  settings = any_settings(edit rng)
  waveform = any_waveform(edit rng, settings)
  expect_same_as_bits(as_csv(waveform, edit rng), "--format csv --channel RX", waveform, settings)
}

test "decode reads a named column, from a time before the trigger" with scenarios {
  with_tool(() => {
    capture = "Time [s],Channel 0,Channel 1\r\n-0.002000000,1,1\r\n0.000000000,0,1\r\n"
      + "0.000105000,1,1\r\n0.000209000,0,1\r\n0.000730000,1,1\r\n0.000834000,0,1\r\n"
      + "0.000938000,1,1\r\n0.001042000,0,1\r\n0.001355000,1,1\r\n0.001459000,0,1\r\n"
      + "0.001500000,0,0\r\n0.001563000,1,0\r\n0.001605000,1,1\r\n0.001667000,0,1\r\n"
      + "0.001771000,1,1\r\n0.001875000,0,1\r\n0.001980000,1,1\r\n0.002021000,1,0\r\n"
      + "0.002230000,1,1\r\n0.002334000,1,0\r\n0.002438000,1,1\r\n0.002542000,1,0\r\n"
      + "0.002646000,1,1\r\n0.002855000,1,0\r\n0.002959000,1,1\r\n0.003063000,1,0\r\n"
      + "0.003271000,1,1\r\n0.003375000,1,0\r\n0.003480000,1,1\r\n0.005000000,1,1\r\n"
    write_file("digital.csv", capture)
    options = "--format csv --channel 'Channel 1' --rate 1000000 --baud 9600"
    expect run_command("decode {options} digital.csv") == CommandResult {
      stdout: "        3500  4f 4b                                            OK\n",
    }
  })
}

test "find gives a csv's positions in nanoseconds, and its speed in baud" with scenarios {
  with_tool(() => {
    // These are in tens of microseconds.
    edges = "100 103 105 106 108 109 112 113 117 118 120 121 124 125 128 130 132 133 136 137 "
      + "138 140 141 142 144 145 148 150 153 154 156 157 160 162 163 164 167 169 172 178 "
      + "179 181 184 186 187 189 192 193 196 197 201 202 204 205 208 209 213 214 216 217 "
      + "220 223 224 225 228 229 232 233 234 235 237 241 244 246 247 248 249 253"
    var capture = "Time [s],TX\n0.000000000,1\n"
    for i, edge in edges.words().list() { capture.add("0.00{edge}0000,{i % 2}\n") }
    expect run_command("find --format csv", input: capture + "0.002999999,1\n") == CommandResult {
      stdout: """
        From sample 1000000: 8N1, idle high, 10000.000 samples per bit (about 100000 baud)
             1000000  6c 6f 67 69 6e 3a 20 72 6f 6f 74 0d 0a           login: root..
        To sample 3000000: 13 words, 0 mistakes

        """,
    }
  })
}

test "a csv may have comments, quotes, exponents and several rows in one sample" with scenarios {
  with_tool(() => {
    capture = """
      ; triggered by the first start bit
      "Time", "RX", "Volts"

      0.1, 0, 0.02
      1.1e-1, 1, 3.3
      0.12, 0, 0.01
      0.17, 1, 3.3
      0.18, 0, 0
      0.19, 1, 3.3
      0.2501, 0, 0.4
      0.2504, 1, 3.2
      +0.3005, 0, 0
      0.3205, 1, 3.3
      3.305E-1, 0, 0
      0.3705, 1, 3.3
      0.3805, 0, 0
      0.3905, 1, 3.3
      0.5, 1, 3.3
      """
    expect run_command("decode --format csv --channel RX --rate 1000 -t 10", input: capture)
      == CommandResult {
        exit_code: 1,
        stdout: """
                     0  41  ! no start edge
                   201  42                                               B

          """,
      }
  })
}

test "a vcd gives what its samples would as bits" (seed: Int) with scenarios {
  var rng = random.new(seed)
  settings = any_settings(edit rng)
  waveform = any_waveform(edit rng, settings)
  expect_same_as_bits(
    as_vcd(waveform, edit rng),
    "--format vcd --channel top.uart.rx",
    waveform,
    settings,
  )
}

test "find reads a named variable of a vcd" with scenarios {
  with_tool(() => {
    capture = "$date Thu Jan 7 2027 $end\n$comment\n  2 channels at 1 MHz\n$end\n"
      + "$timescale 1 us $end\n$scope module capture $end\n$var wire 1 ! D0 $end\n"
      + "$var wire 1 \" D1 $end\n$upscope $end\n$enddefinitions $end\n#0 1! 0\"\n#100 0!\n"
      + "#153 1!\n#465 0!\n#569 1!\n#1000 1\"\n#1053 0\"\n#1105 1\"\n#1469 0\"\n#1625 1\"\n"
      + "#1678 0\"\n#1782 1\"\n#2146 0\"\n#2250 1\"\n#2355 0\"\n#2459 1\"\n#2771 0\"\n"
      + "#2875 1\"\n#3396 0\"\n#3500 1\"\n#3553 0\"\n#3709 1\"\n#3813 0\"\n#3969 1\"\n"
      + "#4021 0\"\n#4125 1\"\n#4178 0\"\n#4230 1\"\n#4594 0\"\n#4750 1\"\n#4907 0\"\n"
      + "#4959 1\"\n#5011 0\"\n#5375 1\"\n#5896 0\"\n#6000 1\"\n#6105 0\"\n#6157 1\"\n"
      + "#6209 0\"\n#6261 1\"\n#6313 0\"\n#6365 1\"\n#6469 0\"\n#6625 1\"\n#6782 0\"\n"
      + "#6938 1\"\n#6990 0\"\n#7042 1\"\n#7146 0\"\n#7250 1\"\n#7303 0\"\n#7407 1\"\n"
      + "#7511 0\"\n#7615 1\"\n#7667 0\"\n#9999\n"
    write_file("bus.vcd", capture)
    expect run_command("find --format vcd --channel D1 --rate 1000000 bus.vcd") == CommandResult {
      stdout: "From sample 1000: 8E1, idle low, 52.059 samples per bit (about 19210 baud)\n"
        + "        1000  01 03 06 00 e7 01 f4 00 2a 5c b3                 ........*\\.\n"
        + "To sample 10000: 11 words, 0 mistakes\n",
    }
  })
}

test "decode reads a vcd by a full name, across a week's pause" with scenarios {
  with_tool(() => {
    capture = "$timescale\n  100ns\n$end\n$scope module top $end\n$var wire 1 ! tx $end\n"
      + "$scope module uart $end\n$var reg 8 $ data [7:0] $end\n$var wire 1 # tx $end\n"
      + "$upscope $end\n$upscope $end\n$enddefinitions $end\n$dumpvars\n0!\nx#\nbxxxxxxxx $\n"
      + "$end\n#50\n1#\nb1000001 $\n#10000\n0#\n#11000\n1#\n#12000\n0#\n#17000\n1#\n#18000\n"
      + "0#\n#19000\n1#\n#30000\nz#\n1!\n$comment #5 0# $end\nb1000010 $\n#6048000000000\n0#\n"
      + "#6048000002000\n1#\n#6048000003000\n0#\n#6048000007000\n1#\n#6048000010000\n0#\n"
      + "#6048000011000\n1#\n#6048000013000\n0#\n#6048000017000\n1#\n#6048010000000\n"
    options = "--format vcd --channel top.uart.tx --baud 10000 -s 7E1"
    expect run_command("decode {options}", input: capture) == CommandResult {
      exit_code: 1,
      stdout: """
             1000000  41                                               A
        604800000000000  42  ! bad parity
        604800001000000  43                                               C

        """,
    }
  })
}

test "decode ignores strings and VHDL's values in a vcd's other variables" with scenarios {
  with_tool(() => {
    capture = "$timescale 1 us $end\n$var wire 1 ! tx $end\n$var reg 1 \" q $end\n"
      + "$var reg 4 # bus $end\n$var string 1 % state $end\n$enddefinitions $end\n#0 1! U\"\n"
      + "bUU01 #\nsIDLE %\n#500 0!\nH\"\nsSTART %\n#600 1!\n-\"\n#700 0!\nbwlh- #\n#1200 1!\n"
      + "l\"\n#1300 0!\n#1400 1!\n#2000\n"
    options = "--format vcd --channel tx --rate 1000000 --baud 10000"
    expect run_command("decode {options}", input: capture) == CommandResult {
      stdout: "         500  41                                               A\n",
    }
  })
}

test "a capture ends just before its first bad line" with scenarios {
  with_tool(() => {
    capture = "Time,RX\n0,1\n# A, and then part of B\n0.10,0\n0.11,1\n0.12,0\n0.17,1\n0.18,0\n"
      + "0.19,1\n0.20,0\n0.22,1\n0.23,0\n0.22,1\n0.5,1\n"
    write_file("cut.csv", capture)
    expect run_command("decode --format csv --rate 1000 --baud 100 cut.csv") == CommandResult {
      exit_code: 2,
      stdout: """
                 100  41                                               A
                 200  --  ! cut short

        """,
      stderr: "serial-finder: line 13: the time goes backward\n",
    }

    expect run_command("find --format csv", input: "Time,RX\n0,2\n") == CommandResult {
      exit_code: 2,
      stdout: "No signal: the wire never changes level\n",
      stderr: "serial-finder: line 2: the channel isn't 0 or 1\n",
    }
  })
}

test "a bad header, or no one channel, gives only a message" with scenarios {
  with_tool(() => {
    capture = "Time [s],MODEM_TX,MODEM_RX\n0,1,1\n0.001,0,1\n0.002,1,1\n"
    names = `The channels are "MODEM_TX", "MODEM_RX"`
    expect run_command("find --format csv", input: capture)
      == only_message("--channel has to pick just one. {names}")
    expect run_command("find --format csv --channel TX", input: capture)
      == only_message("there's no such channel. {names}")
    expect run_command("find --format csv", input: "0,1\n1,0\n")
      == only_message("line 1: the header is missing")
    expect run_command("find --format csv")
      == only_message("the capture's header is missing or unfinished")
  })
}

test "a bad line gives what the lines before it would" (seed: Int, is_vcd: Bool) with scenarios {
  var rng = random.new(seed)
  waveform = Waveform.of(record(Plan { bit_time: 5 }, prose[..12]).samples)
  text = if is_vcd { as_vcd(waveform, edit rng) } else { as_csv(waveform, edit rng) }
  lines = text.split('\n').list()
  count = lines.size / 2 + rng.below(lines.size / 2)
  before = lines[..count].join("\n") + "\n"

  // In a vcd, its first words are good: they end anything that's open, and go on to the last time.
  last_time = text.words()
      .list()
      .filter_map(word => word.strip_prefix("#"))
      .filter(time => time.size > 1)
      .last()
    else "0"
  bad = if is_vcd { "$end #{last_time} 0#1 oops" } else { "1e10,0,0" }
  format = if is_vcd { "vcd --channel top.uart.rx" } else { "csv --channel RX" }
  command = "{["find", "decode -t 5"][rng.below(2)]} -r 1000000 --format {format}"
  with_tool(() => {
    result = run_command(command, input: "{before}{bad}\n{lines[count..].join("\n")}")
    expect result.exit_code == 2 and result.stderr.contains("line {count + 1}:")
    expect result.stdout == run_command(command, input: before).stdout
  })
}

// Rule 12. Packed bits could never have had such long runs.
test "runs of any length, up to the last sample, cause no crash" (seed: Int) with scenarios {
  var rng = random.new(seed), capture = "Time,RX\n0,1\n", time = 0, level = 1
  for _ in 0..4 {
    bit_time = 1 + rng.below(1 << rng.below(40))
    for _ in 0..rng.below(60) {
      time += if rng.below(20) == 0 { rng.below(1 << 41) } else { bit_time * (1 + rng.below(3)) }
      level = 1 - level
      capture.add("{time}e-9,{level}\n")
    }
  }

  capture.add("1000000,{rng.below(2)}\n")
  with_tool(() => {
    for command in ["find", "decode -t 2", "decode -t 1000000000"] {
      result = run_command("{command} --format csv", input: capture)
      expect result.exit_code <= 1 and result.stderr == ""
    }
  })
}
