// The option `--seconds`.
import random
import server/scenarios { CommandResult, run_command, write_file }
import ../bench { any_recording, any_settings, any_traffic, record }
import ../main { options_for, refused, result_of, with_tool }
import ../make { Plan }
import ../plain/commands as plain
import ../sample_rate { SampleRate }

// The rows of a csv at 10,000 baud, with an edge at each of these bits after a time in nanoseconds.
fn rows_of_edges(start: Int, bits: [Int]) -> Text {
  var rows = ""
  for i, bit in bits {
    time = start + 100_000 * bit
    rows.add("{time / 1_000_000_000}.{(time % 1_000_000_000).zero_pad(9)},{i % 2}\n")
  }

  rows
}

fn rows_of_16_zeros(start: Int) -> Text {
  rows_of_edges(start, List.filled_by(32, i => 10 * (i / 2) + 9 * (i % 2)))
}

fn any_rate(edit rng: random.Rng) -> SampleRate { 1 + rng.below(1 << rng.below(40)) }

const position_characters = ascii_set("0123456789.")

// Leaves out every position from some lines, whether it's a sample or a time.
fn without_positions(lines: Str) -> List<Text> {
  lines.lines().map(line => if line.starts_with("From ") or line.starts_with("To ") {
    "{line.cut(' ').0}{line[line.find(':') else panic("it has a colon")..]}"
  } else {
    copy line.trim_start()[line.trim_start().bytes.skip(0, position_characters)..]
      .cut_text(" (sample ").0
  })
}

test "decode shows times, from 0 at a capture's first time" with scenarios {
  with_tool(() => {
    capture =
      "Time [s],RX\n-0.001,1\n0,0\n0.0001,1\n0.0002,0\n0.0007,1\n0.0008,0\n0.0009,1\n0.002,1\n"
    expect run_command("decode --format csv --baud 10000 --seconds", input: capture)
      == CommandResult {
        stdout: "    0.001000  41                                               A\n",
      }

    samples = "110011110011000011001111"
    expect run_command("decode --format bytes --rate 3 -t 2 --seconds", input: samples)
      == CommandResult {
        stdout: "    0.666667  4b                                               K\n",
      }
  })
}

test "a row's time is rounded to the nearest microsecond, with halves going up" with scenarios {
  with_tool(() => {
    capture = "Time [s],RX\n0,1\n"
      + rows_of_16_zeros(1_000_500)
      + rows_of_16_zeros(500_000_499)
      + rows_of_edges(999_999_500, [0, 2, 3, 4, 6, 7, 8, 9])
      + "2,1\n"
    expect run_command("decode --format csv --baud 10000 --seconds", input: capture)
      == CommandResult {
        stdout: """
              0.001001  00 00 00 00 00 00 00 00 00 00 00 00 00 00 00 00  ................
              0.500000  00 00 00 00 00 00 00 00 00 00 00 00 00 00 00 00  ................
              1.000000  5a                                               Z

          """,
      }
  })
}

test "a time that's wider than its column pushes its row along" with scenarios {
  with_tool(() => {
    capture = "Time [s],RX\n0,1\n"
      + rows_of_16_zeros(99_999_250_000_000)
      + rows_of_edges(604_800_011_458_500, [0, 1, 5, 6, 8, 9, 10, 11, 13, 14, 15, 16, 18, 19])
      + "604801,1\n"
    expect run_command("decode --format csv --baud 10000 --seconds", input: capture)
      == CommandResult {
        stdout: """
          99999.250000  00 00 00 00 00 00 00 00 00 00 00 00 00 00 00 00  ................
          604800.011459  6f 6b                                            ok

          """,
      }
  })
}

test "find's own lines have times, and its bit times stay in samples" with scenarios {
  with_tool(() => {
    // These are in bits, from the first start bit.
    edges =
      "0 3 4 5 6 7 8 9 11 12 13 14 15 17 19 20 22 23 24 25 27 28 30 31 33 38 41 42 44 45 47 51 "
        + "55 56 57 59 60 61 62 63 66 68 69 71 74 75 77 78 79 83 85 86 88 91 92 93 96 97 99 100 101"
        + " 102 103 104 107 108 110 112 113 115 118 119 121 122 123 124 125 127 129 130 132 134 135"
        + " 136 139 141 143 149 150 152 154 156 157 159 161 163 165 166 167 170 172 174 176 182 183"
        + " 185 187 189 190 194 198 203 205 206 209 210 212 216 217 218 220 223 225 226 227 229 231"
        + " 237 238 240 242 247 250 251 253 255 256 258 261 262 264 265 267 271 275 277 278 279 280"
        + " 281 282 283 286 289 290 291 294 295 297 298 299 300 302 306 308 310 311 312 313 317"
    var capture = "$timescale 1 us $end\n$var wire 1 ! tx $end\n$enddefinitions $end\n#0 1!\n"
    for i, edge in edges.words().list() {
      capture.add("#{1_250_000 + 100 * (edge.to_int() else panic("it's a number"))} {i % 2}!\n")
    }

    capture.add("#1999999\n")
    expect run_command("find --format vcd --rate 1000000 --seconds", input: capture)
      == CommandResult {
        stdout: """
          From 1.250000 s: 8N1, idle high, 100.000 samples per bit (about 10000 baud)
              1.250000  54 65 6d 70 c3 a9 72 61 74 75 72 65 3a 20 32 31  Temp..rature: 21
              1.267600  20 c2 b0 43 2c 20 70 72 c3 aa 74 0d 0a            ..C, pr..t..
          To 2.000000 s: 29 words, 0 mistakes

          """,
      }
  })
}

test "find has times for noise, and for a recording that begins inside a word" with scenarios {
  with_tool(() => {
    expect run_command("find --rate 10000 --seconds", input: List.filled(50, u8(0x55)))
      == CommandResult {
        exit_code: 1,
        stdout: "From 0.000100 s to 0.040000 s: no settings fit. "
          + "It's noise, or has under 4 samples per bit\n",
      }

    samples = record(Plan { bit_time: 8 }, "The quick brown fox jumps").samples[18..]
    expect run_command("find --rate 1000 --seconds", input: samples).stdout
      .starts_with("To 0.064000 s: the recording begins inside a word\n")
  })
}

test "with --raw, the lines on standard error have times" with scenarios {
  with_tool(() => {
    bits =
      "1111111111111111111111111001001010110101001101101000011011000100110110100111101100000010"
        + "0110011001101101111011011001001110110000001001101100011011011110110110101101101101011011"
        + "0110100001101100111011011000100110110110011101100111010011010110000110010100001111111111"
        + "11"
    samples = bits.bytes.flat_map(bit => List.filled(4, bit))
    expect run_command("find --format bytes --rate 38400 --raw --seconds", input: samples)
      == CommandResult {
        stdout: "Ready for commands.\r\n",
        stderr: """
          From 0.002604 s: 8N1, idle high, 4.000 samples per bit (about 9600 baud)
          To 0.027708 s: 21 words, 0 mistakes

          """,
      }

    write_file("wire", record(Plan { bit_time: 10, bad_stop: [1] }, "Hi!").samples)
    expect run_command("decode wire -t 10 --rate 1000000 --raw --seconds")
      == CommandResult { exit_code: 1, stdout: "Hi!", stderr: "    0.000260  69  ! bad stop bit\n" }
    expect run_command("decode wire -t 10 --rate 24000000 --raw --seconds").stderr
      == "    0.000011  69  ! bad stop bit (sample 260)\n"
  })
}

test "bits and bytes have no times without a rate" with scenarios {
  with_tool(() => {
    expect run_command("find --seconds", input: "UUUU") == refused("--seconds needs --rate")
    expect run_command("decode --format bytes -t 2 --seconds", input: "11001100000000001100111111")
      == refused("--seconds needs --rate")
  })
}

test "in seconds, find and decode print what the plain version does" (seed: Int) with scenarios {
  var rng = random.new(seed)
  settings = any_settings(edit rng)
  samples = any_traffic(edit rng, settings, 60) + any_recording(edit rng, 1, 20)
  rate = any_rate(edit rng)
  options = options_for(settings)
  with_tool(() => {
    expect run_command("find -r {rate} --seconds", input: samples)
      == result_of(plain.find(samples, is_raw: false, rate: rate, time_rate: rate))
    expect run_command("decode {options} -r {rate} --seconds", input: samples)
      == result_of(plain.decode(samples, settings, is_raw: false, time_rate: rate))
  })
}

// Rule 13.
test "--seconds changes nothing but the positions" (seed: Int, is_raw: Bool) with scenarios {
  var rng = random.new(seed)
  settings = any_settings(edit rng)
  samples = any_traffic(edit rng, settings, 40) + any_recording(edit rng, 1, 20)
  command = ["find", "decode -t {settings.bit_time}"][rng.below(2)]
  options = "-r {any_rate(edit rng)}{if is_raw { " --raw" } else { "" }}"
  with_tool(() => {
    in_samples = run_command("{command} {options}", input: samples)
    in_seconds = run_command("{command} {options} --seconds", input: samples)
    expect in_seconds.exit_code == in_samples.exit_code
    expect without_positions(in_seconds.stderr) == without_positions(in_samples.stderr)
    if is_raw {
      expect in_seconds.stdout == in_samples.stdout
    } else {
      expect without_positions(in_seconds.stdout) == without_positions(in_samples.stdout)
    }
  })
}
