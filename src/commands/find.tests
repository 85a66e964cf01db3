// The `find` command.
import random
import server/scenarios { CommandResult, run_command, write_file }
import ../bench { any_recording, record, shape }
import ../capture/exports { Waveform }
import ../main { result_of, with_tool }
import ../make { Plan }
import ../plain/commands as plain
import ./signals { edges_of, vcd_of }

test "find prints the settings, the words and the ties" with scenarios {
  with_tool(() => {
    plan = Plan { bit_time: 10, shape: shape("7E1"), idle: :low, bad_parity: [16] }
    write_file("wire", record(plan, "The quick brown fox jumps").samples)
    heading = "From sample 160: 7E1, idle low, 10.000 samples per bit (about 9600 baud)\n"
    flag = "        1760  66  ! bad parity\n"
    footer = """
      To sample 2824: 25 words, 1 mistake
      Fits as well: 8N1, idle low, 10.000 samples per bit (about 9600 baud): 25 words, 0 mistakes

      """
    expect run_command("find wire --rate 96000") == CommandResult {
      exit_code: 1,
      stdout: heading
        + "         160  54 68 65 20 71 75 69 63 6b 20 62 72 6f 77 6e 20  The quick brown \n"
        + flag
        + "        1860  6f 78 20 6a 75 6d 70 73                          ox jumps\n"
        + footer,
    }

    expect run_command("find wire --rate 96000 --raw") == CommandResult {
      exit_code: 1,
      stdout: "The quick brown fox jumps",
      stderr: heading + flag + footer,
    }
  })
}

test "find prints a section for each speed, with a blank line between them" with scenarios {
  with_tool(() => {
    plan = Plan { bit_time: 100, shape: shape("7E1"), change: [(26, 20)], bad_parity: [41] }
    text = "Booting at 10000 baud...\r\nNow running at 50000 baud.\r\n"
    capture = vcd_of(edges_of(plan, text, start: 1600), last_time: 33_519)
    expect run_command("find --format vcd --rate 1000000", input: capture) == CommandResult {
      exit_code: 1,
      stdout: "From sample 1600: 7E1, idle high, 100.000 samples per bit (about 10000 baud)\n"
        + "        1600  42 6f 6f 74 69 6e 67 20 61 74 20 31 30 30 30 30  Booting at 10000\n"
        + "       17600  20 62 61 75 64 2e 2e 2e 0d 0a                     baud.....\n"
        + "To sample 27600: 26 words, 0 mistakes\n"
        + "Fits as well: 8N1, idle high, 100.000 samples per bit (about 10000 baud): 26 words, 0 mistakes\n"
        + "\n"
        + "From sample 27600: 7E1, idle high, 20.000 samples per bit (about 50000 baud)\n"
        + "       27600  4e 6f 77 20 72 75 6e 6e 69 6e 67 20 61 74 20     Now running at \n"
        + "       30600  35  ! bad parity\n"
        + "       30800  30 30 30 30 20 62 61 75 64 2e 0d 0a              0000 baud...\n"
        + "To sample 33520: 28 words, 1 mistake\n"
        + "Fits as well: 8N1, idle high, 20.000 samples per bit (about 50000 baud): 28 words, 0 mistakes\n",
    }
  })
}

test "find takes a brief change of speed for a burst of bad words" with scenarios {
  with_tool(() => {
    (usual, log) = (Plan { bit_time: 10, gap: 20.0 }, "kernel loading root, link up\r\n".repeat(2))
    edges = edges_of(usual, log, start: 160)
      + edges_of(Plan { bit_time: 20, gap: 10.0 }, "0000000", start: 18_160)
      + edges_of(usual, log, start: 20_960)
    capture = vcd_of(edges, last_time: 38_959)
    expect run_command("find --format vcd --rate 1000000", input: capture) == CommandResult {
      exit_code: 1,
      stdout: """
        From sample 160: 8N1, idle high, 10.000 samples per bit (about 100000 baud)
                 160  6b 65 72 6e 65 6c 20 6c 6f 61 64 69 6e 67 20 72  kernel loading r
                4960  6f 6f 74 2c 20 6c 69 6e 6b 20 75 70 0d 0a 6b 65  oot, link up..ke
                9760  72 6e 65 6c 20 6c 6f 61 64 69 6e 67 20 72 6f 6f  rnel loading roo
               14560  74 2c 20 6c 69 6e 6b 20 75 70 0d 0a              t, link up..
               18160  00  ! bad stop bit
               18300  f8                                               .
               18560  00  ! bad stop bit
               18700  f8                                               .
               18960  00  ! bad stop bit
               19100  f8                                               .
               19360  00  ! bad stop bit
               19500  f8                                               .
               19760  00  ! bad stop bit
               19900  f8                                               .
               20160  00  ! bad stop bit
               20300  f8                                               .
               20560  00  ! bad stop bit
               20700  f8 6b 65 72 6e 65 6c 20 6c 6f 61 64 69 6e 67 20  .kernel loading 
               25460  72 6f 6f 74 2c 20 6c 69 6e 6b 20 75 70 0d 0a 6b  root, link up..k
               30260  65 72 6e 65 6c 20 6c 6f 61 64 69 6e 67 20 72 6f  ernel loading ro
               35060  6f 74 2c 20 6c 69 6e 6b 20 75 70 0d 0a           ot, link up..
        To sample 38960: 134 words, 7 mistakes

        """,
    }
  })
}

test "find says when there's nothing to decode" with scenarios {
  with_tool(() => {
    expect run_command("find", input: List.filled(each(0, 50), u8(0xff)))
      == CommandResult { exit_code: 1, stdout: "No signal: the wire never changes level\n" }
    expect run_command("find", input: List.filled(50, u8(0x55))) == CommandResult {
      exit_code: 1,
      stdout: "From sample 1 to 400: no settings fit. It's noise, or has under 4 samples per bit\n",
    }

    expect run_command("find missing").exit_code == 2
  })
}

test "find says when a recording begins inside a word" with scenarios {
  with_tool(() => {
    samples = record(Plan { bit_time: 8 }, "The quick brown fox jumps").samples[18..]
    result = run_command("find --raw", input: samples)
    expect result.exit_code == 1 and result.stdout == "he quick brown fox jumps"
    expect result.stderr.starts_with("To sample 64: the recording begins inside a word\n")

    digits = Waveform.of(samples).samples.map(is_high => if is_high { u8('1') } else { '0' })
    expect run_command("find --format bytes --raw", input: digits) == result
  })
}

test "find takes the polarity, if it's known" with scenarios {
  with_tool(() => {
    text = "wu]_}UWw]u}_Ww]U_u}wW]_uU}w_W]"
    samples = record(Plan { bit_time: 8, idle: :low, margin: 1.0 }, text).samples
    result = run_command("find --idle low --raw", input: samples[..samples.size - 1])
    expect result.exit_code == 0 and result.stdout == text
    expect result.stderr.contains("idle low") and not result.stderr.contains("idle high")

    refusal = run_command("find --idle sideways")
    expect refusal.exit_code == 2 and refusal.stdout == "" and refusal.stderr.contains("--idle")
  })
}

test "find prints what the plain version does" (seed: Int) with scenarios {
  var rng = random.new(seed)
  samples = any_recording(edit rng, devices: 2, max_words: 60)
  expected = result_of(plain.find(samples, is_raw: false))
  with_tool(() => { expect run_command("find", input: samples) == expected })
}
