// The `find` command, on packed bits.
import random
import server/scenarios { CommandResult, run_command, write_file }
import ../bench { any_recording, record, shape }
import ../main { result_of, with_tool }
import ../make { Plan }
import ../plain/commands as plain

test "find prints the settings, the words and the ties" with scenarios {
  with_tool(() => {
    plan = Plan { bit_time: 10, shape: shape("7E1"), idle: :low, bad_parity: [16] }
    write_file("wire", record(plan, "The quick brown fox jumps").samples)
    heading = "From sample 160: 7E1, idle low, 10.000 samples per bit (about 9600 baud)\n"
    flag = "        1760  66  ! bad parity\n"
    footer = """
      To sample 2824: 25 words, 1 mistake
      Fits as well: 8N1, idle low, 10.000 samples per bit (about 9600 baud): 25 words, 0 mistakes

      """
    expect run_command("find wire --rate 96000") == CommandResult {
      exit_code: 1,
      stdout: heading
        + "         160  54 68 65 20 71 75 69 63 6b 20 62 72 6f 77 6e 20  The quick brown \n"
        + flag
        + "        1860  6f 78 20 6a 75 6d 70 73                          ox jumps\n"
        + footer,
    }

    expect run_command("find wire --rate 96000 --raw") == CommandResult {
      exit_code: 1,
      stdout: "The quick brown fox jumps",
      stderr: heading + flag + footer,
    }
  })
}

test "find says when there's nothing to decode" with scenarios {
  with_tool(() => {
    expect run_command("find", input: List.filled(each(0, 50), u8(0xff)))
      == CommandResult { exit_code: 1, stdout: "No signal: the wire never changes level\n" }
    expect run_command("find", input: List.filled(50, u8(0x55))) == CommandResult {
      exit_code: 1,
      stdout: "From sample 1 to 400: no settings fit. It's noise, or has under 4 samples per bit\n",
    }

    expect run_command("find missing").exit_code == 2
  })
}

test "find says when a recording begins inside a word" with scenarios {
  with_tool(() => {
    samples = record(Plan { bit_time: 8 }, "The quick brown fox jumps").samples[18..]
    result = run_command("find --raw", input: samples)
    expect result.exit_code == 1 and result.stdout == "he quick brown fox jumps"
    expect result.stderr.starts_with("To sample 64: the recording begins inside a word\n")
  })
}

test "find takes the polarity, if it's known" with scenarios {
  with_tool(() => {
    text = "wu]_}UWw]u}_Ww]U_u}wW]_uU}w_W]"
    samples = record(Plan { bit_time: 8, idle: :low, margin: 1.0 }, text).samples
    result = run_command("find --idle low --raw", input: samples[..samples.size - 1])
    expect result.exit_code == 0 and result.stdout == text
    expect result.stderr.contains("idle low") and not result.stderr.contains("idle high")

    refusal = run_command("find --idle sideways")
    expect refusal.exit_code == 2 and refusal.stdout == "" and refusal.stderr.contains("--idle")
  })
}

test "find prints what the plain version does" (seed: Int) with scenarios {
  var rng = random.new(seed)
  samples = any_recording(edit rng, devices: 2, max_words: 60)
  expected = result_of(plain.find(samples, is_raw: false))
  with_tool(() => { expect run_command("find", input: samples) == expected })
}
