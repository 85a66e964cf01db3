// Rule 10. What's printed when the first sample isn't idle.
import server/scenarios { CommandResult, run_command }
import ../bench { record }
import ../main { with_tool }
import ../make { Plan }

// What an analyzer records of "Hello" when it's triggered by the first start bit.
fn triggered_hello() -> List<u8> {
  record(Plan { bit_time: 10, gap: 30.0 }, "Hello").samples[20..]
}

const hello_listing = """
             0  48  ! no start edge
           400  65 6c 6c 6f                                      ello

  """

test "decode reads a word at sample 0, and flags it" with scenarios {
  with_tool(() => {
    expect run_command("decode -t 10", input: triggered_hello())
      == CommandResult { exit_code: 1, stdout: hello_listing }

    samples = record(Plan { bit_time: 4, idle: :low, gap: 4.0 }, "Uw]u_").triggered().samples
    expect run_command("decode -t 4 --idle low --raw", input: samples) == CommandResult {
      exit_code: 1,
      stdout: "Uw]u_",
      stderr: "           0  55  ! no start edge\n",
    }
  })
}

test "find reads a word at sample 0, and flags it" with scenarios {
  with_tool(() => {
    result = run_command("find", input: triggered_hello())
    heading = "From sample 0: 8N1, idle high, 10.000 samples per bit\n"
    expect result.exit_code == 1
    expect result.stdout.starts_with("{heading}{hello_listing}To sample 1864: 5 words, 0 mistakes")

    // Each word has a gap of its own after it, and the wire idles low.
    text = "wu]_}UWw]u}_Ww]U_u}wW]_uU}w_W]"
    var samples = List<u8>()
    for i, value in text.bytes {
      margin = [4.0, 30.0, 12.0, 50.0, 2.0][i % 5]
      samples.extend(record(Plan { bit_time: 4, idle: :low, margin }, [value]).triggered().samples)
    }

    samples.grow_by(8, 0)
    raw = run_command("find --raw", input: samples)
    expect raw.exit_code == 1 and raw.stdout == text
    expect raw.stderr.contains("           0  77  ! no start edge\n")
  })
}

test "a missing start edge is the first flag" with scenarios {
  with_tool(() => {
    // Just the first sample is high.
    samples = [1] + record(Plan { bit_time: 4, idle: :low }, "wu").samples[1..]
    expect run_command("decode -t 4 --idle low", input: samples) == CommandResult {
      exit_code: 1,
      stdout: """
                   0  --  ! no start edge, glitch
                  64  77 75                                            wu

        """,
    }

    expect run_command("decode -t 8", input: [0, 0xff]).stdout
      == "           0  --  ! no start edge, cut short\n"
  })
}

test "no word begins at sample 0 if the device was off" with scenarios {
  with_tool(() => {
    // It's switched on at sample 400, and the recording ends in a seventh word's start bit.
    update = record(Plan { bit_time: 4, margin: 1.0 }, "UPDATE!").samples
    samples = List.filled(50, u8(0)) + update[..31]
    expect run_command("decode -t 4", input: samples) == CommandResult {
      exit_code: 1,
      stdout: """
                 404  55 50 44 41 54 45                                UPDATE
                 644  --  ! cut short

        """,
    }

    expect run_command("decode -t 8", input: List.filled(each(2, 50), u8(0))) == CommandResult {}
  })
}
