// Rule 10. What's printed when the first sample isn't idle.
import server/scenarios { CommandResult, run_command }
import ../bench { record }
import ../main { with_tool }
import ../make { Plan }

// What an analyzer records of "Hello" when it's triggered by the first start bit.
fn triggered_hello() -> List<u8> {
  record(Plan { bit_time: 10, gap: 30.0 }, "Hello").samples[20..]
}

const hello_listing = """
             0  48  ! no start edge
           400  65 6c 6c 6f                                      ello

  """

// Each digit is two bits of four samples: the level that it gives, and then a low one.
fn half_bytes(levels: Str) -> List<u8> {
  levels.bytes.map(level => if level == '1' { u8(0x0f) } else { 0 })
}

test "decode reads a word at sample 0, and flags it" with scenarios {
  with_tool(() => {
    expect run_command("decode -t 10", input: triggered_hello())
      == CommandResult { exit_code: 1, stdout: hello_listing }

    samples = half_bytes("11111001010100110110011101001001100000000")
    expect run_command("decode -t 4 --idle low --raw", input: samples) == CommandResult {
      exit_code: 1,
      stdout: "Uw]u_",
      stderr: "           0  55  ! no start edge\n",
    }
  })
}

test "find reads a word at sample 0, and flags it" with scenarios {
  with_tool(() => {
    result = run_command("find", input: triggered_hello())
    heading = "From sample 0: 8N1, idle high, 10.000 samples per bit\n"
    expect result.exit_code == 1
    expect result.stdout.starts_with("{heading}{hello_listing}To sample 1864: 5 words, 0 mistakes")

    samples = half_bytes(
      "1010100111010000000000000001101100000010011000000000000000000000000011001011"
        + "1110010111000000000000000101010000001101100000000000000000000000001110101100"
        + "1001001100000000000000010111000000101010000000000000000000000000110110111110"
        + "0100110000000000000001110100000011001000000000000000000000000010101010111001"
        + "1011000000000000000100110000001110100000000000000000000000001111101100100101"
        + "010000000000000001001100000010111000000000000000000000000011011000000000"
    )
    raw = run_command("find --raw", input: samples)
    expect raw.exit_code == 1 and raw.stdout == "wu]_}UWw]u}_Ww]U_u}wW]_uU}w_W]"
    expect raw.stderr.contains("           0  77  ! no start edge\n")
  })
}

test "a missing start edge is the first flag" with scenarios {
  with_tool(() => {
    samples = [1] + half_bytes("0000000101011110100000000")
    expect run_command("decode -t 4 --idle low", input: samples) == CommandResult {
      exit_code: 1,
      stdout: """
                   0  --  ! no start edge, glitch
                  64  77 75                                            wu

        """,
    }

    expect run_command("decode -t 8", input: [0, 0xff]).stdout
      == "           0  --  ! no start edge, cut short\n"
  })
}

test "no word begins at sample 0 if the device was off" with scenarios {
  with_tool(() => {
    samples = half_bytes("0".repeat(50) + "1111110011101011100110111111011")
    expect run_command("decode -t 4", input: samples) == CommandResult {
      exit_code: 1,
      stdout: """
                 404  55 50 44 41 54 45                                UPDATE
                 644  --  ! cut short

        """,
    }

    expect run_command("decode -t 8", input: List.filled(each(2, 50), u8(0))) == CommandResult {}
  })
}
