// The `decode` command.
import random
import server/scenarios { CommandResult, run_command, write_file }
import ../bench { any_recording, any_settings, any_traffic, record, shape }
import ../main { options_for, refused, result_of, with_tool }
import ../make { Plan }
import ../plain/commands as plain
import ./signals { digits_of, edges_of }

test "decode lists the words, and flags the bad ones" with scenarios {
  with_tool(() => {
    plan = Plan { bit_time: 10, shape: shape("7E1"), idle: :low, bad_parity: [2], bad_stop: [4] }
    write_file("wire", record(plan, "Hello!").samples)
    expect run_command("decode wire -t 10 -s 7E1 --idle low") == CommandResult {
      exit_code: 1,
      stdout: """
                 160  48 65                                            He
                 360  6c  ! bad parity
                 460  6c                                               l
                 560  6f  ! bad stop bit
                 670  21                                               !

        """,
    }

    expect run_command("decode wire -t 10 -s 7E1 --idle low --raw") == CommandResult {
      exit_code: 1,
      stdout: "Hello!",
      stderr: "         360  6c  ! bad parity\n         560  6f  ! bad stop bit\n",
    }
  })
}

test "decode gives each of a word's faults, and no value for a glitch" with scenarios {
  with_tool(() => {
    plan = Plan { bit_time: 10, shape: shape("8E1") }
    (glitch, long_start_bit) = ([270, 273], [310, 324])
    edges = edges_of(Plan { ..plan, bad_parity: [1], bad_stop: [1] }, "AB", start: 20)
      + glitch
      + long_start_bit
      + edges_of(plan, "C", start: 440)
    samples = digits_of(edges, size: 560)
    expect run_command("decode --format bytes -t 10 -s 8E1", input: samples) == CommandResult {
      exit_code: 1,
      stdout: """
                  20  41                                               A
                 130  42  ! bad parity, bad stop bit
                 270  --  ! glitch
                 310  ff  ! bad parity, bad timing
                 440  43                                               C

        """,
    }
  })
}

test "decode reads standard input" with scenarios {
  with_tool(() => {
    samples = record(Plan { bit_time: 8.681 }, "clean").samples
    expect run_command("decode -t 8.681 --raw", input: samples) == CommandResult { stdout: "clean" }
    expect run_command("decode - -t 8.681") == CommandResult {}
  })
}

test "decode takes a baud and a rate in place of a bit time" with scenarios {
  with_tool(() => {
    samples = record(Plan { bit_time: 8.681 }, "clean").samples
    speed = each("--rate 1000000 --baud 115200", "-r 395 --baud 45.5", "--rate 5 -t 8.681")
    expect run_command("decode {speed} --raw", input: samples) == CommandResult { stdout: "clean" }
  })
}

test "decode needs exactly one speed, which is in range" with scenarios {
  with_tool(() => {
    expect run_command("decode --rate 1000") == refused("--bit-time or --baud is needed")
    expect run_command("decode --rate 1000 --baud 100 -t 10")
      == refused("--bit-time and --baud can't both be given")
    expect run_command("decode --baud 100") == refused("--baud needs --rate")
    expect run_command("decode --rate 1000 --baud {each("501", "0", "0.0000009")}")
      == refused("--baud has to give 2 to 1000000000 samples per bit")
  })
}

test "decode prints what the plain version does" (seed: Int) with scenarios {
  var rng = random.new(seed)
  settings = any_settings(edit rng)
  samples = any_traffic(edit rng, settings, 300) + any_recording(edit rng, 1, 20)
  expected = result_of(plain.decode(samples, settings, is_raw: false))
  options = options_for(settings)
  with_tool(() => {
    expect run_command("decode {options}", input: samples) == expected
  })
}
