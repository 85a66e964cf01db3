// The `make` command.
import server/scenarios { CommandResult, run_command }
import ../main { with_tool }

test "make writes a recording" with scenarios {
  with_tool(() => {
    // At eight samples a bit each bit is a byte, and an idle level of low makes it valid text.
    recording = run_command("make -t 8 --margin 1 --idle low", input: "").stdout
    expect recording == "\0\0"
  })
}

test "make sends its margins, gaps and bad parity" with scenarios {
  with_tool(() => {
    // Each byte is two bits on the wire, and 0x0f is a high one and then a low one.
    (margin, w, u) = ("\0", "\u{f}\0\u{f}\u{f}\u{f}\0", "\u{f}\u{f}\u{f}\u{f}\u{f}\0")
    options = "-t 4 -s 8E1 --idle low --margin 2 --gap 1 --bad-parity 1"
    expect run_command("make {options}", input: "WU")
      == CommandResult { stdout: margin + w + u + margin }
  })
}

test "make refuses what it can't send" with scenarios {
  with_tool(() => {
    expect run_command("make letter -t 8 -s 5N1") == CommandResult {
      exit_code: 2,
      stderr: "serial-finder: the byte 65 doesn't fit in the data bits\n",
    }

    expect run_command("make missing -t 8") == CommandResult {
      exit_code: 2,
      stderr: "serial-finder: \"missing\": no such file or folder\n",
    }

    for options in ["-t 1.999", "-t 8 -s 9N1", "-t 8 --bad-parity 0", "-t 8 --gap=-1"] {
      expect run_command("make letter {options}").exit_code == 2
    }
  })
}

test "make says if it never came to a word that it was told about" with scenarios {
  with_tool(() => {
    option = each("--bad-stop 0", "--change 0=9", "-s 8E1 --bad-parity 0")
    result = run_command("make -t 8 --idle low {option}")
    expect result.exit_code == 2
    expect result.stderr == "serial-finder: there's no word 0, counting from 0\n"
  })
}
