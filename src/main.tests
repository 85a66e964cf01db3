// Runs the real main on a simulated machine. The tests that do so are in src/commands, by subject.
import server/scenarios { CommandResult, start_command }
import ./plain/commands as plain

pub fn with_tool(scene: fn()) {
  scenarios.run(main, autostart: false, files: [("letter", "A")], scene)
}

pub fn options_for(settings: Settings) -> Text {
  "-t {settings.bit_time} -s {settings.shape} --idle {settings.idle.name}"
}

pub fn refused(message: Str) -> CommandResult {
  CommandResult { exit_code: 2, stderr: "serial-finder: {message} (see --help)\n" }
}

pub fn result_of(printed: plain.Printed) -> CommandResult {
  CommandResult { exit_code: Int(printed.has_trouble), stdout: printed.output.utf8_lossy() }
}

test "a reader that goes away ends the tool with 141" with scenarios {
  with_tool(() => {
    process = start_command("make letter -t 8")
    process.close_output()
    expect process.wait_for_exit(1m) == 141
  })
}
