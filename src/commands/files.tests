// Files that change while they're read.
import sim
import server/scenarios { CommandResult, run_command, write_file }
import ../bench { prose, record }
import ../main { with_tool }
import ../make { Plan }

// Returns a command's result when the file "wire" is replaced just before its first file operation,
// and then before its second, and so on.
fn results_with_change(command: Str, before: [u8], after: [u8]) -> List<CommandResult> {
  var results = List<CommandResult>()
  loop {
    write_file("wire", before)
    (result, change) = sim.pause_at_file_operation(
      results.size + 1,
      1m,
      () => run_command(command),
      _ => write_file("wire", after),
    )

    if change is none { return results }
    results.push(result)
  }
}

// These open a file and ask its size.
const opening_operations = 3

// With the longer gaps, the file is large enough to be shared among the cores.
fn gappy_recording() -> List<u8> {
  record(Plan { bit_time: 8, gap: each(100.0, 5000.0) }, prose).samples
}

test "a file that gets shorter while it's read is bad input" with scenarios {
  set_time_limit(120s)
  samples = gappy_recording()
  shorter = samples[..each(0, samples.size / 2, samples.size - 1)]
  command = each("decode wire -t 8 --raw", "find wire")
  with_tool(() => {
    write_file("wire", samples)
    whole = run_command(command)
    results = results_with_change(command, samples, shorter)[opening_operations..]

    // Only a change that comes after the last byte was read goes unnoticed.
    refusals = results.find(whole) else results.size
    expect refusals > 0 and refusals >= results.size - 1
    for result in results[..refusals] {
      expect result.exit_code == 2
      expect result.stderr == "serial-finder: \"wire\": it has changed since it was read\n"
      expect whole.stdout.starts_with(result.stdout)
    }
  })
}

test "a file that grows while it's read is read up to the size that it had" with scenarios {
  samples = gappy_recording()
  with_tool(() => {
    results = results_with_change("decode wire -t 8 --raw", samples, samples + samples)
    expect results.size > opening_operations
    for result in results[opening_operations..] {
      expect result == CommandResult { stdout: prose.utf8_lossy() }
    }
  })
}
