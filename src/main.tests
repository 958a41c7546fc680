// These helpers run the real main on a simulated machine. The tests here are of the files and
// streams that it uses, and the rest are in commands/, by subject.
import server/scenarios { CommandResult, run_command, start_command, write_file }
import ./commands/cases { sample_model, sample_rows }

// Runs a test's commands on a machine that has the sample in the files `model` and `rows`.
pub fn with_sample(scene: fn()) {
  scenarios.run(main, autostart: false, () => {
    write_file("model", sample_model)
    write_file("rows", sample_rows)
    scene()
  })
}

// Runs a command with these in place of the sample. If it names `-`, the rows are its input.
pub fn run_on(command: Str, model: [u8], rows: Str = "") -> CommandResult {
  write_file("model", model)
  if command.words().has("-") { return run_command(command, input: rows) }

  write_file("rows", rows)
  run_command(command)
}

pub fn refusal(exit_code: u8, message: Str) -> CommandResult {
  CommandResult { exit_code, stderr: "treebench: {message}\n" }
}

test "a file that can't be read exits with 2" with scenarios {
  with_sample(() => {
    expect run_command("score x rows") == refusal(2, "x: no such file or folder")
    expect run_command("score model x") == refusal(2, "x: no such file or folder")
  })
}

test "a reader that goes away ends the tool with 141" with scenarios {
  with_sample(() => {
    process = start_command("score model rows")
    process.close_output()
    expect process.wait_for_exit(1m) == 141
  })
}
