// Runs the real command on a simulated machine.
import server/scenarios { CommandResult, run_command }
import ../main

pub fn with_tool(scene: fn()) { scenarios.run(main.main, autostart: false, scene) }

pub fn expect_run(source: Str, exit_code: u8, stdout: Str) {
  with_tool(() => {
    expect run_command("", input: source) == CommandResult { exit_code, stdout }
  })
}

// The script is turned down with this message, and nothing is run.
pub fn expect_mistake(source: Str, message: Str) {
  with_tool(() => {
    expect run_command("", input: source)
      == CommandResult { exit_code: 2, stderr: "membership: {message}\n" }
  })
}
