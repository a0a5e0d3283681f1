// membership [SCRIPT]
//
// Runs a script against a simulated cluster, and prints which steps proceed and what blocks
// the rest.
import cli
import io
import system
import ./script
import ./simulation

// Runs a script of voter changes and faults against a simulated cluster. With no SCRIPT, it reads
// standard input.
data Options { script: cli.FileOrDash? }

Options is cli.Cli { script as "SCRIPT" }

// Prints the message on standard error, with any control characters escaped, and returns the code.
fn report_error(exit_code: u8, message: Str) -> u8 {
  io.report(exit_code, "membership: {system.unquoted_line(message)}")
}

fn main() -> u8 {
  options = cli.read<Options>("membership") catch e { return cli.report(e) }
  source = io.reader_or_stdin(options.script?.path()).read_all() catch e {
    return report_error(2, "{e}")
  }

  parsed = script.parse(source) catch mistake {
    return report_error(2, "line {mistake.line_number}: {mistake.message}")
  }

  ended = simulation.run(parsed)
  io.with_stdout(add => add(ended.report())) catch e {
    return report_error(3, "the output is incomplete: {e}")
  }

  if ended.admin.plan.steps.all(step => step.state is :finished | :cancelled) { 0 } else { 1 }
}
