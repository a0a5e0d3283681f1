// These tests run the real main on a simulated machine.
import tasks
import server/scenarios { CommandResult, run_command, start_command, write_file }
import ./testing/command { expect_mistake, expect_run, with_tool }

const readme: Str = embed "../README.md"
const backlog: Str = embed "../examples/backlog.txt"
const backlog_output: Str = embed "../examples/backlog.out"
const blocked: Str = embed "../examples/blocked.txt"
const blocked_output: Str = embed "../examples/blocked.out"
const failover: Str = embed "../examples/failover.txt"
const failover_output: Str = embed "../examples/failover.out"
const handover: Str = embed "../examples/handover.txt"
const handover_output: Str = embed "../examples/handover.out"

test "the examples, from a file or from standard input" with scenarios {
  with_tool(() => {
    write_file("backlog.txt", backlog)
    expect run_command("backlog.txt") == CommandResult { stdout: backlog_output }
    expect run_command("", input: blocked) == CommandResult { stdout: blocked_output }
    expect run_command("-", input: failover) == CommandResult { stdout: failover_output }
    expect run_command("", input: handover) == CommandResult { stdout: handover_output }
  })
}

test "the example in README.md runs as shown" with scenarios {
  source = between(readme, "printf '", "' | ./membership").replace("\\n", "\n")
  expect_run(source, 0, between(readme, "```text\n", "```"))
}

fn between(text: Str, start: Str, end: Str) -> Str {
  (text.cut_text(start).1 else panic("there is no `{start}`")).cut_text(end).0
}

test "steps that are refused or left blocked end the tool with 1" with scenarios {
  with_tool(() => {
    ran = run_command("", input: "voters a b\nspares c\nremove a\nwait\ncrash b\nadd c\nremove b")
    expect ran.exit_code == 1
    expect ran.stdout.cut_text("At the end:\n").1 == """
        step 1 (remove a) is refused: it is the primary, so hand over first
        step 2 (add c) is blocked: configuration (term 1, version 1) is confirmed by only a (2 voters needed)
        step 3 (remove b) is queued behind step 2
        a is the primary, in configuration (term 1, version 1) with voters a b

      """
  })
}

test "one step that is refused, or has begun but isn't finished, ends the tool with 1"
    with scenarios {
  with_tool(() => {
    refused = run_command("", input: "voters a b\nspares c\nremove c\nadd c")
    expect refused.exit_code == 1
    expect refused.stdout.contains("  step 1 (remove c) is refused: it isn't a voter\n")
    expect refused.stdout.contains("  step 2 (add c) is finished\n")

    unfinished = run_command("", input: "voters a\nspares b\nadd b\nwait 2\ncrash b")
    expect unfinished.exit_code == 1
    expect unfinished.stdout.contains("  step 1 (add b) has begun but isn't finished: ")
  })
}

test "a script that's missing or wrong ends the tool with 2, and nothing is run" with scenarios {
  with_tool(() => {
    expect run_command("x")
      == CommandResult { exit_code: 2, stderr: "membership: \"x\": no such file or folder\n" }
    expect run_command("", input: "voters a\nwrite 1\nfly")
      == CommandResult { exit_code: 2, stderr: "membership: line 3: `fly` isn't a command\n" }
  })
}

test "voters with a # in their names are a mistake, and aren't read as one voter" with scenarios {
  expect_mistake(
    "voters db#1 db#2 db#3\nwrite 5\n",
    "line 1: `#` only starts a comment at the start of a line or after white space",
  )
}

test "a damaged script doesn't hang or crash the program" (position: u16, new_byte: u8?) {
  var source = copy failover.bytes
  index = Int(position) % source.size
  if new_byte is some(byte) { source[index] = byte } else { source.truncate(index) }
  parsed = script.parse(source) catch _ { return }
  _ = tasks.isolated(
    limits: tasks.Limits { cpu: :total(1s), memory: 1 << 28 },
    () => simulation.run(parsed).report().size,
  )
}

test "a reader that goes away ends the tool with 141" with scenarios {
  with_tool(() => {
    write_file("backlog.txt", backlog)
    process = start_command("backlog.txt")
    process.close_output()
    expect process.wait_for_exit(1m) == 141
  })
}
